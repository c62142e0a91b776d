import test_tabs { css }
import server/scenarios
import ./account { signed_in }
import ./main { play }

test "an owner sets the saw and the letterhead, and a blade has to have a width"
    with scenarios, test_tabs {
  play(() => {
    tab = signed_in("owner").open_tab("/plywood")
    tab.click("Edit the saw and letterhead")
    expect tab.value("Blade width") == "1/8"
    tab.type("Blade width", "0")
    tab.click("Save")
    expect tab.is_visible("Enter from 1/32 to 1/2 inch.")

    tab.type("Blade width", "3/32")
    tab.type("Edge trim", ".25")
    tab.type("Shop's name", "Berg & Daughters")
    tab.click("Save")
    expect tab.texts(css(".stats dt + dd")) == ["3/32 in", "1/4 in", "Berg & Daughters"]
  })
}
