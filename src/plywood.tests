import test_tabs { css }
import server/scenarios
import ./account { signed_in }
import ./main { play }

test "plywood is added once its mistakes are mended" with scenarios, test_tabs {
  play(() => {
    tab = signed_in("owner").open_tab("/")
    tab.type("Name", "Birch")
    tab.type("Length", "96.3")
    tab.type("Width", "0")
    tab.type("Price per sheet", "0")
    tab.click("Add plywood")
    expect tab.texts(css(".field-error")) == [
      "This must be inches to the nearest 1/32, as in 23 1/4 or 23.25.",
      "Enter more than 0 and at most 240 inches.",
      "Enter a price from $0.01 to $10,000.",
    ]

    tab.type("Length", "96.5")
    tab.type("Width", "48")
    tab.type("Price per sheet", "82.50")
    tab.click("Add plywood")
    expect tab.texts(css("li")) == ["Birch: 96 1/2 × 48, $82.50"]
  })
}
