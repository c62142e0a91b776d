// The example in README.md, step by step. Change the two together.
import test_tabs { css, open_tab }
import server/scenarios
import ./main { play }
import ./helpers/accounts { sign_in_by_form }
import ./helpers/page { price_today }

test "an owner goes from an empty shop to an issued quote" with scenarios, test_tabs {
  play(() => {
    tab = open_tab("/")
    sign_in_by_form(tab, "owner", "a-password")
    tab.click("Load a starter set")

    tab.click("New job")
    tab.type("Customer", "Ruiz")
    tab.type("Job", "Laundry")
    tab.click("Start job")

    tab.type("Template", "Wall cabinet")
    for (label, typed) in [("Width", "15"), ("Height", "36"), ("Quantity", "3")] {
      tab.type(label, typed)
    }

    expect tab.value("Depth") == "12"
    tab.click("Add cabinet")
    expect price_today(tab) == "$298.00"
    expect tab.texts(css(".charges small"))
      == ["1 sheet at $92.00", "1 sheet at $38.00", "1 sheet at $168.00"]

    tab.click("Add a loose panel…")
    for (label, typed) in [
      ("Panel name", "Filler"), ("Panel length", "36"), ("Panel width", "2 1/2"),
    ] {
      tab.type(label, typed)
    }

    tab.type(css(".new-panel select"), "3/4 walnut")
    tab.click("Add loose panel")
    expect price_today(tab) == "$298.00"
      and tab.is_visible("Sheets (3)")
      and tab.is_visible("Panels (25)")

    tab.click("Issue quote")
    tab.click("Issue")
    expect tab.address() == "/quotes/1001" and tab.texts(css(".sum strong")) == ["$298.00"]
    expect tab.is_visible("Print") and tab.is_visible("Mark accepted")

    tab.click(css("nav a", text: "Plywood"))
    tab.click("Edit 3/4 walnut")
    tab.type("Price per sheet, in dollars", "180")
    tab.click("Save")
    tab.visit("/quotes/1001")
    expect tab.texts(css(".sum strong")) == ["$298.00"]
    expect tab.has_text(css(".drift"), "The job costs $310.00 today.")
  })
}
