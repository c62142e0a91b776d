// Filling in a tab's forms, and reading back what it shows. A unit of a drawing is 1/32 inch.
import test_tabs { BrowserTab, css }
import ../../share/inches { Inches }

pub fn fill_in_panel(tab: BrowserTab, name: Str, plywood_id: Str, length: Str, width: Str) {
  tab.type("Panel name", name)
  tab.type(css(".new-panel select"), plywood_id)
  tab.type("Panel length", length)
  tab.type("Panel width", width)
}

// What a job's page gives as its price, or "" if it has none.
pub fn price_today(tab: BrowserTab) -> Text { tab.texts(css(".price-card .total")).join("") }

// The rows of the page's table, with a bar between each cell and the next.
pub fn table_rows(tab: BrowserTab) -> List<Text> {
  cells = tab.texts(css("tbody tr > *"))
  cells.chunks(tab.count(css("thead th"))).map(row => row.join(" | "))
}

pub fn rectangle(tab: BrowserTab, selector: Str) -> Text {
  sides = ["width", "height", "x", "y"].map(name => {
    Inches(tab.attribute(css(selector), name)?.to_int() else panic("{selector} has no {name}"))
  })

  "{sides[0]} x {sides[1]} at {sides[2]}, {sides[3]}"
}

// Gives each panel on a sheet, with the rectangle that's drawn for it.
pub fn drawn_on(tab: BrowserTab, number: Int) -> List<Text> {
  panels = "figure:nth-child({number}) svg > .panel"
  (names, offcuts) = (
    tab.texts(css("{panels} text:first-child")),
    tab.count(css("figure:nth-child({number}) .offcut")),
  )
  List.filled_by(tab.count(css(panels)), i => {
    "{names[i]}: {rectangle(tab, "{panels}:nth-of-type({offcuts + i + 1}) rect")}"
  })
}

pub fn key_of(tab: BrowserTab, number: Int) -> List<Text> {
  tab.texts(css("figure:nth-child({number}) .panel-key li"))
}
