// The list of panels, read back from the page.
import test_tabs { BrowserTab, css }
import server/scenarios { TestClient }
import ../share/catalog { Plywood }
import ../share/inches { inch }
import ../share/job { LoosePanel }
import ./cabinets
import ./main { play }
import ./plywood
import ./starter_catalog
import ./helpers/accounts { signed_in }
import ./helpers/estimator { add_cabinets, add_job, add_kitchen, issue_now, open_kitchen, shown }
import ./helpers/owner { edit_template, plywood_named, stock_shop }
import ./helpers/page { table_rows }
import ./helpers/samples { four_by_eight, loose, sized }

with scenarios, test_tabs

test "the list of panels has each panel's count, size and sheets" {
  play(() => {
    tab = open_kitchen()
    expect tab.is_visible("Sheets (4)")
    tab.click("Panels (12)")
    expect table_rows(tab) == [
      "1A | Side | Box | 6 | 36 | 24 | Birch | Along its length | 1, 2, 3",
      "1B | Shelf | Box | 3 | 28 1/2 | 23 | Birch | Along its length | 1",
      "1C | Back | Box | 3 | 35 1/2 | 29 1/2 | Backer | Either way | 4",
    ]
  })
}

// ## The whole of each value

// Opens the list on the job's page, or on its quote's.
fn open_list(owner: TestClient, id: Str) -> BrowserTab {
  tab = owner.open_tab(each("/jobs/{id}", "/quotes/{issue_now(owner, id)}"))
  tab.click(css("[role=tab]:last-of-type"))
  tab
}

fn cuts_anything_off(tab: BrowserTab) -> Bool {
  tab.overflows_horizontally(css("html, .panel-list, .panel-list :is(th, th span, td)"))
}

test "two end panels and their plywoods can be told apart in the list" {
  play(() => {
    owner = signed_in("owner")
    owner.send(Server.starter_catalog.load())
    maple = plywood_named(owner, "3/4 maple")
    mahogany = owner.send(Server.plywood.add(four_by_eight("3/4 mahogany", 210)))
    id = add_job(owner, "Ruiz", "Island")
    owner.send(Server.cabinets.add_loose(id, loose("Finished end panel, left", 30, 3, maple)))
    owner.send(Server.cabinets.add_loose(id, loose("Finished end panel, right", 30, 3, mahogany)))
    expect shown(owner, id).offer?.total == 302
    if each(false, true) {
      add_cabinets(owner, id, 1, "Wall cabinet", sized(18, 30, 12))
    }

    tab = open_list(owner, id)
    for width in [1_280, 375, 768, 1_024, 1_920] {
      tab.resize(width, 900)
      expect not cuts_anything_off(tab)
      if width >= 1_280 { expect tab.bounding_boxes(css(".panel-list th")).size == 9 }
    }

    tab.resize(720, 960)
    tab.set_printing(true)
    expect not cuts_anything_off(tab)
    expect tab.texts(css("tbody tr:has(td)"))[..2] == [
      "1A Finished end panel, left Loose panel 1 30 3 3/4 maple Along its length 1",
      "2A Finished end panel, right Loose panel 1 30 3 3/4 mahogany Along its length 2",
    ]
  })
}

// The lengths are the widest that can be written, and one row is on 99 sheets.
test "the longest values are whole at every width and on paper, with each length on one line" {
  set_time_limit(2m)
  play(() => {
    name = each("W".repeat(80), "Rift sawn white oak ".repeat(4))
    side = inch * 239 + inch * 31 / 32
    owner = signed_in("owner")
    box = stock_shop(owner)
    edit_template(owner, box, design => { design.name = name })
    id = add_kitchen(owner, box)
    plywood_id =
      owner.send(Server.plywood.add(Plywood { name, length: side, width: side, price: 1 }))
    panel = LoosePanel { name, plywood_id, length: side, width: side, quantity: 99 }
    owner.send(Server.cabinets.add_loose(id, panel))

    tab = open_list(owner, id)
    for is_printing in [false, true] {
      tab.set_printing(is_printing)
      narrowest = if is_printing { 660 } else { 320 }
      expect widths_where(tab, narrowest, () => cuts_anything_off(tab)) == []
      lengths = css(".panel-list .length")
      expect tab.texts(lengths).last() == "239 31/32"
      expect widths_where(
        tab,
        narrowest,
        () => tab.bounding_boxes(lengths).any(it => it.height > 24.0),
      ) == []
    }
  })
}

fn widths_where(tab: BrowserTab, narrowest: Int, is_wrong: fn() -> Bool) -> List<Int> {
  var found = List<Int>()
  for width in narrowest..=1_920 by 64 {
    tab.resize(width, 2_000)
    if is_wrong() { found.push(width) }
  }

  found
}
