// The drawings and the cut list, read back from the page.
import random
import test_tabs { BrowserTab, css }
import server/scenarios { TestClient, becomes_true }
import ../share/catalog { Plywood }
import ../share/inches { inch }
import ../share/job { LoosePanel }
import ../share/sheet { Panel }
import ./account { joined }
import ./cabinets
import ./main { play }
import ./plywood
import ./starter_catalog
import ./helpers/accounts { signed_in }
import ./helpers/estimator {
  add_cabinets, add_job, add_kitchen, add_laundry, issue_now, set_quantity, shown,
}
import ./helpers/owner { edit_template, plywood_named, set_price, stock_shop }
import ./helpers/page { drawn_on, key_of, price_today, rectangle, table_rows }
import ./helpers/samples { boxes, four_by_eight, loose, sized }

// So two quotes share a fingerprint only if they're the same, or if SHA-256 collides.
test "a whole quote can be read back from what its fingerprint hashes" (contents: Contents) {
  hashed = json.encode(contents)
  expect fingerprint_of(contents.names, contents.plan) == codec.hex(sha256.sha256(hashed))
  expect json.decode<Contents>(hashed) == contents
}

test "an open job follows the owner's new price" with scenarios, test_tabs {
  play(() => {
    (owner, ann) = (signed_in("owner"), joined("ann"))
    tab = ann.open_tab("/jobs/{add_kitchen(ann, stock_shop(owner))}")
    set_price(owner, "Birch", 100)
    expect becomes_true(15s, () => price_today(tab) == "$330.00")
  })
}

fn open_kitchen() -> BrowserTab {
  owner = signed_in("owner")
  owner.open_tab("/jobs/{add_kitchen(owner, stock_shop(owner))}")
}

test "the key under a sheet names its panels, and counts those that are turned"
    with scenarios, test_tabs {
  play(() => {
    owner = signed_in("owner")
    id = add_laundry(owner)
    tab = owner.open_tab(each("/jobs/{id}", "/quotes/{issue_now(owner, id)}"))
    tab.set_printing(each(false, true))
    turned_shelves =
      drawn_on(tab, 1).count(it => it.starts_with("1C") and it.contains(": 10 x 13 3/8"))
    expect key_of(tab, 1) == [
      "1A Side, 6 at 36 × 11 1/4",
      "1B Top or bottom, 6 at 13 1/2 × 11 1/4",
      "1C Shelf, 6 at 13 3/8 × 10, {turned_shelves} turned",
    ]
    expect key_of(tab, 2) == ["1D Back, 3 at 35 × 14, 3 turned"]
    expect key_of(tab, 3) == ["1E Door, 3 at 35 7/8 × 14 7/8"]
  })
}

// Inside its margins, a letter page is about 720 by 960.
test "a sheet with many marks still fits on a page with its key" with scenarios, test_tabs {
  play(() => {
    owner = signed_in("owner")
    box = stock_shop(owner)
    id = add_job(owner, "Ruiz", "Drawers")
    count = each(6, 30, 100)
    for _ in 0..count {
      owner.send(Server.cabinets.add(id, boxes(1, sized(4, 3, 3), box)))
    }

    tab = owner.open_tab("/jobs/{id}")
    tab.resize(720, 960)
    tab.set_printing(true)
    expect key_of(tab, 1).size == 2 * count
    expect tab.bounding_box(css("figure:first-child")).height < 960.0
  })
}

// Small sizes from so few give panels that are square, turned, or alike but for their marks.
test "each sheet's key accounts for just the panels that are drawn on it" (seed: u32)
    with scenarios, test_tabs {
  set_time_limit(2m)
  play(() => {
    owner = signed_in("owner")
    box = stock_shop(owner)
    id = add_kitchen(owner, box)
    var rng = random.new(seed)
    for _ in 0..10 {
      size = sized(6 * rng.between(1, 4), 6 * rng.between(1, 4), 6)
      owner.send(Server.cabinets.add(id, boxes(rng.between(1, 3), size, box)))
    }

    tab = owner.open_tab("/jobs/{id}")
    :priced(plan) = shown(owner, id).estimate else never
    for i, sheet in plan.sheets {
      var expected = List<Text>()
      for part in plan.items.flat_map(item => item.parts) {
        Panel { item, row, name, length, width, .. } = part.panel
        drawn = sheet.placements.filter(it => (it.panel.item, it.panel.row) == (item, row))
        turned = drawn.count(it => length != width and it.place.width() == length)
        line = "{item + 1}{["A", "B", "C"][row]} {name}, {drawn.size} at {length} × {width}"
        if turned > 0 {
          expected.push("{line}, {turned} turned")
        } else if drawn.size > 0 {
          expected.push(line)
        }
      }

      expect key_of(tab, i + 1) == expected
      expect tab.count(css("figure:nth-child({i + 1}) .panel")) == sheet.placements.size
    }
  })
}

test "every sheet is drawn, with each panel to scale" with scenarios, test_tabs {
  play(() => {
    tab = open_kitchen()
    expect tab.texts(css("figcaption span"))
      == ["Birch, 80% used", "Birch, 37% used", "Birch, 37% used", "Backer, 68% used"]
    expect tab.attribute(css("figure:first-child svg"), "viewBox") == "0 0 3072 1536"

    sides: List<Text> = ["1A Side: 36 x 24 at 0, 0", "1A Side: 36 x 24 at 36 1/8, 0"]
    shelves = ["0", "28 5/8", "57 1/4"].map(left => "1B Shelf: 28 1/2 x 23 at {left}, 24 1/8")
    expect drawn_on(tab, 1) == sides + shelves
    expect drawn_on(tab, 2) == sides and drawn_on(tab, 3) == sides

    // Only the backs may be turned, and they're the only panels without stripes.
    expect drawn_on(tab, 4)
      == ["0", "29 5/8", "59 1/4"].map(left => "1C Back: 29 1/2 x 35 1/2 at {left}, 0")
    expect tab.count(css(".grain")) == 9 and tab.count(css("figure:nth-child(4) .grain")) == 0
    expect tab.texts(css("figure:nth-child(2) .offcut text")).sorted()
      == ["23 3/4 × 24", "96 × 23 7/8"]
  })
}

test "a sheet's cuts are listed in order, and the chosen one is marked" with scenarios, test_tabs {
  play(() => {
    tab = open_kitchen()
    tab.click("Cuts for sheet 1")
    tab.click("Next sheet")
    expect tab.texts(css(".cut-steps li")) == [
      "Rip at 24 from 96 × 48",
      "Crosscut at 36 from 96 × 24",
      "Crosscut at 36 from 59 7/8 × 24",
    ]
    expect tab.texts(css("dialog .panel-key li")) == ["1A Side, 2 at 36 × 24"]
    expect rectangle(tab, ".blade") == "96 x 1/8 at 0, 24"

    tab.click(css(".cut-steps li:nth-child(3) button"))
    expect rectangle(tab, ".piece") == "59 7/8 x 24 at 36 1/8, 0"
    expect rectangle(tab, ".blade") == "1/8 x 24 at 72 1/8, 0"
  })
}

test "the cuts of a sheet that's no longer needed close, and stay closed"
    with scenarios, test_tabs {
  play(() => {
    owner = signed_in("owner")
    id = add_kitchen(owner, stock_shop(owner))
    tab = owner.open_tab("/jobs/{id}")
    tab.click("Cuts for sheet 4")
    set_quantity(owner, id, 1)
    expect becomes_true(5s, () => tab.is_visible("Sheets (2)")) and tab.count(css("dialog")) == 0
    set_quantity(owner, id, 3)
    expect becomes_true(5s, () => tab.is_visible("Sheets (4)")) and tab.count(css("dialog")) == 0
  })
}

// The dialog's backdrop whites out the rest of the page, which would print as blank paper.
test "a sheet's cuts are printed with nothing after them" with scenarios, test_tabs {
  play(() => {
    owner = signed_in("owner")
    id = add_kitchen(owner, stock_shop(owner))
    tab = owner.open_tab(each("/jobs/{id}", "/quotes/{issue_now(owner, id)}"))
    tab.click("Cuts for sheet 1")
    tab.set_printing(true)
    (cuts, page) = (tab.bounding_box(css("dialog")), tab.bounding_box(css("main")))
    expect tab.is_visible("Cuts, in order") and page.height <= cuts.height
  })
}

test "the cut list has each panel's count, size and sheets" with scenarios, test_tabs {
  play(() => {
    tab = open_kitchen()
    expect tab.is_visible("Sheets (4)")
    tab.click("Panels (12)")
    expect table_rows(tab) == [
      "1A | Side | Box | 6 | 36 | 24 | Birch | Along its length | 1, 2, 3",
      "1B | Shelf | Box | 3 | 28 1/2 | 23 | Birch | Along its length | 1",
      "1C | Back | Box | 3 | 35 1/2 | 29 1/2 | Backer | Either way | 4",
    ]
  })
}

test "a panel's mark follows its cabinet's number" with scenarios, test_tabs {
  play(() => {
    tab = open_kitchen()
    tab.type("Height", "90")
    tab.click("Add cabinet")
    expect tab.texts(css(".cabinets .item-number")) == ["1", "2"]
    expect drawn_on(tab, 1)[0] == "2A Side: 90 x 24 at 0, 0"
    tab.click("Remove cabinet 1")
    tab.click("Remove")
    expect drawn_on(tab, 1)[0] == "1A Side: 90 x 24 at 0, 0"
  })
}

// ## The whole of each value in the list of panels

// Opens the list on the job's page, or on its quote's.
fn open_list(owner: TestClient, id: Str) -> BrowserTab {
  tab = owner.open_tab(each("/jobs/{id}", "/quotes/{issue_now(owner, id)}"))
  tab.click(css("[role=tab]:last-of-type"))
  tab
}

fn cuts_anything_off(tab: BrowserTab) -> Bool {
  tab.overflows_horizontally(css("html, .cut-list, .cut-list :is(th, th span, td)"))
}

test "two end panels and their plywoods can be told apart in the list" with scenarios, test_tabs {
  play(() => {
    owner = signed_in("owner")
    owner.send(Server.starter_catalog.load())
    maple = plywood_named(owner, "3/4 maple")
    mahogany = owner.send(Server.plywood.add(four_by_eight("3/4 mahogany", 210)))
    id = add_job(owner, "Ruiz", "Island")
    owner.send(Server.cabinets.add_loose(id, loose("Finished end panel, left", 30, 3, maple)))
    owner.send(Server.cabinets.add_loose(id, loose("Finished end panel, right", 30, 3, mahogany)))
    expect shown(owner, id).offer?.total == 302
    if each(false, true) {
      add_cabinets(owner, id, 1, "Wall cabinet", sized(18, 30, 12))
    }

    tab = open_list(owner, id)
    for width in [1_280, 375, 768, 1_024, 1_920] {
      tab.resize(width, 900)
      expect not cuts_anything_off(tab)
      if width >= 1_280 { expect tab.bounding_boxes(css(".cut-list th")).size == 9 }
    }

    tab.resize(720, 960)
    tab.set_printing(true)
    expect not cuts_anything_off(tab)
    expect tab.texts(css("tbody tr:has(td)"))[..2] == [
      "1A Finished end panel, left Loose panel 1 30 3 3/4 maple Along its length 1",
      "2A Finished end panel, right Loose panel 1 30 3 3/4 mahogany Along its length 2",
    ]
  })
}

// The lengths are the widest that can be written, and one row is on 99 sheets.
test "the longest values are whole at every width and on paper, with each length on one line"
    with scenarios, test_tabs {
  set_time_limit(2m)
  play(() => {
    name = each("W".repeat(80), "Rift sawn white oak ".repeat(4))
    side = inch * 239 + inch * 31 / 32
    owner = signed_in("owner")
    box = stock_shop(owner)
    edit_template(owner, box, design => { design.name = name })
    id = add_kitchen(owner, box)
    plywood_id =
      owner.send(Server.plywood.add(Plywood { name, length: side, width: side, price: 1 }))
    panel = LoosePanel { name, plywood_id, length: side, width: side, quantity: 99 }
    owner.send(Server.cabinets.add_loose(id, panel))

    tab = open_list(owner, id)
    for is_printing in [false, true] {
      tab.set_printing(is_printing)
      narrowest = if is_printing { 660 } else { 320 }
      expect widths_where(tab, narrowest, () => cuts_anything_off(tab)) == []
      lengths = css(".cut-list .length")
      expect tab.texts(lengths).last() == "239 31/32"
      expect widths_where(
        tab,
        narrowest,
        () => tab.bounding_boxes(lengths).any(it => it.height > 24.0),
      ) == []
    }
  })
}

fn widths_where(tab: BrowserTab, narrowest: Int, is_wrong: fn() -> Bool) -> List<Int> {
  var found = List<Int>()
  for width in narrowest..=1_920 by 64 {
    tab.resize(width, 2_000)
    if is_wrong() { found.push(width) }
  }

  found
}
