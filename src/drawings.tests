// The drawings of the sheets, with their keys and their cuts, read back from the page.
import random
import test_tabs { css }
import server/scenarios { becomes_true }
import ../share/sheet { Panel }
import ./cabinets
import ./main { play }
import ./helpers/accounts { signed_in }
import ./helpers/estimator {
  add_job, add_kitchen, add_laundry, issue_now, open_kitchen, set_quantity, shown,
}
import ./helpers/owner { stock_shop }
import ./helpers/page { drawn_on, key_of, rectangle }
import ./helpers/samples { boxes, sized }

with scenarios, test_tabs

test "the key under a sheet names its panels, and counts those that are turned" {
  play(() => {
    owner = signed_in("owner")
    id = add_laundry(owner)
    tab = owner.open_tab(each("/jobs/{id}", "/quotes/{issue_now(owner, id)}"))
    tab.set_printing(each(false, true))
    turned_shelves =
      drawn_on(tab, 1).count(it => it.starts_with("1C") and it.contains(": 10 x 13 3/8"))
    expect key_of(tab, 1) == [
      "1A Side, 6 at 36 × 11 1/4",
      "1B Top or bottom, 6 at 13 1/2 × 11 1/4",
      "1C Shelf, 6 at 13 3/8 × 10, {turned_shelves} turned",
    ]
    expect key_of(tab, 2) == ["1D Back, 3 at 35 × 14, 3 turned"]
    expect key_of(tab, 3) == ["1E Door, 3 at 35 7/8 × 14 7/8"]
  })
}

// Inside its margins, a letter page is about 720 by 960.
test "a sheet with many marks still fits on a page with its key" {
  play(() => {
    owner = signed_in("owner")
    box = stock_shop(owner)
    id = add_job(owner, "Ruiz", "Drawers")
    count = each(6, 30, 100)
    for _ in 0..count {
      owner.send(Server.cabinets.add(id, boxes(1, sized(4, 3, 3), box)))
    }

    tab = owner.open_tab("/jobs/{id}")
    tab.resize(720, 960)
    tab.set_printing(true)
    expect key_of(tab, 1).size == 2 * count
    expect tab.bounding_box(css("figure:first-child")).height < 960.0
  })
}

// Small sizes from so few give panels that are square, turned, or alike but for their marks.
test "each sheet's key accounts for just the panels that are drawn on it" (seed: u32)
    with scenarios, test_tabs {
  set_time_limit(2m)
  play(() => {
    owner = signed_in("owner")
    box = stock_shop(owner)
    id = add_kitchen(owner, box)
    var rng = random.new(seed)
    for _ in 0..10 {
      size = sized(6 * rng.between(1, 4), 6 * rng.between(1, 4), 6)
      owner.send(Server.cabinets.add(id, boxes(rng.between(1, 3), size, box)))
    }

    tab = owner.open_tab("/jobs/{id}")
    :priced(plan) = shown(owner, id).estimate else never
    for i, sheet in plan.sheets {
      var expected = List<Text>()
      for part in plan.items.flat_map(item => item.parts) {
        Panel { item, row, name, length, width, .. } = part.panel
        drawn = sheet.placements.filter(it => (it.panel.item, it.panel.row) == (item, row))
        turned = drawn.count(it => length != width and it.place.width() == length)
        line = "{item + 1}{["A", "B", "C"][row]} {name}, {drawn.size} at {length} × {width}"
        if turned > 0 {
          expected.push("{line}, {turned} turned")
        } else if drawn.size > 0 {
          expected.push(line)
        }
      }

      expect key_of(tab, i + 1) == expected
      expect tab.count(css("figure:nth-child({i + 1}) .panel")) == sheet.placements.size
    }
  })
}

test "every sheet is drawn, with each panel to scale" {
  play(() => {
    tab = open_kitchen()
    expect tab.texts(css("figcaption span"))
      == ["Birch, 80% used", "Birch, 37% used", "Birch, 37% used", "Backer, 68% used"]
    expect tab.attribute(css("figure:first-child svg"), "viewBox") == "0 0 3072 1536"

    sides: List<Text> = ["1A Side: 36 x 24 at 0, 0", "1A Side: 36 x 24 at 36 1/8, 0"]
    shelves = ["0", "28 5/8", "57 1/4"].map(left => "1B Shelf: 28 1/2 x 23 at {left}, 24 1/8")
    expect drawn_on(tab, 1) == sides + shelves
    expect drawn_on(tab, 2) == sides and drawn_on(tab, 3) == sides

    // Only the backs may be turned, and they're the only panels without stripes.
    expect drawn_on(tab, 4)
      == ["0", "29 5/8", "59 1/4"].map(left => "1C Back: 29 1/2 x 35 1/2 at {left}, 0")
    expect tab.count(css(".grain")) == 9 and tab.count(css("figure:nth-child(4) .grain")) == 0
    expect tab.texts(css("figure:nth-child(2) .offcut text")).sorted()
      == ["23 3/4 × 24", "96 × 23 7/8"]
  })
}

test "a sheet's cuts are listed in order, and the chosen one is marked" {
  play(() => {
    tab = open_kitchen()
    tab.click("Cuts for sheet 1")
    tab.click("Next sheet")
    expect tab.texts(css(".cut-steps li")) == [
      "Rip at 24 from 96 × 48",
      "Crosscut at 36 from 96 × 24",
      "Crosscut at 36 from 59 7/8 × 24",
    ]
    expect tab.texts(css("dialog .panel-key li")) == ["1A Side, 2 at 36 × 24"]
    expect rectangle(tab, ".blade") == "96 x 1/8 at 0, 24"

    tab.click(css(".cut-steps li:nth-child(3) button"))
    expect rectangle(tab, ".piece") == "59 7/8 x 24 at 36 1/8, 0"
    expect rectangle(tab, ".blade") == "1/8 x 24 at 72 1/8, 0"
  })
}

test "the cuts of a sheet that's no longer needed close, and stay closed" {
  play(() => {
    owner = signed_in("owner")
    id = add_kitchen(owner, stock_shop(owner))
    tab = owner.open_tab("/jobs/{id}")
    tab.click("Cuts for sheet 4")
    set_quantity(owner, id, 1)
    expect becomes_true(5s, () => tab.is_visible("Sheets (2)")) and tab.count(css("dialog")) == 0
    set_quantity(owner, id, 3)
    expect becomes_true(5s, () => tab.is_visible("Sheets (4)")) and tab.count(css("dialog")) == 0
  })
}

// The dialog's backdrop whites out the rest of the page, which would print as blank paper.
test "a sheet's cuts are printed with nothing after them" {
  play(() => {
    owner = signed_in("owner")
    id = add_kitchen(owner, stock_shop(owner))
    tab = owner.open_tab(each("/jobs/{id}", "/quotes/{issue_now(owner, id)}"))
    tab.click("Cuts for sheet 1")
    tab.set_printing(true)
    (cuts, page) = (tab.bounding_box(css("dialog")), tab.bounding_box(css("main")))
    expect tab.is_visible("Cuts, in order") and page.height <= cuts.height
  })
}

test "a panel's mark follows its cabinet's number" {
  play(() => {
    tab = open_kitchen()
    tab.type("Height", "90")
    tab.click("Add cabinet")
    expect tab.texts(css(".cabinets .item-number")) == ["1", "2"]
    expect drawn_on(tab, 1)[0] == "2A Side: 90 x 24 at 0, 0"
    tab.click("Remove cabinet 1")
    tab.click("Remove")
    expect drawn_on(tab, 1)[0] == "1A Side: 90 x 24 at 0, 0"
  })
}
