// Adding, changing and removing a job's loose panels.
import calls { Edit, Seen }
import test_tabs { BrowserTab, css }
import server/scenarios { wait }
import ../share/inches { inch }
import ./cabinets
import ./jobs
import ./main { play }
import ./plywood
import ./starter_catalog
import ./helpers/accounts { invited, signed_in }
import ./helpers/estimator {
  add_cabinets, add_filler, add_job, add_kitchen, add_starter_job, cabinet_in, edit_loose, loose_in,
  shown,
}
import ./helpers/owner { edit_template, plywood_named, removing, stock_shop, template_named }
import ./helpers/page { fill_in_panel, key_of, price_today, table_rows }
import ./helpers/samples { boxes, four_by_eight, loose, sized }

with scenarios, test_tabs

test "only a job's estimator or an owner adds, changes or removes a loose panel" {
  play(() => {
    (owner, ann, bo) = (signed_in("owner"), invited("ann"), invited("bo"))
    id = add_kitchen(ann, stock_shop(owner))
    add_filler(ann, id)
    edit_loose(owner, id, 1, filler => { filler.quantity = 2 })
    line = shown(ann, id).lines[1].line
    for reply in [
      bo.post_call(Server.cabinets.add_loose(id, loose_in(line))),
      bo.post_call(
        Server.cabinets.update_loose(id, line.id, Edit.of(loose_in(line), loose_in(line)))
      ),
      bo.post_call(Server.cabinets.remove(id, Seen.of(line))),
    ] {
      expect reply.status() == 404
    }

    expect loose_in(line).quantity == 2 and shown(ann, id).summary.cabinet_count == 3
  })
}

test "a loose panel needs a plywood that exists, and a line keeps its kind" {
  play(() => {
    owner = signed_in("owner")
    id = add_kitchen(owner, stock_shop(owner))
    add_filler(owner, id)
    gone = "That plywood has been removed. Choose another."
    expect owner.send(Server.cabinets.add_loose(id, loose("Filler", 30, 3, "gone"))) fails e
      and e.message == gone
    expect edit_loose(owner, id, 1, filler => { filler.plywood_id = "gone" }) fails e
      and e.message == gone

    lines = shown(owner, id).lines.map(it => it.line)
    (box, filler) = (cabinet_in(lines[0]), loose_in(lines[1]))
    expect owner.send(Server.cabinets.update(id, lines[1].id, Edit.of(box, box))) fails e
      and e.kind is :invalid
    expect owner.send(
      Server.cabinets.update_loose(id, lines[0].id, Edit.of(filler, filler))
    ) fails e and e.kind is :invalid
  })
}

test "a loose panel counts toward the 2,000, and a row that's left out doesn't" {
  set_time_limit(2m)
  play(() => {
    owner = signed_in("owner")
    owner.send(Server.starter_catalog.load())
    id = add_job(owner, "Hotel", "Every room")
    for quantity in [99, 99, 52] {
      add_cabinets(owner, id, quantity, "Door base", sized(24, 30, 24))
    }

    expect shown(owner, id).estimate is :priced(plan) and plan.panel_count() == 2_000
    add_filler(owner, id)
    expect shown(owner, id).estimate
      == :unpriced("This job has 2,001 panels. Split it into jobs of up to 2,000.")
  })
}

test "a loose panel is one of a job's 200 lines" {
  set_time_limit(2m)
  play(() => {
    owner = signed_in("owner")
    box = stock_shop(owner)
    id = add_kitchen(owner, box)
    adding = Server.cabinets.add(id, boxes(1, sized(18, 30, 12), box))
    for _ in 1..199 { owner.send(adding) }
    add_filler(owner, id)
    expect owner.send(adding) fails e and e.message.starts_with("A job can list 200")
    expect add_filler(owner, id) fails e and e.message.starts_with("A job can list 200")
  })
}

// ## Through the page

test "fillers and an end panel share the doors' sheet, and the quote keeps them as they were" {
  play(() => {
    (owner, ann) = (signed_in("owner"), invited("ann"))
    id = add_starter_job(ann, "Door base", sized(30, 30, 24))
    walnut = plywood_named(ann, "3/4 walnut")
    tab = ann.open_tab("/jobs/{id}")
    tab.click("Add a loose panel…")
    fill_in_panel(tab, "Filler", walnut, "30", "3")
    tab.type("How many", "2")
    tab.click("Add loose panel")
    expect tab.value(css(".new-panel select")) == walnut and tab.value("Panel name") == ""
    fill_in_panel(tab, "End panel", walnut, "84", "24")
    tab.click("Add loose panel")
    expect tab.texts(css(".cabinets :is(.item-number, strong, small)"))[3..] == [
      "2",
      "2 × Filler",
      "30 × 3 in, 3/4 walnut, along the grain",
      "3",
      "1 × End panel",
      "84 × 24 in, 3/4 walnut, along the grain",
    ]
    walnut_key: List<Text> = [
      "1E Paired door, 2 at 29 7/8 × 14 7/8",
      "2A Filler, 2 at 30 × 3",
      "3A End panel, 1 at 84 × 24",
    ]
    expect key_of(tab, 2) == walnut_key and price_today(tab) == "$298.00"
    expect shown(ann, id).summary.cabinet_count == 1

    tab.click("Issue quote")
    tab.click("Issue")
    tab.click("Open the job")
    tab.click("Edit loose panel 3")
    tab.type("Panel width", "36")
    tab.click("Save")
    expect price_today(tab) == "$466.00" and tab.is_visible("2 sheets at $168.00")
    edit_template(owner, template_named(owner, "Door base"), design => {
      design.panels[2].width = :fixed(inch * 3)
    })

    tab.click("Quote 1001")
    expect tab.texts(css(".items small"))
      == ["30 W × 30 H × 24 D", "30 × 3 in, 3/4 walnut", "84 × 24 in, 3/4 walnut"]
    expect tab.has_text(css(".items"), "2 × Filler")
      and tab.texts(css(".sum strong")) == ["$298.00"]
    expect key_of(tab, 2) == walnut_key
    tab.click("Panels (12)")
    expect table_rows(tab)[2]
      == "1C | Stretcher | Door base | 2 | 28 1/2 | 4 | 3/4 maple | Along its length | 1"
    expect table_rows(tab)[6..] == [
      "2A | Filler | Loose panel | 2 | 30 | 3 | 3/4 walnut | Along its length | 2",
      "3A | End panel | Loose panel | 1 | 84 | 24 | 3/4 walnut | Along its length | 2",
    ]
  })
}

fn remove_first_panel(tab: BrowserTab) {
  tab.click("Remove loose panel 1")
  expect tab.is_visible("Remove 1 × Top?")
    and tab.is_visible("It's 40 × 60 in, Oak, may be turned.")
  tab.click("Remove")
}

test "a job of one loose panel gets a quote, which outlasts the panel and its plywood" {
  play(() => {
    (owner, ann) = (signed_in("owner"), invited("ann"))
    if each(true, false) { owner.send(Server.starter_catalog.load()) }
    oak = owner.send(Server.plywood.add(four_by_eight("Oak", 120)))
    id = add_job(ann, "Ruiz", "Desk")
    tab = ann.open_tab("/jobs/{id}")
    tab.click("Add a loose panel…")
    fill_in_panel(tab, "Top", oak, "40", "60")
    tab.click("Add loose panel")
    tab.click("Cancel")
    expect tab.has_text(
      css(".cabinets .danger"),
      "“Top” is 40 × 60 in, and a sheet of Oak gives only 96 × 48.",
    )
    expect tab.is_visible("There's no price, since loose panel 1 can't be cut.")
      and price_today(tab) == ""

    tab.click("Edit loose panel 1")
    tab.click("The grain has to run along its length")
    tab.click("Save")
    expect price_today(tab) == "$120.00" and shown(ann, id).summary.cabinet_count == 0
    tab.click("Issue quote")
    tab.click("Issue")
    copy_id = ann.send(Server.jobs.duplicate(id))

    for (job_id, title) in [(id, "“Desk”"), (copy_id, "“Desk (copy)”")] {
      expect owner.send(removing(owner, "Oak")) fails e and e.message.contains("{title} for Ruiz")
      tab.visit("/jobs/{job_id}")
      remove_first_panel(tab)
    }

    owner.send(removing(owner, "Oak"))
    tab.visit("/quotes/1001")
    expect tab.texts(css(".halves h3")).size == 2 and tab.is_visible("Loose panels")
    expect tab.texts(css("figcaption span, .sum strong")) == ["$120.00", "Oak, 52% used"]
    expect key_of(tab, 1) == ["1A Top, 1 at 40 × 60, 1 turned"]
  })
}

test "a loose panel that's half entered is still there after a reload, until it's added or canceled" {
  play(() => {
    owner = signed_in("owner")
    id = add_kitchen(owner, stock_shop(owner))
    backer = plywood_named(owner, "Backer")
    tab = owner.open_tab("/jobs/{id}")
    tab.click("Add a loose panel…")
    tab.click("The grain has to run along its length")
    fill_in_panel(tab, "Liner", backer, "20", "")
    if each(true, false) {
      tab.click(css("nav a", text: "Plywood"))
      tab.back()
    } else {
      tab.reload()
    }

    tab.type("Panel width", "10 1/2")
    is_added = each(true, false)
    tab.click(if is_added { "Add loose panel" } else { "Cancel" })
    tab.reload()
    expect tab.is_visible("Add a loose panel…")
    expect tab.is_visible("20 × 10 1/2 in, Backer, may be turned") == is_added
    expect tab.screen().contains("Liner") == is_added
  })
}

test "a loose panel that's changed while the question is open isn't removed, even if it's changed back" {
  play(() => {
    owner = signed_in("owner")
    id = add_kitchen(owner, stock_shop(owner))
    add_filler(owner, id)
    tab = owner.open_tab("/jobs/{id}")
    tab.click("Remove loose panel 2")
    edit_loose(owner, id, 1, filler => { filler.quantity = 2 })
    edit_loose(owner, id, 1, filler => { filler.quantity = each(1, 3) })
    tab.click("Remove")
    expect tab.has_text(css("body"), "changed") and shown(owner, id).lines.size == 2
  })
}

test "a loose panel that's saved unchanged while the question is open is removed, and can't then be edited" {
  play(() => {
    (owner, ann) = (signed_in("owner"), invited("ann"))
    owner.send(Server.starter_catalog.load())
    id = add_job(ann)
    add_filler(ann, id)
    line = shown(ann, id).lines[0].line
    saving = Server.cabinets.update_loose(id, line.id, Edit.of(loose_in(line), loose_in(line)))
    tab = ann.open_tab("/jobs/{id}")
    tab.click("Remove loose panel 1")
    _ = owner.send(saving)
    wait(each(0s, 20s))
    tab.click("Remove")
    expect shown(ann, id).lines.is_empty()
    expect owner.send(saving) fails e
      and e.message == "That loose panel has been removed from the job."
  })
}
