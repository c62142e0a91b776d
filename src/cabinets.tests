// Adding, changing and removing a job's cabinets.
import calls { Edit }
import tasks
import test_tabs { css }
import server/scenarios { becomes_true, kill, start, wait }
import ../share/template { Template }
import ./main { play }
import ./starter_catalog
import ./templates
import ./helpers/accounts { invited, signed_in }
import ./helpers/estimator {
  add_kitchen, add_laundry, add_starter_job, cabinet_in, remove_line, set_quantity, shown,
}
import ./helpers/owner { stock_shop, template_named }
import ./helpers/page { price_today }
import ./helpers/samples { boxes, sized }

with scenarios, test_tabs

test "a retired template stays in its jobs, and can't be added to one" {
  play(() => {
    owner = signed_in("owner")
    box = stock_shop(owner)
    id = add_kitchen(owner, box)
    owner.send(Server.templates.set_retired(box, true))
    line = shown(owner, id).lines[0].line
    expect owner.send(Server.cabinets.add(id, cabinet_in(line))) fails e
      and e.message == "“Box” has been retired. Choose another template."

    set_quantity(owner, id, 1)
    expect shown(owner, id).estimate is :priced(plan) and plan.panel_count() == 4
  })
}

test "a cabinet can't be changed to a template that's retired or isn't there" {
  play(() => {
    owner = signed_in("owner")
    box = stock_shop(owner)
    id = add_kitchen(owner, box)
    crate = owner.send(Server.templates.add(Template {
      ..owner.send(Server.templates.one(box)).template,
      name: "Crate",
    }))

    owner.send(Server.templates.set_retired(crate, true))
    line = shown(owner, id).lines[0].line
    for template_id in [crate, "made-up"] {
      cabinet = Cabinet { ..cabinet_in(line), template_id }
      expect owner.send(
        Server.cabinets.update(id, line.id, Edit.of(cabinet_in(line), cabinet))
      ) fails e and e.kind is :invalid
      expect owner.send(Server.cabinets.add(id, cabinet)) fails e and e.kind is :invalid
    }
  })
}

test "a cabinet is added once, even if it's sent again after the server is killed" {
  play(() => {
    owner = signed_in("owner")
    box = stock_shop(owner)
    id = add_kitchen(owner, box)
    adding = Server.cabinets.add(id, boxes(1, sized(18, 30, 12), box))
    same_call = owner.with_header("idempotency-key", "k1")
    same_call.send(adding)
    kill()
    start([])
    same_call.send(adding)
    expect shown(owner, id).lines.size == 2
  })
}

test "an estimator and an owner add cabinets at the same moment, and none is lost" {
  play(() => {
    simulate(only: [], () => {
      people = [signed_in("owner"), invited("ann")]
      box = stock_shop(people[0])
      id = add_kitchen(people[1], box)
      _ = tasks.map_index(4, i => {
        people[i % 2].post_call(Server.cabinets.add(id, boxes(1, sized(10 + i, 30, 12), box)))
      })

      expect shown(people[1], id).summary.cabinet_count == 7
    })
  })
}

test "a job that's full takes no more cabinets" {
  set_time_limit(2m)
  play(() => {
    owner = signed_in("owner")
    box = stock_shop(owner)
    id = add_kitchen(owner, box)
    adding = Server.cabinets.add(id, boxes(1, sized(18, 30, 12), box))
    for _ in 1..max_lines { owner.send(adding) }
    expect owner.send(adding) fails e
      and e.message.starts_with("A job can list 200 cabinets and loose panels.")
  })
}

// ## Through the page

test "an estimator starts a job, and its price follows each cabinet" {
  play(() => {
    _ = stock_shop(signed_in("owner"))
    tab = invited("ann").open_tab("/")
    expect tab.is_visible("There are no jobs yet. Start one with New job.")
    tab.click("New job")
    tab.type("Customer", "Ruiz")
    tab.type("Job", "Kitchen")
    tab.click("Start job")
    expect tab.is_visible("Add a cabinet to see its sheets and its price.")

    expect tab.value("Height") == "36"
    tab.type("Quantity", "3")
    tab.click("Add cabinet")
    expect price_today(tab) == "$270.00"
    expect tab.texts(css(".charges small, .charges .number"))
      == ["3 sheets at $80.00", "$240.00", "1 sheet at $30.00", "$30.00"]
    expect tab.is_visible("By area alone you'd have counted 3 sheets, and lost $80.00.")

    // At this depth two rows of sides fit on a sheet.
    tab.click("Edit cabinet 1")
    tab.type(css("dialog .side-by-side > :nth-child(3) input"), "23 15/16")
    tab.click("Save")
    expect tab.is_visible("30 W × 36 H × 23 15/16 D") and price_today(tab) == "$190.00"
    expect tab.is_visible("By area alone you'd have counted 3 sheets too.")

    tab.click("Remove cabinet 1")
    tab.click("Remove")
    expect price_today(tab) == ""
  })
}

test "removing a cabinet asks first, and is refused if the cabinet changes meanwhile" {
  play(() => {
    owner = signed_in("owner")
    id = add_laundry(owner)
    (tab, other) = (owner.open_tab("/jobs/{id}"), owner.open_tab("/jobs/{id}"))
    tab.click("Remove cabinet 1")
    expect tab.is_visible("Remove 3 × Wall cabinet?") and tab.is_visible("It's 15 W × 36 H × 12 D.")
    tab.click("Cancel")
    expect price_today(tab) == "$298.00"

    tab.click("Remove cabinet 1")
    other.click("Edit cabinet 1")
    other.type(css("dialog .count-and-label > :first-child input"), "2")
    other.click("Save")
    wait(each(0s, 20s))
    tab.click("Remove")
    expect tab.has_text(css("body"), "changed")
    expect tab.texts(css(".cabinets strong")) == ["2 × Wall cabinet"]

    tab.click("Remove cabinet 1")
    expect tab.is_visible("Remove 2 × Wall cabinet?")
    tab.click("Remove")
    expect price_today(tab) == "" and shown(owner, id).lines.is_empty()
  })
}

test "the question names the cabinet as it is now, with its label, and only that one goes" {
  play(() => {
    owner = signed_in("owner")
    id = add_kitchen(owner, stock_shop(owner))
    tab = owner.open_tab("/jobs/{id}")
    tab.type("Label, if any", "Island")
    tab.click("Add cabinet")
    tab.click("Remove cabinet 2")
    expect tab.is_visible("It's 30 W × 36 H × 24 D, labeled “Island”.")
    tab.press("escape")

    set_quantity(owner, id, 5)
    expect becomes_true(15s, () => tab.is_visible("5 × Box"))
    tab.click("Remove cabinet 1")
    expect tab.is_visible("Remove 5 × Box?")
    tab.click("Remove")
    expect shown(owner, id).lines.map(it => cabinet_in(it.line).label) == ["Island"]
  })
}

test "the question shows the whole of a long label" {
  play(() => {
    owner = signed_in("owner")
    tab = owner.open_tab("/jobs/{add_kitchen(owner, stock_shop(owner))}")
    tab.resize(390, 800)
    tab.type("Label, if any", "W".repeat(80))
    tab.click("Add cabinet")
    tab.click("Remove cabinet 2")
    expect not tab.overflows_horizontally(css("dialog"))
  })
}

test "a cabinet that's changed and changed back while the question is open isn't removed" {
  play(() => {
    owner = signed_in("owner")
    id = add_kitchen(owner, stock_shop(owner))
    tab = owner.open_tab("/jobs/{id}")
    tab.click("Remove cabinet 1")
    for quantity in [2, 3] { set_quantity(owner, id, quantity) }
    tab.click("Remove")
    expect tab.has_text(css("body"), "changed") and price_today(tab) == "$270.00"
  })
}

test "a cabinet that's saved unchanged while the question is open is removed, and can't then be edited" {
  play(() => {
    (owner, ann) = (signed_in("owner"), invited("ann"))
    id = add_starter_job(ann, "Wall cabinet", sized(18, 30, 12))
    line = shown(ann, id).lines[0].line
    saving = Server.cabinets.update(id, line.id, Edit.of(cabinet_in(line), cabinet_in(line)))
    tab = ann.open_tab("/jobs/{id}")
    tab.click("Remove cabinet 1")
    _ = owner.send(saving)
    wait(each(0s, 20s))
    tab.click("Remove")
    expect shown(ann, id).lines.is_empty()
    expect owner.send(saving) fails e and e.message == "That cabinet has been removed from the job."
  })
}

test "the question goes if its cabinet is removed elsewhere" {
  play(() => {
    owner = signed_in("owner")
    id = add_kitchen(owner, stock_shop(owner))
    tab = owner.open_tab("/jobs/{id}")
    tab.click("Add cabinet")
    tab.click("Remove cabinet 1")
    remove_line(owner, id, 0)
    expect becomes_true(15s, () => tab.count(css("dialog")) == 0)
    expect tab.texts(css(".cabinets strong")) == ["1 × Box"] and shown(owner, id).lines.size == 1
  })
}

test "a cabinet that can't be cut is marked, and the job has no price until it's mended" {
  play(() => {
    owner = signed_in("owner")
    tab = owner.open_tab("/jobs/{add_kitchen(owner, stock_shop(owner))}")
    tab.type("Height", "100")
    tab.click("Add cabinet")
    expect tab.texts(css(".cabinets li:nth-child(2) .danger"))
      == ["“Side” is 100 × 24 in, and a sheet of Birch gives only 96 × 48."]
    expect tab.count(css(".cabinets .danger")) == 1 and price_today(tab) == ""
    expect tab.is_visible("There's no price, since cabinet 2 can't be cut.")
    expect not tab.is_visible("Issue quote")
    tab.click("Remove cabinet 2")
    tab.click("Remove")
    expect price_today(tab) == "$270.00"
  })
}

test "the reason that a cabinet can't be cut is shown in full" {
  play(() => {
    owner = signed_in("owner")
    tab = owner.open_tab("/jobs/{add_kitchen(owner, stock_shop(owner))}")
    tab.resize(each(1280, 390), 800)
    tab.type("Depth", "49")
    tab.click("Add cabinet")
    reason = css(".cabinets small:has(.danger)")
    expect tab.has_text(reason, "since its grain matters.")
      and not tab.overflows_horizontally(reason)
  })
}

test "a cabinet that's half entered is still there after a reload" {
  play(() => {
    owner = signed_in("owner")
    owner.send(Server.starter_catalog.load())
    tab = owner.open_tab("/jobs/{add_kitchen(owner, template_named(owner, "Base cabinet"))}")
    tab.type("Template", template_named(owner, "Tall pantry"))
    tab.type("Height", "90")
    tab.reload()
    tab.click("Add cabinet")
    expect tab.texts(css(".cabinets li:nth-child(2) :is(strong, small)"))
      == ["1 × Tall pantry", "18 W × 90 H × 24 D"]
  })
}

test "a cabinet is added once, whatever the network does" {
  play(() => {
    owner = signed_in("owner")
    id = add_kitchen(owner, stock_shop(owner))
    tab = owner.open_tab("/jobs/{id}")
    tab.set_network(each(:lost_request(1), :lost_reply(1), :repeat(5s)))
    tab.click("Add cabinet")
    wait(45s)
    expect shown(owner, id).lines.size == 2
  })
}
