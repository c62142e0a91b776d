// An estimator's work on a job, through the page.
import calls { Edit, Seen }
import test_tabs { BrowserTab, css }
import server/scenarios { becomes_true, wait }
import ../share/job { JobDetails }
import ./account { joined, signed_in }
import ./jobs { add_kitchen, cabinet_in, set_quantity, shown }
import ./main { play }
import ./people { invited }
import ./plywood { four_by_eight, set_price }
import ./templates { stock_shop }
import ./starter_catalog { add_wall_cabinets }

with scenarios, test_tabs

fn total(tab: BrowserTab) -> Text { tab.texts(css(".price-card .total")).join("") }

test "an estimator starts a job, and its price follows each cabinet" {
  play(() => {
    _ = stock_shop(signed_in("owner"))
    tab = joined("ann").open_tab("/")
    expect tab.is_visible("There are no jobs yet. Start one with New job.")
    tab.click("New job")
    tab.type("Customer", "Ruiz")
    tab.type("Job", "Kitchen")
    tab.click("Start job")
    expect tab.is_visible("Add a cabinet to see its sheets and its price.")

    expect tab.value("Height") == "36"
    tab.type("Quantity", "3")
    tab.click("Add cabinet")
    expect total(tab) == "$270.00"
    expect tab.texts(css(".charges small, .charges .number"))
      == ["3 sheets at $80.00", "$240.00", "1 sheet at $30.00", "$30.00"]
    expect tab.is_visible("By area alone you'd have counted 3 sheets, and lost $80.00.")

    // At this depth two rows of sides fit on a sheet.
    tab.click("Edit cabinet 1")
    tab.type(css("dialog .side-by-side > :nth-child(3) input"), "23 15/16")
    tab.click("Save")
    expect tab.is_visible("30 W × 36 H × 23 15/16 D") and total(tab) == "$190.00"
    expect tab.is_visible("By area alone you'd have counted 3 sheets too.")

    tab.click("Remove cabinet 1")
    tab.click("Remove")
    expect total(tab) == ""
  })
}

test "removing a cabinet asks first, and is refused if the cabinet changes meanwhile" {
  play(() => {
    owner = signed_in("owner")
    id = add_wall_cabinets(owner)
    (tab, other) = (owner.open_tab("/jobs/{id}"), owner.open_tab("/jobs/{id}"))
    tab.click("Remove cabinet 1")
    expect tab.is_visible("Remove 3 × Wall cabinet?") and tab.is_visible("It's 15 W × 36 H × 12 D.")
    tab.click("Cancel")
    expect total(tab) == "$298.00"

    tab.click("Remove cabinet 1")
    other.click("Edit cabinet 1")
    other.type(css("dialog .count-and-label > :first-child input"), "2")
    other.click("Save")
    wait(each(0s, 20s))
    tab.click("Remove")
    expect tab.has_text(css("body"), "changed")
    expect tab.texts(css(".cabinets strong")) == ["2 × Wall cabinet"]

    tab.click("Remove cabinet 1")
    expect tab.is_visible("Remove 2 × Wall cabinet?")
    tab.click("Remove")
    expect total(tab) == "" and shown(owner, id).lines.is_empty()
  })
}

test "the question names the cabinet as it is now, with its label, and only that one goes" {
  play(() => {
    owner = signed_in("owner")
    id = add_kitchen(owner, stock_shop(owner))
    tab = owner.open_tab("/jobs/{id}")
    tab.type("Label, if any", "Island")
    tab.click("Add cabinet")
    tab.click("Remove cabinet 2")
    expect tab.is_visible("It's 30 W × 36 H × 24 D, labeled “Island”.")
    tab.press("escape")

    set_quantity(owner, id, 5)
    expect becomes_true(15s, () => tab.is_visible("5 × Box"))
    tab.click("Remove cabinet 1")
    expect tab.is_visible("Remove 5 × Box?")
    tab.click("Remove")
    expect shown(owner, id).lines.map(it => cabinet_in(it.line).label) == ["Island"]
  })
}

test "the question shows the whole of a long label" {
  play(() => {
    owner = signed_in("owner")
    tab = owner.open_tab("/jobs/{add_kitchen(owner, stock_shop(owner))}")
    tab.resize(390, 800)
    tab.type("Label, if any", "W".repeat(80))
    tab.click("Add cabinet")
    tab.click("Remove cabinet 2")
    expect not tab.overflows_horizontally(css("dialog"))
  })
}

test "a cabinet that's changed and changed back while the question is open isn't removed" {
  play(() => {
    owner = signed_in("owner")
    id = add_kitchen(owner, stock_shop(owner))
    tab = owner.open_tab("/jobs/{id}")
    tab.click("Remove cabinet 1")
    for quantity in [2, 3] { set_quantity(owner, id, quantity) }
    tab.click("Remove")
    expect tab.has_text(css("body"), "changed") and total(tab) == "$270.00"
  })
}

test "the question goes if its cabinet is removed elsewhere" {
  play(() => {
    owner = signed_in("owner")
    id = add_kitchen(owner, stock_shop(owner))
    tab = owner.open_tab("/jobs/{id}")
    tab.click("Add cabinet")
    tab.click("Remove cabinet 1")
    owner.send(Server.cabinets.remove(id, Seen.of(shown(owner, id).lines[0].line)))
    expect becomes_true(15s, () => tab.count(css("dialog")) == 0)
    expect tab.texts(css(".cabinets strong")) == ["1 × Box"] and shown(owner, id).lines.size == 1
  })
}

test "a cabinet that can't be cut is marked, and the job has no price until it's mended" {
  play(() => {
    owner = signed_in("owner")
    tab = owner.open_tab("/jobs/{add_kitchen(owner, stock_shop(owner))}")
    tab.type("Height", "100")
    tab.click("Add cabinet")
    expect tab.texts(css(".cabinets li:nth-child(2) .danger"))
      == ["“Side” is 100 × 24 in, and a sheet of Birch gives only 96 × 48."]
    expect tab.count(css(".cabinets .danger")) == 1 and total(tab) == ""
    expect tab.is_visible("There's no price, since cabinet 2 can't be cut.")
    expect not tab.is_visible("Issue quote")
    tab.click("Remove cabinet 2")
    tab.click("Remove")
    expect total(tab) == "$270.00"
  })
}

test "the reason that a cabinet can't be cut is shown in full" {
  play(() => {
    owner = signed_in("owner")
    tab = owner.open_tab("/jobs/{add_kitchen(owner, stock_shop(owner))}")
    tab.resize(each(1280, 390), 800)
    tab.type("Depth", "49")
    tab.click("Add cabinet")
    reason = css(".cabinets small:has(.danger)")
    expect tab.has_text(reason, "since its grain matters.")
      and not tab.overflows_horizontally(reason)
  })
}

test "choosing a template fills in its usual size, and it's offered again for the next cabinet" {
  play(() => {
    owner = signed_in("owner")
    owner.send(Server.starter_catalog.load())
    all_templates = owner.send(Server.templates.list())
    tab = owner.open_tab("/jobs/{add_kitchen(owner, all_templates[0].id)}")
    tab.type("Template", all_templates[3].id)
    expect tab.value("Height") == "84"
    tab.type("Height", "90")
    tab.click("Add cabinet")
    expect tab.texts(css(".cabinets strong")) == ["3 × Base cabinet", "1 × Tall pantry"]
    expect tab.value("Template") == all_templates[3].id and tab.value("Height") == "84"
  })
}

test "a cabinet that's half entered is still there after a reload" {
  play(() => {
    owner = signed_in("owner")
    owner.send(Server.starter_catalog.load())
    all_templates = owner.send(Server.templates.list())
    tab = owner.open_tab("/jobs/{add_kitchen(owner, all_templates[0].id)}")
    tab.type("Template", all_templates[3].id)
    tab.type("Height", "90")
    tab.reload()
    tab.click("Add cabinet")
    expect tab.texts(css(".cabinets li:nth-child(2) :is(strong, small)"))
      == ["1 × Tall pantry", "18 W × 90 H × 24 D"]
  })
}

test "a long link in a job's notes stays on the screen" {
  play(() => {
    owner = signed_in("owner")
    id = add_kitchen(owner, stock_shop(owner))
    details = shown(owner, id).details
    noted = JobDetails { ..details, notes: "https://example.com/{"1aB2cD3e".repeat(25)}" }
    _ = owner.send(Server.jobs.update(id, Edit.of(details, noted)))
    expect not owner.open_tab("/jobs/{id}").overflows_horizontally(css("html"))
  })
}

test "an open job follows the owner's new price" {
  play(() => {
    (owner, ann) = (signed_in("owner"), joined("ann"))
    tab = ann.open_tab("/jobs/{add_kitchen(ann, stock_shop(owner))}")
    set_price(owner, "Birch", 100)
    expect becomes_true(15s, () => total(tab) == "$330.00")
  })
}

test "a cabinet is added once, whatever the network does" {
  play(() => {
    owner = signed_in("owner")
    id = add_kitchen(owner, stock_shop(owner))
    tab = owner.open_tab("/jobs/{id}")
    tab.set_network(each(:lost_request(1), :lost_reply(1), :repeat(5s)))
    tab.click("Add cabinet")
    wait(45s)
    expect shown(owner, id).lines.size == 2
  })
}

test "an owner copies a job, hands the copy over, and deletes the first" {
  play(() => {
    (owner, (bo, bo_id)) = (signed_in("owner"), invited("bo"))
    id = add_kitchen(owner, stock_shop(owner))
    tab = owner.open_tab("/jobs/{id}")
    tab.click("More for this job")
    tab.click("Make a copy")
    tab.click("More for this job")
    tab.click("Hand over…")
    tab.type("To", bo_id)
    tab.click("Hand over")
    expect tab.is_visible("For Ruiz, by bo")
    expect bo.open_tab("/").texts(css("tbody tr > *"))[..5]
      == ["Ruiz", "Kitchen (copy)", "Mar 1, 2027", "Not quoted", "3"]

    tab.visit("/jobs/{id}")
    tab.click("More for this job")
    tab.click("Delete job")
    tab.click("Delete")
    expect tab.address() == "/" and tab.count(css("tbody tr")) == 1
  })
}

test "a template that's retired is no longer offered, until it's brought back" {
  play(() => {
    owner = signed_in("owner")
    job = owner.open_tab("/jobs/{add_kitchen(owner, stock_shop(owner))}")
    office = owner.open_tab("/templates")
    office.click("More for Box")
    office.click("Retire")
    expect becomes_true(15s, () => not job.is_visible("Add cabinet")) and total(job) == "$270.00"
    office.click("More for Box")
    office.click("Bring back")
    expect becomes_true(15s, () => job.is_visible("Add cabinet"))
  })
}

// Tab reaches every control in turn, including any that's added later.
test "no single press removes a cabinet, a job, a template or a plywood" {
  set_time_limit(3m)
  play(() => {
    (owner, witness) = (signed_in("owner"), signed_in("owner"))
    id = add_kitchen(owner, stock_shop(owner))
    _ = owner.send(Server.plywood.add(four_by_eight("Spare", 50)))
    line = shown(owner, id).lines[0].line
    tab = owner.open_tab(each("/jobs/{id}", "/plywood", "/templates"))
    controls = tab.count(css(":is(a, button, input, select, textarea)"))
    for _ in 0..each(1..=controls) { tab.press("tab") }
    tab.press("enter")
    expect shown(witness, id).lines.any(it => it.line == line)
    expect witness.send(Server.plywood.list()).size == 3
    expect witness.send(Server.templates.list()).map(it => it.is_retired) == [false]
  })
}
