// An estimator's work on a job, through the page.
import calls { Edit }
import random
import test_tabs { BrowserTab, css }
import server/scenarios { TestClient, becomes_true, wait }
import ../share/inches { Inches, inch }
import ../share/template { CabinetSize, Template }
import ./account { joined }
import ./main { play }
import ./plywood
import ./starter_catalog
import ./templates
import ./helpers/accounts { invited, signed_in }
import ./helpers/estimator {
  add_filler, add_job, add_kitchen, add_laundry, add_starter_job, cabinet_in, edit_details,
  edit_loose, remove_line, set_quantity, shown,
}
import ./helpers/owner {
  edit_template, plywood_named, removing, set_price, stock_shop, template_named,
}
import ./helpers/page { key_of, price_today, table_rows }
import ./helpers/samples { four_by_eight, sized }

with scenarios, test_tabs

test "an estimator starts a job, and its price follows each cabinet" {
  play(() => {
    _ = stock_shop(signed_in("owner"))
    tab = joined("ann").open_tab("/")
    expect tab.is_visible("There are no jobs yet. Start one with New job.")
    tab.click("New job")
    tab.type("Customer", "Ruiz")
    tab.type("Job", "Kitchen")
    tab.click("Start job")
    expect tab.is_visible("Add a cabinet to see its sheets and its price.")

    expect tab.value("Height") == "36"
    tab.type("Quantity", "3")
    tab.click("Add cabinet")
    expect price_today(tab) == "$270.00"
    expect tab.texts(css(".charges small, .charges .number"))
      == ["3 sheets at $80.00", "$240.00", "1 sheet at $30.00", "$30.00"]
    expect tab.is_visible("By area alone you'd have counted 3 sheets, and lost $80.00.")

    // At this depth two rows of sides fit on a sheet.
    tab.click("Edit cabinet 1")
    tab.type(css("dialog .side-by-side > :nth-child(3) input"), "23 15/16")
    tab.click("Save")
    expect tab.is_visible("30 W × 36 H × 23 15/16 D") and price_today(tab) == "$190.00"
    expect tab.is_visible("By area alone you'd have counted 3 sheets too.")

    tab.click("Remove cabinet 1")
    tab.click("Remove")
    expect price_today(tab) == ""
  })
}

test "removing a cabinet asks first, and is refused if the cabinet changes meanwhile" {
  play(() => {
    owner = signed_in("owner")
    id = add_laundry(owner)
    (tab, other) = (owner.open_tab("/jobs/{id}"), owner.open_tab("/jobs/{id}"))
    tab.click("Remove cabinet 1")
    expect tab.is_visible("Remove 3 × Wall cabinet?") and tab.is_visible("It's 15 W × 36 H × 12 D.")
    tab.click("Cancel")
    expect price_today(tab) == "$298.00"

    tab.click("Remove cabinet 1")
    other.click("Edit cabinet 1")
    other.type(css("dialog .count-and-label > :first-child input"), "2")
    other.click("Save")
    wait(each(0s, 20s))
    tab.click("Remove")
    expect tab.has_text(css("body"), "changed")
    expect tab.texts(css(".cabinets strong")) == ["2 × Wall cabinet"]

    tab.click("Remove cabinet 1")
    expect tab.is_visible("Remove 2 × Wall cabinet?")
    tab.click("Remove")
    expect price_today(tab) == "" and shown(owner, id).lines.is_empty()
  })
}

test "the question names the cabinet as it is now, with its label, and only that one goes" {
  play(() => {
    owner = signed_in("owner")
    id = add_kitchen(owner, stock_shop(owner))
    tab = owner.open_tab("/jobs/{id}")
    tab.type("Label, if any", "Island")
    tab.click("Add cabinet")
    tab.click("Remove cabinet 2")
    expect tab.is_visible("It's 30 W × 36 H × 24 D, labeled “Island”.")
    tab.press("escape")

    set_quantity(owner, id, 5)
    expect becomes_true(15s, () => tab.is_visible("5 × Box"))
    tab.click("Remove cabinet 1")
    expect tab.is_visible("Remove 5 × Box?")
    tab.click("Remove")
    expect shown(owner, id).lines.map(it => cabinet_in(it.line).label) == ["Island"]
  })
}

test "the question shows the whole of a long label" {
  play(() => {
    owner = signed_in("owner")
    tab = owner.open_tab("/jobs/{add_kitchen(owner, stock_shop(owner))}")
    tab.resize(390, 800)
    tab.type("Label, if any", "W".repeat(80))
    tab.click("Add cabinet")
    tab.click("Remove cabinet 2")
    expect not tab.overflows_horizontally(css("dialog"))
  })
}

test "a cabinet that's changed and changed back while the question is open isn't removed" {
  play(() => {
    owner = signed_in("owner")
    id = add_kitchen(owner, stock_shop(owner))
    tab = owner.open_tab("/jobs/{id}")
    tab.click("Remove cabinet 1")
    for quantity in [2, 3] { set_quantity(owner, id, quantity) }
    tab.click("Remove")
    expect tab.has_text(css("body"), "changed") and price_today(tab) == "$270.00"
  })
}

test "the question goes if its cabinet is removed elsewhere" {
  play(() => {
    owner = signed_in("owner")
    id = add_kitchen(owner, stock_shop(owner))
    tab = owner.open_tab("/jobs/{id}")
    tab.click("Add cabinet")
    tab.click("Remove cabinet 1")
    remove_line(owner, id, 0)
    expect becomes_true(15s, () => tab.count(css("dialog")) == 0)
    expect tab.texts(css(".cabinets strong")) == ["1 × Box"] and shown(owner, id).lines.size == 1
  })
}

test "a cabinet that can't be cut is marked, and the job has no price until it's mended" {
  play(() => {
    owner = signed_in("owner")
    tab = owner.open_tab("/jobs/{add_kitchen(owner, stock_shop(owner))}")
    tab.type("Height", "100")
    tab.click("Add cabinet")
    expect tab.texts(css(".cabinets li:nth-child(2) .danger"))
      == ["“Side” is 100 × 24 in, and a sheet of Birch gives only 96 × 48."]
    expect tab.count(css(".cabinets .danger")) == 1 and price_today(tab) == ""
    expect tab.is_visible("There's no price, since cabinet 2 can't be cut.")
    expect not tab.is_visible("Issue quote")
    tab.click("Remove cabinet 2")
    tab.click("Remove")
    expect price_today(tab) == "$270.00"
  })
}

test "the reason that a cabinet can't be cut is shown in full" {
  play(() => {
    owner = signed_in("owner")
    tab = owner.open_tab("/jobs/{add_kitchen(owner, stock_shop(owner))}")
    tab.resize(each(1280, 390), 800)
    tab.type("Depth", "49")
    tab.click("Add cabinet")
    reason = css(".cabinets small:has(.danger)")
    expect tab.has_text(reason, "since its grain matters.")
      and not tab.overflows_horizontally(reason)
  })
}

test "choosing a template fills in its usual size, and it's offered again for the next cabinet" {
  play(() => {
    owner = signed_in("owner")
    owner.send(Server.starter_catalog.load())
    tab = owner.open_tab("/jobs/{add_kitchen(owner, template_named(owner, "Base cabinet"))}")
    tab.type("Template", template_named(owner, "Tall pantry"))
    expect tab.value("Height") == "84"
    tab.type("Height", "90")
    tab.click("Add cabinet")
    expect tab.texts(css(".cabinets strong")) == ["3 × Base cabinet", "1 × Tall pantry"]
    expect tab.value("Template") == template_named(owner, "Tall pantry")
      and tab.value("Height") == "84"
  })
}

test "a cabinet that's half entered is still there after a reload" {
  play(() => {
    owner = signed_in("owner")
    owner.send(Server.starter_catalog.load())
    tab = owner.open_tab("/jobs/{add_kitchen(owner, template_named(owner, "Base cabinet"))}")
    tab.type("Template", template_named(owner, "Tall pantry"))
    tab.type("Height", "90")
    tab.reload()
    tab.click("Add cabinet")
    expect tab.texts(css(".cabinets li:nth-child(2) :is(strong, small)"))
      == ["1 × Tall pantry", "18 W × 90 H × 24 D"]
  })
}

test "a long link in a job's notes stays on the screen" {
  play(() => {
    owner = signed_in("owner")
    id = add_kitchen(owner, stock_shop(owner))
    edit_details(owner, id, job => { job.notes = "https://example.com/{"1aB2cD3e".repeat(25)}" })
    expect not owner.open_tab("/jobs/{id}").overflows_horizontally(css("html"))
  })
}

test "an open job follows the owner's new price" {
  play(() => {
    (owner, ann) = (signed_in("owner"), joined("ann"))
    tab = ann.open_tab("/jobs/{add_kitchen(ann, stock_shop(owner))}")
    set_price(owner, "Birch", 100)
    expect becomes_true(15s, () => price_today(tab) == "$330.00")
  })
}

test "a cabinet is added once, whatever the network does" {
  play(() => {
    owner = signed_in("owner")
    id = add_kitchen(owner, stock_shop(owner))
    tab = owner.open_tab("/jobs/{id}")
    tab.set_network(each(:lost_request(1), :lost_reply(1), :repeat(5s)))
    tab.click("Add cabinet")
    wait(45s)
    expect shown(owner, id).lines.size == 2
  })
}

test "an owner copies a job, hands the copy over, and deletes the first" {
  play(() => {
    (owner, (bo, bo_id)) = (signed_in("owner"), invited("bo"))
    id = add_kitchen(owner, stock_shop(owner))
    tab = owner.open_tab("/jobs/{id}")
    tab.click("More for this job")
    tab.click("Make a copy")
    tab.click("More for this job")
    tab.click("Hand over…")
    tab.type("To", bo_id)
    tab.click("Hand over")
    expect tab.is_visible("For Ruiz, by bo")
    expect bo.open_tab("/").texts(css("tbody tr > *"))[..5]
      == ["Ruiz", "Kitchen (copy)", "Mar 1, 2027", "Not quoted", "3"]

    tab.visit("/jobs/{id}")
    tab.click("More for this job")
    tab.click("Delete job")
    tab.click("Delete")
    expect tab.address() == "/" and tab.count(css("tbody tr")) == 1
  })
}

test "a template that's retired is no longer offered, until it's brought back" {
  play(() => {
    owner = signed_in("owner")
    job = owner.open_tab("/jobs/{add_kitchen(owner, stock_shop(owner))}")
    office = owner.open_tab("/templates")
    office.click("More for Box")
    office.click("Retire")
    expect becomes_true(15s, () => not job.is_visible("Add cabinet"))
      and price_today(job) == "$270.00"
    office.click("More for Box")
    office.click("Bring back")
    expect becomes_true(15s, () => job.is_visible("Add cabinet"))
  })
}

// ## Loose panels

fn fill_in_panel(tab: BrowserTab, name: Str, plywood_id: Str, length: Str, width: Str) {
  tab.type("Panel name", name)
  tab.type(css(".new-panel select"), plywood_id)
  tab.type("Panel length", length)
  tab.type("Panel width", width)
}

test "fillers and an end panel share the doors' sheet, and the quote keeps them as they were" {
  play(() => {
    (owner, ann) = (signed_in("owner"), joined("ann"))
    id = add_starter_job(ann, "Door base", sized(30, 30, 24))
    walnut = plywood_named(ann, "3/4 walnut")
    tab = ann.open_tab("/jobs/{id}")
    tab.click("Add a loose panel…")
    fill_in_panel(tab, "Filler", walnut, "30", "3")
    tab.type("How many", "2")
    tab.click("Add loose panel")
    expect tab.value(css(".new-panel select")) == walnut and tab.value("Panel name") == ""
    fill_in_panel(tab, "End panel", walnut, "84", "24")
    tab.click("Add loose panel")
    expect tab.texts(css(".cabinets :is(.item-number, strong, small)"))[3..] == [
      "2",
      "2 × Filler",
      "30 × 3 in, 3/4 walnut, along the grain",
      "3",
      "1 × End panel",
      "84 × 24 in, 3/4 walnut, along the grain",
    ]
    walnut_key: List<Text> = [
      "1E Paired door, 2 at 29 7/8 × 14 7/8",
      "2A Filler, 2 at 30 × 3",
      "3A End panel, 1 at 84 × 24",
    ]
    expect key_of(tab, 2) == walnut_key and price_today(tab) == "$298.00"
    expect shown(ann, id).summary.cabinet_count == 1

    tab.click("Issue quote")
    tab.click("Issue")
    tab.click("Open the job")
    tab.click("Edit loose panel 3")
    tab.type("Panel width", "36")
    tab.click("Save")
    expect price_today(tab) == "$466.00" and tab.is_visible("2 sheets at $168.00")
    edit_template(owner, template_named(owner, "Door base"), design => {
      design.panels[2].width = :fixed(inch * 3)
    })

    tab.click("Quote 1001")
    expect tab.texts(css(".items small"))
      == ["30 W × 30 H × 24 D", "30 × 3 in, 3/4 walnut", "84 × 24 in, 3/4 walnut"]
    expect tab.has_text(css(".items"), "2 × Filler")
      and tab.texts(css(".sum strong")) == ["$298.00"]
    expect key_of(tab, 2) == walnut_key
    tab.click("Panels (12)")
    expect table_rows(tab)[2]
      == "1C | Stretcher | Door base | 2 | 28 1/2 | 4 | 3/4 maple | Along its length | 1"
    expect table_rows(tab)[6..] == [
      "2A | Filler | Loose panel | 2 | 30 | 3 | 3/4 walnut | Along its length | 2",
      "3A | End panel | Loose panel | 1 | 84 | 24 | 3/4 walnut | Along its length | 2",
    ]
  })
}

fn remove_first_panel(tab: BrowserTab) {
  tab.click("Remove loose panel 1")
  expect tab.is_visible("Remove 1 × Top?")
    and tab.is_visible("It's 40 × 60 in, Oak, may be turned.")
  tab.click("Remove")
}

test "a job of one loose panel gets a quote, which outlasts the panel and its plywood" {
  play(() => {
    (owner, ann) = (signed_in("owner"), joined("ann"))
    if each(true, false) { owner.send(Server.starter_catalog.load()) }
    oak = owner.send(Server.plywood.add(four_by_eight("Oak", 120)))
    id = add_job(ann, "Ruiz", "Desk")
    tab = ann.open_tab("/jobs/{id}")
    tab.click("Add a loose panel…")
    fill_in_panel(tab, "Top", oak, "40", "60")
    tab.click("Add loose panel")
    tab.click("Cancel")
    expect tab.has_text(
      css(".cabinets .danger"),
      "“Top” is 40 × 60 in, and a sheet of Oak gives only 96 × 48.",
    )
    expect tab.is_visible("There's no price, since loose panel 1 can't be cut.")
      and price_today(tab) == ""

    tab.click("Edit loose panel 1")
    tab.click("The grain has to run along its length")
    tab.click("Save")
    expect price_today(tab) == "$120.00" and shown(ann, id).summary.cabinet_count == 0
    tab.click("Issue quote")
    tab.click("Issue")
    copy_id = ann.send(Server.jobs.duplicate(id))

    for (job_id, title) in [(id, "“Desk”"), (copy_id, "“Desk (copy)”")] {
      expect owner.send(removing(owner, "Oak")) fails e and e.message.contains("{title} for Ruiz")
      tab.visit("/jobs/{job_id}")
      remove_first_panel(tab)
    }

    owner.send(removing(owner, "Oak"))
    tab.visit("/quotes/1001")
    expect tab.texts(css(".halves h3")).size == 2 and tab.is_visible("Loose panels")
    expect tab.texts(css("figcaption span, .sum strong")) == ["$120.00", "Oak, 52% used"]
    expect key_of(tab, 1) == ["1A Top, 1 at 40 × 60, 1 turned"]
  })
}

test "a loose panel that's half entered is still there after a reload, until it's added or canceled" {
  play(() => {
    owner = signed_in("owner")
    id = add_kitchen(owner, stock_shop(owner))
    backer = plywood_named(owner, "Backer")
    tab = owner.open_tab("/jobs/{id}")
    tab.click("Add a loose panel…")
    tab.click("The grain has to run along its length")
    fill_in_panel(tab, "Liner", backer, "20", "")
    if each(true, false) {
      tab.click(css("nav a", text: "Plywood"))
      tab.back()
    } else {
      tab.reload()
    }

    tab.type("Panel width", "10 1/2")
    is_added = each(true, false)
    tab.click(if is_added { "Add loose panel" } else { "Cancel" })
    tab.reload()
    expect tab.is_visible("Add a loose panel…")
    expect tab.is_visible("20 × 10 1/2 in, Backer, may be turned") == is_added
    expect tab.screen().contains("Liner") == is_added
  })
}

test "a loose panel that's changed while the question is open isn't removed, even if it's changed back" {
  play(() => {
    owner = signed_in("owner")
    id = add_kitchen(owner, stock_shop(owner))
    add_filler(owner, id)
    tab = owner.open_tab("/jobs/{id}")
    tab.click("Remove loose panel 2")
    edit_loose(owner, id, 1, filler => { filler.quantity = 2 })
    edit_loose(owner, id, 1, filler => { filler.quantity = each(1, 3) })
    tab.click("Remove")
    expect tab.has_text(css("body"), "changed") and shown(owner, id).lines.size == 2
  })
}

// Tab reaches every control in turn, including any that's added later.
test "no single press removes a cabinet, a loose panel, a job, a template or a plywood" {
  set_time_limit(3m)
  play(() => {
    (owner, witness) = (signed_in("owner"), signed_in("owner"))
    id = add_kitchen(owner, stock_shop(owner))
    _ = owner.send(Server.plywood.add(four_by_eight("Spare", 50)))
    add_filler(owner, id)
    lines = shown(owner, id).lines
    tab = owner.open_tab(each("/jobs/{id}", "/plywood", "/templates"))
    controls = tab.count(css(":is(a, button, input, select, textarea)"))
    for _ in 0..each(1..=controls) { tab.press("tab") }
    tab.press("enter")
    expect lines.all(line => shown(witness, id).lines.has(line))
    expect witness.send(Server.plywood.list()).size == 3
    expect witness.send(Server.templates.list()).map(it => it.is_retired) == [false]
  })
}

// ## Dashes in a length

// Opens a form that lacks only one length. Returns its tab, that field and the button that saves.
fn form_for(length: Str, owner: TestClient, job_id: Str) -> (BrowserTab, Text, Text) {
  tab = owner.open_tab("/jobs/{job_id}")
  match length {
    "cabinet" => (tab, "Width", "Add cabinet")
    "loose panel" => {
      tab.click("Add a loose panel…")
      fill_in_panel(tab, "Filler", plywood_named(owner, "Birch"), "", "3")
      (tab, "Panel length", "Add loose panel")
    }
    "allowance" => {
      tab.visit("/templates/{template_named(owner, "Box")}")
      (tab, css("[aria-label='Panel 1'] [aria-label='Length allowance']"), "Save template")
    }
    else => {
      tab.visit("/plywood")
      tab.click("Edit Birch")
      (tab, "Width", "Save")
    }
  }
}

test "a length with a stray dash is refused at its field, and nothing is saved" {
  play(() => {
    owner = signed_in("owner")
    id = add_kitchen(owner, stock_shop(owner))
    before = shown(owner, id)
    (tab, field, save) = form_for(each("cabinet", "loose panel", "allowance", "sheet"), owner, id)
    for typed in ["24 - 1/2", "24 -1/2", "24- 1/2", "24--1/2", "24 1/2-", "1/2-"] {
      tab.type(field, typed)
      tab.click(save)
      expect tab.texts(css(".field-error"))
        == ["This must be inches to the nearest 1/32, as in 23 1/4 or 23.25."]
      expect tab.attribute(field, "aria-invalid") == "true" and shown(owner, id) == before
    }

    tab.type(field, "24-1/2")
    tab.click(save)
    expect tab.count(css(".field-error")) == 0 and shown(owner, id) != before
  })
}

// ## A new cabinet's size

fn open_empty_job(owner: TestClient) -> BrowserTab {
  owner.send(Server.starter_catalog.load())
  owner.open_tab("/jobs/{add_job(owner)}")
}

const size_labels: List<Text> = ["Width", "Height", "Depth"]

fn size_in_form(tab: BrowserTab) -> Text { size_labels.map(label => tab.value(label)).join(" x ") }

test "choosing a template keeps what was typed, until the cabinet is added" {
  play(() => {
    owner = signed_in("owner")
    tab = open_empty_job(owner)
    expect size_in_form(tab) == "18 x 30 x 24"
    tab.type("Width", "27")
    tab.type("Height", "42")
    tab.type("Template", template_named(owner, "Wall cabinet"))
    expect size_in_form(tab) == "27 x 42 x 12"
    tab.reload()
    tab.type("Template", template_named(owner, "Tall pantry"))
    expect size_in_form(tab) == "27 x 42 x 24"

    tab.click("Add cabinet")
    expect tab.texts(css(".cabinets :is(strong, small)"))
      == ["1 × Tall pantry", "27 W × 42 H × 24 D"]
    expect tab.value("Template") == template_named(owner, "Tall pantry")
      and size_in_form(tab) == "18 x 84 x 24"
    tab.type("Template", template_named(owner, "Wall cabinet"))
    expect size_in_form(tab) == "18 x 30 x 12"

    // A sink base is usually 24 wide too.
    tab.type("Width", "24")
    tab.type("Template", template_named(owner, "Sink base"))
    if each(false, true) { tab.reload() }
    tab.type("Template", template_named(owner, "Base cabinet"))
    expect size_in_form(tab) == "24 x 30 x 24"
  })
}

// These are among the templates' usual sizes, apart from the last three.
const entries: List<Text> = ["18", "24", "30", "12", "27 1/2", "", "24 -"]

// What's in a dimension's field, by a plain model.
data ModelField { text: Text, is_typed: Bool = false }

fn usual_fields(template: Template) -> List<ModelField> {
  CabinetSize { width, height, depth } = template.usual_size
  [width, height, depth].map(length => ModelField { text: "{length}" })
}

test "whatever the order, typed dimensions stay and the others follow the template" (seed: u32) {
  set_time_limit(2m)
  play(() => {
    owner = signed_in("owner")
    tab = open_empty_job(owner)
    all_templates = owner.send(Server.templates.list())
    var rng = random.new(seed), chosen = 0, fields = usual_fields(all_templates[0].template)
    for _ in 0..20 {
      match rng.below(8) {
        0..=2 => {
          (at, text) = (rng.below(3), entries[rng.below(entries.size)])
          tab.type(size_labels[at], text)
          fields[at] = ModelField { text, is_typed: not text.is_empty() }
        }
        3..=5 => {
          chosen = (chosen + rng.between(1, all_templates.size - 1)) % all_templates.size
          tab.type("Template", all_templates[chosen].id)
          for at, usual in usual_fields(all_templates[chosen].template) {
            if not fields[at].is_typed { fields[at] = usual }
          }
        }
        6 => if fields.any(field => field.is_typed) { tab.reload() }
        else => {
          wait(2s)  // A press just after a save is taken for a double click.
          tab.click("Add cabinet")
          if fields.all(field => Inches.read(field.text) is not none) {
            expect tab.texts(css(".cabinets li:last-child .grow > small")).first()
              == "{fields[0].text} W × {fields[1].text} H × {fields[2].text} D"
            fields = usual_fields(all_templates[chosen].template)
          }
        }
      }

      expect size_in_form(tab) == fields.map(field => field.text).join(" x ")
      expect tab.value("Template") == all_templates[chosen].id
    }
  })
}

test "a dimension that's typed just as it was suggested stays, and a blank one is filled in" {
  play(() => {
    owner = signed_in("owner")
    tab = open_empty_job(owner)
    tab.type("Width", "18")
    (depth, expected) = each(("24", "24"), ("", "11"), (" ", "11"))
    tab.type("Depth", depth)
    tab.press_in("Height", "tab")  // To pass through a field isn't to type in it.
    match each(1..=3) {
      1 => tab.reload()
      2 => {
        tab.click(css("nav a", text: "Plywood"))
        tab.back()
      }
      else => {}
    }

    tab.type("Template", template_named(owner, "Open bookcase"))
    expect size_in_form(tab) == "18 x 72 x {expected}"
  })
}

test "a suggested dimension follows the template, though the usual size has changed since" {
  play(() => {
    owner = signed_in("owner")
    tab = open_empty_job(owner)
    sink_base = template_named(owner, "Sink base")
    tab.type("Template", sink_base)
    tab.type("Height", "42")
    edit_template(owner, sink_base, design => { design.usual_size.width = inch * 36 })
    tab.reload()
    tab.type("Template", template_named(owner, "Wall cabinet"))
    expect size_in_form(tab) == "18 x 42 x 12"
  })
}

test "a reload brings back the second cabinet's size, and otherwise starts from the first template" {
  play(() => {
    owner = signed_in("owner")
    tab = open_empty_job(owner)
    tab.type("Template", template_named(owner, "Tall pantry"))
    tab.click("Add cabinet")
    is_reloaded = each(false, true)
    if is_reloaded { tab.reload() }
    tab.type("Width", "27")
    for _ in 0..2 {
      tab.reload()
      expect size_in_form(tab) == if is_reloaded { "27 x 30 x 24" } else { "27 x 84 x 24" }
    }
  })
}

test "a size that's discarded no longer counts as typed" {
  play(() => {
    owner = signed_in("owner")
    tab = open_empty_job(owner)
    tab.type("Width", "27")
    tab.reload()
    tab.click("Discard")
    tab.type("Template", template_named(owner, "Sink base"))
    expect size_in_form(tab) == "24 x 30 x 24"
  })
}

test "a cabinet whose reply is lost is added once, and a reload starts the next afresh" {
  play(() => {
    owner = signed_in("owner")
    tab = open_empty_job(owner)
    tab.type("Width", "27")
    tab.set_network(:lost_reply(9), only: "/_calls/cabinets/add")
    tab.click("Add cabinet")
    tab.reload()
    tab.set_network(:ok)
    wait(20s)
    tab.type("Template", template_named(owner, "Sink base"))
    expect tab.count(css(".cabinets li")) == 1 and size_in_form(tab) == "24 x 30 x 24"
  })
}
