// Which of a cabinet's dimensions follow its template, and which stay as they were typed.
import random
import test_tabs { BrowserTab, css }
import server/scenarios { TestClient, wait }
import ../share/inches { Inches, inch }
import ../share/template { CabinetSize, Template }
import ./main { play }
import ./starter_catalog
import ./templates
import ./helpers/accounts { signed_in }
import ./helpers/estimator { add_job, add_kitchen, add_starter_job }
import ./helpers/owner { edit_template, template_named }
import ./helpers/page { price_today }
import ./helpers/samples { sized }

with scenarios, test_tabs

test "choosing a template fills in its usual size, and it's offered again for the next cabinet" {
  play(() => {
    owner = signed_in("owner")
    owner.send(Server.starter_catalog.load())
    tab = owner.open_tab("/jobs/{add_kitchen(owner, template_named(owner, "Base cabinet"))}")
    tab.type("Template", template_named(owner, "Tall pantry"))
    expect tab.value("Height") == "84"
    tab.type("Height", "90")
    tab.click("Add cabinet")
    expect tab.texts(css(".cabinets strong")) == ["3 × Base cabinet", "1 × Tall pantry"]
    expect tab.value("Template") == template_named(owner, "Tall pantry")
      and tab.value("Height") == "84"
  })
}

fn open_empty_job(owner: TestClient) -> BrowserTab {
  owner.send(Server.starter_catalog.load())
  owner.open_tab("/jobs/{add_job(owner)}")
}

const size_labels: List<Text> = ["Width", "Height", "Depth"]

fn size_in_form(tab: BrowserTab) -> Text { size_labels.map(label => tab.value(label)).join(" x ") }

test "choosing a template keeps what was typed, until the cabinet is added" {
  play(() => {
    owner = signed_in("owner")
    tab = open_empty_job(owner)
    expect size_in_form(tab) == "18 x 30 x 24"
    tab.type("Width", "27")
    tab.type("Height", "42")
    tab.type("Template", template_named(owner, "Wall cabinet"))
    expect size_in_form(tab) == "27 x 42 x 12"
    tab.reload()
    tab.type("Template", template_named(owner, "Tall pantry"))
    expect size_in_form(tab) == "27 x 42 x 24"

    tab.click("Add cabinet")
    expect tab.texts(css(".cabinets :is(strong, small)"))
      == ["1 × Tall pantry", "27 W × 42 H × 24 D"]
    expect tab.value("Template") == template_named(owner, "Tall pantry")
      and size_in_form(tab) == "18 x 84 x 24"
    tab.type("Template", template_named(owner, "Wall cabinet"))
    expect size_in_form(tab) == "18 x 30 x 12"

    // A sink base is usually 24 wide too.
    tab.type("Width", "24")
    tab.type("Template", template_named(owner, "Sink base"))
    if each(false, true) { tab.reload() }
    tab.type("Template", template_named(owner, "Base cabinet"))
    expect size_in_form(tab) == "24 x 30 x 24"
  })
}

// These are among the templates' usual sizes, apart from the last three.
const entries: List<Text> = ["18", "24", "30", "12", "27 1/2", "", "24 -"]

// What's in a dimension's field, by a plain model.
data ModelField { text: Text, is_typed: Bool = false }

fn usual_fields(template: Template) -> List<ModelField> {
  CabinetSize { width, height, depth } = template.usual_size
  [width, height, depth].map(length => ModelField { text: "{length}" })
}

test "whatever the order, typed dimensions stay and the others follow the template" (seed: u32) {
  set_time_limit(2m)
  play(() => {
    owner = signed_in("owner")
    tab = open_empty_job(owner)
    all_templates = owner.send(Server.templates.list())
    var rng = random.new(seed), chosen = 0, fields = usual_fields(all_templates[0].template)
    for _ in 0..20 {
      match rng.below(8) {
        0..=2 => {
          (at, text) = (rng.below(3), entries[rng.below(entries.size)])
          tab.type(size_labels[at], text)
          fields[at] = ModelField { text, is_typed: not text.is_empty() }
        }
        3..=5 => {
          chosen = (chosen + rng.between(1, all_templates.size - 1)) % all_templates.size
          tab.type("Template", all_templates[chosen].id)
          for at, usual in usual_fields(all_templates[chosen].template) {
            if not fields[at].is_typed { fields[at] = usual }
          }
        }
        6 => if fields.any(field => field.is_typed) { tab.reload() }
        else => {
          wait(2s)  // A press just after a save is taken for a double click.
          tab.click("Add cabinet")
          if fields.all(field => Inches.read(field.text) is not none) {
            expect tab.texts(css(".cabinets li:last-child .grow > small")).first()
              == "{fields[0].text} W × {fields[1].text} H × {fields[2].text} D"
            fields = usual_fields(all_templates[chosen].template)
          }
        }
      }

      expect size_in_form(tab) == fields.map(field => field.text).join(" x ")
      expect tab.value("Template") == all_templates[chosen].id
    }
  })
}

test "a dimension that's typed just as it was suggested stays, and a blank one is filled in" {
  play(() => {
    owner = signed_in("owner")
    tab = open_empty_job(owner)
    tab.type("Width", "18")
    (depth, expected) = each(("24", "24"), ("", "11"), (" ", "11"))
    tab.type("Depth", depth)
    tab.press_in("Height", "tab")  // To pass through a field isn't to type in it.
    match each(1..=3) {
      1 => tab.reload()
      2 => {
        tab.click(css("nav a", text: "Plywood"))
        tab.back()
      }
      else => {}
    }

    tab.type("Template", template_named(owner, "Open bookcase"))
    expect size_in_form(tab) == "18 x 72 x {expected}"
  })
}

test "a suggested dimension follows the template, though the usual size has changed since" {
  play(() => {
    owner = signed_in("owner")
    tab = open_empty_job(owner)
    sink_base = template_named(owner, "Sink base")
    tab.type("Template", sink_base)
    tab.type("Height", "42")
    edit_template(owner, sink_base, design => { design.usual_size.width = inch * 36 })
    tab.reload()
    tab.type("Template", template_named(owner, "Wall cabinet"))
    expect size_in_form(tab) == "18 x 42 x 12"
  })
}

test "a reload brings back the second cabinet's size, and otherwise starts from the first template" {
  play(() => {
    owner = signed_in("owner")
    tab = open_empty_job(owner)
    tab.type("Template", template_named(owner, "Tall pantry"))
    tab.click("Add cabinet")
    is_reloaded = each(false, true)
    if is_reloaded { tab.reload() }
    tab.type("Width", "27")
    for _ in 0..2 {
      tab.reload()
      expect size_in_form(tab) == if is_reloaded { "27 x 30 x 24" } else { "27 x 84 x 24" }
    }
  })
}

test "a size that's discarded no longer counts as typed" {
  play(() => {
    owner = signed_in("owner")
    tab = open_empty_job(owner)
    tab.type("Width", "27")
    tab.reload()
    tab.click("Discard")
    tab.type("Template", template_named(owner, "Sink base"))
    expect size_in_form(tab) == "24 x 30 x 24"
  })
}

test "a cabinet whose reply is lost is added once, and a reload starts the next afresh" {
  play(() => {
    owner = signed_in("owner")
    tab = open_empty_job(owner)
    tab.type("Width", "27")
    tab.set_network(:lost_reply(9), only: "/_calls/cabinets/add")
    tab.click("Add cabinet")
    tab.reload()
    tab.set_network(:ok)
    wait(20s)
    tab.type("Template", template_named(owner, "Sink base"))
    expect tab.count(css(".cabinets li")) == 1 and size_in_form(tab) == "24 x 30 x 24"
  })
}

test "choosing another template for a saved cabinet changes no dimension" {
  play(() => {
    owner = signed_in("owner")
    tab = owner.open_tab("/jobs/{add_starter_job(owner, "Wall cabinet", sized(18, 30, 12))}")
    tab.click("Edit cabinet 1")
    tab.type(css("dialog select"), template_named(owner, "Tall pantry"))
    tab.click("Save")
    expect tab.texts(css(".cabinets :is(strong, small)"))
      == ["1 × Tall pantry", "18 W × 30 H × 12 D"]
    expect tab.is_visible("Panels (11)") and price_today(tab) == "$298.00"
  })
}
