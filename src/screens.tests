// What has to hold on every screen and in every form.
import calls { Edit }
import test_tabs { BrowserTab, css }
import server/scenarios { TestClient }
import ../share/catalog { Shop }
import ../share/job { Cabinet, JobDetails }
import ../share/template { Template }
import ./account
import ./cabinets
import ./jobs
import ./main { play }
import ./plywood
import ./shop
import ./templates
import ./helpers/accounts { signed_in }
import ./helpers/estimator { add_filler, add_kitchen, issue_now, shown }
import ./helpers/owner { plywood_named, stock_shop, template_named }
import ./helpers/page { fill_in_panel }
import ./helpers/samples { box_template, four_by_eight }

with scenarios, test_tabs

test "no screen scrolls sideways or cuts text off, even with the longest names and notes" {
  set_time_limit(2m)
  play(() => {
    owner = signed_in("owner")
    (name, note) = ("W".repeat(80), "W".repeat(1_000))
    _ = owner.send(Server.account.rename(Edit.of("Owner", name)))
    _ = owner.send(Server.shop.update(Edit.of(Shop {}, Shop { name, contact: note })))
    birch = owner.send(Server.plywood.add(four_by_eight(name, 80)))
    var template = Template { ..box_template(birch, birch), name }
    template.panels[0].name = name
    box = owner.send(Server.templates.add(template))
    id = owner.send(Server.jobs.add(JobDetails { customer: name, title: name, notes: note }))
    owner.send(Server.cabinets.add(id, Cabinet {
      template_id: box,
      size: template.usual_size,
      label: name,
    }))

    number = issue_now(owner, id)

    tab = owner.open_tab("/")
    tab.resize(each(390, 1280), 800)
    var too_wide = List<Text>()
    for address in [
      "/",
      "/jobs/{id}",
      "/quotes",
      "/quotes/{number}",
      "/templates",
      "/templates/{box}",
      "/plywood",
      "/people",
    ] {
      tab.visit(address)
      if tab.overflows_horizontally(css("html, main small")) { too_wide.push(address) }
    }

    expect too_wide == []
  })
}

// Tab reaches every control in turn, including any that's added later.
test "no single press removes a cabinet, a loose panel, a job, a template or a plywood" {
  set_time_limit(3m)
  play(() => {
    (owner, witness) = (signed_in("owner"), signed_in("owner"))
    id = add_kitchen(owner, stock_shop(owner))
    _ = owner.send(Server.plywood.add(four_by_eight("Spare", 50)))
    add_filler(owner, id)
    lines = shown(owner, id).lines
    tab = owner.open_tab(each("/jobs/{id}", "/plywood", "/templates"))
    controls = tab.count(css(":is(a, button, input, select, textarea)"))
    for _ in 0..each(1..=controls) { tab.press("tab") }
    tab.press("enter")
    expect lines.all(line => shown(witness, id).lines.has(line))
    expect witness.send(Server.plywood.list()).size == 3
    expect witness.send(Server.templates.list()).map(it => it.is_retired) == [false]
  })
}

// Opens a form that lacks only one length. Returns its tab, that field and the button that saves.
fn form_for(length: Str, owner: TestClient, job_id: Str) -> (BrowserTab, Text, Text) {
  tab = owner.open_tab("/jobs/{job_id}")
  match length {
    "cabinet" => (tab, "Width", "Add cabinet")
    "loose panel" => {
      tab.click("Add a loose panel…")
      fill_in_panel(tab, "Filler", plywood_named(owner, "Birch"), "", "3")
      (tab, "Panel length", "Add loose panel")
    }
    "allowance" => {
      tab.visit("/templates/{template_named(owner, "Box")}")
      (tab, css("[aria-label='Panel 1'] [aria-label='Length allowance']"), "Save template")
    }
    else => {
      tab.visit("/plywood")
      tab.click("Edit Birch")
      (tab, "Width", "Save")
    }
  }
}

test "a length with a stray dash is refused at its field, and nothing is saved" {
  play(() => {
    owner = signed_in("owner")
    id = add_kitchen(owner, stock_shop(owner))
    before = shown(owner, id)
    (tab, field, save) = form_for(each("cabinet", "loose panel", "allowance", "sheet"), owner, id)
    for typed in ["24 - 1/2", "24 -1/2", "24- 1/2", "24--1/2", "24 1/2-", "1/2-"] {
      tab.type(field, typed)
      tab.click(save)
      expect tab.texts(css(".field-error"))
        == ["This must be inches to the nearest 1/32, as in 23 1/4 or 23.25."]
      expect tab.attribute(field, "aria-invalid") == "true" and shown(owner, id) == before
    }

    tab.type(field, "24-1/2")
    tab.click(save)
    expect tab.count(css(".field-error")) == 0 and shown(owner, id) != before
  })
}
