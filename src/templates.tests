import random
import test_tabs { BrowserTab, css }
import server/scenarios { TestClient, becomes_true, wait }
import ../share/inches { Inches, inch }
import ../share/plan { Part }
import ../share/template { CabinetSize, Dimension, PanelRule, SizeRange }
import ./main { play }
import ./plywood
import ./starter_catalog
import ./helpers/accounts { invited, signed_in }
import ./helpers/estimator { add_kitchen, add_starter_job, shown }
import ./helpers/owner { edit_template, plywood_named, removing, stock_shop }
import ./helpers/page { price_today }
import ./helpers/samples { box_template, four_by_eight, less, share, sized }

test "a template needs a name of its own, and plywood that exists" with scenarios {
  play(() => {
    owner = signed_in("owner")
    id = stock_shop(owner)
    saved = owner.send(Server.templates.one(id)).template
    expect owner.send(Server.templates.add(Template { ..saved, name: "BOX" })) fails e
      and e.message == "Another template already has that name."
    _ = owner.send(Server.templates.add(Template { ..saved, name: "Crate" }))
    expect edit_template(owner, id, box => { box.name = "crate" }) fails e
      and e.message == "Another template already has that name."
    expect edit_template(owner, id, box => { box.panels[2].plywood_id = "gone" }) fails e
      and e.message == "The plywood for “Back” has been removed. Choose another."
    expect edit_template(owner, id, box => { box.panels[2].id = 1 }) fails e and e.kind is :invalid
  })
}

test "a plywood stays while a template uses it, even one that's retired" with scenarios {
  play(() => {
    owner = signed_in("owner")
    id = stock_shop(owner)
    owner.send(Server.templates.set_retired(id, each(false, true)))
    (birch, remove_backer) = (plywood_named(owner, "Birch"), removing(owner, "Backer"))
    expect owner.send(remove_backer) fails e
      and e.message == "The template “Box” uses this plywood. Change that first."
    edit_template(owner, id, box => { box.panels[2].plywood_id = birch })
    owner.send(remove_backer)
  })
}

test "an estimator can't write, edit or retire a template" with scenarios {
  play(() => {
    (id, ann) = (stock_shop(signed_in("owner")), invited("ann"))
    saved = ann.send(Server.templates.one(id)).template
    expect ann.send(Server.templates.add(Template { ..saved, name: "Mine" })) fails e
      and e.kind is :forbidden
    expect edit_template(ann, id, box => { box.name = "Mine" }) fails e and e.kind is :forbidden
    expect ann.send(Server.templates.set_retired(id, true)) fails e and e.kind is :forbidden
  })
}

// ## Through the page

fn in_row(number: Int, selector: Str) -> Text { css("[aria-label='Panel {number}'] {selector}") }

fn grain_box(number: Int) -> Text { in_row(number, ".rule-foot > :first-child input") }

fn shown_rules(tab: BrowserTab) -> List<Text> { tab.texts(css(".template li small, .formula")) }

test "an owner writes a template, and sees each panel's size as they type"
    with scenarios, test_tabs {
  play(() => {
    owner = signed_in("owner")
    _ = owner.send(Server.plywood.add(four_by_eight("Birch", 80)))
    tab = owner.open_tab("/templates")
    tab.click("New template")
    tab.type("Name", "Crate")
    for (label, typed) in [("Width", "30"), ("Height", "34 1/2"), ("Depth", "24")] {
      tab.type(label, typed)
    }

    tab.type("Panel", "Side")
    tab.type("How many", "2")
    tab.type("Width allowance", "24")
    expect tab.texts(css("output")) == ["Nothing is left at the usual size"]
    tab.type("Width allowance", "3/4")

    tab.click("Add a panel")
    tab.type(in_row(2, "[placeholder=Side]"), "Floor")
    tab.type(in_row(2, "> :nth-child(3) select"), "width")
    tab.type(in_row(2, "[aria-label='Length allowance']"), "1.5")
    tab.click(grain_box(2))
    expect tab.texts(css("output"))
      == ["34 1/2 × 23 1/4 in at the usual size", "28 1/2 × 24 in at the usual size"]

    tab.click("Save template")
    expect tab.is_visible("3 panels, usually 30 W × 34 1/2 H × 24 D")
    expect shown_rules(tab) == [
      "Birch, along the grain", "height × (depth − 3/4)",
      "Birch, may be turned", "(width − 1 1/2) × depth",
    ]
  })
}

// Opens the editor on a template of one row, Slat, whose length is the height.
fn start_slats(owner: TestClient) -> BrowserTab {
  _ = owner.send(Server.plywood.add(four_by_eight("Birch", 80)))
  tab = owner.open_tab("/templates/new")
  for (label, typed) in [
    ("Name", "Slats"), ("Width", "19 5/8"), ("Height", "30"), ("Depth", "12"), ("Panel", "Slat"),
  ] {
    tab.type(label, typed)
  }

  tab
}

test "an owner gives a row a fixed side and a share, and everyone can read them"
    with scenarios, test_tabs {
  play(() => {
    tab = start_slats(signed_in("owner"))
    tab.type("Length of the panel", "fixed")
    expect tab.value("Fixed length") == "" and tab.texts(css("output")) == [""]
    tab.type("Fixed length", "4 1/2")
    tab.type("Width of the panel", "width_share")
    tab.type("Width shares", "20")
    tab.type("Width gap", "1")
    expect tab.texts(css("output")) == ["4 1/2 × 1/32 in at the usual size"]
    tab.type("Width allowance", "1/32")
    expect tab.texts(css("output")) == ["Nothing is left at the usual size"]
    tab.type("Width shares", "2")
    if each(false, true) { tab.reload() }
    expect tab.texts(css("output")) == ["4 1/2 × 9 9/32 in at the usual size"]
    expect tab.value("Length of the panel") == "fixed"
      and tab.value("Width of the panel") == "width_share"

    tab.click("Save template")
    expect tab.is_visible("1 panel, usually 19 5/8 W × 30 H × 12 D")
    expect shown_rules(invited("ann").open_tab("/templates"))
      == ["Birch, along the grain", "fixed 4 1/2 × (one of 2 shares of width − 1/32, gap 1)"]
  })
}

test "the editor refuses a side that's outside its limits, and never rounds one"
    with scenarios, test_tabs {
  play(() => {
    owner = signed_in("owner")
    tab = start_slats(owner)
    tab.type("Length of the panel", "fixed")
    tab.type("Fixed length", "240")
    tab.type("Width of the panel", "width_share")
    tab.type("Width shares", "2")
    (label, typed, message) = each(
      ("Width shares", "1", "Enter from 2 to 20."),
      ("Width shares", "21", "Enter from 2 to 20."),
      ("Width gap", "240 1/32", "Enter from 0 to 240 inches."),
      ("Fixed length", "0", "Enter more than 0 and at most 240 inches."),
      ("Fixed length", "240 1/32", "Enter more than 0 and at most 240 inches."),
      ("Fixed length", "3.3", "This must be inches to the nearest 1/32, as in 23 1/4 or 23.25."),
    )

    tab.type(label, typed)
    tab.click("Save template")
    expect tab.texts(css(".field-error")) == [message]
    expect owner.send(Server.templates.list()).is_empty()
  })
}

test "a side that's made plain again keeps nothing of its other kind" with scenarios, test_tabs {
  play(() => {
    owner = signed_in("owner")
    id = stock_shop(owner)
    edit_template(owner, id, box => {
      box.panels[0].length = :fixed(inch * 4)
      box.panels[0].width = share(3, :width, inch, inch / 8)
    })

    tab = owner.open_tab("/templates/{id}")
    tab.type("Fixed length", each("4", "nonsense"))
    tab.type("Width shares", each("3", "nonsense"))
    tab.type(in_row(1, "> :nth-child(3) select"), "depth")
    tab.type(in_row(1, "> :nth-child(4) select"), "height")
    tab.click("Save template")
    rule = owner.send(Server.templates.one(id)).template.panels[0]
    expect rule.length == less(:depth) and rule.width == less(:height, inch)
  })
}

test "an owner limits a row to some sizes, and sees whether the usual size has it"
    with scenarios, test_tabs {
  play(() => {
    tab = start_slats(signed_in("owner"))
    tab.click("Only for some sizes")
    tab.type("Cabinet's", "depth")
    tab.type("up to", "12")
    expect tab.texts(css("output")) == ["30 × 12 in at the usual size"]
    tab.type("up to", "18")
    tab.type("over", "12")
    if each(false, true) { tab.reload() }
    expect tab.texts(css("output")) == ["Left out at the usual size"]

    tab.click("Save template")
    expect tab.is_visible("0 panels, usually 19 5/8 W × 30 H × 12 D")
    expect shown_rules(invited("ann").open_tab("/templates"))
      == ["Birch, along the grain", "Only for a depth over 12 and up to 18", "height × depth"]

    tab.click("Edit Slats")
    tab.click("Only for some sizes")
    tab.click("Save template")
    expect tab.is_visible("1 panel, usually 19 5/8 W × 30 H × 12 D") and shown_rules(tab).size == 2
  })
}

test "the editor refuses a range that no size can be in, or that has no end"
    with scenarios, test_tabs {
  play(() => {
    owner = signed_in("owner")
    tab = start_slats(owner)
    (over, up_to, message) = each(
      ("18", "18", "No size can be in this range."),
      ("18", "12", "No size can be in this range."),
      ("240", "", "No size can be in this range."),
      ("", "0", "Enter more than 0 and at most 240 inches."),
      ("", "", "Enter at least one end of the range."),
    )

    tab.click("Only for some sizes")
    tab.type("over", over)
    tab.type("up to", up_to)
    tab.click("Save template")
    expect tab.texts(in_row(1, ".field-error")) == [message] and tab.texts(css("output")) == [""]
    expect owner.send(Server.templates.list()).is_empty()

    tab.type("over", "18")
    tab.type("up to", "18 1/32")
    tab.click("Save template")
    expect tab.is_visible("Only for a width over 18 and up to 18 1/32")
  })
}

test "a copy is edited without touching the original, and can't lose every panel"
    with scenarios, test_tabs {
  play(() => {
    owner = signed_in("owner")
    _ = stock_shop(owner)
    tab = owner.open_tab("/templates")
    tab.click("More for Box")
    tab.click("Make a copy")
    tab.click("Remove panel 2")
    tab.click("Save template")
    expect tab.texts(css(".template h3")) == ["Box", "Box (copy)"]
    expect tab.texts(css(".template hgroup p")).map(line => Text(line.first_bytes(1))) == ["4", "3"]

    tab.click("Edit Box (copy)")
    tab.click("Remove panel 2")
    tab.click("Remove panel 1")
    tab.click("Save template")
    expect tab.has_text(css("form"), "A template has from 1 to 26 rows of panels.")
  })
}

test "an estimator reads the templates without any buttons" with scenarios, test_tabs {
  play(() => {
    _ = stock_shop(signed_in("owner"))
    tab = invited("ann").open_tab("/templates")
    expect shown_rules(tab).size == 6 and tab.count(css("main button, main a")) == 0
  })
}

test "an owner's edit doesn't undo another's, made while the editor was open"
    with scenarios, test_tabs {
  play(() => {
    owner = signed_in("owner")
    id = stock_shop(owner)
    tab = owner.open_tab("/templates/{id}")
    tab.type(in_row(1, "[aria-label='Width allowance']"), "3/4")
    edit_template(owner, id, box => { box.panels[1].count = 5 })
    tab.click("Save template")
    expect tab.address() == "/templates/{id}"

    tab.click("Save template")
    panels = owner.send(Server.templates.one(id)).template.panels
    expect panels[0].width == less(:depth, inch * 3 / 4) and panels[1].count == 5
  })
}

test "a template that's half written is still there after a look at the plywood, or a reload"
    with scenarios, test_tabs {
  play(() => {
    owner = signed_in("owner")
    id = stock_shop(owner)
    tab = owner.open_tab(
      if each(true, false) { "/templates/{id}" } else { "/templates/new?like={id}" }
    )
    tab.type("Name", "Crate")
    tab.click("Add a panel")
    tab.type(in_row(4, "[placeholder=Side]"), "Floor")
    tab.type(in_row(4, "[aria-label='Length allowance']"), "1 1/2")
    tab.click(grain_box(4))
    if each(true, false) {
      tab.click(css("nav a", text: "Plywood"))
      tab.back()
    } else {
      tab.reload()
    }

    expect tab.value("Name") == "Crate"
    tab.click("Save template")
    expect shown_rules(tab).reversed()[..2] == ["(height − 1 1/2) × depth", "Birch, may be turned"]
  })
}

test "a template that's saved or canceled leaves no draft behind" with scenarios, test_tabs {
  play(() => {
    owner = signed_in("owner")
    _ = stock_shop(owner)
    tab = owner.open_tab("/templates")
    tab.click("More for Box")
    tab.click("Make a copy")
    tab.type("Name", "Crate")
    tab.click(each("Save template", "Cancel"))
    tab.click("More for Box")
    tab.click("Make a copy")
    expect tab.value("Name") == "Box (copy)" and not tab.screen().contains("Crate")
  })
}

test "a row's length and width are side by side on a laptop, and the editor fits a phone"
    with scenarios, test_tabs {
  play(() => {
    owner = signed_in("owner")
    owner.send(Server.starter_catalog.load())
    tab = owner.open_tab("/templates")
    tab.click("Edit Door base")
    tab.resize(1280, 800)
    sides = tab.bounding_boxes(css(".side-rule"))
    expect sides.size == 14
    for pair in sides.chunks(2) {
      expect pair[0].y == pair[1].y and pair[0].x + pair[0].width < pair[1].x
    }

    expect not tab.overflows_horizontally(css("html, .rule, .rule :is(label, input)"))

    // A select hides what doesn't fit, and “Share of height” needs about this much.
    expect tab.bounding_boxes(css(".side-rule select")).all(box => box.width >= 150.0)

    tab.resize(375, 800)
    expect not tab.overflows_horizontally(css("html, main, .rule"))
  })
}

test "a template that's retired is no longer offered, until it's brought back"
    with scenarios, test_tabs {
  play(() => {
    owner = signed_in("owner")
    job = owner.open_tab("/jobs/{add_kitchen(owner, stock_shop(owner))}")
    office = owner.open_tab("/templates")
    office.click("More for Box")
    office.click("Retire")
    expect becomes_true(15s, () => not job.is_visible("Add cabinet"))
      and price_today(job) == "$270.00"
    office.click("More for Box")
    office.click("Bring back")
    expect becomes_true(15s, () => job.is_visible("Add cabinet"))
  })
}

// ## Gaps between the rows' ranges

fn question(tab: BrowserTab) -> Text { tab.texts(css("dialog p")).join("") }

fn asking_about(gaps: Str) -> Text {
  "The rows' ranges leave out {gaps}. A cabinet of such a size may be missing a panel."
}

fn range_end(number: Int, end: Str) -> Text {
  in_row(number, ".size-range > :nth-child({if end == "over" { 2 } else { 3 }}) input")
}

test "a change that leaves some widths with no door asks first" with scenarios, test_tabs {
  play(() => {
    owner = signed_in("owner")
    id = add_starter_job(owner, "Door base", sized(24, 30, 24))
    tab = owner.open_tab("/templates")
    tab.click("Edit Door base")
    tab.type(range_end(4, "up to"), "21")
    tab.click("Save template")
    expect question(tab) == asking_about("widths over 21 and up to 24")
    tab.click(css("dialog button", text: "Cancel"))
    if each(false, true) { tab.reload() }
    expect tab.value(range_end(4, "up to")) == "21" and shown(owner, id).offer?.total == 298

    tab.click("Save template")
    tab.click("Save anyway")
    expect tab.address() == "/templates" and shown(owner, id).offer?.total == 130

    tab.click("Edit Door base")
    tab.type(range_end(5, "over"), "21")
    tab.click("Save template")
    :priced(plan) = shown(owner, id).estimate else never
    Part { panel, count } = plan.items[0].parts[3]
    expect tab.address() == "/templates" and plan.total == 298
    expect "{count} {panel.name} {panel.length} x {panel.width}" == "2 Paired door 29 7/8 x 11 7/8"
  })
}

// Adds a template with a row for each of these, and returns its id.
fn add_ranged(owner: TestClient, ranges: [SizeRange?]) -> Text {
  birch = owner.send(Server.plywood.add(four_by_eight("Birch", 80)))
  box = box_template(birch, birch)
  panels =
    List.filled_by(ranges.size, id => PanelRule { ..box.panels[0], id, only_for: ranges[id] })
  owner.send(Server.templates.add(Template { ..box, panels }))
}

// Presses Save on that template or on a copy of it, and gives the question that's asked, if any.
fn question_for(ranges: [SizeRange?], is_copy: Bool) -> Text {
  owner = signed_in("owner")
  id = add_ranged(owner, ranges)
  tab = owner.open_tab(if is_copy { "/templates/new?like={id}" } else { "/templates/{id}" })
  tab.type("Name", "Crate")
  tab.click("Save template")
  asked = question(tab)
  if not asked.is_empty() {
    expect owner.send(Server.templates.list()).map(it => it.template.name) == ["Box"]
    tab.click("Save anyway")
  }

  saved = owner.send(Server.templates.list())[if is_copy { 1 } else { 0 }].template
  expect saved.name == "Crate" and saved.panels.map(rule => rule.only_for) == ranges
  asked
}

// A plain model, which tries every size in turn.
fn gaps_by_trying(ranges: [SizeRange]) -> List<Text> {
  var gaps = List<Text>()
  for dimension in Dimension.all {
    var last_in_range: Inches? = none
    for steps in 1..=240 * 32 {
      length = Inches(steps)
      size = CabinetSize { width: length, height: length, depth: length }
      if not ranges.any(range => range.dimension == dimension and range.has(size)) { continue }
      if last_in_range is some(last) and Int(last) + 1 < steps {
        gaps.push("{dimension.name}s over {last} and up to {Inches(steps - 1)}")
      }

      last_in_range = length
    }
  }

  gaps
}

// The ends are so close together that ranges often touch, overlap, nest or are 1/32 apart.
test "saving a template names just the gaps between its ranges" (seed: u32, is_copy: Bool)
    with scenarios, test_tabs {
  set_time_limit(2m)
  var rng = random.new(seed), ranges = List<SizeRange>()
  for _ in 0..rng.between(1, 12) {
    over = inch * 24 + Inches(rng.below(10))
    var range = SizeRange {
      dimension: Dimension.all[rng.below(3)],
      over,
      up_to: over + Inches(rng.between(1, 4)),
    }

    match rng.below(6) {
      0 => range.over = none
      1 => range.up_to = none
      else => {}
    }

    ranges.push(range)
  }

  gaps = gaps_by_trying(ranges)
  play(() => {
    expect question_for(ranges.map(range => some(range)) + [none], is_copy)
      == if gaps.is_empty() { "" } else { asking_about(gaps.join(", and ")) }
  })
}

fn widths(over: Int? = none, up_to: Int? = none) -> SizeRange? {
  SizeRange { over: over.map(it => inch * it), up_to: up_to.map(it => inch * it) }
}

fn heights_over(over: Int) -> SizeRange? { SizeRange { dimension: :height, over: inch * over } }

test "ranges that overlap or come in any order leave just their two gaps"
    with scenarios, test_tabs {
  play(() => {
    ranges = [
      widths(over: 36),
      widths(up_to: 12),
      widths(over: 18, up_to: 20),
      widths(over: 15, up_to: 30),
      heights_over(40),
      none,
    ]
    expect question_for(ranges, is_copy: true)
      == asking_about("widths over 12 and up to 15, and widths over 30 and up to 36")
  })
}

test "there's no question for ranges that touch, overlap or are of different dimensions"
    with scenarios, test_tabs {
  play(() => {
    second = each(widths(over: 21), widths(over: 18), heights_over(24))
    expect question_for([widths(up_to: 21), second], each(false, true)) == ""
  })
}

test "Door base saves with no question as it comes, or with a wider Door"
    with scenarios, test_tabs {
  play(() => {
    owner = signed_in("owner")
    owner.send(Server.starter_catalog.load())
    tab = owner.open_tab("/templates")
    tab.click("Edit Door base")
    tab.type(range_end(4, "up to"), each("24", "27"))
    tab.click("Save template")
    expect tab.address() == "/templates"
  })
}

test "a gap that another owner makes while the question is open isn't saved unasked"
    with scenarios, test_tabs {
  play(() => {
    owner = signed_in("owner")
    id = add_ranged(owner, [widths(up_to: 12), widths(over: 12, up_to: 24), widths(over: 24)])
    tab = owner.open_tab("/templates/{id}")
    tab.type(range_end(1, "up to"), "9")
    tab.click("Save template")
    edit_template(owner, id, box => { box.panels[2].only_for = widths(over: 30) })
    wait(each(0s, 20s))
    tab.click("Save anyway")
    expect owner.send(Server.templates.one(id)).template.panels[0].only_for == widths(up_to: 12)

    tab.click("Save template")
    expect question(tab)
      == asking_about("widths over 9 and up to 12, and widths over 24 and up to 30")
    tab.click("Save anyway")
    expect owner.send(Server.templates.one(id)).template.panels.map(rule => rule.only_for)
      == [widths(up_to: 9), widths(over: 12, up_to: 24), widths(over: 30)]
  })
}

test "a copy is saved as it was asked about, though its original changes meanwhile"
    with scenarios, test_tabs {
  play(() => {
    owner = signed_in("owner")
    id = add_ranged(owner, [widths(up_to: 12), widths(over: 24)])
    tab = owner.open_tab("/templates/new?like={id}")
    tab.click("Save template")
    edit_template(owner, id, box => { box.panels[1].only_for = widths(over: 30) })
    wait(20s)
    tab.click("Save anyway")
    expect owner.send(Server.templates.list())[1].template.panels[1].only_for == widths(over: 24)
  })
}

test "a refusal after the question is shown at its field" with scenarios, test_tabs {
  play(() => {
    owner = signed_in("owner")
    id = add_ranged(owner, [widths(up_to: 12), widths(over: 24)])
    saved = owner.send(Server.templates.one(id)).template
    _ = owner.send(Server.templates.add(Template { ..saved, name: "Crate" }))
    tab = owner.open_tab(
      if each(true, false) { "/templates/{id}" } else { "/templates/new?like={id}" }
    )
    tab.type("Name", "Crate")
    tab.click("Save template")
    tab.click("Save anyway")
    expect tab.texts(css(".field-error")) == ["Another template already has that name."]
  })
}
