import random
import test_tabs { css }
import server/scenarios
import ../share/catalog { Saw }
import ../share/inches { Span }
import ../share/job { Cabinet, Quantity }
import ./audit { can_be_built }
import ./estimating { Catalog }
import ./main { play }
import ./plain_packer { fewest_by_chance, fewest_of_first_release }
import ./sawing { describe }
import ./templates
import ./helpers/accounts { invited, signed_in }
import ./helpers/estimator { add_starter_job }
import ./helpers/owner { plywood_named }
import ./helpers/samples { four_by_eight, plan_of, sized }

// Here a template's id is its name.
fn starter_set() -> Catalog {
  var plywoods = Map<Text, Plywood>()
  plywoods["maple"] = four_by_eight("3/4 maple", 92)
  plywoods["backer"] = four_by_eight("1/4 maple", 38)
  plywoods["walnut"] = four_by_eight("3/4 walnut", 168)
  by_name = Map.of(templates("maple", "backer", "walnut"), it => (Text(it.name), it))
  Catalog { saw: Saw {}, plywoods, templates: by_name }
}

fn wall(width: Int, height: Int, quantity: Quantity = 1) -> Cabinet {
  Cabinet { template_id: "Wall cabinet", size: size(width, height, 12), quantity }
}

fn base(width: Int) -> Cabinet {
  Cabinet { template_id: "Base cabinet", size: size(width, 30, 24) }
}

fn price_of(cabinets: [Cabinet]) -> Text {
  plan = plan_of(cabinets, starter_set()) catch problem { return problem.reason }
  "{plan.charges().map(it => "{it.sheet_count} of {it.plywood.name}").join(", ")}: {plan.total}"
}

const one_of_each = "1 of 3/4 maple, 1 of 1/4 maple, 1 of 3/4 walnut: 298.00"

test "three narrow wall cabinets take one sheet of each plywood" {
  expect price_of([wall(15, 36, quantity: 3)]) == one_of_each
}

test "a wall cabinet and a base cabinet take one sheet of each plywood, in either order" {
  expect price_of([wall(24, 30), base(18)]) == one_of_each
  expect price_of([base(18), wall(24, 30)]) == one_of_each
}

test "a wide door takes one end of the walnut, and two more lie side by side in the rest" {
  cabinets = [wall(21, 36), wall(33, 36), base(27)]
  expect price_of(cabinets) == "2 of 3/4 maple, 1 of 1/4 maple, 1 of 3/4 walnut: 390.00"
  doors = plan_of(cabinets, starter_set()).sheets[3].placements
  expect doors.map(it => describe(it.place))
    == ["35 7/8 x 32 7/8 at 0, 0", "29 7/8 x 26 7/8 at 36, 0", "35 7/8 x 20 7/8 at 36, 27"]
}

fn door_base(width: Span, quantity: Quantity = 1) -> Cabinet {
  Cabinet { template_id: "Door base", size: CabinetSize { ..size(1, 30, 24), width }, quantity }
}

// The charges follow the order of the rows, and these templates have their backs last.
const walnut_second = "1 of 3/4 maple, 1 of 3/4 walnut, 1 of 1/4 maple: 298.00"

// Its list of panels, with each row's letter.
fn panel_list(cabinet: Cabinet) -> List<Text> {
  plan = plan_of([cabinet], starter_set()) catch problem { return [problem.reason] }
  expect can_be_built(plan)
  plan.items[0].parts.map(part => {
    panel = part.panel
    "{Char(u8(Int('A') + panel.row))} {part.count} {panel.name} {panel.length} x {panel.width}"
  })
}

test "a door base that's 30 wide has stretchers and a pair of doors, and no row D" {
  expect panel_list(door_base(inch * 30)) == [
    "A 2 Side 30 x 23 1/4",
    "B 1 Bottom 28 1/2 x 23 1/4",
    "C 2 Stretcher 28 1/2 x 4",
    "E 2 Paired door 29 7/8 x 14 7/8",
    "F 1 Shelf 28 3/8 x 22",
    "G 1 Back 29 x 29",
  ]
  expect price_of([door_base(inch * 30)]) == walnut_second
}

test "a door base has one door up to a width of 24, and a pair over it" {
  (width, doors) = each(
    (inch * 24, "D 1 Door 29 7/8 x 23 7/8"),
    (inch * 24 + inch / 32, "E 2 Paired door 29 7/8 x 11 7/8"),
    (inch * 60, "E 2 Paired door 29 7/8 x 29 7/8"),
  )

  rows = panel_list(door_base(width))
  expect rows.size == 6 and rows[3] == doors
}

test "a door base gets a price though its single door would fit no sheet" {
  expect price_of([door_base(inch * 60)]).ends_with(": 390.00")
}

test "a drawer base's fronts share its height, rounded down, and its drawers don't change" {
  usual = Cabinet { template_id: "Drawer base", size: size(18, 30, 24) }
  expect panel_list(usual) == [
    "A 2 Side 30 x 23 1/4",
    "B 1 Bottom 16 1/2 x 23 1/4",
    "C 2 Stretcher 16 1/2 x 4",
    "D 3 Front 9 7/8 x 17 7/8",
    "E 6 Drawer side 21 x 6",
    "F 6 Drawer end 14 x 6",
    "G 3 Drawer bottom 20 x 14 1/2",
    "H 1 Back 29 x 17",
  ]
  expect price_of([usual]) == walnut_second
  expect panel_list(Cabinet { ..usual, size: size(18, 31, 24) })[3..5]
    == ["D 3 Front 10 3/16 x 17 7/8", "E 6 Drawer side 21 x 6"]
}

test "everyone can read the rows of the door base and the drawer base" with scenarios, test_tabs {
  play(() => {
    signed_in("owner").send(Server.starter_catalog.load())
    tab = invited("ann").open_tab("/templates")
    expect tab.texts(css(".template hgroup p"))[5..]
      == ["9 panels, usually 30 W × 30 H × 24 D", "24 panels, usually 18 W × 30 H × 24 D"]
    carcass: List<Text> = [
      "3/4 maple, along the grain", "height × (depth − 3/4)",
      "3/4 maple, may be turned", "(width − 1 1/2) × (depth − 3/4)",
      "3/4 maple, along the grain", "(width − 1 1/2) × fixed 4",
    ]
    back: List<Text> = ["1/4 maple, may be turned", "(height − 1) × (width − 1)"]
    doors: List<Text> = [
      "3/4 walnut, along the grain",
      "Only for a width up to 24",
      "(height − 1/8) × (width − 1/8)",
      "3/4 walnut, along the grain",
      "Only for a width over 24",
      "(height − 1/8) × (one of 2 shares of width − 1/8, gap 1/8)",
      "3/4 maple, may be turned",
      "(width − 1 5/8) × (depth − 2)",
    ]
    drawers: List<Text> = [
      "3/4 walnut, along the grain",
      "(one of 3 shares of height − 1/8, gap 1/8) × (width − 1/8)",
      "3/4 maple, along the grain",
      "(depth − 3) × fixed 6",
      "3/4 maple, along the grain",
      "(width − 4) × fixed 6",
      "1/4 maple, may be turned",
      "(depth − 4) × (width − 3 1/2)",
    ]
    expect tab.texts(css(".template:nth-child(6) :is(li small, .formula)"))
      == carcass + doors + back
    expect tab.texts(css(".template:nth-child(7) :is(li small, .formula)"))
      == carcass + drawers + back
  })
}

test "a cabinet that gets no panel is saved and says so, and its job has no price"
    with scenarios, test_tabs {
  play(() => {
    owner = signed_in("owner")
    id = add_starter_job(owner, "Door base", sized(30, 30, 24))
    face = PanelRule {
      ..panel("Face", 1, plywood_named(owner, "3/4 maple"), less(:height, 0), less(:width, 0)),
      only_for: SizeRange { dimension: :width, over: inch * 12, up_to: inch * 18 },
    }

    template_id = owner.send(Server.templates.add(numbered("Narrow", size(18, 30, 12), [face])))
    tab = owner.open_tab("/jobs/{id}")
    tab.type("Template", template_id)
    tab.click("Add cabinet")
    tab.click("Panels (10)")
    expect tab.texts(css("tbody tr > :first-child")) == ["1A", "1B", "1C", "1E", "1F", "1G", "2A"]

    tab.click("Edit cabinet 2")
    tab.type(css("dialog .side-by-side > :first-child input"), each("12", "18 1/32"))
    tab.click("Save")
    expect tab.texts(css(".cabinets li:nth-child(2) .danger"))
      == ["“Narrow” has no panels at this size."]
    expect tab.is_visible("There's no price, since cabinet 2 can't be cut.")
    expect tab.count(css(".total")) == 0 and not tab.is_visible("Issue quote")
  })
}

test "an owner loads the starter set into an empty shop, and only once" with scenarios, test_tabs {
  play(() => {
    (owner, ann) = (signed_in("owner"), invited("ann"))
    expect not ann.open_tab("/templates").is_visible("Load a starter set")
    expect ann.send(Server.starter_catalog.load()) fails e and e.kind is :forbidden

    tab = owner.open_tab("/templates")
    tab.click("Load a starter set")
    expect tab.texts(css(".template h3")) == [
      "Base cabinet", "Sink base", "Wall cabinet", "Tall pantry", "Open bookcase", "Door base",
      "Drawer base",
    ]
    expect owner.send(Server.starter_catalog.load()) fails e and e.kind is :invalid
  })
}

// Its cabinets are of the starter set's first `kind_count` templates.
fn drawn_kitchen(edit rng: random.Rng, kind_count: Size) -> List<Cabinet> {
  kinds = templates("maple", "backer", "walnut")[..kind_count]
  List.filled_by(rng.between(2, 6), _ => {
    kind = rng.choice(kinds) else never
    width = inch * 3 * rng.between(4, 12)
    Cabinet {
      template_id: kind.name,
      size: CabinetSize { ..kind.usual_size, width },
      quantity: rng.between(1, 2),
    }
  })
}

// The fewest sheets aren't promised, so these are always the same hundred kitchens.
test "300 more tries find no cheaper layout for a kitchen" {
  set_time_limit(2m)
  var rng = random.new(each(0..100))
  plan = plan_of(drawn_kitchen(edit rng, 5), starter_set())
  parts = plan.items.flat_map(item => item.parts)
  for charge in plan.charges() {
    panels = parts
      .filter(part => part.panel.plywood == charge.plywood)
      .flat_map(part => List.filled(part.count, part.panel))
    expect charge.sheet_count <= fewest_of_first_release(panels, plan.saw)
    expect charge.sheet_count <= fewest_by_chance(panels, plan.saw, 300, edit rng)
  }
}

test "a kitchen costs the same, in whatever order its cabinets are listed" {
  set_time_limit(2m)
  var rng = random.new(each(0..100))
  cabinets = drawn_kitchen(edit rng, each(5, 7))
  var shuffled = copy cabinets
  rng.shuffle(edit shuffled)
  expect plan_of(shuffled, starter_set()).total == plan_of(cabinets, starter_set()).total
}
