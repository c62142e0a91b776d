import random
import test_tabs { css }
import server/scenarios { TestClient }
import ../share/catalog { Saw }
import ../share/job { Cabinet, JobDetails, Quantity }
import ./account { joined, signed_in }
import ./estimating { Catalog, plan_for }
import ./main { play }
import ./plain_packer { fewest_by_chance, fewest_of_first_release }
import ./plywood { four_by_eight }
import ./sawing { describe }
import ./templates
import ./jobs
import ./cabinets

// Here a template's id is its name.
pub fn starter_set() -> Catalog {
  var plywoods = Map<Text, Plywood>()
  plywoods["maple"] = four_by_eight("3/4 maple", 92)
  plywoods["backer"] = four_by_eight("1/4 maple", 38)
  plywoods["walnut"] = four_by_eight("3/4 walnut", 168)
  by_name = Map.of(templates("maple", "backer", "walnut"), it => (Text(it.name), it))
  Catalog { saw: Saw {}, plywoods, templates: by_name }
}

fn wall(width: Int, height: Int, quantity: Quantity = 1) -> Cabinet {
  Cabinet { template_id: "Wall cabinet", size: size(width, height, 12), quantity }
}

fn base(width: Int) -> Cabinet {
  Cabinet { template_id: "Base cabinet", size: size(width, 30, 24) }
}

// Loads the starter set, and returns the id of a job of three wall cabinets, which costs $298.
pub fn add_wall_cabinets(owner: TestClient) -> Text {
  owner.send(Server.starter_catalog.load())
  template_id = copy owner.send(Server.templates.list())[2].id
  id = owner.send(Server.jobs.add(JobDetails { customer: "Ruiz", title: "Laundry" }))
  owner.send(Server.cabinets.add(id, Cabinet { ..wall(15, 36, quantity: 3), template_id }))
  id
}

fn price_of(cabinets: [Cabinet]) -> Text {
  plan = plan_for(cabinets, starter_set()) catch problem { return problem.reason }
  "{plan.charges().map(it => "{it.sheet_count} of {it.plywood.name}").join(", ")}: {plan.total}"
}

const one_of_each = "1 of 3/4 maple, 1 of 1/4 maple, 1 of 3/4 walnut: 298.00"

test "three narrow wall cabinets take one sheet of each plywood" {
  expect price_of([wall(15, 36, quantity: 3)]) == one_of_each
}

test "a wall cabinet and a base cabinet take one sheet of each plywood, in either order" {
  expect price_of([wall(24, 30), base(18)]) == one_of_each
  expect price_of([base(18), wall(24, 30)]) == one_of_each
}

test "a wide door takes one end of the walnut, and two more lie side by side in the rest" {
  cabinets = [wall(21, 36), wall(33, 36), base(27)]
  expect price_of(cabinets) == "2 of 3/4 maple, 1 of 1/4 maple, 1 of 3/4 walnut: 390.00"
  doors = plan_for(cabinets, starter_set()).sheets[3].placements
  expect doors.map(it => describe(it.place))
    == ["35 7/8 x 32 7/8 at 0, 0", "29 7/8 x 26 7/8 at 36, 0", "35 7/8 x 20 7/8 at 36, 27"]
}

test "an owner loads the starter set into an empty shop, and only once" with scenarios, test_tabs {
  play(() => {
    (owner, ann) = (signed_in("owner"), joined("ann"))
    expect not ann.open_tab("/templates").is_visible("Load a starter set")
    expect ann.send(Server.starter_catalog.load()) fails e and e.kind is :forbidden

    tab = owner.open_tab("/templates")
    tab.click("Load a starter set")
    expect tab.texts(css(".template h3"))
      == ["Base cabinet", "Sink base", "Wall cabinet", "Tall pantry", "Open bookcase"]
    expect owner.send(Server.starter_catalog.load()) fails e and e.kind is :invalid
  })
}

fn drawn_kitchen(edit rng: random.Rng) -> List<Cabinet> {
  kinds = templates("maple", "backer", "walnut")
  List.filled_by(rng.between(2, 6), _ => {
    kind = rng.choice(kinds) else never
    width = inch * 3 * rng.between(4, 12)
    Cabinet {
      template_id: kind.name,
      size: CabinetSize { ..kind.usual_size, width },
      quantity: rng.between(1, 2),
    }
  })
}

// The fewest sheets aren't promised, so these are always the same hundred kitchens.
test "300 more tries find no cheaper layout for a kitchen" {
  set_time_limit(2m)
  var rng = random.new(each(0..100))
  plan = plan_for(drawn_kitchen(edit rng), starter_set())
  parts = plan.items.flat_map(item => item.parts)
  for charge in plan.charges() {
    panels = parts
      .filter(part => part.panel.plywood == charge.plywood)
      .flat_map(part => List.filled(part.count, part.panel))
    expect charge.sheet_count <= fewest_of_first_release(panels, plan.saw)
    expect charge.sheet_count <= fewest_by_chance(panels, plan.saw, 300, edit rng)
  }
}

test "a kitchen costs the same, in whatever order its cabinets are listed" {
  set_time_limit(2m)
  var rng = random.new(each(0..100))
  cabinets = drawn_kitchen(edit rng)
  var shuffled = copy cabinets
  rng.shuffle(edit shuffled)
  expect plan_for(shuffled, starter_set()).total == plan_for(cabinets, starter_set()).total
}
