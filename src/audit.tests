import ../share/inches { Inches, inch }
import ./packing { DrawnPanel, lay_out, panels_of }
import ./helpers/samples { DrawnBox, boxes, cabinets_of, plan_of, sample_catalog, sized }

// Its first sheet has two sides above three shelves, and its last has the backs. It costs $270.
pub fn kitchen_plan() -> Plan {
  plan_of([boxes(3, sized(30, 36, 24))], sample_catalog()) catch _ { panic("it can be cut") }
}

fn passes_after(spoil: fn(edit Plan)) -> Bool {
  var plan = kitchen_plan()
  spoil(edit plan)
  can_be_built(plan)
}

test "every estimate passes" (drawn: List<DrawnBox>, saw: Saw) {
  expect can_be_built(plan_of(cabinets_of(drawn), sample_catalog(saw)))
}

test "the cuts free every panel, down to slivers" (drawn: List<DrawnPanel>, saw: Saw) {
  for sheet in lay_out(panels_of(drawn), saw) { expect cuts_free_panels(sheet, saw) }
}

test "a panel that's missing, drawn twice or the wrong size is caught" {
  expect passes_after(_ => {})
  expect not passes_after(plan => { _ = plan.sheets.remove(1) })
  expect not passes_after(plan => plan.sheets.push(plan.sheets[1]))
  expect not passes_after(plan => { plan.items[0].parts[0].panel.length = inch * 37 })
}

test "a blank sheet, the wrong plywood, or too little room for the blade is caught" {
  expect not passes_after(plan => {
    plywood = copy plan.sheets[0].plywood
    plan.sheets.push(Sheet { plywood, offcuts: [trimmed(plywood, plan.saw)] })
  })

  expect not passes_after(plan => { plan.sheets[0].plywood = plan.sheets[3].plywood })

  sheet = kitchen_plan().sheets[0]
  expect is_sound(sheet, Saw {})
  expect not is_sound(sheet, each(Saw { kerf: Inches(5) }, Saw { trim: Inches(1) }))
}

test "a turned panel is caught if its grain matters" {
  expect not passes_after(plan => {
    plan.items[0].parts[2].panel.grain_matters = true
    for edit placed in plan.sheets[3].placements { placed.panel.grain_matters = true }
  })
}

test "a cut that's left out, out of order or stops short is caught" {
  expect not passes_after(plan => { _ = plan.sheets[1].cuts.pop() })
  expect not passes_after(plan => plan.sheets[1].cuts.swap(0, 1))
  expect not passes_after(plan => { plan.sheets[1].cuts[0].piece.right = inch * 80 })
}
