// Common plywood and templates, which a new shop can load and then make its own.
import calls
import server/backend { Staff, Tx }
import ../share/catalog { Name, Plywood, Price }
import ../share/inches { inch }
import ../share/template {
  CabinetSize, Dimension, Measure, PanelCount, PanelRule, ShareCount, Shares, SideRule, SizeRange,
  Template,
}
import ./state { SavedPlywood, SavedTemplate, State }

export mutation load(_owner: Staff, edit db: State, edit tx: Tx) {
  if db.plywoods.size() > 0 {
    fail calls.invalid("The shop already has plywood, so the starter set wasn't loaded.")
  }

  maple = add_plywood(edit db, edit tx, "3/4 maple", 92)
  backer = add_plywood(edit db, edit tx, "1/4 maple", 38)
  walnut = add_plywood(edit db, edit tx, "3/4 walnut", 168)
  for template in templates(maple, backer, walnut) {
    db.templates.insert(tx.new_id(), SavedTemplate { template })
  }
}

fn add_plywood(edit db: State, edit tx: Tx, name: Name, price: Price) -> Text {
  id = tx.new_id()
  plywood = Plywood { name, length: inch * 96, width: inch * 48, price }
  db.plywoods.insert(id, SavedPlywood { plywood, priced_at: tx.now })
  id
}

// These are frameless boxes, with slab fronts and a back that sits in a groove.
fn templates(maple: Str, backer: Str, walnut: Str) -> List<Template> {
  sides = panel("Side", 2, maple, less(:height, 0), less(:depth, 6))
  ends = panel("Top or bottom", 2, maple, less(:width, 12), less(:depth, 6))
  bottom = PanelRule { ..ends, name: "Bottom", count: 1, grain_matters: false }
  shelf = turnable(panel("Shelf", 1, maple, less(:width, 13), less(:depth, 16)))
  back = turnable(panel("Back", 1, backer, less(:height, 8), less(:width, 8)))
  door = panel("Door", 1, walnut, less(:height, 1), less(:width, 1))
  open_box = [
    panel("Side", 2, walnut, less(:height, 0), less(:depth, 0)),
    panel("Top or bottom", 2, walnut, less(:width, 12), less(:depth, 0)),
    panel("Shelf", 4, walnut, less(:width, 13), less(:depth, 6)),
    PanelRule { ..back, grain_matters: true },
  ]

  stretchers = panel("Stretcher", 2, maple, less(:width, 12), :fixed(inch * 4))
  doors = [
    PanelRule { ..door, only_for: SizeRange { dimension: :width, up_to: inch * 24 } },
    PanelRule {
      ..panel("Paired door", 2, walnut, less(:height, 1), front_share(2, :width)),
      only_for: SizeRange { dimension: :width, over: inch * 24 },
    },
  ]
  drawers = [
    panel("Front", 3, walnut, front_share(3, :height), less(:width, 1)),
    panel("Drawer side", 6, maple, less(:depth, 24), :fixed(inch * 6)),
    panel("Drawer end", 6, maple, less(:width, 32), :fixed(inch * 6)),
    turnable(panel("Drawer bottom", 3, backer, less(:depth, 32), less(:width, 28))),
  ]

  [
    numbered("Base cabinet", size(18, 30, 24), [sides, turnable(ends), shelf, back, door]),
    numbered("Sink base", size(24, 30, 24), [sides, bottom, back, door]),
    numbered("Wall cabinet", size(18, 30, 12), [sides, ends, times(2, shelf), back, door]),
    numbered("Tall pantry", size(18, 84, 24), [sides, turnable(ends), times(5, shelf), back, door]),
    numbered("Open bookcase", size(30, 72, 11), open_box),
    numbered("Door base", size(30, 30, 24), [sides, bottom, stretchers] + doors + [shelf, back]),
    numbered("Drawer base", size(18, 30, 24), [sides, bottom, stretchers] + drawers + [back]),
  ]
}

fn numbered(name: Name, usual_size: CabinetSize, take panels: List<PanelRule>) -> Template {
  for i in 0..panels.size { panels[i].id = i }
  Template { name, usual_size, panels }
}

fn size(width: Int, height: Int, depth: Int) -> CabinetSize {
  CabinetSize { width: inch * width, height: inch * height, depth: inch * depth }
}

fn less(dimension: Dimension, eighths: Int) -> SideRule {
  :measured(Measure { dimension, allowance: inch * eighths / 8 })
}

// Fronts are 1/8 apart, and together 1/8 short of the cabinet.
fn front_share(count: ShareCount, dimension: Dimension) -> SideRule {
  :measured(Measure { dimension, allowance: inch / 8, shares: Shares { count, gap: inch / 8 } })
}

fn panel(
  name: Name,
  count: PanelCount,
  plywood_id: Str,
  length: SideRule,
  width: SideRule,
) -> PanelRule {
  PanelRule { id: 0, name, count, plywood_id, length, width }
}

fn turnable(rule: PanelRule) -> PanelRule { PanelRule { ..rule, grain_matters: false } }

fn times(count: PanelCount, rule: PanelRule) -> PanelRule { PanelRule { ..rule, count } }
