// Checks a finished plan as the person at the saw would, knowing nothing of how it was made.
// `State.rules` runs this on each new quote, so no later code can save a wrong one.
import ../share/catalog { Saw }
import ../share/plan { Plan }
import ../share/sheet { Cut, Rect, Sheet, trimmed }
import ./sheet_rules { is_sound }

pub fn can_be_built(plan: Plan) -> Bool {
  has_each_panel_once(plan) and plan.sheets.all(sheet => {
    not sheet.placements.is_empty()
      and is_sound(sheet, plan.saw)
      and cuts_free_panels(sheet, plan.saw)
  })
}

// Crosses each panel that's drawn off the cut list, which has to leave nothing over.
fn has_each_panel_once(plan: Plan) -> Bool {
  var items = copy plan.items
  for sheet in plan.sheets {
    for placed in sheet.placements {
      panel = placed.panel
      if panel.item >= items.size or panel.row >= items[panel.item].parts.size { return false }
      edit part = items[panel.item].parts[panel.row]
      if part.panel != panel or part.count == 0 { return false }
      part.count -= 1
    }
  }

  items.all(item => item.parts.all(part => part.count == 0))
}

// Makes the cuts in order. Each has to go straight across a piece that's on the bench by then, and
// the pieces at the end have to be just the panels and the offcuts.
fn cuts_free_panels(sheet: Sheet, saw: Saw) -> Bool {
  var bench: List<Rect> = [trimmed(sheet.plywood, saw)]
  for cut in sheet.cuts {
    _ = bench.swap_remove(bench.find(cut.piece) else return false)
    bench.extend(pieces_from(cut, saw) else return false)
  }

  for piece in sheet.placements.map(placed => placed.place) + sheet.offcuts {
    _ = bench.swap_remove(bench.find(piece) else return false)
  }

  bench.is_empty()
}

// Returns none if the cut misses its piece.
fn pieces_from(cut: Cut, saw: Saw) -> List<Rect>? {
  piece = cut.piece
  is_rip = cut.direction is :rip
  (start, end) = if is_rip { (piece.top, piece.bottom) } else { (piece.left, piece.right) }
  (near, far) = (start + cut.keeps, start + cut.keeps + saw.kerf)
  if near >= end { return none }

  kept = if is_rip { Rect { ..piece, bottom: near } } else { Rect { ..piece, right: near } }
  if far >= end { return [kept] }
  [kept, if is_rip { Rect { ..piece, top: far } } else { Rect { ..piece, left: far } }]
}
