// Cuts one panel out of the corner of an offcut, with at most two cuts straight across it.
import ../share/catalog { Saw }
import ../share/inches { Span }
import ../share/sheet { Cut, Direction, Panel, Placement, Rect, Sheet }
import ./sheet_rules {
  are_apart, cuts_give_panels, has_room, is_inside_trim, is_sound, is_well_placed, times_on,
}

// Whether a panel could go anywhere in this piece without touching another, or an offcut.
spec fn is_clear(piece: Rect, sheet: Sheet, saw: Saw) -> Bool {
  is_inside_trim(piece, sheet.plywood, saw)
    and (every placed in sheet.placements { are_apart(piece, placed.place, saw) })
}

// The sheet is sound, and stays so whichever offcut is cut next.
pub spec fn is_workable(sheet: Sheet, saw: Saw) -> Bool {
  is_sound(sheet, saw)
    and (every offcut in sheet.offcuts { is_clear(offcut, sheet, saw) })
    and every i, a in sheet.offcuts {
      every j, b in sheet.offcuts { i == j or are_apart(a, b, saw) }
    }
}

// How a panel lies: `along` is its extent along the sheet's grain.
pub data Stance { along: Span, across: Span }

pub fn Stance.fits(self, piece: Rect) -> Bool {
  @along <= piece.length() and @across <= piece.width()
}

pub fn stances(panel: Panel) -> List<Stance> {
  straight = Stance { along: panel.length, across: panel.width }
  if panel.grain_matters { return [straight] }
  [straight, Stance { along: panel.width, across: panel.length }]
}

pub fn cut_out(
  edit sheet: Sheet,
  offcut: Size,
  panel: Panel,
  stance: Stance,
  first_cut: Direction,
  saw: Saw,
) {
  proved require is_workable(sheet, saw) and panel.plywood == sheet.plywood
  proved require offcut < sheet.offcuts.size and stance.fits(sheet.offcuts[offcut])
  proved require stances(panel).has(stance)
  claim is_workable(sheet, saw) and sheet.plywood == old sheet.plywood
  claim if cuts_give_panels(old sheet, saw) { cuts_give_panels(sheet, saw) }
  claim sheet.placements.size == old sheet.placements.size + 1
  claim sheet.placements[..sheet.placements.size - 1] == old sheet.placements
  claim sheet.placements[sheet.placements.size - 1].panel == panel
  claim every other: Panel {
    if has_room(sheet, other) { has_room(old sheet, other) }
  }

  claim every other: Panel {
    times_on(sheet, other) == times_on(old sheet, other) + (if other == panel { 1 } else { 0 })
  }

  piece = sheet.offcuts.remove(offcut)
  place = match first_cut {
    :rip => crosscut(edit sheet, rip(edit sheet, piece, stance.across, saw), stance.along, saw)
    :crosscut => rip(edit sheet, crosscut(edit sheet, piece, stance.along, saw), stance.across, saw)
  }

  sheet.placements.push(Placement { panel, place })
}

// Each of these returns the part that's kept. The rest is an offcut, unless the blade takes it all.

fn rip(edit sheet: Sheet, piece: Rect, keeps: Span, saw: Saw) -> Rect {
  edge = piece.top + keeps
  if edge < piece.bottom { sheet.cuts.push(Cut { piece, direction: :rip, keeps }) }
  if edge + saw.kerf < piece.bottom { sheet.offcuts.push(Rect { ..piece, top: edge + saw.kerf }) }
  Rect { ..piece, bottom: edge }
}

fn crosscut(edit sheet: Sheet, piece: Rect, keeps: Span, saw: Saw) -> Rect {
  edge = piece.left + keeps
  if edge < piece.right { sheet.cuts.push(Cut { piece, direction: :crosscut, keeps }) }
  if edge + saw.kerf < piece.right { sheet.offcuts.push(Rect { ..piece, left: edge + saw.kerf }) }
  Rect { ..piece, right: edge }
}
