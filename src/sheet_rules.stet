// What makes a layout right. The packer is proved against these, and shares no code with them.
import ../share/catalog { Plywood, Saw }
import ../share/plan { Item, Part, Plan }
import ../share/sheet { Cut, Panel, Placement, Rect, Sheet }

// Whether the blade can pass between them.
pub fn are_apart(a: Rect, b: Rect, saw: Saw) -> Bool {
  a.right + saw.kerf <= b.left
    or b.right + saw.kerf <= a.left
    or a.bottom + saw.kerf <= b.top
    or b.bottom + saw.kerf <= a.top
}

pub fn is_inside_trim(place: Rect, plywood: Plywood, saw: Saw) -> Bool {
  saw.trim <= place.left
    and saw.trim <= place.top
    and place.right + saw.trim <= plywood.length
    and place.bottom + saw.trim <= plywood.width
}

// A panel has its own size, and is only turned if its grain doesn't matter.
pub fn is_true_to(place: Rect, panel: Panel) -> Bool {
  (along, across) = (place.right - place.left, place.bottom - place.top)
  (along == panel.length and across == panel.width)
    or (not panel.grain_matters and along == panel.width and across == panel.length)
}

pub fn is_well_placed(placed: Placement, plywood: Plywood, saw: Saw) -> Bool {
  placed.panel.plywood == plywood
    and is_true_to(placed.place, placed.panel)
    and is_inside_trim(placed.place, plywood, saw)
}

pub fn is_sound(sheet: Sheet, saw: Saw) -> Bool {
  all_placed = sheet.placements
  all_placed.all(placed => is_well_placed(placed, sheet.plywood, saw))
    and every i, a in all_placed {
      every j, b in all_placed { i == j or are_apart(a.place, b.place, saw) }
    }
}

// By area, and then by the longer side.
pub spec fn is_no_smaller(a: Panel, b: Panel) -> Bool {
  (area_a, area_b) = (Int(a.length) * Int(a.width), Int(b.length) * Int(b.width))
  area_a > area_b or (area_a == area_b and max(a.length, a.width) >= max(b.length, b.width))
}

pub spec fn is_largest_first(sheet: Sheet) -> Bool {
  every i in 1..sheet.placements.size {
    is_no_smaller(sheet.placements[i - 1].panel, sheet.placements[i].panel)
  }
}

pub spec fn could_give(offcut: Rect, panel: Panel) -> Bool {
  (along, across) = (offcut.right - offcut.left, offcut.bottom - offcut.top)
  (panel.length <= along and panel.width <= across)
    or (not panel.grain_matters and panel.width <= along and panel.length <= across)
}

pub spec fn has_room(sheet: Sheet, panel: Panel) -> Bool {
  any offcut in sheet.offcuts { could_give(offcut, panel) }
}

// No sheet was begun for a panel that could come from what's left of an earlier one.
pub spec fn is_thrifty(sheets: [Sheet]) -> Bool {
  every later, sheet in sheets {
    every earlier in 0..later {
      if sheets[earlier].plywood == sheet.plywood {
        sheet.placements.size > 0 and not has_room(sheets[earlier], sheet.placements[0].panel)
      }
    }
  }
}

pub spec fn times_on(sheet: Sheet, panel: Panel) -> Int {
  sheet.placements.count(placed => placed.panel == panel)
}

pub spec fn times_drawn(sheets: [Sheet], panel: Panel) -> Int {
  sheets.sum(sheet => times_on(sheet, panel))
}

pub spec fn times_in(parts: [Part], panel: Panel) -> Int {
  parts.sum(part => if part.panel == panel { part.count } else { 0 })
}

pub spec fn times_wanted(items: [Item], panel: Panel) -> Int {
  items.sum(item => times_in(item.parts, panel))
}

// Each panel's mark leads to its own line of the job.
pub spec fn is_marked(items: [Item]) -> Bool {
  every i, item in items {
    every part in item.parts { part.panel.item == i }
  }
}

// The sheets have just the listed panels, none is blank, and each can be sawn as it's drawn.
pub spec fn is_right_layout(plan: Plan) -> Bool {
  (every panel: Panel {
    times_drawn(plan.sheets, panel) == times_wanted(plan.items, panel)
  })
    and every sheet in plan.sheets {
      not sheet.placements.is_empty()
        and is_sound(sheet, plan.saw)
        and cuts_give_panels(sheet, plan.saw)
    }
}

// Someone who starts with the trimmed sheet can make the cuts in order, each straight across a
// piece that's on the bench by then, and is left with just the panels and the offcuts.
pub spec fn cuts_give_panels(sheet: Sheet, saw: Saw) -> Bool {
  can_be_made(sheet.cuts, sheet.plywood, saw) and every piece: Rect {
    times_on_bench(piece, sheet.cuts, sheet.plywood, saw) == times_left(piece, sheet)
  }
}

pub spec fn can_be_made(cuts: [Cut], plywood: Plywood, saw: Saw) -> Bool {
  every i, cut in cuts {
    meets_its_piece(cut) and times_on_bench(cut.piece, cuts[..i], plywood, saw) > 0
  }
}

pub spec fn times_left(piece: Rect, sheet: Sheet) -> Int {
  sheet.placements.count(placed => placed.place == piece) + sheet.offcuts.count_of(piece)
}

// Each cut uses up its piece, and leaves what's on either side of the blade.
pub spec fn times_on_bench(piece: Rect, cuts: [Cut], plywood: Plywood, saw: Saw) -> Int {
  one_if(is_trimmed_sheet(piece, plywood, saw)) + cuts.sum(cut => {
    one_if(is_before_blade(piece, cut))
      + one_if(is_beyond_blade(piece, cut, saw))
      - one_if(piece == cut.piece)
  })
}

pub spec fn one_if(is_so: Bool) -> Int {
  if is_so { 1 } else { 0 }
}

spec fn is_trimmed_sheet(piece: Rect, plywood: Plywood, saw: Saw) -> Bool {
  piece.left == saw.trim
    and piece.top == saw.trim
    and piece.right + saw.trim == plywood.length
    and piece.bottom + saw.trim == plywood.width
}

spec fn meets_its_piece(cut: Cut) -> Bool {
  match cut.direction {
    :rip => cut.piece.top + cut.keeps < cut.piece.bottom
    :crosscut => cut.piece.left + cut.keeps < cut.piece.right
  }
}

spec fn is_before_blade(part: Rect, cut: Cut) -> Bool {
  whole = cut.piece
  part.left == whole.left and part.top == whole.top and match cut.direction {
    :rip => part.right == whole.right and part.bottom == whole.top + cut.keeps
    :crosscut => part.bottom == whole.bottom and part.right == whole.left + cut.keeps
  }
}

// Nothing is beyond a blade that reaches the far edge.
spec fn is_beyond_blade(part: Rect, cut: Cut, saw: Saw) -> Bool {
  (whole, gone) = (cut.piece, cut.keeps + saw.kerf)
  part.right == whole.right and part.bottom == whole.bottom and match cut.direction {
    :rip => part.left == whole.left and part.top == whole.top + gone and part.top < part.bottom
    :crosscut => part.top == whole.top and part.left == whole.left + gone and part.left < part.right
  }
}
