// What makes a layout right. The packer is proved against these, and shares no code with them.
import ../share/catalog { Plywood, Saw }
import ../share/sheet { Panel, Placement, Rect, Sheet }

// Whether the blade can pass between them.
pub fn are_apart(a: Rect, b: Rect, saw: Saw) -> Bool {
  a.right + saw.kerf <= b.left
    or b.right + saw.kerf <= a.left
    or a.bottom + saw.kerf <= b.top
    or b.bottom + saw.kerf <= a.top
}

pub fn is_inside_trim(place: Rect, plywood: Plywood, saw: Saw) -> Bool {
  saw.trim <= place.left
    and saw.trim <= place.top
    and place.right + saw.trim <= plywood.length
    and place.bottom + saw.trim <= plywood.width
}

// A panel has its own size, and is only turned if its grain doesn't matter.
pub fn is_true_to(place: Rect, panel: Panel) -> Bool {
  (along, across) = (place.right - place.left, place.bottom - place.top)
  (along == panel.length and across == panel.width)
    or (not panel.grain_matters and along == panel.width and across == panel.length)
}

pub fn is_well_placed(placed: Placement, plywood: Plywood, saw: Saw) -> Bool {
  placed.panel.plywood == plywood
    and is_true_to(placed.place, placed.panel)
    and is_inside_trim(placed.place, plywood, saw)
}

pub fn is_sound(sheet: Sheet, saw: Saw) -> Bool {
  all_placed = sheet.placements
  all_placed.all(placed => is_well_placed(placed, sheet.plywood, saw))
    and every i, a in all_placed {
      every j, b in all_placed { i == j or are_apart(a.place, b.place, saw) }
    }
}

pub spec fn times_on(sheet: Sheet, panel: Panel) -> Int {
  sheet.placements.count(placed => placed.panel == panel)
}

pub spec fn times_drawn(sheets: [Sheet], panel: Panel) -> Int {
  sheets.sum(sheet => times_on(sheet, panel))
}
