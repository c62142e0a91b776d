// A made-up sheet, for screens that have no real one to show.
import ../../share/catalog { Plywood }
import ../../share/inches { inch }
import ../../share/sheet { Panel, Placement, Rect, Sheet }
import ./sheet_drawing { SheetDrawing }

const maple = Plywood { name: "Maple", length: inch * 96, width: inch * 48, price: 92 }

fn at(left: Int, top: Int, length: Int, width: Int) -> Rect {
  Rect {
    left: inch * left,
    top: inch * top,
    right: inch * (left + length),
    bottom: inch * (top + width),
  }
}

fn placed(item: Size, row: Size, name: Str, place: Rect) -> Placement {
  (length, width) = (place.length(), place.width())
  panel = Panel { item, row, name, plywood: maple, length, width, grain_matters: name == "Side" }
  Placement { panel, place }
}

const sample = Sheet {
  plywood: maple,
  placements: [
    placed(0, 0, "Side", at(0, 0, 34, 23)),
    placed(0, 0, "Side", at(34, 0, 34, 23)),
    placed(0, 1, "Bottom", at(68, 0, 22, 23)),
    placed(1, 0, "Side", at(0, 23, 30, 12)),
    placed(1, 0, "Side", at(0, 35, 30, 12)),
    placed(3, 2, "Shelf", at(30, 23, 28, 22)),
    placed(1, 2, "Shelf", at(58, 23, 20, 11)),
  ],
  offcuts: [
    at(90, 0, 6, 23), at(78, 23, 18, 11), at(58, 34, 38, 14), at(30, 45, 28, 3), at(0, 47, 30, 1),
  ],
}

pub view SampleSheet() {
  <SheetDrawing sheet={sample} label="Panels laid out on a sheet of plywood"/>
}
