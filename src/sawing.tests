import ../share/inches { Inches, inch }
import ../share/sheet { trimmed }
import ./helpers/samples { four_by_eight }

pub fn inches(typed: Str) -> Inches { Inches.read(typed) else panic("{typed} isn't a length") }

pub fn birch_panel(length: Str, width: Str, grain_matters: Bool = true) -> Panel {
  Panel {
    item: 0,
    row: 0,
    name: "Panel",
    plywood: four_by_eight("Birch", 80),
    length: inches(length),
    width: inches(width),
    grain_matters,
  }
}

pub fn describe(place: Rect) -> Text {
  "{place.length()} x {place.width()} at {place.left}, {place.top}"
}

fn sheet_after(panel: Panel, first_cut: Direction, saw: Saw = Saw {}) -> Sheet {
  var sheet = Sheet { plywood: panel.plywood, offcuts: [trimmed(panel.plywood, saw)] }
  cut_out(edit sheet, 0, panel, stances(panel)[0], first_cut, saw)
  sheet
}

test "the first cut goes across the whole piece, and each cut loses a blade's width" {
  side = birch_panel("30", "20")
  expect sheet_after(side, :rip).offcuts.map(describe)
    == ["96 x 27 7/8 at 0, 20 1/8", "65 7/8 x 20 at 30 1/8, 0"]
  expect sheet_after(side, :crosscut).offcuts.map(describe)
    == ["65 7/8 x 48 at 30 1/8, 0", "30 x 27 7/8 at 0, 20 1/8"]
}

test "a panel starts inside the trimmed edges" {
  sheet = sheet_after(birch_panel("95", "20"), :rip, Saw { trim: inch / 2 })
  expect describe(sheet.placements[0].place) == "95 x 20 at 1/2, 1/2"
  expect sheet.offcuts.map(describe) == ["95 x 26 7/8 at 1/2, 20 5/8"]
}

test "an exact fit needs no cut, and a sliver is cut but leaves nothing" {
  expect sheet_after(birch_panel("96", "48"), each(:rip, :crosscut)).cuts.is_empty()
  shaved = sheet_after(birch_panel("96", each("47 31/32", "47 7/8")), :rip)
  expect shaved.cuts.size == 1 and shaved.offcuts.is_empty()
}
