import random
import ../share/inches { Inches, inch }
import ./plain_packer { fewest_of_first_release, fewest_possible }
import ./sawing { birch_panel, describe }
import ./strategies { Move }
import ./helpers/samples { four_by_eight }

fn places(panels: [Panel], saw: Saw = Saw {}) -> List<List<Text>> {
  lay_out(panels, saw).map(sheet => sheet.placements.map(placed => describe(placed.place)))
}

fn sheets_for(count: Size, panel: Panel, saw: Saw = Saw {}) -> Int {
  lay_out(List.filled(count, panel), saw).size
}

// The layout that these panels of one plywood had before there was a search.
pub fn unsearched(panels: [Panel], saw: Saw) -> List<Sheet> {
  usual_strategies()
      .map(strategy => pack_by(largest_first(panels), panels[0].plywood, saw, strategy))
      .min_by(sheets => sheets.size)
    else never
}

test "no panels take no sheets" { expect lay_out([], Saw {}).is_empty() }

test "two half sheets don't come out of one, since the blade needs room" {
  expect sheets_for(2, birch_panel("96", "24")) == 2
  expect sheets_for(2, birch_panel("96", "23 31/32")) == 2
  expect places(List.filled(2, birch_panel("96", "23 15/16")))
    == [["96 x 23 15/16 at 0, 0", "96 x 23 15/16 at 0, 24 1/16"]]
  expect sheets_for(2, birch_panel("95", "23 15/16"), Saw { trim: inch / 32 }) == 2
}

test "a panel is turned to save a sheet, unless its grain matters" {
  expect sheets_for(3, birch_panel("47", "30")) == 2
  expect sheets_for(3, birch_panel("47", "30", grain_matters: false)) == 1
  expect not fits_on_sheet(birch_panel("40", "60"), Saw {})
  expect places([birch_panel("40", "60", grain_matters: false)]) == [["60 x 40 at 0, 0"]]
}

test "the largest panel is placed first, and the small ones fill its offcuts" {
  panels = [birch_panel("10", "10"), birch_panel("90", "40"), birch_panel("80", "7")]
  expect places(panels) == [["90 x 40 at 0, 0", "80 x 7 at 0, 40 1/8"], ["10 x 10 at 0, 0"]]
}

test "of two panels with the same area, the longer goes first" {
  (square, strip) = (birch_panel("20", "20"), birch_panel("10", "40"))
  expect lay_out([square, strip], Saw {})[0].placements.map(it => it.panel) == [strip, square]
}

test "panels of different plywood never share a sheet" {
  small = birch_panel("10", "10")
  of_oak = Panel { ..small, plywood: four_by_eight("Oak", 120) }
  sheets = lay_out([small, of_oak, small], Saw {})
  expect sheets.map(sheet => "{sheet.placements.size} {sheet.plywood.name}") == ["2 Birch", "1 Oak"]
}

test "the strategy with the fewest sheets wins" {
  shelves = List.filled(8, birch_panel("46", "11", grain_matters: false)) + [birch_panel("95", "3")]
  crosscutting = Strategy { fit: :crosswise, split: :crosscut_first }
  expect pack_by(largest_first(shelves), shelves[0].plywood, Saw {}, crosscutting).size == 2
  expect lay_out(shelves, Saw {}).size == 1
}

test "a move is made as it's given, and one that can't be made does no harm" {
  panel = birch_panel("40", "30", grain_matters: false)
  turned = Move {
    offcut: trimmed(panel.plywood, Saw {}),
    stance: stances(panel)[1],
    first_cut: :crosscut,
  }

  sheets = pack([panel, panel], panel.plywood, Saw {}, [:make(turned), :make(turned)])
  expect sheets.size == 1
    and sheets[0].placements.map(placed => describe(placed.place))
      == ["30 x 40 at 0, 0", "40 x 30 at 30 1/8, 0"]
}

// Any of these fits on a trimmed sheet.
pub data DrawnPanel { length: u16, width: u16, grain_matters: Bool, count: u8 }

pub fn panels_of(drawn: [DrawnPanel]) -> List<Panel> {
  drawn.flat_map(it => {
    (length, width) = (Inches(Int(it.length) % 2_944 + 1), Inches(Int(it.width) % 1_408 + 1))
    List.filled(Int(it.count) % 4 + 1, birch_panel("{length}", "{width}", it.grain_matters))
  })
}

test "on each sheet, the panels come largest first" (drawn: List<DrawnPanel>, saw: Saw) {
  for sheet in lay_out(panels_of(drawn), saw) {
    areas = sheet.placements.map(placed => placed.panel.area())
    expect areas == areas.sorted().reversed()
  }
}

test "no panels take more sheets than they did in the first release" (
  drawn: List<DrawnPanel>,
  saw: Saw,
) {
  panels = panels_of(drawn)
  expect lay_out(panels, saw).size <= fewest_of_first_release(panels, saw)
}

// Drawn numbers lean toward slivers, which always fit, so these sizes come from a seed.
fn middling_panels(count: Size, seed: u32) -> List<Panel> {
  var rng = random.new(seed)
  List.filled_by(count, _ => {
    birch_panel("{rng.between(15, 50)}", "{rng.between(10, 35)}", rng.chance(0.7))
  })
}

// The fewest sheets aren't promised, and very rarely the search does miss them, so the seeds are
// fixed.
test "a few panels take as few sheets as any largest-first layout" {
  set_time_limit(2m)
  saw = each(Saw {}, Saw { kerf: inch / 32 }, Saw { kerf: inch / 2, trim: inch })
  panels = middling_panels(6, u32(each(0..300)))
  expect lay_out(panels, saw).size == fewest_possible(panels, saw)
}

test "the search gets out of a dead end" {
  (seed, kerf, trim) = each((u32(1_059_969_060), 13, 0), (u32(514), 14, 2))
  expect lay_out(middling_panels(6, seed), Saw { kerf: Inches(kerf), trim: Inches(trim) }).size == 1
}

// The search keeps its own account of the offcuts. If that were off, its finds would be lost
// unseen.
test "the packer can make each move that the search finds" (seed: u32, saw: Saw) {
  panels = largest_first(middling_panels(12, seed))
  plywood = panels[0].plywood
  moves = moves_for_fewer_sheets(panels, trimmed(plywood, saw), saw, usual_strategies()[0], 13)
    else panic("a sheet for each panel would do")
  sheets = pack(panels, plywood, saw, moves.map(move => Advice.make(move)))
  expect sheets.flat_map(sheet => sheet.placements.map(it => describe(it.place))).sorted()
    == moves
      .map(it => "{it.stance.along} x {it.stance.across} at {it.offcut.left}, {it.offcut.top}")
      .sorted()
}

// With so few sides, panels often have the same area, or are each other turned.
table CommonSide | inches: Str {
  short          | "23"
  medium         | "30"
  long           | "46"
}

data CommonPanel { length: CommonSide, width: CommonSide, grain_matters: Bool }

test "the same panels get the same layout, in whatever order they're listed" (
  drawn: List<CommonPanel>,
  seed: u32,
  saw: Saw,
) {
  panels = drawn
    .map(it => birch_panel(it.length.inches, it.width.inches, it.grain_matters))
    .filter(panel => fits_on_sheet(panel, saw))
  var shuffled = copy panels, rng = random.new(seed)
  rng.shuffle(edit shuffled)
  expect lay_out(shuffled, saw) == lay_out(panels, saw)
}
