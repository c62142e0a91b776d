// Looks for a way to do without a sheet. It gives each panel a strategy of its own, and keeps
// changing a few of those, going on from any change that leaves no more wood unplaced.
//
// This only proposes moves, which the packer makes by its own rules. It sees nothing of a panel but
// its size and grain, has a fixed seed, and counts work and not time, so the same panels always get
// the same moves.
import random { Rng }
import ../share/catalog { Saw }
import ../share/inches { Inches, longest }
import ../share/sheet { Panel, Rect, area }
import ./sawing { Stance, stances }
import ./strategies { Move, Strategy, drawn_strategy }

// A unit of work is about one look at an offcut. Each panel brings its own share, so a job takes
// no longer for having many plywoods.
const work_per_panel = 50_000
const work_to_place = 10

// An offcut with a side below the `least_` ones is of no use to this panel or any after it.
data Shape {
  stances: List<Stance>,
  area: Int where it > 0,
  least_short_side: Inches,
  least_long_side: Inches,
}

data Search { shapes: List<Shape>, blank: Rect, saw: Saw, work_left: Int where it >= 0 }

// `unplaced` is the area of the panels that there was no room for.
data Trial { moves: List<Move> = [], sheet_count: Size = 0, unplaced: Int where it >= 0 = 0 }

// Returns a move for each panel, if it finds a layout with fewer than the `to_beat` sheets that
// `start` took. The panels come largest first, and `blank` is their trimmed sheet.
pub fn moves_for_fewer_sheets(
  panels: [Panel],
  blank: Rect,
  saw: Saw,
  start: Strategy,
  to_beat: Size,
) -> List<Move>? {
  require blank.length() > 0 and blank.width() > 0 and not panels.is_empty()
  claim if result is some(moves) { moves.size == panels.size }

  work_left = Int(panels.size).saturating_mul(work_per_panel)
  var search = Search { shapes: shapes_of(panels), blank, saw, work_left }, rng = random.new(1)
  var kept = List.filled(panels.size, start), least_unplaced = Int.max_value()
  var found: List<Move>? = none, fewest = to_beat
  floor = fewest_by_area(panels, blank, saw)
  while fewest > floor and search.work_left > 0 {
    decreases search.work_left

    // Now and then it takes a step for the worse, to get out of a dead end.
    if rng.below(4 * panels.size) == 0 { least_unplaced = Int.max_value() }
    changed = varied(kept, edit rng)
    trial = search.try_out(changed, fewest - 1, least_unplaced) else continue
    (kept, least_unplaced) = (changed, trial.unplaced)
    if trial.unplaced == 0 {
      (found, fewest, least_unplaced) = (trial.moves, trial.sheet_count, Int.max_value())
    }
  }

  found
}

// Each panel takes a blade's width too, except at the sheet's far edges.
fn fewest_by_area(panels: [Panel], blank: Rect, saw: Saw) -> Int {
  require blank.length() > 0 and blank.width() > 0

  needed = panels.sum(panel => area(panel.length + saw.kerf, panel.width + saw.kerf))
  needed.ceil_div(area(blank.length() + saw.kerf, blank.width() + saw.kerf))
}

fn shapes_of(panels: [Panel]) -> List<Shape> {
  var shapes = List<Shape>(), least_short_side = longest, least_long_side = longest
  for panel in reverse panels {
    least_short_side = min(least_short_side, min(panel.length, panel.width))
    least_long_side = min(least_long_side, max(panel.length, panel.width))
    shapes.push(Shape {
      stances: stances(panel),
      area: panel.area(),
      least_short_side,
      least_long_side,
    })
  }

  shapes.reversed()
}

fn Shape.has_use_for(self, offcut: Rect) -> Bool {
  (length, width) = (offcut.length(), offcut.width())
  min(length, width) >= @least_short_side and max(length, width) >= @least_long_side
}

// Gives a new strategy to each of up to three runs of panels. Most runs are short, but a long one
// lets a whole row of like panels change together.
fn varied(strategies: [Strategy], edit rng: Rng) -> List<Strategy> {
  require not strategies.is_empty()
  claim result.size == strategies.size

  var changed: List<Strategy> = copy strategies
  for _ in 0..rng.between(1, 3) {
    from = rng.below(changed.size)
    var length = rng.between(1, changed.size)
    for _ in 0..rng.below(changed.size.bit_width()) { length = length.ceil_div(2) }
    changed[from..min(from + length, changed.size)].fill(drawn_strategy(edit rng))
  }

  changed
}

// Lays the panels out as the packer would, but on at most `max_sheets`, and with nothing drawn.
// Gives up once more than `max_unplaced` is left out, or the work runs out.
fn Search.try_out(edit self, strategies: [Strategy], max_sheets: Int, max_unplaced: Int) -> Trial? {
  require strategies.size == @shapes.size > 0 and max_unplaced >= 0
  claim @shapes == old @shapes and (@work_left < old @work_left or @work_left == 0)
  claim if result is some(trial) and trial.unplaced == 0 { trial.moves.size == @shapes.size }

  var trial = Trial {}, offcuts = List<Rect>()
  for i, shape in @shapes {
    @work_left -= min(work_to_place + offcuts.size, @work_left)
    if @work_left == 0 { return none }

    var best = best_offcut(offcuts, shape, strategies[i])
    if best is none and trial.sheet_count < max_sheets {
      trial.sheet_count += 1
      offcuts.push(@blank)
      best = best_offcut(offcuts, shape, strategies[i])
    }

    (at, stance) = best else {
      if shape.area > max_unplaced - trial.unplaced { return none }
      trial.unplaced += shape.area
      continue
    }

    offcut = offcuts.swap_remove(at)
    move = Move { offcut, stance, first_cut: strategies[i].first_cut(offcut, stance) }
    trial.moves.push(move)
    for rest in left_by(move, @saw) {
      if shape.has_use_for(rest) { offcuts.push(rest) }
    }
  }

  trial
}

fn best_offcut(offcuts: [Rect], shape: Shape, strategy: Strategy) -> (Size, Stance)? {
  claim if result is some((at, stance)) { at < offcuts.size and stance.fits(offcuts[at]) }

  var best: (Size, Stance)? = none, least = (0, 0)
  for stance in shape.stances {
    for at, offcut in offcuts {
      if not stance.fits(offcut) { continue }
      cost = strategy.cost(offcut, stance)
      if best is none or cost < least { (best, least) = ((at, stance), cost) }
    }
  }

  best
}

// What's below the panel and what's beside it. Either may have no area.
fn left_by(move: Move, saw: Saw) -> [Rect; 2] {
  require move.stance.fits(move.offcut)

  Move { offcut, stance, first_cut } = move
  (right, bottom) = (offcut.left + stance.along, offcut.top + stance.across)
  below = Rect { ..offcut, top: min(bottom + saw.kerf, offcut.bottom) }
  beside = Rect { ..offcut, left: min(right + saw.kerf, offcut.right) }
  match first_cut {
    :rip => [below, Rect { ..beside, bottom }]
    :crosscut => [Rect { ..below, right }, beside]
  }
}
