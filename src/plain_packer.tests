// A slow, plain model of largest-first layouts, which only counts sheets. It shares no code with
// the packer, and takes panels of one plywood.
import random { Rng }
import ../share/catalog { Saw }
import ../share/sheet { Panel }

data Piece { sheet: Int, length: Int, width: Int }
data Bench { sheets: Int = 0, pieces: List<Piece> = [] }

// A piece that a panel could come from, and how it would lie there.
data Way { at: Size, piece: Piece, along: Int, across: Int }

fn in_order(panels: [Panel]) -> List<Panel> {
  panels.sorted_by(it => {
    (length, width) = (Int(it.length), Int(it.width))
    (-length * width, -max(length, width), not it.grain_matters, -width)
  })
}

// Begins a sheet only if no piece can take the panel.
fn Bench.ways_for(edit self, panel: Panel, saw: Saw) -> List<Way> {
  (length, width) = (Int(panel.length), Int(panel.width))
  var ways = List<Way>()
  for at, piece in @pieces {
    if length <= piece.length and width <= piece.width {
      ways.push(Way { at, piece, along: length, across: width })
    }

    if not panel.grain_matters and width <= piece.length and length <= piece.width {
      ways.push(Way { at, piece, along: width, across: length })
    }
  }

  if not ways.is_empty() { return ways }
  @sheets += 1
  @pieces.push(Piece {
    sheet: @sheets,
    length: Int(panel.plywood.length - saw.trim * 2),
    width: Int(panel.plywood.width - saw.trim * 2),
  })

  @ways_for(panel, saw)
}

fn Bench.cut(edit self, way: Way, rips_first: Bool, saw: Saw) {
  piece = @pieces.remove(way.at)
  below = Piece { ..piece, width: piece.width - way.across - Int(saw.kerf) }
  beside = Piece { ..piece, length: piece.length - way.along - Int(saw.kerf) }
  if rips_first {
    @pieces.extend([below, Piece { ..beside, width: way.across }])
  } else {
    @pieces.extend([beside, Piece { ..below, length: way.along }])
  }
}

// Tries every largest-first layout, so it's only for a few panels.
pub fn fewest_possible(panels: [Panel], saw: Saw) -> Int {
  fewest_from(Bench {}, in_order(panels), saw)
}

fn fewest_from(take bench: Bench, panels: [Panel], saw: Saw) -> Int {
  if panels.is_empty() { return bench.sheets }
  var fewest = Int.max_value()
  for way in bench.ways_for(panels[0], saw) {
    for rips_first in [true, false] {
      var next = copy bench
      next.cut(way, rips_first, saw)
      fewest = min(fewest, fewest_from(next, panels[1..], saw))
    }
  }

  fewest
}

pub fn fewest_by_chance(panels: [Panel], saw: Saw, tries: Int, edit rng: Rng) -> Int {
  sorted = in_order(panels)
  var fewest = Int.max_value()
  for _ in 0..tries {
    var bench = Bench {}
    for panel in sorted {
      way = rng.choice(bench.ways_for(panel, saw)) else never
      bench.cut(way, rng.chance(0.5), saw)
    }

    fewest = min(fewest, bench.sheets)
  }

  fewest
}

// The nine layouts that the first release chose from. Leave this as it is when the packer changes,
// since no job may ever take more sheets than it did then.
pub fn fewest_of_first_release(panels: [Panel], saw: Saw) -> Int {
  var fewest = Int.max_value()
  for rule in 0..9 {
    var bench = Bench {}
    for panel in in_order(panels) {
      way = bench.ways_for(panel, saw).min_by(it => {
        (right, below) = (it.piece.length - it.along, it.piece.width - it.across)
        area = it.piece.length * it.piece.width
        costs = [(min(right, below), max(right, below)), (area, right), (area, below)]
        (costs[rule / 3], it.piece.sheet)
      }) else never

      Piece { length, width, .. } = way.piece
      rip_leaves_more = length * (width - way.across) >= (length - way.along) * width
      bench.cut(way, [true, false, rip_leaves_more][rule % 3], saw)
    }

    fewest = min(fewest, bench.sheets)
  }

  fewest
}
