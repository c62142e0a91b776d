// A sheet of plywood with panels laid out on it. It's seen with its length, and so its grain,
// running from left to right.
import ./catalog { Name, Plywood, Saw }
import ./inches { Inches, Offset, Span }

// `item` is the position of its line in the job, and `row` that of its rule in the template. A
// loose panel's row is 0.
pub data Panel {
  item: Size,
  row: Size,
  name: Name,
  plywood: Plywood,
  length: Span,
  width: Span,
  grain_matters: Bool,
}

// Each edge is measured from the sheet's top left corner.
pub data Rect { left: Offset, top: Offset, right: Offset, bottom: Offset }

pub data Placement { panel: Panel, place: Rect }

// A rip runs along the grain, and a crosscut across it.
pub type Direction = rip | crosscut

// A cut goes straight across the whole of `piece`. It keeps that much from the piece's top edge for
// a rip, or from its left edge for a crosscut, and the blade runs just beyond.
pub data Cut { piece: Rect, direction: Direction, keeps: Span }

// The cuts are in an order in which they can be made, and `offcuts` is what's left after them.
pub data Sheet {
  plywood: Plywood,
  placements: List<Placement> = [],
  cuts: List<Cut> = [],
  offcuts: List<Rect> = [],
}

pub fn Rect.length(self) -> Inches { @right - @left }
pub fn Rect.width(self) -> Inches { @bottom - @top }

// Areas are only compared with each other, so they have no unit.
pub fn area(length: Inches, width: Inches) -> Int { Int(length) * Int(width) }
pub fn Rect.area(self) -> Int { area(@length(), @width()) }
pub fn Panel.area(self) -> Int { area(@length, @width) }

// What's left of a sheet once its factory edges are trimmed.
pub fn trimmed(plywood: Plywood, saw: Saw) -> Rect {
  Rect {
    left: saw.trim,
    top: saw.trim,
    right: plywood.length - saw.trim,
    bottom: plywood.width - saw.trim,
  }
}

// Whether its length runs across the sheet. A square panel's never does.
fn Placement.is_turned(self) -> Bool { @place.length() != @panel.length }

// How many of a panel are on one sheet, and how many of those are turned.
pub data KeyLine { panel: Panel, count: Int, turned: Int }

// In the order of their marks.
pub fn Sheet.key_lines(self) -> List<KeyLine> {
  // Each panel that's drawn has one line.
  claim every placed in @placements { result.count(line => line.panel == placed.panel) == 1 }

  // Each line counts the panels that are drawn for it, and there's at least one.
  claim every line in result {
    line.count == @placements.count(placed => placed.panel == line.panel) and line.count > 0
  }

  // Of those, it counts as turned the ones whose length doesn't run from left to right.
  claim every line in result {
    line.turned == @placements.count(placed => {
      placed.panel == line.panel and placed.place.right - placed.place.left != line.panel.length
    })
  }

  panels_of(@placements).map(panel => KeyLine {
    panel,
    count: @placements.count(placed => placed.panel == panel),
    turned: @placements.count(placed => placed.panel == panel and placed.is_turned()),
  })
}

fn panels_of(placements: [Placement]) -> List<Panel> {
  claim every panel: Panel {
    result.count_of(panel) == min(placements.count(placed => placed.panel == panel), 1)
  }

  var panels = List<Panel>()
  for done, next in placements {
    invariant every panel: Panel {
      panels.count_of(panel) == min(placements[..done].count(placed => placed.panel == panel), 1)
    }

    if not panels.has(next.panel) { panels.push(next.panel) }
  }

  panels.sorted_by(panel => (panel.item, panel.row))
}
