// One sheet, drawn to scale. A unit of the drawing is a 32nd of an inch.
import ../../share/catalog { Kerf }
import ../../share/sheet { Cut, Placement, Rect, Sheet }
import ./cabinet_sketch { hue_of }
import ./wording { mark }

// A large drawing has room for smaller captions. `children` are drawn over the panels.
pub view SheetDrawing(sheet: Sheet, label: Str, is_large: Bool = false, children: view()) {
  (length, width) = (Int(sheet.plywood.length), Int(sheet.plywood.width))
  font_size = max(length, width) / (if is_large { 60 } else { 42 })

  <svg
    class="sheet"
    class.large={is_large}
    viewBox="0 0 {length} {width}"
    role="img"
    aria-label={label}
  >
    // This shows only where the blade and the trim take wood away.
    <rect class="sawdust" width={length} height={width}/>
    for i, offcut in sheet.offcuts key i {
      <g class="offcut">
        <Area place={offcut}/>
        <Caption
          place={offcut}
          choices={[["{offcut.length()} × {offcut.width()}"]]}
          font_size={font_size * 5 / 6}
        />
      </g>
    }
    for i, placed in sheet.placements key i { <PanelShape placed={placed} font_size={font_size}/> }
    children()
  </svg>
}

view Area(place: Rect, ...rect) {
  <rect
    x={Int(place.left)}
    y={Int(place.top)}
    width={Int(place.length())}
    height={Int(place.width())}
    ...
  />
}

view PanelShape(placed: Placement, font_size: Int) {
  Placement { panel, place } = placed
  (name, size) = ("{mark(panel)} {panel.name}", "{panel.length} × {panel.width}")

  <g class="panel">
    <title>"{name}, {size}"</title>
    <Area place={place} fill="hsl({hue_of(panel.item)} 44% 80%)"/>
    if panel.grain_matters { <Grain place={place} spacing={font_size / 2}/> }
    <Caption
      place={place}
      choices={[[name, size], [mark(panel), size], ["{mark(panel)} {size}"], [mark(panel)]]}
      font_size={font_size}
    />
  </g>
}

// One dashed line that's as thick as the panel is long makes all of the stripes.
view Grain(place: Rect, spacing: Int) {
  middle = F64(Int(place.left + place.right)) / 2.0

  <line
    class="grain"
    x1={middle}
    x2={middle}
    y1={Int(place.top)}
    y2={Int(place.bottom)}
    stroke-width={Int(place.length())}
    stroke-dasharray="{max(1, spacing / 8)} {spacing}"
  />
}

// Draws the first of `choices` whose lines fit, on its side if the place is tall and narrow.
view Caption(place: Rect, choices: List<List<Text>>, font_size: Int) {
  (length, width) = (Int(place.length()), Int(place.width()))
  (x, y) = (Int(place.left) + length / 2, Int(place.top) + width / 2)
  lines = choices.first_where(
    it => fits(it, font_size, length, width) or fits(it, font_size, width, length)
  ) else return
  angle = if fits(lines, font_size, length, width) { 0 } else { -90 }

  <g transform="translate({x} {y}) rotate({angle})" font-size={font_size}>
    for i, line in lines key i {
      <text y={(2 * i + 1 - lines.size) * font_size * 3 / 5}>{line}</text>
    }
  </g>
}

// A character is taken to be 0.56 of the font's size wide, and a line 1.2 of it high.
fn fits(lines: [Text], font_size: Int, along: Int, across: Int) -> Bool {
  lines.size * font_size * 6 / 5 <= across
    and lines.all(line => (line.char_count() + 1) * font_size * 56 / 100 <= along)
}

// Outlines the piece that a cut is made in, and shows where the blade runs.
pub view CutMarker(cut: Cut, kerf: Kerf) {
  piece = cut.piece
  blade = match cut.direction {
    :rip => Rect {
      ..piece,
      top: piece.top + cut.keeps,
      bottom: min(piece.bottom, piece.top + cut.keeps + kerf),
    }
    :crosscut => Rect {
      ..piece,
      left: piece.left + cut.keeps,
      right: min(piece.right, piece.left + cut.keeps + kerf),
    }
  }

  <Area class="piece" place={piece}/>
  <Area class="blade" place={blade}/>
}
