// Every sheet of a plan, and a closer look at one of them for whoever runs the saw.
import icons { Icon }
import extra/zoomable { Zoomable }
import widgets/dialog
import ../../share/catalog { Saw }
import ../../share/plan { Plan, percent_used }
import ../../share/sheet { Cut, Sheet }
import ./sheet_drawing { CutMarker, SheetDrawing }
import ./wording { by, mark }

pub view SheetGallery(plan: Plan) {
  var opened: Size? = none

  // A job's plan can lose the sheet that's open.
  task forget_lost_sheet {
    restart on plan.sheets.size

    if @opened is some(index) and index >= plan.sheets.size { @opened = none }
  }

  <p class="muted legend">
    "Sizes are in inches. The grain runs from left to right, and striped panels have to follow it. Pale areas are offcuts. A turned panel's length runs across the sheet. "
    "The blade takes {plan.saw.kerf} in"
    if plan.saw.trim > 0 { ", and each edge loses {plan.saw.trim} in." } else { "." }
  </p>
  <div class="gallery">
    for i, sheet in plan.sheets key i {
      <figure>
        <figcaption class="row">
          <strong>"Sheet {i + 1}"</strong>
          <span class="muted">{summary(sheet)}</span>
          <button
            class="link end screen-only"
            aria-label="Cuts for sheet {i + 1}"
            on.click={@opened = i}
          >
            "Cuts"
          </button>
        </figcaption>
        <SheetDrawing sheet={sheet} label="Sheet {i + 1}"/>
        <PanelKey sheet={sheet}/>
      </figure>
    }
  </div>
  if @opened is some(index) and index < plan.sheets.size {
    <SheetDialog plan={plan} index={index} on.move={@opened = value} on.close={@opened = none}/>
  }
}

fn summary(sheet: Sheet) -> Text { "{sheet.plywood.name}, {percent_used([sheet])}% used" }

view SheetDialog(plan: Plan, index: Size, on.move: Size, on.close) {
  live sheet = plan.sheets[index]
  var step = 0

  fn move_to(other: Size) {
    @step = 0
    on.move(other)
  }

  <dialog.Dialog aria-label="Sheet {index + 1}" class="stack sheet-dialog" on.close={on.close()}>
    <div class="row">
      <hgroup class="grow">
        <h2>"Sheet {index + 1} of {plan.sheets.size}"</h2>
        <p>"{summary(@sheet)}, {by(@sheet.plywood.length, @sheet.plywood.width)}"</p>
      </hgroup>
      <div class="row screen-only">
        <button
          class="icon"
          aria-label="Previous sheet"
          disabled={index == 0}
          on.click={move_to(index - 1)}
        >
          <Icon name={icons.chevron_left}/>
        </button>
        <button
          class="icon"
          aria-label="Next sheet"
          disabled={index + 1 == plan.sheets.size}
          on.click={move_to(index + 1)}
        >
          <Icon name={icons.chevron_right}/>
        </button>
        <button class="ghost icon" aria-label="Close" on.click={on.close()}>
          <Icon name={icons.x}/>
        </button>
      </div>
    </div>
    <div class="sheet-and-cuts">
      <div class="stack">
        <Zoomable label="Sheet" index={index} count={plan.sheets.size} on.swipe={move_to(value)}>
          <SheetDrawing sheet={@sheet} label="Sheet {index + 1}" is_large={true}>
            if @sheet.cuts.get(@step) is some(cut) { <CutMarker cut={cut} kerf={plan.saw.kerf}/> }
          </SheetDrawing>
        </Zoomable>
        <PanelKey sheet={@sheet}/>
      </div>
      <CutSteps cuts={@sheet.cuts} saw={plan.saw} step={edit @step}/>
    </div>
  </dialog.Dialog>
}

// A small panel has no room for its size in the drawing, so this names them all.
view PanelKey(sheet: Sheet) {
  live lines = sheet.key_lines()

  <ul class="panel-key" style.--lines={@lines.size}>
    for i, line in @lines key i {
      panel = line.panel
      <li>
        <strong>{mark(panel)}</strong>" {panel.name}, "
        <span>"{line.count} at {panel.length} × {panel.width}"</span>
        if line.turned > 0 { ", " <span>"{line.turned} turned"</span> }
      </li>
    }
  </ul>
}

view CutSteps(cuts: [Cut], saw: Saw, edit step: Int) {
  <div class="stack cut-steps">
    <h3>"Cuts, in order"</h3>
    if saw.trim > 0 {
      <p class="muted">"First take {saw.trim} in off each edge."</p>
    }
    if cuts.is_empty() { <p class="muted">"This panel is the whole sheet."</p> }
    <ol>
      for i, cut in cuts key i {
        <li>
          <button class="plain" aria-pressed={i == @step} on.click={@step = i}>
            <strong>
              if cut.direction is :rip { "Rip " } else { "Crosscut " } "at {cut.keeps}"
            </strong>
            <span class="muted">" from {cut.piece.length()} × {cut.piece.width()}"</span>
          </button>
        </li>
      }
    </ol>
  </div>
}
