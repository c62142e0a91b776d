// A job's cabinets and loose panels, with the forms that add and change a cabinet.
import calls { Seen }
import drafts
import editing { Draft }
import icons { Icon }
import storage
import widgets/dialog
import ../../share/inches { Span }
import ../../share/job { Cabinet }
import ../../share/template { CabinetSize }
import ../../src/cabinets
import ../../src/estimates { ShownLine }
import ../../src/plywood { ListedPlywood }
import ../../src/templates { ListedTemplate }
import ./cabinet_sketch { CabinetSketch, ItemNumber, PanelSketch }
import ./form_parts { Field, FormButtons, FormDialog, SizeFields }
import ./loose_panel_forms { EditPanelDialog, NewLoosePanel }
import ./wording { by, material, outside_size }

pub view CabinetList(
  job_id: Text,
  lines: [ShownLine],
  all_templates: [ListedTemplate],
  plywoods: [ListedPlywood],
) {
  live offered = all_templates.filter(listed => not listed.is_retired)

  <div class="card stack">
    <h2>"Cabinets and loose panels"</h2>
    if not lines.is_empty() {
      <ul class="list cabinets">
        for i, shown in lines key shown.line.id {
          // allow(old-index): the position only numbers the row, and its calls go by the line's id.
          <LineRow
            job_id={job_id}
            position={i}
            shown={shown}
            all_templates={all_templates}
            plywoods={plywoods}
          />
        }
      </ul>
    }
    if @offered.is_empty() {
      <p class="empty">"An owner has to write a template before cabinets can be added."</p>
    } else {
      <NewCabinetForm job_id={job_id} offered={@offered}/>
    }
    if not plywoods.is_empty() { <NewLoosePanel job_id={job_id} plywoods={plywoods}/> }
  </div>
}

view LineRow(
  job_id: Text,
  position: Size,
  shown: ShownLine,
  all_templates: [ListedTemplate],
  plywoods: [ListedPlywood],
) {
  live entry = shown.line.entry
  live title = "{@entry.quantity()} × {shown.name}"
  live label = match @entry {
    :cabinet(cabinet) => cabinet.label
    :loose(_) => ""
  }

  live size = match @entry {
    :cabinet(cabinet) => outside_size(cabinet.size)
    :loose(panel) =>
      "{by(panel.length, panel.width)}, {material(panel.plywood_id, panel.grain_matters, plywoods)}"
  }

  var is_editing = false

  action remove() {
    skip if running

    // allow(unchecked-edit): the question names this very value, and any later change is refused.
    seen = Seen.of(shown.line)
    labeled = if @label.is_blank() { "" } else { ", labeled “{@label}”" }
    if await dialog.confirm(
      "Remove {@title}?",
      "It's {@size}{labeled}.",
      accept: "Remove",
      is_destructive: true,
    ) {
      await Server.cabinets.remove(job_id, seen)
    }
  }

  <li>
    <ItemNumber position={position}/>
    match @entry {
      :cabinet(cabinet) => <CabinetSketch size={cabinet.size}/>
      :loose(panel) => <PanelSketch length={panel.length} width={panel.width}/>
    }
    <div class="grow">
      <strong>{@title}</strong>
      if not @label.is_blank() { <span class="muted">" {@label}"</span> }
      <small>{@size}</small>
      if shown.problem is some(problem) { <small><span class="danger">{problem}</span></small> }
    </div>
    <button
      class="ghost icon small"
      aria-label="Edit {@entry.noun()} {position + 1}"
      on.click={@is_editing = true}
    >
      <Icon name={icons.pencil}/>
    </button>
    <button
      class="ghost icon small"
      aria-label="Remove {@entry.noun()} {position + 1}"
      on.click={remove()}
    >
      <Icon name={icons.trash_2}/>
    </button>
    if @is_editing {
      match @entry {
        :cabinet(cabinet) => <EditCabinetDialog
          job_id={job_id}
          line_id={shown.line.id}
          cabinet={cabinet}
          offered={all_templates.filter(it => not it.is_retired or it.id == cabinet.template_id)}
          on.close={@is_editing = false}
        />
        :loose(panel) => <EditPanelDialog
          job_id={job_id}
          line_id={shown.line.id}
          panel={panel}
          plywoods={plywoods}
          on.close={@is_editing = false}
        />
      }
    }
  </li>
}

const draft_name = "new cabinet"

view NewCabinetForm(job_id: Text, offered: [ListedTemplate]) {
  // The next cabinet is often of the same kind as the last. A draft comes back by itself only into
  // a form that starts as its own did, so the tab remembers which that was.
  live remembered = storage.slot("last template in {job_id}", Text(""), area: :session)
  var last_used = if drafts.exists(draft_name) { @remembered.value } else { "" }
  live suggested = offered.first_where(listed => listed.id == @last_used) else offered[0]
  var draft = Draft<Cabinet>.blank().preset((edit new) => {
    new.template_id.set(@suggested.id)
    suggest_size(edit new.size, @suggested.template.usual_size)
  })

  task remember {
    restart on @last_used

    @remembered.set(@last_used)
  }

  <form
    class="new-cabinet"
    edits={edit @draft}
    key={job_id}
    on.submit={
      await Server.cabinets.add(job_id, form)
      @last_used = @draft.template_id.text()
      form.reset()
    }
  >
    <CabinetFields cabinet={edit @draft} offered={offered} takes_usual_size={true}/>
    <button><Icon name={icons.plus}/>"Add cabinet"</button>
    <drafts.Autosave name={draft_name}/>
  </form>
}

view EditCabinetDialog(
  job_id: Text,
  line_id: Text,
  cabinet: Cabinet,
  offered: [ListedTemplate],
  on.close,
) {
  var draft = Draft.of(cabinet)

  <FormDialog title="Edit cabinet" on.close={on.close()}>
    <form
      edits={edit @draft}
      key={line_id}
      on.submit={
        await Server.cabinets.update(job_id, line_id, form)
        on.close()
      }
    >
      <CabinetFields cabinet={edit @draft} offered={offered} takes_usual_size={false}/>
      <FormButtons save="Save" on.cancel={on.close()}/>
    </form>
  </FormDialog>
}

// With `takes_usual_size`, choosing a template fills in the dimensions that weren't typed.
view CabinetFields(
  edit cabinet: Draft<Cabinet>,
  offered: [ListedTemplate],
  takes_usual_size: Bool,
) {
  fn follow_template() {
    chosen = offered.first_where(listed => listed.id == @cabinet.template_id.text()) else return
    if takes_usual_size { suggest_size(edit @cabinet.size, chosen.template.usual_size) }
  }

  <label>
    "Template"
    <select value={edit @cabinet.template_id} on.change={follow_template()}>
      for listed in offered {
        <option value={listed.id}>{listed.template.name}</option>
      }
    </select>
  </label>
  <SizeFields size={edit @cabinet.size}/>
  <div class="count-and-label">
    <Field label="Quantity" value={edit @cabinet.quantity} inputmode="numeric" required/>
    <Field label="Label, if any" value={edit @cabinet.label} placeholder="Left of the stove"/>
  </div>
}

fn suggest_size(edit size: Draft<CabinetSize>, usual: CabinetSize) {
  suggest(edit size.width, usual.width)
  suggest(edit size.height, usual.height)
  suggest(edit size.depth, usual.depth)
}

fn suggest(edit field: Draft<Span>, usual: Span) {
  is_suggested = field == as_suggestion(field, field.text())
  if is_suggested or field.text().is_blank() { field = as_suggestion(field, "{usual}") }
}

// A typed length may equal a suggested one, so the draft has to say which it is, even after a
// reload. It holds a suggestion with an inch mark that the field doesn't show, until someone types.
fn as_suggestion(take field: Draft<Span>, length: Str) -> Draft<Span> {
  editing.enter(edit field, "{length}\"", shown: length)
  field
}
