// A job's list of cabinets and loose panels. Each kind has its forms in a file of its own.
import calls { Seen }
import icons { Icon }
import widgets/dialog
import ../../src/cabinets
import ../../src/estimates { ShownLine }
import ../../src/plywood { ListedPlywood }
import ../../src/templates { ListedTemplate }
import ./cabinet_forms { EditCabinetDialog, NewCabinetForm }
import ./cabinet_sketch { CabinetSketch, ItemNumber, PanelSketch }
import ./loose_panel_forms { EditPanelDialog, NewLoosePanel }
import ./wording { by, material, outside_size }

pub view LineList(
  job_id: Text,
  lines: [ShownLine],
  all_templates: [ListedTemplate],
  plywoods: [ListedPlywood],
) {
  live offered = all_templates.filter(listed => not listed.is_retired)

  <div class="card stack">
    <h2>"Cabinets and loose panels"</h2>
    if not lines.is_empty() {
      <ul class="list cabinets">
        for i, shown in lines key shown.line.id {
          // allow(old-index): the position only numbers the row, and its calls go by the line's id.
          <LineRow
            job_id={job_id}
            position={i}
            shown={shown}
            all_templates={all_templates}
            plywoods={plywoods}
          />
        }
      </ul>
    }
    if @offered.is_empty() {
      <p class="empty">"An owner has to write a template before cabinets can be added."</p>
    } else {
      <NewCabinetForm job_id={job_id} offered={@offered}/>
    }
    if not plywoods.is_empty() { <NewLoosePanel job_id={job_id} plywoods={plywoods}/> }
  </div>
}

view LineRow(
  job_id: Text,
  position: Size,
  shown: ShownLine,
  all_templates: [ListedTemplate],
  plywoods: [ListedPlywood],
) {
  live entry = shown.line.entry
  live title = "{@entry.quantity()} × {shown.name}"
  live label = match @entry {
    :cabinet(cabinet) => cabinet.label
    :loose(_) => ""
  }

  live size = match @entry {
    :cabinet(cabinet) => outside_size(cabinet.size)
    :loose(panel) =>
      "{by(panel.length, panel.width)}, {material(panel.plywood_id, panel.grain_matters, plywoods)}"
  }

  var is_editing = false

  action remove() {
    skip if running

    // allow(unchecked-edit): the question names this very value, and any later change is refused.
    seen = Seen.of(shown.line)
    labeled = if @label.is_blank() { "" } else { ", labeled “{@label}”" }
    if await dialog.confirm(
      "Remove {@title}?",
      "It's {@size}{labeled}.",
      accept: "Remove",
      is_destructive: true,
    ) {
      await Server.cabinets.remove(job_id, seen)
    }
  }

  <li>
    <ItemNumber position={position}/>
    match @entry {
      :cabinet(cabinet) => <CabinetSketch size={cabinet.size}/>
      :loose(panel) => <PanelSketch length={panel.length} width={panel.width}/>
    }
    <div class="grow">
      <strong>{@title}</strong>
      if not @label.is_blank() { <span class="muted">" {@label}"</span> }
      <small>{@size}</small>
      if shown.problem is some(problem) { <small><span class="danger">{problem}</span></small> }
    </div>
    <button
      class="ghost icon small"
      aria-label="Edit {@entry.noun()} {position + 1}"
      on.click={@is_editing = true}
    >
      <Icon name={icons.pencil}/>
    </button>
    <button
      class="ghost icon small"
      aria-label="Remove {@entry.noun()} {position + 1}"
      on.click={remove()}
    >
      <Icon name={icons.trash_2}/>
    </button>
    if @is_editing {
      match @entry {
        :cabinet(cabinet) => <EditCabinetDialog
          job_id={job_id}
          line_id={shown.line.id}
          cabinet={cabinet}
          offered={all_templates.filter(it => not it.is_retired or it.id == cabinet.template_id)}
          on.close={@is_editing = false}
        />
        :loose(panel) => <EditPanelDialog
          job_id={job_id}
          line_id={shown.line.id}
          panel={panel}
          plywoods={plywoods}
          on.close={@is_editing = false}
        />
      }
    }
  </li>
}
