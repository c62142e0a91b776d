// The forms that add a cabinet to a job, and change one.
import drafts
import editing { Draft }
import icons { Icon }
import storage
import ../../share/job { Cabinet }
import ../../src/cabinets
import ../../src/templates { ListedTemplate }
import ./form_parts { Field, FormButtons, FormDialog, SizeFields }
import ./typed_size { suggest_size }

const draft_name = "new cabinet"

pub view NewCabinetForm(job_id: Text, offered: [ListedTemplate]) {
  live starting = starting_template(job_id, offered)
  var draft = Draft<Cabinet>.blank().preset((edit new) => {
    new.template_id.set(@starting.listed.id)
    suggest_size(edit new.size, @starting.listed.template.usual_size)
  })

  fn follow_template() {
    chosen = offered.first_where(listed => listed.id == @draft.template_id.text()) else return
    suggest_size(edit @draft.size, chosen.template.usual_size)
  }

  <form
    class="new-cabinet"
    edits={edit @draft}
    key={job_id}
    on.submit={
      await Server.cabinets.add(job_id, form)
      @starting.set(@draft.template_id.text())
      form.reset()
    }
  >
    <CabinetFields cabinet={edit @draft} offered={offered} on.choose_template={follow_template()}/>
    <button><Icon name={icons.plus}/>"Add cabinet"</button>
    <drafts.Autosave name={draft_name}/>
  </form>
}

// The template that a new cabinet's form starts from. That's the last one added, since the next is
// often of the same kind, or else the first that's offered.
helper starting_template(job_id: Text, offered: [ListedTemplate]) {
  // A half-written cabinet comes back by itself only into a form that starts as its own did. So the
  // tab remembers the template through a reload, and uses it if there's such a draft.
  live remembered = storage.slot("last template in {job_id}", Text(""), area: :session)
  var last_used = if drafts.exists(draft_name) { @remembered.value } else { "" }
  pub live listed = offered.first_where(it => it.id == @last_used) else offered[0]

  pub fn set(template_id: Text) { @last_used = template_id }

  task remember {
    restart on @last_used

    @remembered.set(@last_used)
  }
}

// A saved cabinet's size stays as it is, whichever template is chosen.
pub view EditCabinetDialog(
  job_id: Text,
  line_id: Text,
  cabinet: Cabinet,
  offered: [ListedTemplate],
  on.close,
) {
  var draft = Draft.of(cabinet)

  <FormDialog title="Edit cabinet" on.close={on.close()}>
    <form
      edits={edit @draft}
      key={line_id}
      on.submit={
        await Server.cabinets.update(job_id, line_id, form)
        on.close()
      }
    >
      <CabinetFields cabinet={edit @draft} offered={offered}/>
      <FormButtons save="Save" on.cancel={on.close()}/>
    </form>
  </FormDialog>
}

view CabinetFields(edit cabinet: Draft<Cabinet>, offered: [ListedTemplate], on.choose_template) {
  <label>
    "Template"
    <select value={edit @cabinet.template_id} on.change={on.choose_template()}>
      for listed in offered {
        <option value={listed.id}>{listed.template.name}</option>
      }
    </select>
  </label>
  <SizeFields size={edit @cabinet.size}/>
  <div class="count-and-label">
    <Field label="Quantity" value={edit @cabinet.quantity} inputmode="numeric" required/>
    <Field label="Label, if any" value={edit @cabinet.label} placeholder="Left of the stove"/>
  </div>
}
