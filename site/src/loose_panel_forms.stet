// The forms that add a loose panel to a job, and change one.
import drafts
import editing { Draft }
import icons { Icon }
import ../../share/job { LoosePanel }
import ../../src/cabinets
import ../../src/plywood { ListedPlywood }
import ./form_parts { Field, FormButtons, FormDialog, GrainField, InchField, PlywoodField }

const draft_name = "new loose panel"

// The form stays out of the cabinets' way until it's asked for, or has something half written.
pub view NewLoosePanel(job_id: Text, plywoods: [ListedPlywood]) {
  var is_open = drafts.exists(draft_name)

  if @is_open {
    <NewPanelForm job_id={job_id} plywoods={plywoods} on.close={@is_open = false}/>
  } else {
    <div>
      <button class="ghost" on.click={@is_open = true}>
        <Icon name={icons.plus}/>"Add a loose panel…"
      </button>
    </div>
  }
}

view NewPanelForm(job_id: Text, plywoods: [ListedPlywood], on.close) {
  // The next panel is often of the same plywood as the last.
  var last_used = ""
  live suggested = plywoods.first_where(listed => listed.id == @last_used) else plywoods[0]
  var draft = Draft<LoosePanel>.blank().preset((edit new) => new.plywood_id.set(@suggested.id))

  <form
    class="new-panel"
    aria-label="New loose panel"
    edits={edit @draft}
    key={job_id}
    on.submit={
      await Server.cabinets.add_loose(job_id, form)
      @last_used = @draft.plywood_id.text()
      form.reset()
    }
  >
    <PanelFields panel={edit @draft} plywoods={plywoods}/>
    <footer>
      <button
        type="button"
        class="ghost"
        on.click={
          form.reset()  // This erases the draft.
          on.close()
        }
      >
        "Cancel"
      </button>
      <button><Icon name={icons.plus}/>"Add loose panel"</button>
    </footer>
    <drafts.Autosave name={draft_name}/>
  </form>
}

pub view EditPanelDialog(
  job_id: Text,
  line_id: Text,
  panel: LoosePanel,
  plywoods: [ListedPlywood],
  on.close,
) {
  var draft = Draft.of(panel)

  <FormDialog title="Edit loose panel" on.close={on.close()}>
    <form
      edits={edit @draft}
      key={line_id}
      on.submit={
        await Server.cabinets.update_loose(job_id, line_id, form)
        on.close()
      }
    >
      <PanelFields panel={edit @draft} plywoods={plywoods}/>
      <FormButtons save="Save" on.cancel={on.close()}/>
    </form>
  </FormDialog>
}

view PanelFields(edit panel: Draft<LoosePanel>, plywoods: [ListedPlywood]) {
  <div class="side-by-side">
    <Field label="Panel name" value={edit @panel.name} placeholder="Filler" required autofocus/>
    <PlywoodField plywood_id={edit @panel.plywood_id} plywoods={plywoods}/>
  </div>
  <div class="side-by-side">
    <InchField label="Panel length" value={edit @panel.length}/>
    <InchField label="Panel width" value={edit @panel.width}/>
    <Field label="How many" value={edit @panel.quantity} inputmode="numeric" required/>
  </div>
  <GrainField matters={edit @panel.grain_matters}/>
}
