// The pieces that the forms share.
import editing { Draft }
import widgets/dialog
import ../../share/template { CabinetSize }
import ../../src/plywood { ListedPlywood }

// A dialog around a form, which ends with `FormButtons`.
pub view FormDialog(title: Str, on.close, children: view()) {
  <dialog.AlertDialog aria-label={title} class="stack" on.close={on.close()}>
    <h2>{title}</h2>
    children()
  </dialog.AlertDialog>
}

pub view FormButtons(save: Str, on.cancel) {
  <footer>
    <button type="button" on.click={on.cancel()}>"Cancel"</button>
    <button class="primary">{save}</button>
  </footer>
}

// An input and its label. If what's typed is refused, Stet puts the reason after the label, inside
// the div.
pub view Field(label: Str, ...input) {<div><label>{label} <input .../></label></div>}

// A field for a length. The style sheet writes its unit, so that the label is just its name.
pub view InchField(label: Str, is_required: Bool = true, ...input) {
  <div>
    <label>
      {label} <span class="input inches">
        <input autocomplete="off" required={is_required} .../>
      </span>
    </label>
  </div>
}

pub view SizeFields(edit size: Draft<CabinetSize>) {
  <div class="side-by-side">
    <InchField label="Width" value={edit @size.width}/>
    <InchField label="Height" value={edit @size.height}/>
    <InchField label="Depth" value={edit @size.depth}/>
  </div>
}

pub view PlywoodField(edit plywood_id: Draft<Text>, plywoods: [ListedPlywood]) {
  <div>
    <label>
      "Plywood"
      <select value={edit @plywood_id}>
        for listed in plywoods { <option value={listed.id}>{listed.plywood.name}</option> }
      </select>
    </label>
  </div>
}

pub view GrainField(edit matters: Draft<Bool>) {
  <label>
    <input type="checkbox" checked={edit @matters}/>
    "The grain has to run along its length"
  </label>
}
