// The owner's forms for a kind of plywood, and for the saw and the letterhead.
import editing { Draft }
import ../../share/catalog { Plywood, Shop }
import ../../share/inches { inch }
import ../../src/plywood { ListedPlywood }
import ../../src/shop
import ./form_parts { Field, FormButtons, FormDialog, InchField }

pub view NewPlywoodDialog(on.close) {
  var draft = Draft<Plywood>.blank().preset((edit new) => {
    new.length.set(inch * 96)
    new.width.set(inch * 48)
  })

  <FormDialog title="Add plywood" on.close={on.close()}>
    <form
      edits={edit @draft}
      key={1}
      on.submit={
        _ = await Server.plywood.add(form)
        on.close()
      }
    >
      <PlywoodFields plywood={edit @draft}/>
      <FormButtons save="Save" on.cancel={on.close()}/>
    </form>
  </FormDialog>
}

pub view EditPlywoodDialog(listed: ListedPlywood, on.close) {
  var draft = Draft.of(listed.plywood)

  <FormDialog title="Edit plywood" on.close={on.close()}>
    <form
      edits={edit @draft}
      key={listed.id}
      on.submit={
        await Server.plywood.update(listed.id, form)
        on.close()
      }
    >
      <PlywoodFields plywood={edit @draft}/>
      <FormButtons save="Save" on.cancel={on.close()}/>
    </form>
  </FormDialog>
}

view PlywoodFields(edit plywood: Draft<Plywood>) {
  <Field label="Name" value={edit @plywood.name} placeholder="3/4 maple" required/>
  <div class="side-by-side">
    <InchField label="Length, along the grain" value={edit @plywood.length}/>
    <InchField label="Width" value={edit @plywood.width}/>
  </div>
  <Field
    label="Price per sheet, in dollars"
    value={edit @plywood.price}
    inputmode="decimal"
    required
  />
}

pub view ShopDialog(shop: Shop, on.close) {
  var draft = Draft.of(shop)

  <FormDialog title="Saw and letterhead" on.close={on.close()}>
    <form
      edits={edit @draft}
      key={1}
      on.submit={
        await Server.shop.update(form)
        on.close()
      }
    >
      <div class="side-by-side">
        <InchField label="Blade width" value={edit @draft.saw.kerf}/>
        <InchField label="Edge trim" value={edit @draft.saw.trim}/>
      </div>
      <Field label="Shop's name" value={edit @draft.name} required/>
      <label>"Address and phone" <textarea rows="3" value={edit @draft.contact}></textarea></label>
      <FormButtons save="Save" on.cancel={on.close()}/>
    </form>
  </FormDialog>
}
