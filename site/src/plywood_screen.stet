// The kinds of plywood that the shop buys.
import locale
import ../../src/plywood
import ./layout { Field, Shell }

view PlywoodScreen() at "/" in Shell {
  live plywoods = await Server.plywood.list()

  <header>
    <h1>"Plywood"</h1>
  </header>
  <ul class="list">
    for listed in @plywoods {
      sheet = listed.plywood
      <li>"{sheet.name}: {sheet.length} × {sheet.width}, {locale.money(sheet.price, "USD")}"</li>
    }
  </ul>
  <form
    on.submit={
      _ = await Server.plywood.add(form)
      form.reset()
    }
  >
    <Field label="Name" name="name"/>
    <Field label="Length" name="length" value="96"/>
    <Field label="Width" name="width" value="48"/>
    <Field label="Price per sheet" name="price"/>
    <button class="primary">"Add plywood"</button>
  </form>
}
