// The plywood, the saw and the letterhead. Estimators see them without the buttons.
import calls
import icons { Icon }
import locale
import widgets/dialog
import ../../share/catalog { Shop }
import ../../src/account
import ../../src/plywood { ListedPlywood }
import ../../src/shop
import ./layout { Shell }
import ./shop_forms { EditPlywoodDialog, NewPlywoodDialog, ShopDialog }
import ./wording { by, money }

view ShopScreen() at "/plywood" in Shell {
  live me = await Server.account.me()
  live plywoods = await Server.plywood.list()
  live details = await Server.shop.details()
  var is_adding = false

  <title>"Plywood"</title>
  <header>
    <hgroup>
      <h1>"Plywood"</h1>
      <p>"Jobs follow a change at once. Issued quotes keep the prices that they had."</p>
    </hgroup>
    if @me.is_owner {
      <button class="primary" on.click={@is_adding = true}>
        <Icon name={icons.plus}/>"Add plywood"
      </button>
    }
  </header>
  if @plywoods.is_empty() {
    <p class="empty">"There's no plywood yet. An owner sets the size and price of each kind."</p>
  }
  <ul class="tiles">
    for listed in @plywoods { <PlywoodCard listed={listed} may_change={@me.is_owner}/> }
  </ul>
  <ShopDetails shop={@details} may_change={@me.is_owner}/>
  if @is_adding { <NewPlywoodDialog on.close={@is_adding = false}/> }
}

view PlywoodCard(listed: ListedPlywood, may_change: Bool) {
  live sheet = listed.plywood
  live decision = calls.deciding_on(listed)
  var is_editing = false

  <li class="card stack plywood">
    <div class="swatch" style.aspect-ratio="{Int(@sheet.length)} / {Int(@sheet.width)}">
      {by(@sheet.length, @sheet.width)}
    </div>
    <hgroup>
      <h3>{@sheet.name}</h3>
      <p>"Priced {locale.moment_date(listed.priced_at)}"</p>
    </hgroup>
    <div class="row">
      <p class="price"><strong>{money(@sheet.price)}</strong>" a sheet"</p>
      if may_change {
        <button class="small end" aria-label="Edit {@sheet.name}" on.click={@is_editing = true}>
          "Edit"
        </button>
        <button
          class="ghost icon small"
          aria-label="Remove {@sheet.name}"
          on.click={
            if await dialog.confirm(
              "Remove {@sheet.name}?",
              accept: "Remove",
              is_destructive: true,
            ) {
              await Server.plywood.remove(@decision.seen)
            }
          }
        >
          <Icon name={icons.trash_2}/>
        </button>
      }
    </div>
    if @is_editing {
      <EditPlywoodDialog listed={listed} on.close={@is_editing = false}/>
    }
  </li>
}

view ShopDetails(shop: Shop, may_change: Bool) {
  var is_editing = false

  <section>
    <header>
      <h2>"Saw and letterhead"</h2>
      if may_change {
        <button aria-label="Edit the saw and letterhead" on.click={@is_editing = true}>
          "Edit"
        </button>
      }
    </header>
    <dl class="stats">
      <div>
        <dt>"Blade width"</dt>
        <dd>"{shop.saw.kerf} in"</dd>
        <dd>"Left between any two panels"</dd>
      </div>
      <div>
        <dt>"Edge trim"</dt>
        <dd>"{shop.saw.trim} in"</dd>
        <dd>"Lost from each factory edge"</dd>
      </div>
      <div>
        <dt>"At the top of each quote"</dt>
        <dd>{shop.name}</dd>
        <dd class="lines">{shop.contact}</dd>
      </div>
    </dl>
    if @is_editing { <ShopDialog shop={shop} on.close={@is_editing = false}/> }
  </section>
}
