// What an owner does to the shop's plywood and templates.
import calls { Edit, ExportCall, Seen }
import server/scenarios { TestClient }
import ../../share/catalog { Plywood, Price }
import ../../share/template { Template }
import ../plywood { ListedPlywood }
import ../templates
import ./samples { box_template, four_by_eight }

// Adds Birch at $80, Backer at $30 and the template Box, whose id it returns.
pub fn stock_shop(owner: TestClient) -> Text {
  birch = owner.send(Server.plywood.add(four_by_eight("Birch", 80)))
  backer = owner.send(Server.plywood.add(four_by_eight("Backer", 30)))
  owner.send(Server.templates.add(box_template(birch, backer)))
}

// This and the next return an id.
pub fn template_named(client: TestClient, name: Str) -> Text {
  all_templates = client.send(Server.templates.list())
  all_templates.first_where(it => it.template.name == name)?.id else panic("there's no {name}")
}

pub fn plywood_named(client: TestClient, name: Str) -> Text { listed_plywood(client, name).id }

fn listed_plywood(client: TestClient, name: Str) -> ListedPlywood {
  plywoods = client.send(Server.plywood.list())
  plywoods.first_where(it => it.plywood.name == name) else panic("there's no {name}")
}

pub fn edit_template(owner: TestClient, id: Str, change: fn(edit Template)) {
  saved = owner.send(Server.templates.one(id)).template
  var edited = copy saved
  change(edit edited)
  _ = owner.send(Server.templates.update(id, Edit.of(saved, edited)))
}

pub fn edit_plywood(owner: TestClient, name: Str, change: fn(edit Plywood)) {
  saved = listed_plywood(owner, name)
  var edited = copy saved.plywood
  change(edit edited)
  _ = owner.send(Server.plywood.update(saved.id, Edit.of(saved.plywood, edited)))
}

pub fn set_price(owner: TestClient, name: Str, price: Price) {
  edit_plywood(owner, name, plywood => { plywood.price = price })
}

// The call that removes this plywood as it's listed now.
pub fn removing(owner: TestClient, name: Str) -> ExportCall<()> {
  Server.plywood.remove(Seen.of(listed_plywood(owner, name)))
}
