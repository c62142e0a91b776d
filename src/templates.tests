import calls { Seen }
import server/scenarios { TestClient }
import ../share/inches { Offset, inch }
import ../share/template { CabinetSize, Dimension, PanelRule, SideRule }
import ./account { joined, signed_in }
import ./main { play }
import ./plywood { four_by_eight }

pub fn less(dimension: Dimension, allowance: Offset = 0) -> SideRule {
  SideRule { dimension, allowance }
}

pub fn sized(width: Int, height: Int, depth: Int) -> CabinetSize {
  CabinetSize { width: inch * width, height: inch * height, depth: inch * depth }
}

// Two sides and a shelf, whose grain matters, and a thinner back that may be turned.
pub fn box_template(thick_id: Str = "birch", thin_id: Str = "backer") -> Template {
  side = PanelRule {
    id: 1,
    name: "Side",
    count: 2,
    plywood_id: thick_id,
    length: less(:height),
    width: less(:depth),
  }

  shelf = PanelRule {
    id: 2,
    name: "Shelf",
    plywood_id: thick_id,
    length: less(:width, inch * 3 / 2),
    width: less(:depth, inch),
  }

  back = PanelRule {
    id: 3,
    name: "Back",
    plywood_id: thin_id,
    length: less(:height, inch / 2),
    width: less(:width, inch / 2),
    grain_matters: false,
  }

  Template { name: "Box", usual_size: sized(30, 36, 24), panels: [side, shelf, back] }
}

// Adds Birch at $80, Backer at $30 and the template Box, whose id it returns.
pub fn stock_shop(owner: TestClient) -> Text {
  birch = owner.send(Server.plywood.add(four_by_eight("Birch", 80)))
  backer = owner.send(Server.plywood.add(four_by_eight("Backer", 30)))
  owner.send(Server.templates.add(box_template(birch, backer)))
}

pub fn edit_template(owner: TestClient, id: Str, change: fn(edit Template)) {
  saved = owner.send(Server.templates.one(id)).template
  var edited = copy saved
  change(edit edited)
  _ = owner.send(Server.templates.update(id, Edit.of(saved, edited)))
}

test "a template needs a name of its own, and plywood that exists" with scenarios {
  play(() => {
    owner = signed_in("owner")
    id = stock_shop(owner)
    saved = owner.send(Server.templates.one(id)).template
    expect owner.send(Server.templates.add(Template { ..saved, name: "BOX" })) fails e
      and e.message == "Another template already has that name."
    expect edit_template(owner, id, box => { box.panels[2].plywood_id = "gone" }) fails e
      and e.message == "The plywood for “Back” has been removed. Choose another."
    expect edit_template(owner, id, box => { box.panels[2].id = 1 }) fails e and e.kind is :invalid
  })
}

test "a plywood stays while a template uses it, even one that's retired" with scenarios {
  play(() => {
    owner = signed_in("owner")
    id = stock_shop(owner)
    owner.send(Server.templates.set_retired(id, each(false, true)))
    plywoods = owner.send(Server.plywood.list())
    remove_backer = Server.plywood.remove(Seen.of(plywoods[1]))
    expect owner.send(remove_backer) fails e
      and e.message == "The template “Box” uses this plywood. Change that first."
    edit_template(owner, id, box => { box.panels[2].plywood_id = plywoods[0].id })
    owner.send(remove_backer)
  })
}

test "an estimator can't write, edit or retire a template" with scenarios {
  play(() => {
    (id, ann) = (stock_shop(signed_in("owner")), joined("ann"))
    saved = ann.send(Server.templates.one(id)).template
    expect ann.send(Server.templates.add(Template { ..saved, name: "Mine" })) fails e
      and e.kind is :forbidden
    expect edit_template(ann, id, box => { box.name = "Mine" }) fails e and e.kind is :forbidden
    expect ann.send(Server.templates.set_retired(id, true)) fails e and e.kind is :forbidden
  })
}
