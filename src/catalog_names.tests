// Which names of plywoods and templates count as the same.
import calls { Edit }
import server/scenarios
import ../share/catalog { Plywood }
import ./main { play }
import ./plywood
import ./starter_catalog
import ./templates
import ./helpers/accounts { signed_in }
import ./helpers/owner { edit_plywood, edit_template, plywood_named, template_named }
import ./helpers/samples { four_by_eight }

with scenarios

test "two plywoods can't share a name" {
  play(() => {
    owner = signed_in("owner")
    _ = owner.send(Server.plywood.add(four_by_eight("Birch", 80)))
    expect owner.send(Server.plywood.add(four_by_eight(" birch", 90))) fails e
      and e.message == "Another plywood already has that name."

    oak = four_by_eight("Oak", 120)
    id = owner.send(Server.plywood.add(oak))
    expect owner.send(Server.plywood.update(id, Edit.of(oak, Plywood {
      ..oak,
      name: "BIRCH",
    }))) fails e and e.message == "Another plywood already has that name."
  })
}

test "a plywood or a template may take its own name in another case" {
  play(() => {
    owner = signed_in("owner")
    owner.send(Server.starter_catalog.load())
    (maple, sink_base) = (plywood_named(owner, "3/4 maple"), template_named(owner, "Sink base"))
    edit_plywood(owner, "3/4 maple", plywood => { plywood.name = "3/4 MAPLE" })
    edit_template(owner, sink_base, design => { design.name = "SINK BASE" })
    expect plywood_named(owner, "3/4 MAPLE") == maple
      and template_named(owner, "SINK BASE") == sink_base
  })
}

test "a plywood may have a template's name, or another's with an extra space inside" {
  play(() => {
    owner = signed_in("owner")
    owner.send(Server.starter_catalog.load())
    for name in ["Wall cabinet", "3/4  maple"] {
      expect owner.send(Server.plywood.add(four_by_eight(name, 80))) == plywood_named(owner, name)
    }
  })
}

test "a retired template's name is still taken" {
  play(() => {
    owner = signed_in("owner")
    owner.send(Server.starter_catalog.load())
    owner.send(Server.templates.set_retired(template_named(owner, "Wall cabinet"), true))
    other = template_named(owner, each("Sink base", "Tall pantry"))
    expect edit_template(owner, other, design => { design.name = " wall CABINET " }) fails e
      and e.message == "Another template already has that name."
  })
}
