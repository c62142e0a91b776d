import test_tabs { css }
import server/scenarios { wait }
import ./cabinets
import ./jobs
import ./main { play }
import ./helpers/accounts { invited, signed_in }
import ./helpers/estimator { add_kitchen, edit_loose, shown }
import ./helpers/owner { removing, set_price, stock_shop }
import ./helpers/racing { race }
import ./helpers/samples { four_by_eight, loose }

test "plywood is added once its mistakes are mended" with scenarios, test_tabs {
  play(() => {
    tab = signed_in("owner").open_tab("/plywood")
    tab.click("Add plywood")
    tab.type("Name", "Birch")
    tab.type("Length, along the grain", "96.3")
    tab.type("Width", "4")
    tab.type("Price per sheet, in dollars", "0")
    tab.click("Save")
    expect tab.texts(css(".field-error")) == [
      "This must be inches to the nearest 1/32, as in 23 1/4 or 23.25.",
      "Enter from 12 to 240 inches.",
      "Enter a price from $0.01 to $10,000.",
    ]

    tab.type("Length, along the grain", "96.5")
    tab.type("Width", "48")
    tab.type("Price per sheet, in dollars", "82.50")
    tab.click("Save")
    expect tab.texts(css(".plywood h3, .plywood .swatch, .plywood .price"))
      == ["96 1/2 × 48 in", "Birch", "$82.50 a sheet"]
  })
}

test "a plywood's date follows its price, and not its name" with scenarios, test_tabs {
  play(() => {
    owner = signed_in("owner")
    _ = owner.send(Server.plywood.add(four_by_eight("Birch", 80)))
    wait(24h)
    tab = owner.open_tab("/plywood")
    tab.click("Edit Birch")
    tab.type("Name", "Baltic birch")
    tab.click("Save")
    expect tab.is_visible("Priced Mar 1, 2027")
    tab.click("Edit Baltic birch")
    tab.type("Price per sheet, in dollars", "95")
    tab.click("Save")
    expect tab.is_visible("Priced Mar 2, 2027") and tab.is_visible("$95.00 a sheet")

    tab.click("Remove Baltic birch")
    tab.click("Remove")
    expect tab.count(css(".plywood")) == 0
  })
}

test "an estimator reads the prices and can't change them" with scenarios, test_tabs {
  play(() => {
    _ = signed_in("owner").send(Server.plywood.add(four_by_eight("Birch", 80)))
    ann = invited("ann")
    tab = ann.open_tab("/plywood")
    expect tab.is_visible("$80.00 a sheet") and tab.count(css("main button")) == 0
    expect set_price(ann, "Birch", 1) fails e and e.kind is :forbidden
  })
}

test "a plywood stays while anyone's job has a loose panel of it" with scenarios {
  play(() => {
    (owner, ann) = (signed_in("owner"), invited("ann"))
    box = stock_shop(owner)
    (oak, ash) = (
      owner.send(Server.plywood.add(four_by_eight("Oak", 120))),
      owner.send(Server.plywood.add(four_by_eight("Ash", 110))),
    )

    _ = add_kitchen(owner, box, "Okafor")
    id = add_kitchen(ann, box)
    ann.send(Server.cabinets.add_loose(id, loose("Top", each(30, 200), 20, oak)))
    expect owner.send(removing(owner, "Oak")) fails e
      and e.message
        == "The job “Kitchen” for Ruiz has a loose panel of this plywood. Change that first."

    edit_loose(ann, id, 1, top => { top.plywood_id = ash })
    owner.send(removing(owner, "Oak"))
    expect owner.send(removing(owner, "Ash")) fails e and e.kind is :invalid
    ann.send(Server.jobs.delete(Seen.of(shown(ann, id).summary)))
    owner.send(removing(owner, "Ash"))
  })
}

test "a plywood that's removed as a loose panel takes it is either gone or in use, and not both"
    with scenarios {
  play(() => {
    (owner, ann) = (signed_in("owner"), invited("ann"))
    id = add_kitchen(ann, stock_shop(owner))
    oak = owner.send(Server.plywood.add(four_by_eight("Oak", 120)))
    adding = Server.cabinets.add_loose(id, loose("Top", 30, 20, oak))
    match race(owner, removing(owner, "Oak"), ann, adding) {
      (true, false) => expect shown(ann, id).offer?.total == 270
      (false, true) => expect shown(ann, id).offer?.total == 390
      else => panic("just one of them should go through")
    }
  })
}
