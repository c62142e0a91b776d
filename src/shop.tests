import test_tabs { css }
import server/scenarios
import ../share/catalog { Saw }
import ../share/inches { inch }
import ./main { play }
import ./helpers/accounts { signed_in }
import ./helpers/estimator { add_kitchen, issue_now }
import ./helpers/owner { stock_shop }
import ./helpers/page { drawn_on }

test "an owner sets the saw and the letterhead, and a blade has to have a width"
    with scenarios, test_tabs {
  play(() => {
    tab = signed_in("owner").open_tab("/plywood")
    tab.click("Edit the saw and letterhead")
    expect tab.value("Blade width") == "1/8"
    tab.type("Blade width", "0")
    tab.click("Save")
    expect tab.is_visible("Enter from 1/32 to 1/2 inch.")

    tab.type("Blade width", "3/32")
    tab.type("Edge trim", ".25")
    tab.type("Shop's name", "Berg & Daughters")
    tab.click("Save")
    expect tab.texts(css(".stats dt + dd")) == ["3/32 in", "1/4 in", "Berg & Daughters"]
  })
}

test "a quote is laid out for the shop's saw, under its letterhead" with scenarios, test_tabs {
  play(() => {
    owner = signed_in("owner")
    saw = Saw { kerf: inch / 4, trim: inch / 2 }
    shop = Shop { name: "Berg & Daughters", contact: "220 Mill Road", saw }
    _ = owner.send(Server.shop.update(Edit.of(Shop {}, shop)))
    tab = owner.open_tab("/quotes/{issue_now(owner, add_kitchen(owner, stock_shop(owner)))}")

    expect tab.texts(css(".letterhead > :first-child > *")) == ["Berg & Daughters", "220 Mill Road"]
    expect tab.has_text(css(".legend"), "The blade takes 1/4 in, and each edge loses 1/2 in.")
    expect drawn_on(tab, 1)[..2]
      == ["1A Side: 36 x 24 at 1/2, 1/2", "1A Side: 36 x 24 at 36 3/4, 1/2"]
  })
}
