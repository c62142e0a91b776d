import test_tabs { css }
import server/scenarios
import ./account { joined, signed_in }
import ./main { play }

test "an owner loads the starter set into an empty shop, and only once" with scenarios, test_tabs {
  play(() => {
    (owner, ann) = (signed_in("owner"), joined("ann"))
    expect not ann.open_tab("/templates").is_visible("Load a starter set")
    expect ann.send(Server.starter_catalog.load()) fails e and e.kind is :forbidden

    tab = owner.open_tab("/templates")
    tab.click("Load a starter set")
    expect tab.texts(css(".template h3"))
      == ["Base cabinet", "Sink base", "Wall cabinet", "Tall pantry", "Open bookcase"]
    expect owner.send(Server.starter_catalog.load()) fails e and e.kind is :invalid
  })
}
