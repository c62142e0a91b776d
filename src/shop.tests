import test_tabs { css }
import server/scenarios
import ../share/catalog { Saw }
import ../share/inches { inch }
import ../share/job { Cabinet, JobDetails }
import ../share/template { Template }
import ./account
import ./cabinets
import ./jobs
import ./main { play }
import ./plywood
import ./templates
import ./helpers/accounts { signed_in }
import ./helpers/estimator { add_kitchen, issue_now }
import ./helpers/owner { stock_shop }
import ./helpers/page { drawn_on }
import ./helpers/samples { box_template, four_by_eight }

test "an owner sets the saw and the letterhead, and a blade has to have a width"
    with scenarios, test_tabs {
  play(() => {
    tab = signed_in("owner").open_tab("/plywood")
    tab.click("Edit the saw and letterhead")
    expect tab.value("Blade width") == "1/8"
    tab.type("Blade width", "0")
    tab.click("Save")
    expect tab.is_visible("Enter from 1/32 to 1/2 inch.")

    tab.type("Blade width", "3/32")
    tab.type("Edge trim", ".25")
    tab.type("Shop's name", "Berg & Daughters")
    tab.click("Save")
    expect tab.texts(css(".stats dt + dd")) == ["3/32 in", "1/4 in", "Berg & Daughters"]
  })
}

test "a quote is laid out for the shop's saw, under its letterhead" with scenarios, test_tabs {
  play(() => {
    owner = signed_in("owner")
    saw = Saw { kerf: inch / 4, trim: inch / 2 }
    shop = Shop { name: "Berg & Daughters", contact: "220 Mill Road", saw }
    _ = owner.send(Server.shop.update(Edit.of(Shop {}, shop)))
    tab = owner.open_tab("/quotes/{issue_now(owner, add_kitchen(owner, stock_shop(owner)))}")

    expect tab.texts(css(".letterhead > :first-child > *")) == ["Berg & Daughters", "220 Mill Road"]
    expect tab.has_text(css(".legend"), "The blade takes 1/4 in, and each edge loses 1/2 in.")
    expect drawn_on(tab, 1)[..2]
      == ["1A Side: 36 x 24 at 1/2, 1/2", "1A Side: 36 x 24 at 36 3/4, 1/2"]
  })
}

test "no screen scrolls sideways or cuts text off, even with the longest names and notes"
    with scenarios, test_tabs {
  set_time_limit(2m)
  play(() => {
    owner = signed_in("owner")
    (name, note) = ("W".repeat(80), "W".repeat(1_000))
    _ = owner.send(Server.account.rename(Edit.of("Owner", name)))
    _ = owner.send(Server.shop.update(Edit.of(Shop {}, Shop { name, contact: note })))
    birch = owner.send(Server.plywood.add(four_by_eight(name, 80)))
    var template = Template { ..box_template(birch, birch), name }
    template.panels[0].name = name
    box = owner.send(Server.templates.add(template))
    id = owner.send(Server.jobs.add(JobDetails { customer: name, title: name, notes: note }))
    owner.send(Server.cabinets.add(id, Cabinet {
      template_id: box,
      size: template.usual_size,
      label: name,
    }))

    number = issue_now(owner, id)

    tab = owner.open_tab("/")
    tab.resize(each(390, 1280), 800)
    var too_wide = List<Text>()
    for address in [
      "/",
      "/jobs/{id}",
      "/quotes",
      "/quotes/{number}",
      "/templates",
      "/templates/{box}",
      "/plywood",
      "/people",
    ] {
      tab.visit(address)
      if tab.overflows_horizontally(css("html, main small")) { too_wide.push(address) }
    }

    expect too_wide == []
  })
}
