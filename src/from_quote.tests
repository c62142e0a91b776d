import test_tabs { css }
import server/scenarios { TestClient, anonymous, wait }
import ../share/catalog { Plywood }
import ../share/inches { inch }
import ./cabinets
import ./estimates { ShownJob }
import ./jobs
import ./main { play }
import ./plywood
import ./quotes { Status }
import ./starter_catalog
import ./templates
import ./helpers/accounts { invited, invited_with_id, signed_in }
import ./helpers/estimator {
  add_job, add_kitchen, add_laundry, answering, edit_details, edit_loose, issue_now, remove_line,
  set_quantity, shown,
}
import ./helpers/older_quote { issue_unsearched }
import ./helpers/owner {
  edit_plywood, edit_template, plywood_named, removing, set_price, stock_shop, template_named,
}
import ./helpers/racing { race }
import ./helpers/samples { boxes, four_by_eight, loose, sized }

with scenarios

// The ids of a job, of the template Door base and of the walnut.
data Kitchen { id: Text, door_base: Text, walnut: Text }

// Quote 1001 is for $298. Then the end panel is widened from 24 to 36, and 1002 is for $466.
fn quote_kitchen_twice(owner: TestClient, estimator: TestClient) -> Kitchen {
  owner.send(Server.starter_catalog.load())
  door_base = template_named(owner, "Door base")
  walnut = plywood_named(owner, "3/4 walnut")
  details = JobDetails { customer: "Ruiz", title: "Kitchen", notes: "Ceiling 96 1/2" }
  id = estimator.send(Server.jobs.add(details))
  cabinet = Cabinet { ..boxes(1, sized(30, 30, 24), door_base), label: "By the window" }
  estimator.send(Server.cabinets.add_loose(id, loose("Filler", 30, 3, walnut, quantity: 2)))
  estimator.send(Server.cabinets.add(id, cabinet))
  estimator.send(Server.cabinets.add_loose(id, loose("End panel", 84, 24, walnut)))
  _ = issue_now(estimator, id)
  edit_loose(estimator, id, 2, panel => { panel.width = inch * 36 })
  _ = issue_now(estimator, id)
  Kitchen { id, door_base, walnut }
}

fn started(client: TestClient, number: Int) -> ShownJob {
  shown(client, client.send(Server.from_quote.start_job(number)))
}

// Also checks that no job was made.
fn refusal(client: TestClient, number: Int) -> Text {
  before = client.send(Server.jobs.list())
  _ = started(client, number) catch e {
    expect e.kind is :invalid and client.send(Server.jobs.list()) == before
    return e.message
  }

  panic("it wasn't refused")
}

fn entries(job: ShownJob) -> List<Entry> { job.lines.map(it => it.line.entry) }

fn all_quotes(client: TestClient) -> List<Text> {
  client.send(Server.quotes.list()).map(it => "{it.number} {it.status.name} {it.total}")
}

test "a job from a replaced quote has its lines and names, and the job's present notes" {
  play(() => {
    ann = invited("ann")
    Kitchen { id, door_base, walnut } = quote_kitchen_twice(signed_in("owner"), ann)
    customer = each("Ruiz", "Ruiz-Lee")
    edit_details(ann, id, it => {
      it = JobDetails { customer, title: "Big kitchen", notes: "Ceiling 97" }
    })

    (original, quote) = (shown(ann, id), ann.send(Server.quotes.one(1001)))

    job = started(ann, 1001)
    expect job.details
      == JobDetails { customer: "Ruiz", title: "Kitchen (copy)", notes: "Ceiling 97" }
    expect job.summary.estimator == "ann" and job.quotes.is_empty()
    expect entries(job) == [
      :loose(loose("Filler", 30, 3, walnut, quantity: 2)),
      :cabinet(Cabinet { template_id: door_base, size: sized(30, 30, 24), label: "By the window" }),
      :loose(loose("End panel", 84, 24, walnut)),
    ]
    expect job.offer?.total == 298 and job.estimate == :priced(quote.plan)

    edit_loose(ann, job.summary.id, 2, panel => { panel.quantity = 5 })
    expect entries(shown(ann, job.summary.id)).map(it => it.quantity()) == [2, 1, 5]
    expect shown(ann, id) == original and original.offer?.total == 466
    expect ann.send(Server.quotes.one(1001)) == quote
    expect all_quotes(ann) == ["1001 replaced 298.00", "1002 open 466.00"]
  })
}

test "an owner's job from an accepted quote is theirs, at today's prices, and is quoted by itself" {
  play(() => {
    (owner, ann) = (signed_in("owner"), invited("ann"))
    _ = quote_kitchen_twice(owner, ann)
    ann.send(answering(ann, 1002, :accepted))
    set_price(owner, "3/4 walnut", 180)
    job = started(owner, 1002)
    expect job.summary.estimator == "Owner" and job.details.notes == "Ceiling 96 1/2"
    expect shown(ann, job.summary.id) fails e and e.kind is :not_found
    expect job.offer?.total == 490 and issue_now(owner, job.summary.id) == 1003
    expect all_quotes(ann) == ["1001 replaced 298.00", "1002 accepted 466.00", "1003 open 490.00"]
  })
}

test "an estimator who can't open the quote's job gets its lines, and not its notes" {
  play(() => {
    (owner, ann, (bo, bo_id)) = (signed_in("owner"), invited("ann"), invited_with_id("bo"))
    id = quote_kitchen_twice(owner, ann).id
    job = started(bo, 1002)
    expect job.details == JobDetails { customer: "Ruiz", title: "Kitchen (copy)", notes: "" }
    expect job.summary.estimator == "bo" and entries(job) == entries(shown(ann, id))

    // It's whose the job is now that counts, and not who issued the quote.
    owner.send(Server.jobs.hand_over(id, bo_id))
    expect started(ann, 1002).details.notes == ""
    expect started(bo, 1002).details.notes == "Ceiling 96 1/2"

    expect started(anonymous(), 1002) fails e and e.kind is :signed_out
    expect started(bo, 1003) fails e and e.kind is :not_found
  })
}

test "a cabinet takes its template as it is today, even a retired one" {
  play(() => {
    (owner, ann) = (signed_in("owner"), invited("ann"))
    door_base = quote_kitchen_twice(owner, ann).door_base
    owner.send(Server.templates.set_retired(door_base, true))
    edit_template(owner, door_base, design => { design.panels[2].width = :fixed(inch * 3) })
    :priced(today) = started(ann, 1001).estimate else never
    stretchers = [today, ann.send(Server.quotes.one(1001)).plan].map(plan => {
      Panel { name, length, width, .. } = plan.items[1].parts[2].panel
      "{plan.items[1].name}: {name}, {length} × {width}"
    })

    expect stretchers == ["Door base: Stretcher, 28 1/2 × 3", "Door base: Stretcher, 28 1/2 × 4"]
  })
}

test "a renamed template is missing, unless only its case or the spaces at its ends changed" {
  play(() => {
    (owner, ann) = (signed_in("owner"), invited("ann"))
    door_base = quote_kitchen_twice(owner, ann).door_base
    for name in ["Base with doors", "Door  base"] {
      edit_template(owner, door_base, design => { design.name = name })
      expect refusal(ann, 1001)
        == "No job was started. Line 2 needs a template named “Door base”, and there's none now."
    }

    for name in ["DOOR BASE", " door base "] {
      edit_template(owner, door_base, design => { design.name = name })
      expect started(ann, 1001).offer?.total == 298
    }
  })
}

test "the refusal is for the first line with no match, and a name may pass to something else" {
  play(() => {
    owner = signed_in("owner")
    door_base = quote_kitchen_twice(owner, owner).door_base
    edit_template(owner, door_base, design => { design.name = "Old base" })
    edit_plywood(owner, "3/4 walnut", plywood => { plywood.name = "Old walnut" })
    expect refusal(owner, 1001).contains("Line 1 needs a plywood named “3/4 walnut”")
    maple = plywood_named(owner, "3/4 maple")
    edit_plywood(owner, "3/4 maple", plywood => { plywood.name = " 3/4 WALNUT " })
    expect refusal(owner, 1001).contains("Line 2 needs a template named “Door base”")

    sink_base = template_named(owner, "Sink base")
    edit_template(owner, sink_base, design => { design.name = "Door base" })
    expect entries(started(owner, 1001)) is [:loose(filler), :cabinet(cabinet), _]
      and filler.plywood_id == maple
      and cabinet.template_id == sink_base
  })
}

test "a plywood that's removed and added again is matched, even if the panel no longer fits" {
  play(() => {
    owner = signed_in("owner")
    owner.send(Server.starter_catalog.load())
    oak = owner.send(Server.plywood.add(four_by_eight("Oak", 120)))
    id = add_job(owner, "Lund", "Desk")
    top = LoosePanel { ..loose("Top", 40, 60, oak), grain_matters: false }
    owner.send(Server.cabinets.add_loose(id, top))
    number = issue_now(owner, id)
    remove_line(owner, id, 0)
    owner.send(removing(owner, "Oak"))
    expect refusal(owner, number)
      == "No job was started. Line 1 needs a plywood named “Oak”, and there's none now."

    square = Plywood { ..four_by_eight("Oak", 130), length: inch * 48 }
    plywood_id = owner.send(Server.plywood.add(square))
    job = started(owner, number)
    expect entries(job) == [:loose(LoosePanel { ..top, plywood_id })] and job.offer is none
    expect job.lines[0].problem == "“Top” is 40 × 60 in, and a sheet of Oak gives only 48 × 48."

    edit_plywood(owner, "Oak", plywood => { plywood.length = inch * 96 })
    expect shown(owner, job.summary.id).offer?.total == 130
  })
}

test "a long title is shortened to make room for (copy)" {
  play(() => {
    owner = signed_in("owner")
    id = quote_kitchen_twice(owner, owner).id
    edit_details(owner, id, it => { (it.customer, it.title) = ("Я".repeat(80), "Я".repeat(80)) })
    expect started(owner, issue_now(owner, id)).details.title == "{"Я".repeat(73)} (copy)"
  })
}

test "two people start jobs from one quote at the same moment, and each gets their own" {
  play(() => {
    (owner, ann, bo) = (signed_in("owner"), invited("ann"), invited("bo"))
    _ = quote_kitchen_twice(owner, owner)
    starting = Server.from_quote.start_job(1001)
    expect race(ann, starting, bo, starting) == (true, true)
    expect owner.send(Server.jobs.list()).map(it => it.estimator).sorted() == ["Owner", "ann", "bo"]
  })
}

test "a plywood that's removed as a job is started is either gone or in use, and not both" {
  play(() => {
    (owner, ann) = (signed_in("owner"), invited("ann"))
    Kitchen { id, walnut, .. } = quote_kitchen_twice(owner, ann)
    oak = owner.send(Server.plywood.add(four_by_eight("Oak", 120)))
    edit_loose(ann, id, 2, panel => { panel.plywood_id = oak })
    starting = Server.from_quote.start_job(issue_now(ann, id))
    edit_loose(ann, id, 2, panel => { panel.plywood_id = walnut })
    (is_removed, is_started) = race(owner, removing(owner, "Oak"), ann, starting)
    expect is_removed != is_started
    expect ann.send(Server.jobs.list()).size == (if is_started { 2 } else { 1 })
  })
}

// ## Through the page

test "one press opens a new job, from a quote in any state and for anyone" with test_tabs {
  play(() => {
    (owner, ann) = (signed_in("owner"), invited("ann"))
    id = add_kitchen(ann, stock_shop(owner))
    number = issue_now(ann, id)
    match each(Status.all) {
      :open => {}
      :accepted => ann.send(answering(ann, number, :accepted))
      :declined => ann.send(answering(ann, number, :declined))
      :replaced => {
        set_quantity(ann, id, 1)
        _ = issue_now(ann, id)
      }
    }

    for (client, name) in [(ann, "ann"), (owner, "Owner"), (invited("bo"), "bo")] {
      tab = client.open_tab("/quotes/{number}")
      tab.click("Start a job from this")
      expect tab.texts(css("main header hgroup > *")) == ["Kitchen (copy)", "For Ruiz, by {name}"]
      expect tab.texts(css(".cabinets strong, .total")) == ["3 × Box", "$270.00"]
      expect tab.count(css(".history")) == 0 and tab.is_visible("Issue quote")
    }
  })
}

test "a job starts from an older release's quote, by a button that isn't printed" with test_tabs {
  play(() => {
    owner = signed_in("owner")
    issue_unsearched(owner, add_laundry(owner))
    tab = owner.open_tab("/quotes/1001")
    tab.resize(375, 800)
    expect not tab.overflows_horizontally(css("html"))
    tab.set_printing(true)
    expect tab.is_visible("Laundry for Ruiz") and not tab.is_visible("Start a job from this")
    tab.set_printing(false)
    tab.click("Start a job from this")
    expect tab.texts(css(".cabinets :is(strong, small), .total"))
      == ["3 × Wall cabinet", "15 W × 36 H × 12 D", "$298.00"]
  })
}

test "a quote's page says why no job was started" with test_tabs {
  play(() => {
    owner = signed_in("owner")
    box = stock_shop(owner)
    tab = owner.open_tab("/quotes/{issue_now(owner, add_kitchen(owner, box))}")
    edit_template(owner, box, design => { design.name = "Crate" })
    tab.click("Start a job from this")
    reason = "No job was started. Line 1 needs a template named “Box”, and there's none now."
    expect tab.is_visible(reason) and tab.is_visible("Kitchen for Ruiz")
    tab.set_printing(true)
    expect not tab.is_visible(reason)
  })
}

test "a job is started once, whatever the network does, and even by a double click" with test_tabs {
  play(() => {
    owner = signed_in("owner")
    tab = owner.open_tab("/quotes/{issue_now(owner, add_kitchen(owner, stock_shop(owner)))}")
    tab.set_network(each(:ok, :lost_request(1), :lost_reply(1), :repeat(5s)))
    tab.double_click("Start a job from this")
    wait(45s)
    expect tab.is_visible("Kitchen (copy)") and owner.send(Server.jobs.list()).size == 2
  })
}

test "a second press while the new job's screen is loading starts no other" with test_tabs {
  play(() => {
    owner = signed_in("owner")
    tab = owner.open_tab("/quotes/{issue_now(owner, add_kitchen(owner, stock_shop(owner)))}")
    tab.set_network(:late_request(3s), only: "/_calls/estimates/of_job")
    tab.click("Start a job from this")
    wait(1s)
    tab.click("Start a job from this")
    wait(10s)
    expect tab.is_visible("Kitchen (copy)") and owner.send(Server.jobs.list()).size == 2
  })
}
