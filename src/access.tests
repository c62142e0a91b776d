import server/access_test { Customer }
import server/scenarios { TestClient, anonymous }
import server/two_worlds
import ../share/inches { inch }
import ../share/job { JobDetails }
import ../share/template { SizeRange, Template }
import ./cabinets
import ./from_quote
import ./jobs
import ./main { play }
import ./people
import ./templates
import ./helpers/accounts { invited, invited_with_id, signed_in }
import ./helpers/estimator {
  add_filler, add_kitchen, answering, edit_loose, editing_details, issue_now, remove_line,
  set_quantity, shown,
}
import ./helpers/owner { stock_shop, template_named }
import ./helpers/samples { boxes, share, sized }

// This finds each export by itself, and fails if one lets an estimator see or change what's
// another's, or use what's only for owners. What the whole shop shares is listed here.
test "each route keeps users apart" with scenarios {
  set_time_limit(5m)
  access_test.run(play_with_catalog, set_up_users, [
    :shared("/_calls/account/join"),
    :shared("/_calls/reset/*"),
    :shared("/_calls/plywood/list"),
    :shared("/_calls/quotes/*"),
    :shared("/_calls/shop/details"),
    :shared("/_calls/templates/list /_calls/templates/one"),
    :shared_input("/_calls/cabinets/*", "template_id"),
    :shared_input("/_calls/cabinets/*", "plywood_id"),
    :shared_input("/_calls/from_quote/start_job", "number"),
    :shared_input("/_calls/estimates/since_quote", "number"),
  ])
}

// The test above lets a `:shared` route send anything. This one plays a scene twice, changing only
// a secret, and fails if any route then sends an outsider something different. Copy it for each
// thing that your app hides, such as a private title or a bid.
test "only an owner can tell what an estimator's email address is" with scenarios {
  set_time_limit(5m)
  two_worlds.run(play, worlds => {
    (owner, bo) = (signed_in("owner"), invited("bo"))
    _ = worlds.secretly_either(
      owner: owner,
      outsiders: [bo, anonymous()],
      () => owner.post_call(Server.people.invite("Ann", "ann@example.com", :estimator)),
      () => owner.post_call(Server.people.invite("Ann", "amy@example.com", :estimator)),
    )
  })
}

test "an estimator can't tell that another has a job" with scenarios {
  set_time_limit(5m)
  two_worlds.run(play, worlds => {
    (ann, bo, box) = (invited("ann"), invited("bo"), stock_shop(signed_in("owner")))
    own_id = add_kitchen(bo, box)
    details = JobDetails { customer: "Okafor", title: "Study" }
    _ = worlds.secretly(owner: ann, outsiders: [bo, anonymous()], () => {
      ann.post_call(Server.jobs.add(details))
    })

    set_quantity(bo, own_id, 2)  // The test can't make up a call whose ids have to agree.
    add_and_edit_filler(bo, own_id)
  })
}

// A quote is the one thing that's copied from a private job to where everyone can read it.
test "a job's quote tells another estimator nothing of its notes" with scenarios {
  set_time_limit(5m)
  two_worlds.run(play, worlds => {
    (ann, bo, box) = (invited("ann"), invited("bo"), stock_shop(signed_in("owner")))
    (id, own_id) = (add_kitchen(ann, box), add_kitchen(bo, box, "Okafor"))
    slow = editing_details(ann, id, job => { job.notes = "Slow to pay" })
    quick = editing_details(ann, id, job => { job.notes = "Pays on the spot" })
    _ = worlds.secretly_either(
      owner: ann,
      outsiders: [bo, anonymous()],
      () => ann.post_call(slow),
      () => ann.post_call(quick),
    )

    try_what_needs_matching_ids(bo, own_id, issue_now(ann, id))
  })
}

// In one world the job is still as it was quoted. In the other it has grown, or has lost its price.
test "a job's quote tells another estimator nothing of how the job has changed" with scenarios {
  set_time_limit(5m)
  height = each(84, 100)
  two_worlds.run(play, worlds => {
    (ann, bo, box) = (invited("ann"), invited("bo"), stock_shop(signed_in("owner")))
    (id, own_id) = (add_kitchen(ann, box), add_kitchen(bo, box, "Okafor"))
    number = issue_now(ann, id)
    added = boxes(4, sized(18, height, 24), box)
    _ = worlds.secretly(owner: ann, outsiders: [bo, anonymous()], () => {
      ann.post_call(Server.cabinets.add(id, added))
    })

    try_what_needs_matching_ids(bo, own_id, number)
  })
}

// The test can't make up these calls. `number` is that of someone else's quote.
fn try_what_needs_matching_ids(client: TestClient, own_id: Str, number: Int) {
  expect client.send(answering(client, number, :declined)) fails e and e.kind is :forbidden
  _ = shown(client, client.send(Server.from_quote.start_job(number)))
  set_quantity(client, own_id, 2)
  add_and_edit_filler(client, own_id)
  client.send(answering(client, issue_now(client, own_id), :declined))
  remove_line(client, own_id, 0)
}

// What an estimator may use follows `except`, so that a route that's added later is refused too.
const only_for_owners = """
  /_calls/people/* /_calls/plywood/* /_calls/shop/* /_calls/starter_catalog/* /_calls/templates/*
  /_calls/jobs/hand_over
  except /_calls/plywood/list /_calls/shop/details /_calls/templates/list /_calls/templates/one
  """

fn add_and_edit_filler(client: TestClient, job_id: Str) {
  add_filler(client, job_id)
  edit_loose(client, job_id, 1, filler => { filler.quantity = 2 })
}

fn play_with_catalog(scene: fn()) {
  play(() => {
    _ = stock_shop(signed_in("owner"))
    scene()
  })
}

// This is called for each of two users, on one server. If the test can't make an export work, it
// prints a line to add here, and a release waits for that.
fn set_up_users(name: Str) -> Customer {
  ((user, user_id), signed_out, owner) =
    (invited_with_id(name), invited("old-{name}"), signed_in("owner"))
  expect signed_out.post("/_calls/sign_out", "").status() == 204
  (leaver, leaver_id) = invited_with_id("left-{name}", :owner)
  box = template_named(owner, "Box")
  template = owner.send(Server.templates.one(box)).template
  var variant = Template { ..template, name: "Box {access_test.names.find(name) else 0}" }
  variant.panels[0].width = share(2, :depth, 0, inch)
  variant.panels[0].only_for = SizeRange { over: inch, up_to: inch * 40 }
  _ = owner.send(Server.templates.add(variant))

  _ = add_kitchen(leaver, box, "left-{name}")
  set_quantity(user, add_kitchen(user, box, name), 2)
  add_and_edit_filler(user, add_kitchen(user, box, name))
  user.send(answering(user, issue_now(user, add_kitchen(user, box, name)), :declined))
  owner.send(Server.jobs.hand_over(add_kitchen(owner, box, name), user_id))
  Customer {
    people: [user],
    staff: [copy owner],  // They may see every user's data.
    staff_only: [only_for_owners],
    refused: [(signed_out, "/_calls/account/me")],
    leavers: [(leaver, owner.new_call(Server.people.set_disabled(leaver_id, true)))],
  }
}
