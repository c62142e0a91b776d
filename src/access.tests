import server/access_test { Customer }
import server/scenarios { anonymous }
import server/two_worlds
import ./account { joined, signed_in }
import ./main { play }
import ./people { invited }

// This finds each export by itself, and fails if one lets an estimator see or change what's
// another's, or use what's only for owners. What the whole shop shares is listed here.
test "each route keeps users apart" with scenarios {
  set_time_limit(5m)
  access_test.run(play, set_up_users, [
    :shared("/_calls/account/join"),
    :shared("/_calls/reset/*"),
    :shared("/_calls/plywood/list"),
    :shared("/_calls/shop/details"),
    :shared("/_calls/templates/list /_calls/templates/one"),
  ])
}

// The test above lets a `:shared` route send anything. This one plays a scene twice, changing only
// a secret, and fails if any route then sends an outsider something different. Copy it for each
// thing that your app hides, such as a private title or a bid.
test "only an owner can tell what an estimator's email address is" with scenarios {
  set_time_limit(5m)
  two_worlds.run(play, worlds => {
    (owner, (bo, _)) = (signed_in("owner"), invited("bo"))
    _ = worlds.secretly_either(
      owner: owner,
      outsiders: [bo, anonymous()],
      () => owner.post_call(Server.people.invite("Ann", "ann@example.com", :estimator)),
      () => owner.post_call(Server.people.invite("Ann", "amy@example.com", :estimator)),
    )
  })
}

// What an estimator may use follows `except`, so that a route that's added later is refused too.
const only_for_owners = """
  /_calls/people/* /_calls/plywood/* /_calls/shop/* /_calls/starter_catalog/* /_calls/templates/*
  except /_calls/plywood/list /_calls/shop/details /_calls/templates/list /_calls/templates/one
  """

// This is called for each of two users, on one server. If the test can't make an export work, it
// prints a line to add here, and a release waits for that.
fn set_up_users(name: Str) -> Customer {
  (user, signed_out, owner) = (joined(name), joined("old-{name}"), signed_in("owner"))
  expect signed_out.post("/_calls/sign_out", "").status() == 204
  (leaver, leaver_id) = invited("left-{name}", :owner)
  Customer {
    people: [user],
    staff: [copy owner],  // They may see every user's data.
    staff_only: [only_for_owners],
    refused: [(signed_out, "/_calls/account/me")],
    leavers: [(leaver, owner.new_call(Server.people.set_disabled(leaver_id, true)))],
  }
}
