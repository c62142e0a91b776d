import server/scenarios
import ./main { play }
import ./helpers/accounts { signed_in }
import ./helpers/estimator { add_laundry, shown }

// So two quotes share a fingerprint only if they're the same, or if SHA-256 collides.
test "a whole quote can be read back from what its fingerprint hashes" (
  heading: Heading,
  plan: Plan,
) {
  whole = Hashed {
    names: [heading.shop_name, heading.contact, heading.customer, heading.title],
    plan,
  }

  hashed = json.encode(whole)
  expect fingerprint_of(heading, plan) == codec.hex(sha256.sha256(hashed))
  expect json.decode<Hashed>(hashed) == whole
}

// A build from before there were loose panels gave this fingerprint. If it moves, every job that's
// been quoted says that it has changed.
test "a job that an earlier release quoted still has the same fingerprint" with scenarios {
  play(() => {
    owner = signed_in("owner")
    offer = shown(owner, add_laundry(owner)).offer else never
    expect offer.total == 298
    expect offer.fingerprint == "e430eaa54b03950cc5366e6b88a75de558df23245f405f0c0b8e294e0f1372d8"
  })
}
