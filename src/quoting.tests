import calls { ExportCall, Edit }
import tasks
import server/scenarios { TestClient, anonymous, kill, start }
import ../share/catalog { Saw, Shop }
import ../share/inches { inch }
import ../share/job { Cabinet, JobDetails }
import ./account
import ./cabinets
import ./jobs
import ./main { play }
import ./plywood
import ./quotes { Status }
import ./shop
import ./helpers/accounts { invited, signed_in }
import ./helpers/estimator {
  add_kitchen, answering, cabinet_in, edit_details, issue_now, issuing, remove_line, set_quantity,
  shown,
}
import ./helpers/owner { edit_template, plywood_named, removing, set_price, stock_shop }
import ./helpers/racing { race }
import ./helpers/samples { four_by_eight, less }

with scenarios

fn statuses(client: TestClient) -> List<Status> {
  client.send(Server.quotes.list()).map(quote => quote.status)
}

fn widen_blade(owner: TestClient) {
  shop = owner.send(Server.shop.details())
  wider = Shop { name: "New name", saw: Saw { kerf: inch / 4 } }
  _ = owner.send(Server.shop.update(Edit.of(shop, wider)))
}

test "a quote keeps its layout and price through every change, and a restart" {
  play(() => {
    (owner, ann) = (signed_in("owner"), invited("ann"))
    box = stock_shop(owner)
    id = add_kitchen(ann, box)
    :priced(estimated) = shown(ann, id).estimate else never
    expect issue_now(ann, id) == 1001
    issued = ann.send(Server.quotes.one(1001))
    expect issued.plan == estimated and issued.summary.total == 270

    set_price(owner, "Birch", 100)
    edit_template(owner, box, design => {
      design.panels[2].plywood_id = design.panels[0].plywood_id
    })

    owner.send(removing(owner, "Backer"))
    widen_blade(owner)
    set_quantity(ann, id, 7)
    _ = ann.send(Server.account.rename(Edit.of("ann", "Ann Lee")))
    kill()
    start([])
    expect ann.send(Server.quotes.one(1001)) == issued
    expect shown(ann, id).estimate is :priced(today) and today.total > 270
  })
}

test "nothing is issued from a screen that's behind, even if the total is the same" {
  play(() => {
    (owner, ann) = (signed_in("owner"), invited("ann"))
    box = stock_shop(owner)
    id = add_kitchen(ann, box)
    stale = issuing(ann, id)
    match each(1..=4) {
      1 => set_price(owner, "Backer", 31)
      2 => set_quantity(owner, id, 2)
      3 => edit_template(owner, box, design => { design.panels[1].width = less(:depth, inch * 2) })
      else => widen_blade(owner)
    }

    expect ann.send(stale) fails e and e.message.contains("Check the new estimate")
    expect statuses(ann).is_empty()
  })
}

// The proofs say that the fingerprint on the screen is the quote's, and this that it tells two
// apart.
test "any one thing that a quote would show makes the screen out of date, and a note doesn't" {
  play(() => {
    owner = signed_in("owner")
    id = add_kitchen(owner, stock_shop(owner))
    job = shown(owner, id)
    line = job.lines[0].line
    var fingerprints: List<Text?> = [job.offer?.fingerprint]
    for shop in [
      Shop { name: "Berg" },
      Shop { contact: "Mill Road" },
      Shop { saw: Saw { kerf: inch / 16 } },
      Shop { saw: Saw { trim: inch / 32 } },
    ] {
      _ = owner.send(Server.shop.update(Edit.of(Shop {}, shop)))
      fingerprints.push(shown(owner, id).offer?.fingerprint)
      _ = owner.send(Server.shop.update(Edit.of(shop, Shop {})))
    }

    for details in [
      JobDetails { ..job.details, customer: "Okafor" },
      JobDetails { ..job.details, title: "Galley" },
    ] {
      edit_details(owner, id, it => { it = details })
      fingerprints.push(shown(owner, id).offer?.fingerprint)
    }

    edit_details(owner, id, it => { it = JobDetails { ..job.details, notes: "Slow to pay" } })
    expect shown(owner, id).offer == job.offer

    labeled = Cabinet { ..cabinet_in(line), label: "Island" }
    _ = owner.send(Server.cabinets.update(id, line.id, Edit.of(cabinet_in(line), labeled)))
    fingerprints.push(shown(owner, id).offer?.fingerprint)
    expect fingerprints.all(it => it is not none) and Set.of(fingerprints).size == 8
  })
}

test "a caller can't name their own price, or quote a job that's empty or can't be cut" {
  play(() => {
    owner = signed_in("owner")
    box = stock_shop(owner)
    id = add_kitchen(owner, box)
    offer = shown(owner, id).offer else never
    expect owner.send(Server.quoting.issue(Seen.of(Offer { ..offer, total: 1 }))) fails e
      and e.code == "changed_elsewhere"

    edit_template(owner, box, design => { design.panels[1].width = less(:depth, inch * 24) })
    expect owner.send(Server.quoting.issue(Seen.of(offer))) fails e
      and e.message == "“Shelf” needs a depth of more than 24 in."

    remove_line(owner, id, 0)
    expect owner.send(Server.quoting.issue(Seen.of(offer))) fails e
      and e.message.starts_with("Add a cabinet")
  })
}

test "when people issue at once, each job gets one quote and each quote its own number" {
  play(() => {
    simulate(only: [], () => {
      (owner, ann, bo) = (signed_in("owner"), invited("ann"), invited("bo"))
      box = stock_shop(owner)
      (anns, bos) = (add_kitchen(ann, box, "Ruiz"), add_kitchen(bo, box, "Okafor"))
      racers = [(copy owner, copy anns), (ann, anns), (copy owner, copy bos), (bo, bos)]
      sent = racers.map(((client, id)) => issuing(client, id))
      replies = tasks.map_index(4, i => racers[i].0.post_call(sent[i]))
      expect replies.count(reply => reply.contains("already has this layout and price")) == 2

      issued = owner.send(Server.quotes.list())
      expect issued.map(quote => quote.number) == [1001, 1002]
      expect issued.map(quote => quote.customer).sorted() == ["Okafor", "Ruiz"]
    })
  })
}

test "a quote that's accepted as another is issued either stands or is replaced, and not both" {
  play(() => {
    (owner, ann) = (signed_in("owner"), invited("ann"))
    id = add_kitchen(ann, stock_shop(owner))
    accepting = answering(ann, issue_now(ann, id), :accepted)
    set_quantity(ann, id, 1)
    match race(owner, accepting, ann, issuing(ann, id)) {
      (true, false) => expect statuses(ann) == [:accepted]
      (false, true) => expect statuses(ann) == [:replaced, :open]
      else => panic("just one of them should go through")
    }
  })
}

test "a quote that's issued as the price changes has the price that was shown, or isn't issued" {
  play(() => {
    (owner, ann) = (signed_in("owner"), invited("ann"))
    id = add_kitchen(ann, stock_shop(owner))
    change = Edit.of(four_by_eight("Birch", 80), four_by_eight("Birch", 100))
    raising = Server.plywood.update(plywood_named(owner, "Birch"), change)
    (is_raised, is_issued) = race(owner, raising, ann, issuing(ann, id))
    totals = ann.send(Server.quotes.list()).map(quote => quote.total)
    expect is_raised
    if is_issued { expect totals == [270] } else { expect totals.is_empty() }
  })
}

test "a job that's deleted as it's quoted is either gone or quoted, and not both" {
  play(() => {
    (owner, ann) = (signed_in("owner"), invited("ann"))
    id = add_kitchen(ann, stock_shop(owner))
    deleting = Server.jobs.delete(Seen.of(shown(owner, id).summary))
    match race(owner, deleting, ann, issuing(ann, id)) {
      (true, false) => expect statuses(ann).is_empty() and ann.send(Server.jobs.list()).is_empty()
      (false, true) => expect statuses(ann) == [:open] and ann.send(Server.jobs.list()).size == 1
      else => panic("just one of them should go through")
    }
  })
}

test "a quote is saved once and whole, even if the server crashes or its disk fails" {
  set_time_limit(3m)
  play(() => {
    owner = signed_in("owner")
    call = issuing(owner, add_kitchen(owner, stock_shop(owner)))
    same_call = owner.with_header("idempotency-key", "first-quote")
    _ = simulate(() => same_call.post_call(call))
    expect same_call.send(call) == 1001 and statuses(owner) == [:open]
    expect owner.send(Server.quotes.one(1001)).plan.sheets.size == 4
  })
}

test "a new quote replaces the last, unless the customer has accepted that" {
  play(() => {
    owner = signed_in("owner")
    id = add_kitchen(owner, stock_shop(owner))
    declining = answering(owner, issue_now(owner, id), :declined)
    owner.send(answering(owner, 1001, :accepted))
    set_quantity(owner, id, 1)
    expect issue_now(owner, id) fails e and e.message.contains("has accepted quote 1001")
    expect owner.send(declining) fails e and e.code == "changed_elsewhere"

    owner.send(answering(owner, 1001, each(none, some(:declined))))
    stale = answering(owner, 1001, :accepted)
    expect issue_now(owner, id) == 1002 and statuses(owner) == [:replaced, :open]
    expect owner.send(each(stale, answering(owner, 1001, :accepted))) fails e
      and e.message == "A newer quote has replaced this one."
  })
}

type Answers = List<Answer?> where it.size <= 6

test "an answer is refused if any other has been recorded since its screen was drawn" (
  answers: Answers,
  late_answer: Answer?,
) {
  play(() => {
    (owner, ann) = (signed_in("owner"), invited("ann"))
    number = issue_now(ann, add_kitchen(ann, stock_shop(owner)))
    var held_up = List<ExportCall<()>>(), recorded: Answer? = none
    for answer in answers {
      if answer == recorded { continue }  // The page has no button for that.
      recorded = answer
      held_up.push(answering(ann, number, late_answer))
      owner.send(answering(owner, number, answer))
      for call in held_up {
        expect ann.send(call) fails e and e.code == "changed_elsewhere"
      }
    }
  })
}

test "another estimator reads a quote but can't issue or answer one, and a visitor can't read it" {
  play(() => {
    (ann, bo) = (invited("ann"), invited("bo"))
    id = add_kitchen(ann, stock_shop(signed_in("owner")))
    expect bo.send(issuing(ann, id)) fails e and e.kind is :not_found
    number = issue_now(ann, id)
    expect bo.send(Server.quotes.one(number)).job_id is none
    expect bo.send(answering(bo, number, :declined)) fails e and e.kind is :forbidden
    expect anonymous().send(Server.quotes.one(number)) fails e and e.kind is :signed_out
  })
}

test "a job that has been quoted can't be deleted" {
  play(() => {
    owner = signed_in("owner")
    id = add_kitchen(owner, stock_shop(owner))
    _ = issue_now(owner, id)
    expect owner.send(Server.jobs.delete(Seen.of(shown(owner, id).summary))) fails e
      and e.message == "This job has been quoted, so it stays on record."
  })
}
