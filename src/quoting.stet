// Issuing a quote, which saves a job's estimate for good, and recording the customer's answer.
import calls { Seen }
import server/backend { Tx, User }
import ./access
import ./account
import ./audit
import ./estimates { Offer }
import ./fingerprint { Heading, fingerprint_of }
import ./quotes { Standing }
import ./state { Quote, QuoteBody, State }

pub type Answer = state.Answer

// The page sends only what it showed. The layout and the price are worked out again here, and the
// call is refused unless they're the same. Returns the quote's number.
export mutation issue(user: User, edit db: State, edit tx: Tx, seen: Seen<Offer>) -> Int {
  // The quote that's saved has the price and the fingerprint that were on the screen.
  claim if succeeds {
    db.quotes.row(result) is some(quote)
      and db.quote_bodies.row(result) is some(body)
      and (quote.job_id, quote.total) == (seen.value.job_id, seen.value.total)
      and quote.fingerprint == seen.value.fingerprint
      and quote.fingerprint == fingerprint_of(heading_as_saved(quote, body), body.plan)
  }

  open = access.job(db, user, seen.value.job_id)
  plan = match estimates.estimate(open.job, estimates.catalog_in(db)) {
    :priced(priced) => priced
    :unpriced(reason) => fail calls.invalid(reason)
  }

  prove audit.is_for_job(plan, open.job, db)  // `State.rules` asks for this.
  offer = estimates.offer_of(db, open, plan)
  seen.check_unchanged(
    offer,
    message: "The job, a template or a price has just changed. Check the new estimate, and issue it again.",
  )
  check_may_replace(db, offer)

  number = db.next_quote_number()
  quote = Quote {
    job_id: open.id,
    customer: open.job.details.customer,
    title: open.job.details.title,
    issued_by: account.name_of(db, user.id),
    issued_at: tx.now,
    total: plan.total,
    sheet_count: plan.sheets.size,
    fingerprint: offer.fingerprint,
  }

  db.quotes.insert(number, quote)
  db.quote_bodies.insert(number, QuoteBody {
    shop_name: db.shop.name,
    contact: db.shop.contact,
    plan,
  })

  number
}

spec fn heading_as_saved(quote: Quote, body: QuoteBody) -> Heading {
  Heading {
    shop_name: body.shop_name,
    contact: body.contact,
    customer: quote.customer,
    title: quote.title,
  }
}

fn check_may_replace(db: State, offer: Offer) {
  (number, _) = db.latest_quote(offer.job_id) else return
  if db.answers.get(number) == some(:accepted) {
    fail calls.invalid(
      "The customer has accepted quote {number}. Reopen that before issuing another."
    )
  }

  if estimates.is_as_quoted(db, offer) {
    fail calls.invalid("Quote {number} already has this layout and price.")
  }
}

// With no answer, the quote is open again.
export mutation set_answer(user: User, edit db: State, seen: Seen<Standing>, answer: Answer?) {
  claim if succeeds { db.answers.row(seen.value.number) == answer }
  claim db.answers.differs_only_at(old db.answers, seen.value.number)

  // No answer undoes one that its sender hadn't seen.
  claim if succeeds {
    seen.value.revision == (old db).answer_revision(seen.value.number)
  }

  number = seen.value.number
  quote = quotes.find(db, number)
  access.check_may_answer(db, user, quote)
  standing = quotes.standing(db, number, quote)
  if standing.status is :replaced { fail calls.invalid("A newer quote has replaced this one.") }
  seen.check_unchanged(standing)
  if answer is some(given) { db.answers.put(number, given) } else { db.answers.remove(number) }
  db.answer_revisions.put(number, standing.revision + 1)
}
