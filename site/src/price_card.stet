// What a job costs today, and the button that issues it as a quote.
import calls
import router
import widgets/dialog
import ../../share/plan { Charge, Plan }
import ../../src/estimates { Offer, ShownJob, ShownLine }
import ../../src/quotes { ListedQuote }
import ../../src/quoting
import ./wording { money, sheet_count }

pub view PriceCard(job: ShownJob) {
  <aside class="card stack price-card">
    <h2>"Price today"</h2>
    match job.estimate {
      :priced(plan) => <Price plan={plan}/>
      :unpriced(reason) => <NoPrice lines={job.lines} reason={reason}/>
    }
    if job.offer is some(offer) {
      <IssueButton offer={offer} latest={job.quotes.first()} is_as_quoted={job.is_as_quoted}/>
    }
  </aside>
}

view NoPrice(lines: [ShownLine], reason: Str) {
  if lines.is_empty() {
    <p class="muted">{reason}</p>
  } else if lines.find_where(line => line.problem is not none) is some(position) {
    <p class="alert danger">
      "There's no price, since {lines[position].line.entry.noun()} {position + 1} can't be cut."
    </p>
  } else {
    <p class="alert danger">{reason}</p>
  }
}

view Price(plan: Plan) {
  live charges = plan.charges()

  <p class="total">{money(plan.total)}</p>
  <Charges charges={@charges}/>
  <AreaComparison charges={@charges}/>
}

pub view Charges(charges: [Charge]) {
  <ul class="list charges">
    for charge in charges key charge.plywood.name {
      <li>
        <div>
          {charge.plywood.name}
          <small>"{sheet_count(charge.sheet_count)} at {money(charge.plywood.price)}"</small>
        </div>
        <span class="number">{money(charge.amount)}</span>
      </li>
    }
  </ul>
}

view AreaComparison(charges: [Charge]) {
  by_area = charges.sum(charge => charge.by_area)
  shortfall = charges.sum(charge => charge.plywood.price * (charge.sheet_count - charge.by_area))

  <p class="by-area">
    "By area alone you'd have counted {sheet_count(by_area)}"
    if shortfall > 0 { ", and lost " <strong>{money(shortfall)}</strong> "." } else { " too." }
  </p>
}

view IssueButton(offer: Offer, latest: ListedQuote?, is_as_quoted: Bool) {
  live decision = calls.deciding_on(offer)

  action issue() {
    skip if running

    // If the estimate changes while they're being asked, this is still the one that they're told
    // of.
    seen = copy @decision.seen
    question = "Issue a quote for {money(seen.value.total)}?"
    if await dialog.confirm(
      question,
      "Its layout and price can't be changed afterward.",
      accept: "Issue",
    ) {
      number = await Server.quoting.issue(seen)
      router.push("/quotes/{number}")
    }
  }

  match latest {
    none => <button class="primary" on.click={issue()}>"Issue quote"</button>
    some(quote) if is_as_quoted => <p class="standing">
      "Nothing has changed since quote {quote.number}."
    </p>
    some(quote) if quote.status is :accepted => {
      <p class="standing">
        "The customer has accepted quote {quote.number}, at {money(quote.total)}. To issue another, reopen it."
      </p>
    }
    some(quote) => {
      <p class="standing">
        "The job or the catalog has changed since quote {quote.number}, which stays at {money(quote.total)}."
      </p>
      <button class="primary" on.click={issue()}>"Issue a new quote"</button>
    }
  }
}
