// What a job costs today, and what it would seem to cost by area alone.
import ../../share/plan { Charge, Plan }
import ../../src/estimates { ShownJob }
import ./wording { money, sheet_count }

pub view PriceCard(job: ShownJob) {
  <aside class="card stack price-card">
    <h2>"Price today"</h2>
    match job.estimate {
      :priced(plan) => <Price plan={plan}/>
      :unpriced(reason) => <p class={if job.lines.is_empty() { "muted" } else { "alert danger" }}>
        {reason}
      </p>
    }
  </aside>
}

view Price(plan: Plan) {
  live charges = plan.charges()

  <p class="total">{money(plan.total)}</p>
  <ul class="list charges">
    for charge in @charges key charge.plywood.name {
      <li>
        <div>
          {charge.plywood.name}
          <small>"{sheet_count(charge.sheet_count)} at {money(charge.plywood.price)}"</small>
        </div>
        <span class="number">{money(charge.amount)}</span>
      </li>
    }
  </ul>
  <AreaComparison charges={@charges}/>
}

view AreaComparison(charges: [Charge]) {
  by_area = charges.sum(charge => charge.by_area)
  shortfall = charges.sum(charge => charge.plywood.price * (charge.sheet_count - charge.by_area))

  <p class="by-area">
    "By area alone you'd have counted {sheet_count(by_area)}"
    if shortfall > 0 { ", and lost " <strong>{money(shortfall)}</strong> "." } else { " too." }
  </p>
}
