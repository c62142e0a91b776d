// An issued quote, as the customer gets it on paper, followed by the sheets that it charges for.
import calls
import icons { Icon }
import locale
import router
import ../../share/plan { Item }
import ../../src/estimates { Drift }
import ../../src/from_quote
import ../../src/quotes { ShownQuote, Standing }
import ../../src/quoting
import ./cabinet_sketch { ItemNumber }
import ./layout { Shell }
import ./plan_tabs { PlanTabs }
import ./price_card { Charges }
import ./status_badge { StatusBadge }
import ./wording { by, money, outside_size, sheet_count }

view QuoteScreen(number: Int) at "/quotes/{number}" in Shell {
  live quote = await Server.quotes.one(number)
  live drift = await Server.estimates.since_quote(number)

  <title>"Quote {number} for {@quote.summary.customer}"</title>
  <QuoteToolbar quote={@quote}/>
  if @drift is some(drift) { <DriftNotice drift={drift}/> }
  if @quote.summary.status is :replaced {
    <p class="alert warning">
      <span>
        "This quote has been replaced by "
        <a href="/quotes/{@quote.latest_number}">"quote {@quote.latest_number}"</a> "."
      </span>
    </p>
  }
  <Paper quote={@quote}/>
  <PlanTabs plan={@quote.plan}/>
}

view QuoteToolbar(quote: ShownQuote) {
  (number, status) = (quote.summary.number, quote.summary.status)

  <header class="screen-only">
    <div class="row"><h1>"Quote {number}"</h1><StatusBadge status={status}/></div>
    <div class="row end">
      if quote.job_id is some(id) {
        <a class="button ghost" href="/jobs/{id}">"Open the job"</a>
        <AnswerButtons standing={quote.standing}/>
      }
      <button
        on.click={
          job_id = await Server.from_quote.start_job(number)
          router.push("/jobs/{job_id}")
        }
      >
        "Start a job from this"
      </button>
      <button class="primary" on.click={Window.print()}><Icon name={icons.printer}/>"Print"</button>
    </div>
  </header>
}

view DriftNotice(drift: Drift) {
  today = match drift {
    :priced(total) => "costs {money(total)}"
    :unpriced => "has no price"
  }

  <p class="alert warning drift screen-only" role="status">
    "Something has changed since this quote was issued. The job {today} today."
  </p>
}

view AnswerButtons(standing: Standing) {
  live decision = calls.deciding_on(standing)

  match standing.status {
    :open => {
      <button on.click={await Server.quoting.set_answer(@decision.seen, :accepted)}>
        "Mark accepted"
      </button>
      <button on.click={await Server.quoting.set_answer(@decision.seen, :declined)}>
        "Mark declined"
      </button>
    }
    :accepted | :declined => <button
      on.click={await Server.quoting.set_answer(@decision.seen, none)}
    >
      "Reopen"
    </button>
    :replaced => {}
  }
}

view Paper(quote: ShownQuote) {
  summary = quote.summary

  <article class="card stack paper">
    <div class="letterhead">
      <div><h2>{quote.shop_name}</h2><p class="lines muted">{quote.contact}</p></div>
      <div>
        <h2>"Quote {summary.number}"</h2>
        <p class="muted">"Issued {locale.moment_date(summary.issued_at)} by {summary.issued_by}"</p>
      </div>
    </div>
    <p class="addressee"><strong>{summary.title}</strong>" for {summary.customer}"</p>
    <div class="halves">
      <div>
        <h3>{items_heading(quote.plan.items)}</h3>
        <ul class="list items">
          for i, item in quote.plan.items key i { <ItemRow position={i} item={item}/> }
        </ul>
      </div>
      <div>
        <h3>"Plywood"</h3>
        <Charges charges={quote.plan.charges()}/>
        <p class="sum">
          <span>"Total for {sheet_count(summary.sheet_count)}"</span>
          <strong>{money(summary.total)}</strong>
        </p>
      </div>
    </div>
  </article>
}

fn items_heading(items: [Item]) -> Str {
  if items.all(item => item.kind() is :cabinet(_)) { return "Cabinets" }
  if items.all(item => item.kind() is :loose(_)) {
    "Loose panels"
  } else {
    "Cabinets and loose panels"
  }
}

view ItemRow(position: Size, item: Item) {
  <li>
    <ItemNumber position={position}/>
    <div class="grow">
      "{item.quantity} × {item.name}"
      if not item.label.is_blank() { <span class="muted">" {item.label}"</span> }
      match item.kind() {
        :cabinet(size) => <small>{outside_size(size)}</small>
        :loose(panel) => <small>"{by(panel.length, panel.width)}, {panel.plywood.name}"</small>
      }
    </div>
  </li>
}
