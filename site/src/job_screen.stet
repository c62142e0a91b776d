// One job: its cabinets and loose panels, and the sheets and price that they come to today.
import calls
import icons { Icon }
import locale
import router
import widgets/dialog
import widgets/menus
import ../../src/account
import ../../src/estimates { ShownJob }
import ../../src/jobs
import ../../src/plywood
import ../../src/quotes { ListedQuote }
import ../../src/templates
import ./job_forms { EditJobDialog, HandOverDialog }
import ./layout { Shell }
import ./line_list { LineList }
import ./plan_tabs { PlanTabs }
import ./price_card { PriceCard }
import ./status_badge { StatusBadge }
import ./wording { money }

view JobScreen(id: Text) at "/jobs/{id}" in Shell {
  live me = await Server.account.me()
  live job = await Server.estimates.of_job(id)
  live all_templates = await Server.templates.list()
  live plywoods = await Server.plywood.list()

  <title>"{@job.details.customer}: {@job.details.title}"</title>
  <JobHeader job={@job} is_owner={@me.is_owner}/>
  if not @job.details.notes.is_blank() { <p class="lines muted">{@job.details.notes}</p> }
  if not @job.quotes.is_empty() { <QuoteHistory issued={@job.quotes}/> }
  <div class="workbench">
    <LineList job_id={id} lines={@job.lines} all_templates={@all_templates} plywoods={@plywoods}/>
    <PriceCard job={@job}/>
  </div>
  if @job.estimate is :priced(plan) { <PlanTabs plan={plan}/> }
}

view JobHeader(job: ShownJob, is_owner: Bool) {
  live id = job.summary.id
  live decision = calls.deciding_on(job.summary)
  var is_editing = false
  var is_handing_over = false

  action duplicate() {
    skip if running

    copy_id = await Server.jobs.duplicate(@id)
    router.push("/jobs/{copy_id}")
  }

  action delete() {
    skip if running

    if await dialog.confirm("Delete this job?", accept: "Delete", is_destructive: true) {
      await Server.jobs.delete(@decision.seen)
      router.push("/")
    }
  }

  <header>
    <hgroup>
      <h1>{job.details.title}</h1>
      <p>"For {job.details.customer}, by {job.summary.estimator}"</p>
    </hgroup>
    <div class="row">
      <button on.click={@is_editing = true}>"Edit details"</button>
      <menus.Menu aria-label="More for this job" class="ghost icon">
        view label() { <Icon name={icons.ellipsis}/> }
        <menus.MenuItem on.click={duplicate()}>"Make a copy"</menus.MenuItem>
        if is_owner {
          <menus.MenuItem on.click={@is_handing_over = true}>"Hand over…"</menus.MenuItem>
        }
        if job.quotes.is_empty() {
          <menus.MenuItem on.click={delete()}>"Delete job"</menus.MenuItem>
        }
      </menus.Menu>
    </div>
  </header>
  if @is_editing {
    <EditJobDialog id={@id} details={job.details} on.close={@is_editing = false}/>
  }
  if @is_handing_over {
    <HandOverDialog id={@id} on.close={@is_handing_over = false}/>
  }
}

view QuoteHistory(issued: [ListedQuote]) {
  <ul class="row history" aria-label="This job's quotes">
    for quote in issued {
      <li class="card row">
        <a href="/quotes/{quote.number}">"Quote {quote.number}"</a>
        <strong>{money(quote.total)}</strong>
        <small class="muted">{locale.moment_date(quote.issued_at)}</small>
        <StatusBadge status={quote.status}/>
      </li>
    }
  </ul>
}
