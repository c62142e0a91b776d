// What a job would take and cost today. Nothing here is saved.
import server/backend { User }
import ../share/catalog { Dollars }
import ../share/job { JobDetails, Line }
import ../share/plan { Plan }
import ./access { OpenJob }
import ./audit
import ./estimating { Catalog, can_be_priced, item_for, plan_for }
import ./fingerprint { Heading, fingerprint_of }
import ./jobs { ListedJob }
import ./quotes { ListedQuote }
import ./sheet_rules { is_largest_first, is_right_layout, is_thrifty }
import ./state { Quote, SavedJob, State }

// `name` is a cabinet's template's, or a loose panel's own. `problem` says why it can't be cut.
pub data ShownLine { line: Line, name: Text, problem: Text? }

pub type Estimate = priced(Plan) | unpriced(reason: Text)

// What an estimator agrees to by issuing a quote. The fingerprint stands for the whole plan, and
// for its heading.
pub data Offer { job_id: Text, total: Dollars, fingerprint: Text }

pub data ShownJob {
  summary: ListedJob,
  details: JobDetails,
  lines: List<ShownLine>,
  estimate: Estimate,
  offer: Offer?,
  quotes: List<ListedQuote>,  // newest first
  is_as_quoted: Bool,         // whether a new quote would be the same as the latest
}

export query of_job(user: User, db: State, id: Text) -> ShownJob {
  claim succeeds == (db.jobs.row(id) is some(stored) and access.read_job(user, stored) is not none)

  // The estimate is that of this job, by the catalog that's saved now.
  claim if succeeds {
    db.jobs.row(id) is some(stored)
      and access.read_job(user, stored) is some(job)
      and is_estimate_of(result.estimate, job, db)
  }

  // It can be issued just when it has a price, and for that price.
  claim if succeeds {
    match result.estimate {
      :priced(plan) =>
        result.offer is some(offer) and offer.job_id == id and offer.total == plan.total
      :unpriced(_) => result.offer is none
    }
  }

  // What would be issued is the layout that's shown, under the names that are shown.
  claim if succeeds and result.estimate is :priced(plan) {
    result.offer?.fingerprint == fingerprint_of(heading_today(result.details, db), plan)
  }

  (open, catalog) = (access.job(db, user, id), catalog_in(db))
  today = estimate(open.job, catalog)
  offer = if today is :priced(plan) { offer_of(db, open, plan) } else { none }
  ShownJob {
    summary: jobs.listed(db, open),
    details: open.job.details,
    lines: open.job.lines.map(line => shown_line(line, catalog)),
    estimate: today,
    is_as_quoted: offer is some(offered) and is_as_quoted(db, offered),
    offer,
    quotes: quotes.of_job(db, id),
  }
}

// What a job comes to today, when that's no longer what its latest quote says.
pub type Drift = priced(total: Dollars) | unpriced

// This is apart from `quotes.one`, which everyone may read, and which never has to lay a job out.
export query since_quote(user: User, db: State, number: Int) -> Drift? {
  claim succeeds == (db.quotes.row(number) is not none)

  // Someone who may not open the job is told nothing, and nor is anyone who reads a replaced quote.
  // Anyone else is told how the job's estimate today compares with the quote.
  claim if succeeds and db.quotes.row(number) is some(issued) {
    if db.jobs.row(issued.job_id) is some(stored)
        and access.read_job(user, stored) is some(job)
        and not db.is_replaced(number) {
      is_drift_of(result, issued, job, db)
    } else {
      result is none
    }
  }

  quote = quotes.find(db, number)
  if not db.is_latest(number) or not access.may_open_job_of(db, user, quote) { return none }
  open = access.job(db, user, quote.job_id)
  :priced(plan) = estimate(open.job, catalog_in(db)) else return :unpriced
  prove is_estimate_of(:priced(plan), open.job, db)
  if is_as_quoted(db, offer_of(db, open, plan)) { return none }
  :priced(plan.total)
}

spec fn is_drift_of(drift: Drift?, quote: Quote, job: SavedJob, db: State) -> Bool {
  if drift is some(:unpriced) { return is_estimate_of(:unpriced(""), job, db) }
  any plan: Plan {
    is_same = fingerprint_of(heading_today(job.details, db), plan) == quote.fingerprint
    is_estimate_of(:priced(plan), job, db)
      and drift == (if is_same { none } else { some(Drift.priced(plan.total)) })
  }
}

spec fn heading_today(details: JobDetails, db: State) -> Heading {
  Heading {
    shop_name: db.shop.name,
    contact: db.shop.contact,
    customer: details.customer,
    title: details.title,
  }
}

spec fn is_estimate_of(shown: Estimate, job: SavedJob, db: State) -> Bool {
  match shown {
    :priced(plan) => audit.is_for_job(plan, job, db)
      and is_right_layout(plan)
      and is_thrifty(plan.sheets)
      and (every sheet in plan.sheets { is_largest_first(sheet) })
      and plan.total == plan.sheets.sum(sheet => sheet.plywood.price)
    :unpriced(_) =>
      job.lines.is_empty() or not can_be_priced(job.lines.map(line => line.entry), catalog_in(db))
  }
}

pub fn catalog_in(db: State) -> Catalog {
  claim result.saw == db.shop.saw
  claim every id: Text { result.plywoods.get(id) == db.plywoods.row(id)?.plywood }
  claim every id: Text { result.templates.get(id) == db.templates.row(id)?.template }

  var catalog = Catalog { saw: db.shop.saw, plywoods: Map(), templates: Map() }
  for row in db.plywoods.all() { catalog.plywoods[row.key()] = row.value().plywood }
  for row in db.templates.all() { catalog.templates[row.key()] = row.value().template }
  catalog
}

pub fn estimate(job: SavedJob, catalog: Catalog) -> Estimate {
  if job.lines.is_empty() {
    return :unpriced("Add a cabinet to see its sheets and its price.")
  }

  entries = job.lines.map(line => line.entry)
  :priced(plan_for(entries, catalog) catch problem { return :unpriced(problem.reason) })
}

pub fn offer_of(db: State, open: OpenJob, plan: Plan) -> Offer {
  JobDetails { customer, title, .. } = open.job.details
  heading = Heading { shop_name: db.shop.name, contact: db.shop.contact, customer, title }
  Offer { job_id: open.id, total: plan.total, fingerprint: fingerprint_of(heading, plan) }
}

// Whether the job's latest quote already says just what this offer would. If it has a quote that
// doesn't, the job has changed since.
pub fn is_as_quoted(db: State, offer: Offer) -> Bool {
  db.latest_quote(offer.job_id) is some((_, latest)) and latest.fingerprint == offer.fingerprint
}

fn shown_line(line: Line, catalog: Catalog) -> ShownLine {
  name = match line.entry {
    :cabinet(cabinet) => catalog.template(cabinet.template_id).name
    :loose(loose) => loose.name
  }

  var shown = ShownLine { line, name, problem: none }
  _ = item_for(0, line.entry, catalog) catch problem { shown.problem = problem.reason }
  shown
}
