// What a job would take and cost today. Nothing here is saved.
import codec
import json { Json }
import sha256
import server/backend { User }
import ../share/catalog { Dollars }
import ../share/job { JobDetails, Line }
import ../share/plan { Plan }
import ./access { OpenJob }
import ./estimating { Catalog, item_for, plan_for }
import ./jobs { ListedJob }
import ./quotes { ListedQuote }
import ./state { SavedJob, State }

// `problem` says why one of its panels can't be cut.
pub data ShownLine { line: Line, template_name: Text, problem: Text? }

pub type Estimate = priced(Plan) | unpriced(reason: Text)

// What an estimator agrees to by issuing a quote. The fingerprint stands for the whole plan, and
// for the names on it.
pub data Offer { job_id: Text, total: Dollars, fingerprint: Text }

pub data ShownJob {
  summary: ListedJob,
  details: JobDetails,
  lines: List<ShownLine>,
  estimate: Estimate,
  offer: Offer?,
  quotes: List<ListedQuote>,  // newest first
  is_as_quoted: Bool,         // whether a new quote would be the same as the latest
}

export query of_job(user: User, db: State, id: Text) -> ShownJob {
  (open, catalog) = (access.job(db, user, id), catalog_in(db))
  today = estimate(open.job, catalog)
  offer = if today is :priced(plan) { offer_of(db, open, plan) } else { none }
  ShownJob {
    summary: jobs.listed(db, open),
    details: open.job.details,
    lines: open.job.lines.map(line => shown_line(line, catalog)),
    estimate: today,
    is_as_quoted: db.latest_quote(id) is some((_, latest))
      and latest.fingerprint == offer?.fingerprint,
    offer,
    quotes: quotes.of_job(db, id),
  }
}

pub fn catalog_in(db: State) -> Catalog {
  claim result.saw == db.shop.saw
  claim every id: Text { result.plywoods.get(id) == db.plywoods.row(id)?.plywood }
  claim every id: Text { result.templates.get(id) == db.templates.row(id)?.template }

  var catalog = Catalog { saw: db.shop.saw, plywoods: Map(), templates: Map() }
  for row in db.plywoods.all() { catalog.plywoods[row.key()] = row.value().plywood }
  for row in db.templates.all() { catalog.templates[row.key()] = row.value().template }
  catalog
}

pub fn estimate(job: SavedJob, catalog: Catalog) -> Estimate {
  if job.lines.is_empty() {
    return :unpriced("Add a cabinet to see its sheets and its price.")
  }

  cabinets = job.lines.map(line => line.cabinet)
  :priced(plan_for(cabinets, catalog) catch problem { return :unpriced(problem.reason) })
}

data Contents { names: List<Text>, plan: Plan }

Contents is Json

pub fn offer_of(db: State, open: OpenJob, plan: Plan) -> Offer {
  details = open.job.details
  contents = Contents {
    names: [db.shop.name, db.shop.contact, details.customer, details.title],
    plan,
  }

  fingerprint = codec.hex(sha256.sha256(json.encode(contents)))
  Offer { job_id: open.id, total: plan.total, fingerprint }
}

fn shown_line(line: Line, catalog: Catalog) -> ShownLine {
  template = catalog.template(line.cabinet.template_id)
  var shown = ShownLine { line, template_name: template.name, problem: none }
  _ = item_for(0, line.cabinet, catalog) catch problem { shown.problem = problem.reason }
  shown
}
