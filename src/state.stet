// What the server saves, and the rules that it follows. Rows are held in memory, and each change is
// synced to a log on disk before the reply is sent.
part state_rules

import unicode
import server/backend { User }
import server/members
import server/private_rows { Private }
import server/saved_state
import server/store
import ../share/catalog { Dollars, Name, Plywood, Shop }
import ../share/job { JobDetails, Line }
import ../share/plan { Plan }
import ../share/template { Template }
import ./access
import ./audit
import ./roles
import ./roles { Role }

// A form shows the message that follows each `where`.
pub type UserName = Text
  where not it.is_blank() and it.char_count() <= 100, "Enter a name of up to 100 characters."

// `priced_at` is when its price was last set.
pub data SavedPlywood { plywood: Plywood, priced_at: Moment }

// A retired template stays in the jobs that have it, and can't be added to others.
pub data SavedTemplate { template: Template, is_retired: Bool = false }

// A job is saved as a private row, whose owner is its estimator.
pub data SavedJob { details: JobDetails, lines: List<Line> = [], changed_at: Moment }

pub data JobIndexes { estimator: store.Index<Text> }

pub JobIndexes is store.Indexes<Text, Private<SavedJob>> {
  fn add_keys(edit self, _id: Text, job: Private<SavedJob>) { @estimator.add(job.owner) }
}

// What lists show of an issued quote. `fingerprint` tells whether its job has changed since.
pub data Quote {
  job_id: Text,
  customer: Text,
  title: Text,
  issued_by: Text,
  issued_at: Moment,
  total: Dollars,
  sheet_count: Int,
  fingerprint: Text,
}

pub data QuoteIndexes { job: store.Index<Text> }

pub QuoteIndexes is store.Indexes<Int, Quote> {
  fn add_keys(edit self, _number: Int, quote: Quote) { @job.add(quote.job_id) }
}

// The rest of a quote. These are large and are kept forever, so they stay on the disk.
pub data QuoteBody { shop_name: Text, contact: Text, plan: Plan }

// So that a list can say how many cabinets a quote has without reading its body.
pub data BodyIndexes { cabinets: store.Index<Int> }

pub BodyIndexes is store.Indexes<Int, QuoteBody> {
  fn add_keys(edit self, number: Int, body: QuoteBody) {
    @cabinets.add_amount(number, body.plan.cabinet_count())
  }
}

pub type Answer = accepted | declined

pub type State {
  // By user id. Show these to others, and not email addresses.
  pub names: store.Table<Text, UserName> = store.Table(),

  // The id of whoever last sent each open invitation, by the invitee's. The oldest have no row.
  pub invited_by: store.Table<Text, Text> = store.Table(),

  pub shop: Shop = Shop {},
  pub plywoods: store.Table<Text, SavedPlywood> = store.Table(),    // by id
  pub templates: store.Table<Text, SavedTemplate> = store.Table(),  // by id
  pub jobs: store.Table<Text, Private<SavedJob>, store.InMemory, JobIndexes> = store.Table(),

  // These go by the quote's number.
  pub quotes: store.Table<Int, Quote, store.InMemory, QuoteIndexes> = store.Table(),
  pub quote_bodies: store.Table<Int, QuoteBody, store.OnDisk, BodyIndexes> = store.Table(),
  pub answers: store.Table<Int, Answer> = store.Table(),
  pub answer_revisions: store.Table<Int, Int> = store.Table(),
}

pub State is store.Tables

pub const database = saved_state.Database<State>.new()

// Users sign in with an email address that they've shown is theirs. Their session is in a cookie.
pub const store_options: saved_state.Options = saved_state.Options {
  members: members.Options {
    token_transport: :cookie,
    names: :confirmed_emails,
    top_role: Role.owner.rank(),  // So that an owner who leaves can be removed by another.
  },
}

pub State is saved_state.Stored {
  keeps_members = true
  keeps_jobs = true
  staff_role = Role.owner.rank()  // The lowest rank for an export that takes `Staff`.

  // This runs after every change. The rules themselves are in state_rules.stet.
  fn rules(before: State, after: State, edit tx: saved_state.Tx) {
    // A new table won't compile until it's listed here, so that its rules aren't forgotten.
    State {
      names: _,
      invited_by: _,
      shop: _,
      plywoods: _,
      templates: _,
      jobs: _,
      quotes: _,
      quote_bodies: _,
      answers: _,
      answer_revisions: _,
    } = after

    // Guarded and proved.
    keep_who_may_do_what(before, after, edit tx)
    keep_what_lasts(before, after, edit tx)
    keep_new_quotes_right(before, after, edit tx)
    keep_answers_current(before, after, edit tx)
    keep_quotes_in_order(before, after, edit tx)

    // Only guarded.
    guard_people(before, after, edit tx)
    guard_catalog_names(before, after, edit tx)

    // Only proved, since nothing that runs here may look inside a job. These stay in this function,
    // which needs a `proved require` of its own to pass those above on to each mutation.
    if not tx.skips_proof {
      proved require new_quotes_are_of_jobs(before, after)
      proved require if before.has_templates_of_jobs() { after.has_templates_of_jobs() }
      proved require if before.has_plywood_of_jobs() { after.has_plywood_of_jobs() }
    }
  }

  // These are true of all the rows. They're guarded and proved, and a new release also tests them
  // as it starts.
  fn invariants(before: State, after: State, edit checks: saved_state.Checks) {
    State { plywoods, templates, jobs, quotes, .. } = after

    has_plywood = templates.all_new_values(
      before.templates,
      saved => saved.template.panels,
      rules => rules.all(rule => plywoods.has(rule.plywood_id)),
    )
      and plywoods.all_changes(before.plywoods, (id, _, now) => {
        now is not none or after.template_using(id) is none
      })

    kept_plywood = checks.keeps_rule("a template's plywood exists", has_plywood)
    proved require kept_plywood

    has_job = quotes.all_new_values(before.quotes, quote => quote.job_id, id => jobs.has(id))
      and jobs.all_changes(before.jobs, (id, _, now) => {
        now is not none or quotes.count_by(it => it.job, id) == 0
      })

    kept_jobs = checks.keeps_rule("a quote's job exists", has_job)
    proved require kept_jobs

    // The walk is for a start, where `before` is empty. The proof and `rules` cover each change.
    accepted_stand = before.answers.size() > 0 or after.has_only_latest_accepted()
    checks.guard_rule("an accepted quote is never replaced", accepted_stand)
    proved require if before.accepted_quotes_stand() and checks.have_passed() {
      after.accepted_quotes_stand()
    }
  }
}

// So no job ever has two accepted quotes, and no customer's accepted price gives way to another.
spec fn State.accepted_quotes_stand(self) -> Bool {
  every number: Int {
    if @answers.row(number) == some(:accepted) {
      @quotes.row(number) is not none and not @is_replaced(number)
    }
  }
}

pub proof fn new_state_is_valid() {
  claim State {}.accepted_quotes_stand() and State {}.has_templates_of_jobs()
  claim State {}.has_plywood_of_jobs()
}

fn State.has_only_latest_accepted(self) -> Bool {
  claim result == @accepted_quotes_stand()

  for row in @answers.all() {
    if row.value() is :accepted and not @is_latest(row.key()) { return false }
  }

  true
}

// Returns the name of the first template that has a panel of this plywood.
pub fn State.template_using(self, plywood_id: Str) -> Text? {
  for row in @templates.all() {
    template = row.value().template
    if template.panels.any(rule => rule.plywood_id == plywood_id) { return template.name }
  }

  none
}

pub fn State.next_quote_number(self) -> Int { 1_001 + @quotes.size() }

// This rises with each answer, so it tells a quote that was reopened and accepted again from one
// that has stayed accepted.
pub fn State.answer_revision(self, number: Int) -> Int { @answer_revisions.get(number) else 0 }

// Returns the job's newest quote, with its number.
pub fn State.latest_quote(self, job_id: Str) -> (Int, Quote)? {
  claim match result {
    some((number, quote)) =>
      @quotes.row(number) == quote and quote.job_id == job_id and not @is_replaced(number)
    none => every number: Int { @quotes.row(number)?.job_id != job_id }
  }

  // Lists ask this for each of their rows, so it reads only the one quote.
  for row in @quotes.all_with_key(it => it.job, job_id).reversed() {
    return (row.key(), row.value())
  }

  none
}

pub fn State.is_latest(self, number: Int) -> Bool {
  claim result == (@quotes.row(number) is not none and not @is_replaced(number))

  @quotes.get(number) is some(quote) and @latest_quote(quote.job_id)?.0 == number
}

// Whether its job has a quote with a higher number.
pub spec fn State.is_replaced(self, number: Int) -> Bool {
  @quotes.row(number) is some(quote) and any later: Int {
    later > number and @quotes.row(later)?.job_id == quote.job_id
  }
}
