// What the server saves, and the rules that it follows. Rows are held in memory, and each change is
// synced to a log on disk before the reply is sent.
import unicode
import server/backend { User }
import server/members
import server/private_rows { Private }
import server/saved_state
import server/store
import ../share/catalog { Dollars, Name, Plywood, Shop }
import ../share/job { JobDetails, Line }
import ../share/plan { Plan }
import ../share/template { Template }
import ./access
import ./audit
import ./roles
import ./roles { Role }

// A form shows the message that follows each `where`.
pub type UserName = Text
  where not it.is_blank() and it.char_count() <= 100, "Enter a name of up to 100 characters."

// `priced_at` is when its price was last set.
pub data SavedPlywood { plywood: Plywood, priced_at: Moment }

// A retired template stays in the jobs that have it, and can't be added to others.
pub data SavedTemplate { template: Template, is_retired: Bool = false }

// A job is saved as a private row, whose owner is its estimator.
pub data SavedJob { details: JobDetails, lines: List<Line> = [], changed_at: Moment }

pub data JobIndexes { estimator: store.Index<Text> }

pub JobIndexes is store.Indexes<Text, Private<SavedJob>> {
  fn add_keys(edit self, _id: Text, job: Private<SavedJob>) { @estimator.add(job.owner) }
}

// What lists show of an issued quote. `fingerprint` tells whether its job has changed since.
pub data Quote {
  job_id: Text,
  customer: Text,
  title: Text,
  issued_by: Text,
  issued_at: Moment,
  total: Dollars,
  sheet_count: Int,
  fingerprint: Text,
}

pub data QuoteIndexes { job: store.Index<Text> }

pub QuoteIndexes is store.Indexes<Int, Quote> {
  fn add_keys(edit self, _number: Int, quote: Quote) { @job.add(quote.job_id) }
}

// The rest of a quote. These are large and are kept forever, so they stay on the disk.
pub data QuoteBody { shop_name: Text, contact: Text, plan: Plan }

// So that a list can say how many cabinets a quote has without reading its body.
pub data BodyIndexes { cabinets: store.Index<Int> }

pub BodyIndexes is store.Indexes<Int, QuoteBody> {
  fn add_keys(edit self, number: Int, body: QuoteBody) {
    @cabinets.add_amount(number, body.plan.cabinet_count())
  }
}

pub type Answer = accepted | declined

pub type State {
  // By user id. Show these to others, and not email addresses.
  pub names: store.Table<Text, UserName> = store.Table(),

  // The id of whoever last sent each open invitation, by the invitee's. The oldest have no row.
  pub invited_by: store.Table<Text, Text> = store.Table(),

  pub shop: Shop = Shop {},
  pub plywoods: store.Table<Text, SavedPlywood> = store.Table(),    // by id
  pub templates: store.Table<Text, SavedTemplate> = store.Table(),  // by id
  pub jobs: store.Table<Text, Private<SavedJob>, store.InMemory, JobIndexes> = store.Table(),

  // These go by the quote's number.
  pub quotes: store.Table<Int, Quote, store.InMemory, QuoteIndexes> = store.Table(),
  pub quote_bodies: store.Table<Int, QuoteBody, store.OnDisk, BodyIndexes> = store.Table(),
  pub answers: store.Table<Int, Answer> = store.Table(),
  pub answer_revisions: store.Table<Int, Int> = store.Table(),
}

pub State is store.Tables

pub const database = saved_state.Database<State>.new()

// Users sign in with an email address that they've shown is theirs. Their session is in a cookie.
pub const store_options: saved_state.Options = saved_state.Options {
  members: members.Options {
    token_transport: :cookie,
    names: :confirmed_emails,
    top_role: Role.owner.rank(),  // So that an owner who leaves can be removed by another.
  },
}

pub State is saved_state.Stored {
  keeps_members = true
  keeps_jobs = true
  staff_role = Role.owner.rank()  // The lowest rank for an export that takes `Staff`.

  // This runs after every change, and if a rule is broken, nothing is saved. A rule that has a
  // `proved require` is also proved for every mutation, including any that's added later.
  fn rules(before: State, after: State, edit tx: saved_state.Tx) {
    State {
      names,
      invited_by,
      shop,
      plywoods,
      templates,
      jobs,
      quotes,
      quote_bodies,
      answers,
      answer_revisions,
    } = after

    is_owner = roles.is_owner(tx.role)

    only_own_name = names.all_changes(before.names, (member_id, _, _) => member_id == tx.user_id)
    tx.guard_rule("only an owner sets someone else's name", is_owner or only_own_name)

    own_invitations = invited_by.all_new_values(before.invited_by, id => id, id => id == tx.user_id)
    kept_senders = tx.keeps_rule("an invitation belongs to whoever sent it", own_invitations)
    proved require kept_senders

    // This looks at every open invitation, since a change to an account edits no table.
    have_senders = invited_by.all().to_list().all(((invitee_id, sender_id)) => {
      tx.members.get(invitee_id)?.invited != true
        or (tx.members.get(sender_id) is some(sender)
          and roles.is_owner(sender.role)
          and not sender.disabled)
    })

    tx.guard_rule("an open invitation's sender is an owner who isn't disabled", have_senders)

    is_same_catalog = shop == before.shop
      and plywoods.all_changes(before.plywoods, (_, _, _) => false)
      and templates.all_changes(before.templates, (_, _, _) => false)
    kept_catalog = tx.keeps_rule("only an owner changes the catalog", is_owner or is_same_catalog)
    proved require kept_catalog

    templates_stay = templates.all_changes(before.templates, (_, _, now) => now is not none)
    kept_templates = tx.keeps_rule("a template is never deleted", templates_stay)
    proved require kept_templates

    has_own_names = plywoods.all_new_values(
      before.plywoods,
      saved => saved.plywood.name,
      name => is_named_once(name, plywoods.all().map(row => row.value().plywood.name)),
    )
      and templates.all_new_values(
        before.templates,
        saved => saved.template.name,
        name => is_named_once(name, templates.all().map(row => row.value().template.name)),
      )

    tx.guard_rule("no two plywoods or templates have the same name", has_own_names)

    only_own_jobs = jobs.all_old_rows(before.jobs, job => job.owner == tx.user_id)
      and jobs.all_new_values(before.jobs, job => job.owner, id => id == tx.user_id)
    kept_jobs =
      tx.keeps_rule("only its estimator or an owner changes a job", is_owner or only_own_jobs)
    proved require kept_jobs

    quotes_stay = quotes.all_old_rows(before.quotes, _ => false)
      and quote_bodies.all_old_rows(before.quote_bodies, _ => false)
    kept_quotes = tx.keeps_rule("an issued quote never changes", quotes_stay)
    proved require kept_quotes

    charges_for_sheets = quotes.all_changes(before.quotes, (number, _, quote) => {
      quote_bodies.get(number) is some(body)
        and quote?.sheet_count == body.plan.sheets.size
        and quote?.total == body.plan.sheets.sum(sheet => sheet.plywood.price)
        and quote?.total == body.plan.total
    })

    kept_totals = tx.keeps_rule("a quote charges for exactly the sheets drawn", charges_for_sheets)
    proved require kept_totals

    can_be_built =
      quote_bodies.all_new_values(before.quote_bodies, body => body.plan, audit.can_be_built)
    kept_layouts =
      tx.keeps_rule("a quote's sheets give each of its panels, by straight cuts", can_be_built)
    proved require kept_layouts

    is_up_to_date = quotes.all_changes(before.quotes, (number, _, now) => {
      quote = now else return true
      body = quote_bodies.get(number) else return false
      Shop { name, contact, saw } = before.shop
      (body.shop_name, body.contact, body.plan.saw) == (name, contact, saw)
        and (quote.issued_by, quote.issued_at) == (before.names.get(tx.user_id) else "", tx.now)
    })

    kept_bodies = tx.keeps_rule("a quote has the day's letterhead, saw and issuer", is_up_to_date)
    proved require kept_bodies

    // Nothing that runs here may look inside a job, so these three are proved and have no guard.
    // With the audit, the first ties each sheet to the job's lines and to the day's prices.
    if not tx.skips_proof {
      proved require every number: Int {
        if before.quotes.row(number) is none and quotes.row(number) is some(quote) {
          quote_bodies.row(number) is some(body) and before.is_source_of(quote, body)
        }
      }

      proved require if before.has_templates_of_jobs() { after.has_templates_of_jobs() }
      proved require if before.has_plywood_of_jobs() { after.has_plywood_of_jobs() }
    }

    only_own_quotes = quotes.all_new_values(
      before.quotes,
      quote => quote.job_id,
      id => before.is_estimator_of(id, tx.user_id),
    )
      and answers.all_changes(before.answers, (number, _, _) => {
        before.quotes.get(number) is some(quote)
          and before.is_estimator_of(quote.job_id, tx.user_id)
      })

    kept_quoting =
      tx.keeps_rule("only its estimator or an owner quotes a job", is_owner or only_own_quotes)
    proved require kept_quoting

    answers_latest = answers.all_changes(before.answers, (number, _, _) => after.is_latest(number))
    kept_answers = tx.keeps_rule("only a job's latest quote is answered", answers_latest)
    proved require kept_answers

    has_new_revisions = answers.all_changes(before.answers, (number, _, _) => {
      after.answer_revision(number) > before.answer_revision(number)
    })
      and answer_revisions.all_changes(before.answer_revisions, (number, _, _) => {
        after.answer_revision(number) > before.answer_revision(number)
      })

    kept_revisions = tx.keeps_rule("each answer has a higher revision", has_new_revisions)
    proved require kept_revisions

    may_replace = quotes.all_changes(before.quotes, (_, _, now) => {
      quote = now else return true
      (number, latest) = before.latest_quote(quote.job_id) else return true
      before.answers.get(number) != some(:accepted) and latest.fingerprint != quote.fingerprint
    })

    kept_standing = tx.keeps_rule("no quote replaces an accepted one, or repeats one", may_replace)
    proved require kept_standing

    // The rule above looks only at the quotes that were there before.
    one_each = quotes.all_new_values(
      before.quotes,
      quote => quote.job_id,
      id => quotes.count_by(it => it.job, id) <= before.quotes.count_by(it => it.job, id) + 1,
    )

    kept_single = tx.keeps_rule("a change gives a job only one new quote", one_each)
    proved require kept_single

    // A stray body could never be removed, and would stop the quote that's due its number.
    have_quotes =
      quote_bodies.all_changes(before.quote_bodies, (number, _, _) => quotes.has(number))
    kept_pairs = tx.keeps_rule("a body is saved only with its quote", have_quotes)
    proved require kept_pairs

    in_order = quotes.all_changes(
      before.quotes,
      (number, _, _) => 1_001 + before.quotes.size() <= number < 1_001 + quotes.size(),
    )
    kept_order = tx.keeps_rule("quotes are numbered in order from 1001", in_order)
    proved require kept_order
  }

  // These are true of all the rows, and a new release tests them as it starts.
  fn invariants(before: State, after: State, edit checks: saved_state.Checks) {
    State { plywoods, templates, jobs, quotes, .. } = after

    has_plywood = templates.all_new_values(
      before.templates,
      saved => saved.template.panels,
      rules => rules.all(rule => plywoods.has(rule.plywood_id)),
    )
      and plywoods.all_changes(before.plywoods, (id, _, now) => {
        now is not none or after.template_using(id) is none
      })

    kept_plywood = checks.keeps_rule("a template's plywood exists", has_plywood)
    proved require kept_plywood

    has_job = quotes.all_new_values(before.quotes, quote => quote.job_id, id => jobs.has(id))
      and jobs.all_changes(before.jobs, (id, _, now) => {
        now is not none or quotes.count_by(it => it.job, id) == 0
      })

    kept_jobs = checks.keeps_rule("a quote's job exists", has_job)
    proved require kept_jobs

    // The walk is for a start, where `before` is empty. The proof and `rules` cover each change.
    accepted_stand = before.answers.size() > 0 or after.has_only_latest_accepted()
    checks.guard_rule("an accepted quote is never replaced", accepted_stand)
    proved require if before.accepted_quotes_stand() and checks.have_passed() {
      after.accepted_quotes_stand()
    }
  }
}

// So no job ever has two accepted quotes, and no customer's accepted price gives way to another.
spec fn State.accepted_quotes_stand(self) -> Bool {
  every number: Int {
    if @answers.row(number) == some(:accepted) {
      @quotes.row(number) is not none and not @is_replaced(number)
    }
  }
}

// A job is private, so this and the next two say it of whoever can read one, as every owner can.
spec fn State.is_source_of(self, quote: Quote, body: QuoteBody) -> Bool {
  @jobs.row(quote.job_id) is some(stored) and every user: User {
    if access.read_job(user, stored) is some(job) {
      (quote.customer, quote.title) == (job.details.customer, job.details.title)
        and audit.is_for_job(body.plan, job, self)
    }
  }
}

spec fn State.has_templates_of_jobs(self) -> Bool {
  every id: Text {
    every user: User {
      if @jobs.row(id) is some(stored) and access.read_job(user, stored) is some(job) {
        every line in job.lines {
          if line.entry is :cabinet(cabinet) { @templates.row(cabinet.template_id) is not none }
        }
      }
    }
  }
}

// So no plywood is removed while a job has a loose panel of it.
spec fn State.has_plywood_of_jobs(self) -> Bool {
  every id: Text {
    every user: User {
      if @jobs.row(id) is some(stored) and access.read_job(user, stored) is some(job) {
        every line in job.lines {
          if line.entry is :loose(panel) { @plywoods.row(panel.plywood_id) is not none }
        }
      }
    }
  }
}

pub proof fn new_state_is_valid() {
  claim State {}.accepted_quotes_stand() and State {}.has_templates_of_jobs()
  claim State {}.has_plywood_of_jobs()
}

fn State.has_only_latest_accepted(self) -> Bool {
  claim result == @accepted_quotes_stand()

  for row in @answers.all() {
    if row.value() is :accepted and not @is_latest(row.key()) { return false }
  }

  true
}

fn State.is_estimator_of(self, job_id: Str, user_id: Str) -> Bool {
  @jobs.get(job_id) is some(job) and job.owner == user_id
}

// Returns the name of the first template that has a panel of this plywood.
pub fn State.template_using(self, plywood_id: Str) -> Text? {
  for row in @templates.all() {
    template = row.value().template
    if template.panels.any(rule => rule.plywood_id == plywood_id) { return template.name }
  }

  none
}

fn is_named_once(name: Str, names: [Name]) -> Bool {
  names.count(other => unicode.name_key(other) == unicode.name_key(name)) == 1
}

pub fn State.next_quote_number(self) -> Int { 1_001 + @quotes.size() }

// This rises with each answer, so it tells a quote that was reopened and accepted again from one
// that has stayed accepted.
pub fn State.answer_revision(self, number: Int) -> Int { @answer_revisions.get(number) else 0 }

// Returns the job's newest quote, with its number.
pub fn State.latest_quote(self, job_id: Str) -> (Int, Quote)? {
  claim match result {
    some((number, quote)) =>
      @quotes.row(number) == quote and quote.job_id == job_id and not @is_replaced(number)
    none => every number: Int { @quotes.row(number)?.job_id != job_id }
  }

  // Lists ask this for each of their rows, so it reads only the one quote.
  for row in @quotes.all_with_key(it => it.job, job_id).reversed() {
    return (row.key(), row.value())
  }

  none
}

pub fn State.is_latest(self, number: Int) -> Bool {
  claim result == (@quotes.row(number) is not none and not @is_replaced(number))

  @quotes.get(number) is some(quote) and @latest_quote(quote.job_id)?.0 == number
}

// Whether its job has a quote with a higher number.
pub spec fn State.is_replaced(self, number: Int) -> Bool {
  @quotes.row(number) is some(quote) and any later: Int {
    later > number and @quotes.row(later)?.job_id == quote.job_id
  }
}
