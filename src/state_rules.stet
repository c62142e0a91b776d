// The rules that every change has to follow, as `State.rules` lists them. If a change breaks a
// *guarded* rule, nothing is saved. A *proved* rule is shown to hold for every mutation, including
// any that's added later. The rules about all the rows are in `State.invariants`.
part of state

// ## Guarded and proved

fn keep_who_may_do_what(before: State, after: State, edit tx: saved_state.Tx) {
  State { invited_by, shop, plywoods, templates, jobs, quotes, answers, .. } = after
  is_owner = roles.is_owner(tx.role)

  own_invitations = invited_by.all_new_values(before.invited_by, id => id, id => id == tx.user_id)
  kept_senders = tx.keeps_rule("an invitation belongs to whoever sent it", own_invitations)
  proved require kept_senders

  is_same_catalog = shop == before.shop
    and plywoods.all_changes(before.plywoods, (_, _, _) => false)
    and templates.all_changes(before.templates, (_, _, _) => false)
  kept_catalog = tx.keeps_rule("only an owner changes the catalog", is_owner or is_same_catalog)
  proved require kept_catalog

  only_own_jobs = jobs.all_old_rows(before.jobs, job => job.owner == tx.user_id)
    and jobs.all_new_values(before.jobs, job => job.owner, id => id == tx.user_id)
  kept_jobs =
    tx.keeps_rule("only its estimator or an owner changes a job", is_owner or only_own_jobs)
  proved require kept_jobs

  only_own_quotes = quotes.all_new_values(
    before.quotes,
    quote => quote.job_id,
    id => before.is_estimator_of(id, tx.user_id),
  )
    and answers.all_changes(before.answers, (number, _, _) => {
      before.quotes.get(number) is some(quote) and before.is_estimator_of(quote.job_id, tx.user_id)
    })

  kept_quoting =
    tx.keeps_rule("only its estimator or an owner quotes a job", is_owner or only_own_quotes)
  proved require kept_quoting
}

fn keep_what_lasts(before: State, after: State, edit tx: saved_state.Tx) {
  State { templates, quotes, quote_bodies, .. } = after

  templates_stay = templates.all_changes(before.templates, (_, _, now) => now is not none)
  kept_templates = tx.keeps_rule("a template is never deleted", templates_stay)
  proved require kept_templates

  quotes_stay = quotes.all_old_rows(before.quotes, _ => false)
    and quote_bodies.all_old_rows(before.quote_bodies, _ => false)
  kept_quotes = tx.keeps_rule("an issued quote never changes", quotes_stay)
  proved require kept_quotes
}

fn keep_new_quotes_right(before: State, after: State, edit tx: saved_state.Tx) {
  State { quotes, quote_bodies, .. } = after

  charges_for_sheets = quotes.all_changes(before.quotes, (number, _, quote) => {
    quote_bodies.get(number) is some(body)
      and quote?.sheet_count == body.plan.sheets.size
      and quote?.total == body.plan.sheets.sum(sheet => sheet.plywood.price)
      and quote?.total == body.plan.total
  })

  kept_totals = tx.keeps_rule("a quote charges for exactly the sheets drawn", charges_for_sheets)
  proved require kept_totals

  can_be_built =
    quote_bodies.all_new_values(before.quote_bodies, body => body.plan, audit.can_be_built)
  kept_layouts =
    tx.keeps_rule("a quote's sheets give each of its panels, by straight cuts", can_be_built)
  proved require kept_layouts

  is_up_to_date = quotes.all_changes(before.quotes, (number, _, now) => {
    quote = now else return true
    body = quote_bodies.get(number) else return false
    Shop { name, contact, saw } = before.shop
    (body.shop_name, body.contact, body.plan.saw) == (name, contact, saw)
      and (quote.issued_by, quote.issued_at) == (before.names.get(tx.user_id) else "", tx.now)
  })

  kept_bodies = tx.keeps_rule("a quote has the day's letterhead, saw and issuer", is_up_to_date)
  proved require kept_bodies
}

fn keep_answers_current(before: State, after: State, edit tx: saved_state.Tx) {
  State { answers, answer_revisions, .. } = after

  answers_latest = answers.all_changes(before.answers, (number, _, _) => after.is_latest(number))
  kept_answers = tx.keeps_rule("only a job's latest quote is answered", answers_latest)
  proved require kept_answers

  has_new_revisions = answers.all_changes(before.answers, (number, _, _) => {
    after.answer_revision(number) > before.answer_revision(number)
  })
    and answer_revisions.all_changes(before.answer_revisions, (number, _, _) => {
      after.answer_revision(number) > before.answer_revision(number)
    })

  kept_revisions = tx.keeps_rule("each answer has a higher revision", has_new_revisions)
  proved require kept_revisions
}

fn keep_quotes_in_order(before: State, after: State, edit tx: saved_state.Tx) {
  State { quotes, quote_bodies, .. } = after

  may_replace = quotes.all_changes(before.quotes, (_, _, now) => {
    quote = now else return true
    (number, latest) = before.latest_quote(quote.job_id) else return true
    before.answers.get(number) != some(:accepted) and latest.fingerprint != quote.fingerprint
  })

  kept_standing = tx.keeps_rule("no quote replaces an accepted one, or repeats one", may_replace)
  proved require kept_standing

  // The rule above looks only at the quotes that were there before.
  one_each = quotes.all_new_values(
    before.quotes,
    quote => quote.job_id,
    id => quotes.count_by(it => it.job, id) <= before.quotes.count_by(it => it.job, id) + 1,
  )

  kept_single = tx.keeps_rule("a change gives a job only one new quote", one_each)
  proved require kept_single

  // A stray body could never be removed, and would stop the quote that's due its number.
  have_quotes = quote_bodies.all_changes(before.quote_bodies, (number, _, _) => quotes.has(number))
  kept_pairs = tx.keeps_rule("a body is saved only with its quote", have_quotes)
  proved require kept_pairs

  in_order = quotes.all_changes(
    before.quotes,
    (number, _, _) => 1_001 + before.quotes.size() <= number < 1_001 + quotes.size(),
  )
  kept_order = tx.keeps_rule("quotes are numbered in order from 1001", in_order)
  proved require kept_order
}

fn State.is_estimator_of(self, job_id: Str, user_id: Str) -> Bool {
  @jobs.get(job_id) is some(job) and job.owner == user_id
}

// ## Only guarded

fn guard_people(before: State, after: State, edit tx: saved_state.Tx) {
  State { names, invited_by, .. } = after
  is_owner = roles.is_owner(tx.role)

  only_own_name = names.all_changes(before.names, (member_id, _, _) => member_id == tx.user_id)
  tx.guard_rule("only an owner sets someone else's name", is_owner or only_own_name)

  // This looks at every open invitation, since a change to an account edits no table.
  have_senders = invited_by.all().to_list().all(((invitee_id, sender_id)) => {
    tx.members.get(invitee_id)?.invited != true
      or (tx.members.get(sender_id) is some(sender)
        and roles.is_owner(sender.role)
        and not sender.disabled)
  })

  tx.guard_rule("an open invitation's sender is an owner who isn't disabled", have_senders)
}

fn guard_catalog_names(before: State, after: State, edit tx: saved_state.Tx) {
  State { plywoods, templates, .. } = after

  has_own_names = plywoods.all_new_values(
    before.plywoods,
    saved => saved.plywood.name,
    name => is_named_once(name, plywoods.all().map(row => row.value().plywood.name)),
  )
    and templates.all_new_values(
      before.templates,
      saved => saved.template.name,
      name => is_named_once(name, templates.all().map(row => row.value().template.name)),
    )

  tx.guard_rule("no two plywoods or templates have the same name", has_own_names)
}

fn is_named_once(name: Str, names: [Name]) -> Bool {
  names.count(other => unicode.name_key(other) == unicode.name_key(name)) == 1
}

// ## Only proved

// With the audit, this ties each of a new quote's sheets to the job's lines and the day's prices.
spec fn new_quotes_are_of_jobs(before: State, after: State) -> Bool {
  every number: Int {
    if before.quotes.row(number) is none and after.quotes.row(number) is some(quote) {
      after.quote_bodies.row(number) is some(body) and before.is_source_of(quote, body)
    }
  }
}

// A job is private, so this and the next two say it of whoever can read one, as every owner can.
spec fn State.is_source_of(self, quote: Quote, body: QuoteBody) -> Bool {
  @jobs.row(quote.job_id) is some(stored) and every user: User {
    if access.read_job(user, stored) is some(job) {
      (quote.customer, quote.title) == (job.details.customer, job.details.title)
        and audit.is_for_job(body.plan, job, self)
    }
  }
}

spec fn State.has_templates_of_jobs(self) -> Bool {
  every id: Text {
    every user: User {
      if @jobs.row(id) is some(stored) and access.read_job(user, stored) is some(job) {
        every line in job.lines {
          if line.entry is :cabinet(cabinet) { @templates.row(cabinet.template_id) is not none }
        }
      }
    }
  }
}

// So no plywood is removed while a job has a loose panel of it.
spec fn State.has_plywood_of_jobs(self) -> Bool {
  every id: Text {
    every user: User {
      if @jobs.row(id) is some(stored) and access.read_job(user, stored) is some(job) {
        every line in job.lines {
          if line.entry is :loose(panel) { @plywoods.row(panel.plywood_id) is not none }
        }
      }
    }
  }
}
