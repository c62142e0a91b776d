// These tests break each rule in `State.rules` on purpose. The mutations never do, so nothing else
// would notice if a rule were weakened or removed.
import ../share/catalog { Price, Saw }
import ../share/inches { inch }
import ../share/job { Cabinet, LoosePanel }
import ../share/template { PanelRule, SizeRange }
import ./audit { kitchen_plan }
import ./estimating { plan_for }
import ./quotes
import ./helpers/samples {
  box_template, boxes, four_by_eight, less, loose, plan_of, sample_catalog, sized,
}

fn saved_plywood(name: Str, price: Price = 80) -> SavedPlywood {
  SavedPlywood { plywood: four_by_eight(name, price), priced_at: Moment.epoch() }
}

fn three_boxes() -> Cabinet { boxes(3, sized(30, 36, 24)) }

fn job_with(cabinets: [Cabinet], title: Str = "Kitchen") -> SavedJob {
  lines = cabinets.map(cabinet => Line { id: "line", entry: :cabinet(cabinet) })
  SavedJob { details: JobDetails { customer: "Ruiz", title }, lines, changed_at: Moment.epoch() }
}

fn job_of(estimator_id: Str, title: Str = "Kitchen") -> Private<SavedJob> {
  Private(estimator_id, job_with([three_boxes()], title))
}

fn add_quote(
  edit db: State,
  number: Int,
  job_id: Str,
  total: Dollars = 270,
  plan: Plan = kitchen_plan(),
) {
  quote = Quote {
    job_id,
    customer: "Ruiz",
    title: "Kitchen",
    issued_by: "Sam",
    issued_at: Moment.epoch(),
    total,
    sheet_count: plan.sheets.size,
    fingerprint: "of {number}",
  }

  db.quotes.put(number, quote)
  db.quote_bodies.put(number, QuoteBody { shop_name: "Cabinet shop", contact: "", plan })
}

fn set_answer(edit db: State, number: Int, answer: Answer?) {
  if answer is some(given) { db.answers.put(number, given) } else { db.answers.remove(number) }
  db.answer_revisions.put(number, db.answer_revision(number) + 1)
}

// Ann has a job that hasn't been quoted, and Cy has one that has. Everyone goes by Sam, so that any
// of them can add the same quote.
fn sample_state() -> State {
  var sample = State {}
  for id in ["ann", "cy", "olga"] { sample.names.put(id, "Sam") }
  sample.plywoods.put("birch", saved_plywood("Birch"))
  sample.plywoods.put("backer", saved_plywood("Backer", 30))
  sample.plywoods.put("spare", saved_plywood("Spare"))
  sample.templates.put("box", SavedTemplate { template: box_template() })
  sample.jobs.put("kitchen", job_of("ann"))
  sample.jobs.put("study", job_of("cy"))
  add_quote(edit sample, 1001, "study")
  sample
}

// Returns the name of the rule that stops this edit, or "" if none does. Olga is the owner.
fn broken_rule(user_id: Str, make_edit: fn(edit State)) -> Text {
  broken_from(sample_state(), user_id, make_edit)
}

fn broken_from(before: State, user_id: Str, make_edit: fn(edit State)) -> Text {
  role = if user_id == "olga" { Role.owner } else { Role.estimator }
  var after = copy before, tx = saved_state.fake_tx(user_id, Moment.epoch(), role.rank())
  make_edit(edit after)
  saved_state.run_rules(before, after, edit tx)
  tx.broken_rule?.text() else ""
}

test "only an owner sets someone else's name" {
  expect broken_rule(each("ann", "olga"), db => db.names.put("ann", "Ann")) == ""
  expect broken_rule("bo", db => db.names.put("ann", "Ann")).contains("someone else's name")
}

test "an invitation belongs to whoever sent it" {
  expect broken_rule("olga", db => db.invited_by.put("x", "olga")) == ""
  expect broken_rule("olga", db => db.invited_by.put("x", "ann"))
    == "an invitation belongs to whoever sent it"
}

test "an open invitation's sender is an owner who isn't disabled" {
  (role, is_disabled) = (each(Role.owner, Role.estimator), each(false, true))
  var db = State {}, tx = saved_state.fake_tx("olga", Moment.epoch(), Role.owner.rank())
  sender = members.add_account(edit tx, "sender", members.no_password(), database)
  invitee = members.add_account(edit tx, "invitee", members.no_password(), database)
  members.set_role(edit tx, sender.id, role.rank(), members.allowed_by_app(), database)
  if is_disabled {
    members.disable(edit tx, sender.id, members.allowed_by_app(), database)
  }

  db.invited_by.put(invitee.id, sender.id)
  saved_state.run_rules(db, db, edit tx)
  expect (tx.broken_rule is none) == (role is :owner and not is_disabled)
}

test "only an owner changes the catalog" {
  (user_id, expected) = each(("olga", ""), ("ann", "only an owner changes the catalog"))
  expect broken_rule(user_id, db => db.plywoods.put("oak", saved_plywood("Oak"))) == expected
  expect broken_rule(user_id, db => db.plywoods.remove("spare")) == expected
  expect broken_rule(user_id, db => { db.shop.saw.kerf = inch / 32 }) == expected
  retired = SavedTemplate { template: box_template(), is_retired: true }
  expect broken_rule(user_id, db => db.templates.put("box", retired)) == expected
}

test "a template's plywood exists" {
  rule = "a template's plywood exists"
  expect broken_rule("olga", db => db.plywoods.remove("backer")) == rule
  of_oak = SavedTemplate { template: Template { ..box_template("oak"), name: "Oak box" } }
  expect broken_rule("olga", db => db.templates.put(each("box", "new"), of_oak)) == rule
}

test "no two plywoods or templates have the same name" {
  rule = "no two plywoods or templates have the same name"
  (name, expected) = each(("Oak", ""), (" BIRCH", rule))
  expect broken_rule("olga", db => db.plywoods.put(each("spare", "new"), saved_plywood(name)))
    == expected
  expect broken_rule("olga", db => db.templates.put("new", SavedTemplate {
    template: box_template(),
  })) == rule
}

test "a template is never deleted" {
  expect broken_rule("olga", db => db.templates.remove("box")) == "a template is never deleted"
}

test "only its estimator or an owner changes a job" {
  rule = "only its estimator or an owner changes a job"
  (user_id, expected) = each(("olga", ""), ("ann", ""), ("bo", rule))
  expect broken_rule(user_id, db => db.jobs.put("kitchen", job_of("ann", "Bath"))) == expected
  expect broken_rule(user_id, db => db.jobs.put("new", job_of("ann"))) == expected
  expect broken_rule(user_id, db => db.jobs.remove("kitchen")) == expected
  expect broken_rule(each("ann", "bo"), db => db.jobs.put("kitchen", job_of("bo"))) == rule
}

test "an issued quote never changes, even for an owner" {
  rule = "an issued quote never changes"
  expect broken_rule("olga", db => {
    _ = db.quotes.update(1001, it => { it.total = 1 })
  }) == rule

  expect broken_rule("olga", db => db.quotes.remove(1001)) == rule
  expect broken_rule("olga", db => db.quote_bodies.remove(1001)) == rule
  expect broken_rule("olga", db => {
    _ = db.quote_bodies.update(1001, body => body.plan.sheets.reverse())
  }) == rule
}

test "a quote charges for exactly the sheets drawn" {
  expect broken_rule("ann", db => add_quote(edit db, 1002, "kitchen")) == ""
  expect broken_rule("ann", db => add_quote(edit db, 1002, "kitchen", total: each(190, 270.01)))
    == "a quote charges for exactly the sheets drawn"
}

test "a quote's body has the same total as the quote" {
  cheap = Plan { ..kitchen_plan(), total: 190 }
  expect broken_rule("ann", db => add_quote(edit db, 1002, "kitchen", plan: cheap))
    == "a quote charges for exactly the sheets drawn"
}

// The rule that a quote is of its job has no guard to break, so these try the check that its proof
// uses. The plan is a right one for the sample, so only the difference can be at fault.
fn is_plan_of(cabinets: [Cabinet], plan: Plan = kitchen_plan()) -> Bool {
  audit.is_for_job(plan, job_with(cabinets), sample_state())
}

fn is_current_after(change: fn(edit State)) -> Bool {
  var changed = sample_state()
  change(edit changed)
  audit.is_for_job(kitchen_plan(), job_with([three_boxes()]), changed)
}

test "a quote has its job's cabinets, and no others" {
  box = three_boxes()
  expect is_plan_of([box])
  expect not is_plan_of([]) and not is_plan_of([box, box])
  expect not is_plan_of([Cabinet { ..box, quantity: 4 }])
  expect not is_plan_of([Cabinet { ..box, size: sized(31, 36, 24) }])
  expect not is_plan_of([Cabinet { ..box, label: "Island" }])
}

test "a quote has its job's loose panels, just as they were entered" {
  filler = loose("Filler", 30, 3)
  plan = plan_for([:loose(filler)], sample_catalog())
  entered = each(
    filler,
    LoosePanel { ..filler, name: "Strip" },
    LoosePanel { ..filler, plywood_id: "spare" },
    LoosePanel { ..filler, length: inch * 31 },
    LoosePanel { ..filler, width: inch * 4 },
    LoosePanel { ..filler, quantity: 2 },
    LoosePanel { ..filler, grain_matters: false },
  )

  job = SavedJob { ..job_with([]), lines: [Line { id: "line", entry: :loose(entered) }] }
  expect audit.is_for_job(plan, job, sample_state()) == (entered == filler)
  expect not is_plan_of([three_boxes()], plan: plan)
}

test "a job with no cabinets gets no quote" {
  expect not is_plan_of([], plan: plan_of([], sample_catalog()))
}

test "a quote has the day's prices and saw" {
  expect is_current_after(db => db.plywoods.put("spare", saved_plywood("Spare", 1)))
  expect not is_current_after(db => db.plywoods.put("birch", saved_plywood("Birch", 80.01)))
  saw = each(Saw { kerf: inch / 16 }, Saw { trim: inch / 32 })
  expect not is_current_after(db => { db.shop.saw = saw })
}

test "a quote has the day's templates" {
  var template = box_template()
  match each(1..=9) {
    1 => template.name = "Crate"
    2 => template.panels[1].name = "Tray"
    3 => template.panels[1].count = 2
    4 => template.panels[1].length = less(:width, inch)
    5 => template.panels[1].width = less(:height, inch)
    6 => template.panels[1].grain_matters = false
    7 => template.panels[1].plywood_id = "spare"
    8 => template.panels[1].only_for = SizeRange { over: inch * 30 }
    else => template.panels.push(PanelRule { ..template.panels[1], id: 4 })
  }

  expect not is_current_after(db => db.templates.put("box", SavedTemplate { template }))
}

test "a quote has the day's letterhead, saw and issuer" {
  var changed = sample_state()
  var issued_at = Moment.epoch()
  match each(1..=5) {
    1 => changed.shop.name = "New name"
    2 => changed.shop.contact = "New address"
    3 => changed.shop.saw.kerf = inch / 16
    4 => changed.names.put("ann", "Ann Lee")
    else => issued_at += 24h
  }

  expect broken_from(changed, "ann", db => {
    add_quote(edit db, 1002, "kitchen")
    _ = db.quotes.update(1002, it => { it.issued_at = issued_at })
  }) == "a quote has the day's letterhead, saw and issuer"
}

test "a quote can't be made cheaper by leaving a sheet out" {
  var short = Plan { ..kitchen_plan(), total: 190 }
  _ = short.sheets.remove(1)
  expect broken_rule("ann", db => add_quote(edit db, 1002, "kitchen", total: 190, plan: short))
    == "a quote's sheets give each of its panels, by straight cuts"
}

test "only its estimator or an owner quotes a job" {
  rule = "only its estimator or an owner quotes a job"
  (user_id, expected) = each(("olga", ""), ("cy", ""), ("ann", rule))
  expect broken_rule(user_id, db => add_quote(edit db, 1002, "study")) == expected
  expect broken_rule(user_id, db => set_answer(edit db, 1001, :accepted)) == expected
}

test "only a job's latest quote is answered" {
  rule = "only a job's latest quote is answered"
  var requoted = sample_state()
  requoted.answers.put(1001, :declined)
  add_quote(edit requoted, 1002, "study")
  add_quote(edit requoted, 1003, "kitchen")
  expect broken_from(requoted, "olga", db => set_answer(edit db, each(1002, 1003), :accepted)) == ""
  expect broken_from(requoted, "olga", db => set_answer(edit db, each(1001, 1004), :accepted))
    == rule
  expect broken_from(requoted, "olga", db => set_answer(edit db, 1001, none)) == rule
}

test "each answer has a higher revision" {
  rule = "each answer has a higher revision"
  var answered = sample_state()
  set_answer(edit answered, 1001, :accepted)
  expect broken_from(answered, "olga", db => set_answer(edit db, 1001, none)) == ""
  expect broken_from(answered, "olga", db => db.answers.remove(1001)) == rule
  expect broken_from(answered, "olga", db => db.answer_revisions.remove(1001)) == rule
}

test "a quote can't be accepted by the change that replaces it" {
  expect broken_rule("olga", db => {
    db.answers.put(1001, :accepted)
    add_quote(edit db, 1002, "study")
  }) == "only a job's latest quote is answered"
}

test "no quote replaces an accepted one, or repeats one" {
  rule = "no quote replaces an accepted one, or repeats one"
  (answer, expected) = each((Answer.declined, ""), (Answer.accepted, rule))
  var answered = sample_state()
  answered.answers.put(1001, answer)
  expect broken_from(answered, "olga", db => add_quote(edit db, 1002, "study")) == expected
  expect broken_from(answered, "olga", db => add_quote(edit db, 1002, "kitchen")) == ""
  expect broken_rule("olga", db => {
    add_quote(edit db, 1002, "study")
    _ = db.quotes.update(1002, it => { it.fingerprint = "of 1001" })
  }) == rule
}

test "a change gives a job only one new quote" {
  expect broken_rule("olga", db => {
    add_quote(edit db, 1002, "kitchen")
    add_quote(edit db, 1003, "kitchen")
  }) == "a change gives a job only one new quote"
}

test "a body is saved only with its quote" {
  body = sample_state().quote_bodies.get(1001) else never
  expect broken_rule("olga", db => db.quote_bodies.put(1002, body))
    == "a body is saved only with its quote"
}

test "saved rows in which an accepted quote was replaced are noticed" {
  var saved = sample_state()
  saved.answers.put(1001, :accepted)
  expect saved.has_only_latest_accepted()
  add_quote(edit saved, 1002, "study")
  expect not saved.has_only_latest_accepted()
}

test "quotes are numbered in order from 1001" {
  expect broken_rule("olga", db => add_quote(edit db, each(1000, 1003), "kitchen"))
    == "quotes are numbered in order from 1001"
}

test "a quote's job exists" {
  expect broken_rule("olga", db => db.jobs.remove("study")) == "a quote's job exists"
  expect broken_rule("olga", db => add_quote(edit db, 1002, "gone")) == "a quote's job exists"
  expect broken_rule("olga", db => {
    add_quote(edit db, 1002, "kitchen")
    db.jobs.remove("kitchen")
  }) == "a quote's job exists"
}

// This takes well under a second. It runs out of time if each quote's status reads all the others.
test "a job that has been quoted again and again doesn't slow the lists" {
  set_time_limit(30s)
  var db = sample_state()
  quote = db.quotes.get(1001) else never
  for number in 1002..=51_000 { db.quotes.put(number, quote) }
  listed = quotes.of_job(db, "study")
  expect listed.size == 50_000 and listed[0].status is :open
  expect listed[1..].all(it => it.status is :replaced)
}
