// These tests break each rule in `State.rules` on purpose. The mutations never do, so nothing else
// would notice if a rule were weakened or removed.
import ../share/inches { inch }
import ./audit { kitchen_plan }
import ./plywood { four_by_eight }
import ./templates { box_template }

fn saved_plywood(name: Str) -> SavedPlywood {
  SavedPlywood { plywood: four_by_eight(name, 80), priced_at: Moment.epoch() }
}

fn job_of(estimator_id: Str, title: Str = "Kitchen") -> Private<SavedJob> {
  details = JobDetails { customer: "Ruiz", title }
  Private(estimator_id, SavedJob { details, changed_at: Moment.epoch() })
}

fn add_quote(
  edit db: State,
  number: Int,
  job_id: Str,
  total: Dollars = 270,
  plan: Plan = kitchen_plan(),
) {
  quote = Quote {
    job_id,
    customer: "Ruiz",
    title: "Kitchen",
    issued_by: "Ann",
    issued_at: Moment.epoch(),
    total,
    sheet_count: plan.sheets.size,
    fingerprint: "",
  }

  db.quotes.put(number, quote)
  db.quote_bodies.put(number, QuoteBody { shop_name: "Shop", contact: "", plan })
}

// Ann has a job that hasn't been quoted, and Cy has one that has.
fn sample_state() -> State {
  var sample = State {}
  for id in ["birch", "backer", "spare"] { sample.plywoods.put(id, saved_plywood(id)) }
  sample.templates.put("box", SavedTemplate { template: box_template() })
  sample.jobs.put("kitchen", job_of("ann"))
  sample.jobs.put("study", job_of("cy"))
  add_quote(edit sample, 1001, "study")
  sample
}

// Returns the name of the rule that stops this edit, or "" if none does. Olga is the owner.
fn broken_rule(user_id: Str, make_edit: fn(edit State)) -> Text {
  role = if user_id == "olga" { Role.owner } else { Role.estimator }
  before = sample_state()
  var after = copy before, tx = saved_state.fake_tx(user_id, Moment.epoch(), role.rank())
  make_edit(edit after)
  saved_state.run_rules(before, after, edit tx)
  tx.broken_rule?.text() else ""
}

test "only an owner sets someone else's name" {
  expect broken_rule(each("ann", "olga"), db => db.names.put("ann", "Ann")) == ""
  expect broken_rule("bo", db => db.names.put("ann", "Ann")).contains("someone else's name")
}

test "only an owner changes the catalog" {
  (user_id, expected) = each(("olga", ""), ("ann", "only an owner changes the catalog"))
  expect broken_rule(user_id, db => db.plywoods.put("oak", saved_plywood("Oak"))) == expected
  expect broken_rule(user_id, db => db.plywoods.remove("spare")) == expected
  expect broken_rule(user_id, db => { db.shop.saw.kerf = inch / 32 }) == expected
  retired = SavedTemplate { template: box_template(), is_retired: true }
  expect broken_rule(user_id, db => db.templates.put("box", retired)) == expected
}

test "a template's plywood exists" {
  rule = "a template's plywood exists"
  expect broken_rule("olga", db => db.plywoods.remove("backer")) == rule
  of_oak = SavedTemplate { template: box_template("oak") }
  expect broken_rule("olga", db => db.templates.put(each("box", "new"), of_oak)) == rule
}

test "a template is never deleted" {
  expect broken_rule("olga", db => db.templates.remove("box")) == "a template is never deleted"
}

test "only its estimator or an owner changes a job" {
  rule = "only its estimator or an owner changes a job"
  (user_id, expected) = each(("olga", ""), ("ann", ""), ("bo", rule))
  expect broken_rule(user_id, db => db.jobs.put("kitchen", job_of("ann", "Bath"))) == expected
  expect broken_rule(user_id, db => db.jobs.put("new", job_of("ann"))) == expected
  expect broken_rule(user_id, db => db.jobs.remove("kitchen")) == expected
  expect broken_rule(each("ann", "bo"), db => db.jobs.put("kitchen", job_of("bo"))) == rule
}

test "an issued quote never changes, even for an owner" {
  rule = "an issued quote never changes"
  expect broken_rule("olga", db => {
    _ = db.quotes.update(1001, it => { it.total = 1 })
  }) == rule

  expect broken_rule("olga", db => db.quotes.remove(1001)) == rule
  expect broken_rule("olga", db => db.quote_bodies.remove(1001)) == rule
  expect broken_rule("olga", db => {
    _ = db.quote_bodies.update(1001, body => body.plan.sheets.reverse())
  }) == rule
}

test "a quote charges for exactly the sheets drawn" {
  expect broken_rule("ann", db => add_quote(edit db, 1002, "kitchen")) == ""
  expect broken_rule("ann", db => add_quote(edit db, 1002, "kitchen", total: each(190, 270.01)))
    == "a quote charges for exactly the sheets drawn"
}

test "a quote can't be made cheaper by leaving a sheet out" {
  var short = kitchen_plan()
  _ = short.sheets.remove(1)
  expect broken_rule("ann", db => add_quote(edit db, 1002, "kitchen", total: 190, plan: short))
    == "a quote's sheets give each of its panels, by straight cuts"
}

test "only its estimator or an owner quotes a job" {
  rule = "only its estimator or an owner quotes a job"
  (user_id, expected) = each(("olga", ""), ("cy", ""), ("ann", rule))
  expect broken_rule(user_id, db => add_quote(edit db, 1002, "study")) == expected
  expect broken_rule(user_id, db => db.answers.put(1001, :accepted)) == expected
}

test "a quote's job exists" {
  expect broken_rule("olga", db => db.jobs.remove("study")) == "a quote's job exists"
  expect broken_rule("olga", db => add_quote(edit db, 1002, "gone")) == "a quote's job exists"
}
