// These tests break each rule in `State.rules` on purpose. The mutations never do, so nothing else
// would notice if a rule were weakened or removed.
import ../share/inches { inch }
import ./plywood { four_by_eight }
import ./templates { box_template }

fn saved_plywood(name: Str) -> SavedPlywood {
  SavedPlywood { plywood: four_by_eight(name, 80), priced_at: Moment.epoch() }
}

fn job_of(estimator_id: Str, title: Str = "Kitchen") -> Private<SavedJob> {
  details = JobDetails { customer: "Ruiz", title }
  Private(estimator_id, SavedJob { details, changed_at: Moment.epoch() })
}

fn sample_state() -> State {
  var sample = State {}
  for id in ["birch", "backer", "spare"] { sample.plywoods.put(id, saved_plywood(id)) }
  sample.templates.put("box", SavedTemplate { template: box_template() })
  sample.jobs.put("kitchen", job_of("ann"))
  sample
}

// Returns the name of the rule that stops this edit, or "" if none does. Olga is the owner.
fn broken_rule(user_id: Str, make_edit: fn(edit State)) -> Text {
  role = if user_id == "olga" { Role.owner } else { Role.estimator }
  before = sample_state()
  var after = copy before, tx = saved_state.fake_tx(user_id, Moment.epoch(), role.rank())
  make_edit(edit after)
  saved_state.run_rules(before, after, edit tx)
  tx.broken_rule?.text() else ""
}

test "only an owner sets someone else's name" {
  expect broken_rule(each("ann", "olga"), db => db.names.put("ann", "Ann")) == ""
  expect broken_rule("bo", db => db.names.put("ann", "Ann")).contains("someone else's name")
}

test "only an owner changes the catalog" {
  (user_id, expected) = each(("olga", ""), ("ann", "only an owner changes the catalog"))
  expect broken_rule(user_id, db => db.plywoods.put("oak", saved_plywood("Oak"))) == expected
  expect broken_rule(user_id, db => db.plywoods.remove("spare")) == expected
  expect broken_rule(user_id, db => { db.shop.saw.kerf = inch / 32 }) == expected
  retired = SavedTemplate { template: box_template(), is_retired: true }
  expect broken_rule(user_id, db => db.templates.put("box", retired)) == expected
}

test "a template's plywood exists" {
  rule = "a template's plywood exists"
  expect broken_rule("olga", db => db.plywoods.remove("backer")) == rule
  of_oak = SavedTemplate { template: box_template("oak") }
  expect broken_rule("olga", db => db.templates.put(each("box", "new"), of_oak)) == rule
}

test "a template is never deleted" {
  expect broken_rule("olga", db => db.templates.remove("box")) == "a template is never deleted"
}

test "only its estimator or an owner changes a job" {
  rule = "only its estimator or an owner changes a job"
  (user_id, expected) = each(("olga", ""), ("ann", ""), ("bo", rule))
  expect broken_rule(user_id, db => db.jobs.put("kitchen", job_of("ann", "Bath"))) == expected
  expect broken_rule(user_id, db => db.jobs.put("new", job_of("ann"))) == expected
  expect broken_rule(user_id, db => db.jobs.remove("kitchen")) == expected
  expect broken_rule(each("ann", "bo"), db => db.jobs.put("kitchen", job_of("bo"))) == rule
}
