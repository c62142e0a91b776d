// Starting a job from an issued quote. A quote has the names of its templates and plywoods and not
// their ids, so each line takes the one that has that name today.
import calls
import unicode
import server/backend { Tx, User }
import server/private_rows { Private }
import ../share/catalog { Name, Note, name_of_copy }
import ../share/job { Cabinet, Entry, JobDetails, Line, LoosePanel }
import ../share/plan { Item }
import ../share/sheet { Panel }
import ./access
import ./quotes
import ./state { Quote, SavedJob, State }

// Anyone may do this, since anyone may read a quote. Returns the new job's id.
export mutation start_job(user: User, edit db: State, edit tx: Tx, number: Int) -> Text {
  quote = quotes.find(db, number)
  body = db.quote_bodies.get(number) else panic("a quote is saved with its body")
  var lines = List<Line>()
  for position, item in body.plan.items {
    lines.push(Line { id: tx.new_id(), entry: entry_for(db, position, item) })
  }

  details = JobDetails {
    customer: Name.of(quote.customer) else panic("a quote's customer came from a job"),
    title: name_of_copy(Name.of(quote.title) else panic("a quote's title came from a job")),
    notes: notes_for(db, user, quote),
  }

  id = tx.new_id()
  db.jobs.insert(id, Private(user.id, SavedJob { details, lines, changed_at: tx.now }))
  id
}

// The notes aren't on the quote, so they go only to someone who may open its job.
fn notes_for(db: State, user: User, quote: Quote) -> Note {
  stored = db.jobs.get(quote.job_id) else panic("a job that's been quoted isn't deleted")
  access.read_job(user, stored)?.details.notes else ""
}

fn entry_for(db: State, position: Size, item: Item) -> Entry {
  Item { name, quantity, label, .. } = item
  if item.size is some(size) {
    template_id = template_named(db, name) else fail no_match(position, "template", name)
    return :cabinet(Cabinet { template_id, size, quantity, label })
  }

  Panel { plywood, length, width, grain_matters, .. } = item.parts[0].panel
  plywood_id = plywood_named(db, plywood.name) else fail no_match(position, "plywood", plywood.name)
  :loose(LoosePanel { name, plywood_id, length, width, quantity, grain_matters })
}

// This and the next return an id. A retired template counts too.
fn template_named(db: State, name: Str) -> Text? {
  wanted = unicode.name_key(name)
  for row in db.templates.all() {
    if unicode.name_key(row.value().template.name) == wanted { return row.key() }
  }

  none
}

fn plywood_named(db: State, name: Str) -> Text? {
  wanted = unicode.name_key(name)
  for row in db.plywoods.all() {
    if unicode.name_key(row.value().plywood.name) == wanted { return row.key() }
  }

  none
}

fn no_match(position: Size, noun: Str, name: Str) -> calls.CallError {
  calls.invalid(
    "No job was started. Line {position + 1} needs a {noun} named “{name}”, and there's none now."
  )
}
