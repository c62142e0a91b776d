// Starting a job from an issued quote. A quote has the names of its templates and plywoods and not
// their ids, so each line takes the one that has that name today.
import calls
import unicode
import server/backend { Tx, User }
import server/private_rows { Private }
import ../share/catalog { Name, Note, name_of_copy }
import ../share/job { Cabinet, Entry, JobDetails, Line, LoosePanel }
import ../share/plan { Item }
import ../share/sheet { Panel }
import ./access
import ./catalog_names { find_plywood, find_template }
import ./quotes
import ./state { Quote, SavedJob, State }

// Anyone may do this, since anyone may read a quote. Returns the new job's id.
export mutation start_job(user: User, edit db: State, edit tx: Tx, number: Int) -> Text {
  // It's refused only if there's no such quote, or if one of its lines has no match.
  claim succeeds
    == ((old db).quotes.row(number) is not none
      and (old db).quote_bodies.row(number) is some(body)
      and every item in body.plan.items { has_match(item, old db) })

  // The job is the caller's, and has the quote's names and just its lines, in their order.
  claim if succeeds {
    db.jobs.row(result) is some(stored)
      and stored.owner == user.id
      and access.read_job(user, stored) is some(job)
      and is_from_quote(job, number, db)
  }

  // It has the notes that the caller could already read, and so gives away nobody else's.
  claim if succeeds {
    db.quotes.row(number) is some(quote)
      and notes_seen(user, result, db) == notes_seen(user, quote.job_id, old db)
  }

  // Nothing changes, apart from there being one more job.
  claim identical(db, State { ..old db, jobs: db.jobs })
  claim if succeeds {
    (old db).jobs.row(result) is none and db.jobs.differs_only_at(old db.jobs, result)
  } else {
    identical(db, old db)
  }

  quote = quotes.find(db, number)
  body = db.quote_bodies.get(number) else panic("a quote is saved with its body")
  var lines = List<Line>()
  for position, item in body.plan.items {
    invariant every i, line in lines { is_as_quoted(line.entry, body.plan.items[i], db) }

    lines.push(Line { id: tx.new_id(), entry: entry_for(db, position, item) })
  }

  details = JobDetails {
    customer: Name.of(quote.customer) else panic("a quote's customer came from a job"),
    title: name_of_copy(Name.of(quote.title) else panic("a quote's title came from a job")),
    notes: notes_for(db, user, quote),
  }

  id = tx.new_id()
  db.jobs.insert(id, Private(user.id, SavedJob { details, lines, changed_at: tx.now }))
  id
}

spec fn is_from_quote(job: SavedJob, number: Int, db: State) -> Bool {
  quote = db.quotes.row(number) else return false
  body = db.quote_bodies.row(number) else return false
  title = Name.of(quote.title) else return false
  job.details.customer == quote.customer
    and job.details.title == name_of_copy(title)
    and job.lines.size == body.plan.items.size
    and every i, line in job.lines { is_as_quoted(line.entry, body.plan.items[i], db) }
}

spec fn is_as_quoted(entry: Entry, item: Item, db: State) -> Bool {
  match entry {
    :cabinet(cabinet) => item.size == cabinet.size
      and (cabinet.quantity, cabinet.label) == (item.quantity, item.label)
      and is_template_named(cabinet.template_id, item.name, db)
    :loose(loose) => item.size is none
      and (loose.name, loose.quantity) == (item.name, item.quantity)
      and item.parts.first() is some(part)
      and (loose.length, loose.width) == (part.panel.length, part.panel.width)
      and loose.grain_matters == part.panel.grain_matters
      and is_plywood_named(loose.plywood_id, part.panel.plywood.name, db)
  }
}

spec fn has_match(item: Item, db: State) -> Bool {
  if item.size is not none {
    return any id: Text { is_template_named(id, item.name, db) }
  }

  part = item.parts.first() else return false
  any id: Text { is_plywood_named(id, part.panel.plywood.name, db) }
}

spec fn is_template_named(id: Str, name: Str, db: State) -> Bool {
  saved = db.templates.row(id) else return false
  unicode.name_key(saved.template.name) == unicode.name_key(name)
}

spec fn is_plywood_named(id: Str, name: Str, db: State) -> Bool {
  saved = db.plywoods.row(id) else return false
  unicode.name_key(saved.plywood.name) == unicode.name_key(name)
}

spec fn notes_seen(user: User, job_id: Str, db: State) -> Text {
  stored = db.jobs.row(job_id) else return ""
  job = access.read_job(user, stored) else return ""
  job.details.notes
}

// The notes aren't on the quote, so they go only to someone who may open its job.
fn notes_for(db: State, user: User, quote: Quote) -> Note {
  stored = db.jobs.get(quote.job_id) else panic("a job that's been quoted isn't deleted")
  access.read_job(user, stored)?.details.notes else ""
}

fn entry_for(db: State, position: Size, item: Item) -> Entry {
  claim succeeds == has_match(item, db)
  claim if succeeds { is_as_quoted(result, item, db) }

  Item { name, quantity, label, .. } = item
  match item.kind() {
    :cabinet(size) => {
      template_id = find_template(db, name) else fail no_match(position, "template", name)
      :cabinet(Cabinet { template_id, size, quantity, label })
    }
    :loose(Panel { plywood, length, width, grain_matters, .. }) => {
      plywood_id =
        find_plywood(db, plywood.name) else fail no_match(position, "plywood", plywood.name)
      :loose(LoosePanel { name, plywood_id, length, width, quantity, grain_matters })
    }
  }
}

fn no_match(position: Size, noun: Str, name: Str) -> calls.CallError {
  calls.invalid(
    "No job was started. Line {position + 1} needs a {noun} named “{name}”, and there's none now."
  )
}
