// Adding, changing and removing a job's cabinets and loose panels. One that can't be cut is still
// saved, and the job shows what's wrong with it, as it does when a change to the catalog is the
// cause.
import calls { Edit, Seen }
import server/backend { Tx, User }
import ../share/job { Cabinet, Entry, Line, LoosePanel, max_lines }
import ./access { OpenJob }
import ./jobs
import ./state { State }

export mutation add(user: User, edit db: State, edit tx: Tx, job_id: Text, cabinet: Cabinet) {
  add_line(edit db, edit tx, access.job(db, user, job_id), :cabinet(cabinet))
}

export mutation add_loose(
  user: User,
  edit db: State,
  edit tx: Tx,
  job_id: Text,
  panel: LoosePanel,
) {
  add_line(edit db, edit tx, access.job(db, user, job_id), :loose(panel))
}

export mutation update(
  user: User,
  edit db: State,
  edit tx: Tx,
  job_id: Text,
  line_id: Text,
  change: Edit<Cabinet>,
) -> Cabinet {
  found = find_line(access.job(db, user, job_id), line_id, "cabinet")
  :cabinet(saved) = found.line().entry else fail calls.invalid("That line isn't a cabinet.")
  cabinet = change.over(saved)
  revise_line(edit db, tx, found, :cabinet(cabinet))
  cabinet
}

export mutation update_loose(
  user: User,
  edit db: State,
  edit tx: Tx,
  job_id: Text,
  line_id: Text,
  change: Edit<LoosePanel>,
) -> LoosePanel {
  found = find_line(access.job(db, user, job_id), line_id, "loose panel")
  :loose(saved) = found.line().entry else fail calls.invalid("That line isn't a loose panel.")
  panel = change.over(saved)
  revise_line(edit db, tx, found, :loose(panel))
  panel
}

export mutation remove(user: User, edit db: State, edit tx: Tx, job_id: Text, seen: Seen<Line>) {
  var found = find_line(access.job(db, user, job_id), seen.value.id, seen.value.entry.noun())
  seen.check_unchanged(found.open.job.lines.remove(found.position))
  jobs.save(edit db, tx, found.open)
}

fn add_line(edit db: State, edit tx: Tx, take open: OpenJob, entry: Entry) {
  if open.job.lines.size >= max_lines {
    fail calls.invalid(
      "A job can list {max_lines} cabinets and loose panels. Start another for the rest."
    )
  }

  check_catalog_has(db, entry, replacing: none)
  open.job.lines.push(Line { id: tx.new_id(), entry })
  jobs.save(edit db, tx, open)
}

data FoundLine { open: OpenJob, position: Size }

fn FoundLine.line(self) -> read Line { @open.job.lines[@position] }

fn find_line(take open: OpenJob, line_id: Str, noun: Str) -> FoundLine {
  position = open.job.lines.find_where(line => line.id == line_id)
    else fail calls.invalid("That {noun} has been removed from the job.")
  FoundLine { open, position }
}

fn revise_line(edit db: State, tx: Tx, take found: FoundLine, entry: Entry) {
  edit line = found.open.job.lines[found.position]
  check_catalog_has(db, entry, replacing: line.entry)
  if entry != line.entry {
    line = Line { id: line.id, entry, revision: line.revision + 1 }
  }

  jobs.save(edit db, tx, found.open)
}

fn check_catalog_has(db: State, entry: Entry, replacing: Entry?) {
  match entry {
    :cabinet(cabinet) => {
      // A line may keep the template that it has, even a retired one.
      if replacing is some(:cabinet(was)) and was.template_id == cabinet.template_id { return }
      saved = db.templates.get(cabinet.template_id) else fail calls.invalid("Choose a template.")
      if saved.is_retired {
        fail calls.invalid("“{saved.template.name}” has been retired. Choose another template.")
      }
    }
    :loose(panel) => if not db.plywoods.has(panel.plywood_id) {
      fail calls.invalid("That plywood has been removed. Choose another.")
    }
  }
}
