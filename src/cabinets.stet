// Adding, changing and removing a job's cabinets and loose panels. One that can't be cut is still
// saved, and the job shows what's wrong with it, as it does when a change to the catalog is the
// cause.
import calls { Edit, Seen }
import server/backend { Tx, User }
import ../share/job { Cabinet, Entry, Line, LoosePanel, max_lines }
import ./access
import ./jobs
import ./state { SavedJob, State }

export mutation add(user: User, edit db: State, edit tx: Tx, job_id: Text, cabinet: Cabinet) {
  var open = access.job(db, user, job_id)
  check_has_room(open.job)
  check_is_offered(db, cabinet.template_id)
  open.job.lines.push(Line { id: tx.new_id(), entry: :cabinet(cabinet) })
  jobs.save(edit db, tx, open)
}

export mutation add_loose(
  user: User,
  edit db: State,
  edit tx: Tx,
  job_id: Text,
  panel: LoosePanel,
) {
  var open = access.job(db, user, job_id)
  check_has_room(open.job)
  check_is_stocked(db, panel.plywood_id)
  open.job.lines.push(Line { id: tx.new_id(), entry: :loose(panel) })
  jobs.save(edit db, tx, open)
}

export mutation update(
  user: User,
  edit db: State,
  edit tx: Tx,
  job_id: Text,
  line_id: Text,
  change: Edit<Cabinet>,
) -> Cabinet {
  var open = access.job(db, user, job_id)
  position = position_of(open.job, line_id, "cabinet")
  :cabinet(saved) =
    copy open.job.lines[position].entry else fail calls.invalid("That line isn't a cabinet.")
  cabinet = change.over(saved)
  if cabinet.template_id != saved.template_id { check_is_offered(db, cabinet.template_id) }
  open.job.lines[position] = revised(open.job.lines[position], :cabinet(cabinet))
  jobs.save(edit db, tx, open)
  cabinet
}

export mutation update_loose(
  user: User,
  edit db: State,
  edit tx: Tx,
  job_id: Text,
  line_id: Text,
  change: Edit<LoosePanel>,
) -> LoosePanel {
  var open = access.job(db, user, job_id)
  position = position_of(open.job, line_id, "loose panel")
  :loose(saved) =
    copy open.job.lines[position].entry else fail calls.invalid("That line isn't a loose panel.")
  panel = change.over(saved)
  check_is_stocked(db, panel.plywood_id)
  open.job.lines[position] = revised(open.job.lines[position], :loose(panel))
  jobs.save(edit db, tx, open)
  panel
}

export mutation remove(user: User, edit db: State, edit tx: Tx, job_id: Text, seen: Seen<Line>) {
  var open = access.job(db, user, job_id)
  removed = open.job.lines.remove(position_of(open.job, seen.value.id, seen.value.entry.noun()))
  seen.check_unchanged(removed)
  jobs.save(edit db, tx, open)
}

fn revised(line: Line, entry: Entry) -> Line {
  Line { id: line.id, entry, revision: line.revision + (if entry == line.entry { 0 } else { 1 }) }
}

fn position_of(job: SavedJob, line_id: Str, noun: Str) -> Size {
  job.lines.find_where(line => line.id == line_id)
    else fail calls.invalid("That {noun} has been removed from the job.")
}

fn check_has_room(job: SavedJob) {
  if job.lines.size >= max_lines {
    fail calls.invalid(
      "A job can list {max_lines} cabinets and loose panels. Start another for the rest."
    )
  }
}

fn check_is_stocked(db: State, plywood_id: Str) {
  if not db.plywoods.has(plywood_id) {
    fail calls.invalid("That plywood has been removed. Choose another.")
  }
}

fn check_is_offered(db: State, template_id: Str) {
  saved = db.templates.get(template_id) else fail calls.invalid("Choose a template.")
  if saved.is_retired {
    fail calls.invalid("“{saved.template.name}” has been retired. Choose another template.")
  }
}
