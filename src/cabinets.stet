// Adding, changing and removing a job's cabinets. A cabinet that can't be cut is still saved, and
// the job shows what's wrong with it, as it does when a change to the catalog is the cause.
import calls { Edit, Seen }
import server/backend { Tx, User }
import ../share/job { Cabinet, Line, max_lines }
import ./access
import ./jobs
import ./state { SavedJob, State }

export mutation add(user: User, edit db: State, edit tx: Tx, job_id: Text, cabinet: Cabinet) {
  var open = access.job(db, user, job_id)
  if open.job.lines.size >= max_lines {
    fail calls.invalid("A job can list {max_lines} cabinets. Start another for the rest.")
  }

  check_is_offered(db, cabinet.template_id)
  open.job.lines.push(Line { id: tx.new_id(), entry: :cabinet(cabinet) })
  jobs.save(edit db, tx, open)
}

export mutation update(
  user: User,
  edit db: State,
  edit tx: Tx,
  job_id: Text,
  line_id: Text,
  change: Edit<Cabinet>,
) -> Cabinet {
  var open = access.job(db, user, job_id)
  position = position_of(open.job, line_id)
  :cabinet(saved) =
    copy open.job.lines[position].entry else fail calls.invalid("That line isn't a cabinet.")
  cabinet = change.over(saved)
  if cabinet.template_id != saved.template_id { check_is_offered(db, cabinet.template_id) }
  revision = open.job.lines[position].revision + (if cabinet == saved { 0 } else { 1 })
  open.job.lines[position] = Line { id: line_id, entry: :cabinet(cabinet), revision }
  jobs.save(edit db, tx, open)
  cabinet
}

export mutation remove(user: User, edit db: State, edit tx: Tx, job_id: Text, seen: Seen<Line>) {
  var open = access.job(db, user, job_id)
  removed = open.job.lines.remove(position_of(open.job, seen.value.id))
  seen.check_unchanged(removed)
  jobs.save(edit db, tx, open)
}

fn position_of(job: SavedJob, line_id: Str) -> Size {
  job.lines.find_where(line => line.id == line_id)
    else fail calls.invalid("That cabinet has been removed from the job.")
}

fn check_is_offered(db: State, template_id: Str) {
  saved = db.templates.get(template_id) else fail calls.invalid("Choose a template.")
  if saved.is_retired {
    fail calls.invalid("“{saved.template.name}” has been retired. Choose another template.")
  }
}
