// A job is a customer's list of cabinets and loose panels. access.stet says whose it is.
import calls { Edit, Seen }
import fields
import server/backend { Staff, Tx, User }
import server/private_rows { Private }
import ../share/catalog { Dollars }
import ../share/job { JobDetails }
import ./access { OpenJob }
import ./account
import ./quotes { Status }
import ./state { SavedJob, State }

pub data ListedJob {
  key id: Text,
  customer: Text,
  title: Text,
  estimator: Text,
  cabinet_count: Int,
  changed_at: Moment,
  status: Status?,  // These three are its latest quote's.
  quoted: Dollars?,
  quoted_cabinets: Int?,
}

pub ListedJob is fields.Fields

pub fn listed(db: State, open: OpenJob) -> ListedJob {
  latest = db.latest_quote(open.id).map(((number, quote)) => quotes.listed(db, number, quote))
  ListedJob {
    id: open.id,
    customer: open.job.details.customer,
    title: open.job.details.title,
    estimator: account.name_of(db, open.estimator_id),
    cabinet_count: open.job.lines.sum(line => line.cabinet_count()),
    changed_at: open.job.changed_at,
    status: latest?.status,
    quoted: latest?.total,
    quoted_cabinets: latest.map(quote => db.quote_bodies.sum_by(it => it.cabinets, quote.number)),
  }
}

pub fn save(edit db: State, tx: Tx, open: OpenJob) {
  db.jobs.put(open.id, Private(open.estimator_id, SavedJob { ..open.job, changed_at: tx.now }))
}

export query list(user: User, db: State) -> List<ListedJob> {
  access.jobs(db, user).map(open => listed(db, open))
}

export mutation add(user: User, edit db: State, edit tx: Tx, details: JobDetails) -> Text {
  id = tx.new_id()
  db.jobs.insert(id, Private(user.id, SavedJob { details, changed_at: tx.now }))
  id
}

export mutation update(
  user: User,
  edit db: State,
  edit tx: Tx,
  id: Text,
  change: Edit<JobDetails>,
) -> JobDetails {
  var open = access.job(db, user, id)
  open.job.details = change.over(open.job.details)
  save(edit db, tx, open)
  open.job.details
}

// Starts a job of the user's own with the same lines, as for a second option. Returns its id.
export mutation duplicate(user: User, edit db: State, edit tx: Tx, id: Text) -> Text {
  var job = access.job(db, user, id).job
  job.details.title = catalog.name_of_copy(job.details.title)
  copy_id = tx.new_id()
  db.jobs.insert(copy_id, Private(user.id, SavedJob { ..job, changed_at: tx.now }))
  copy_id
}

export mutation hand_over(owner: Staff, edit db: State, edit tx: Tx, id: Text, estimator_id: Text) {
  open = access.job(db, User.of_staff(owner), id)
  can_sign_in =
    tx.members.get(estimator_id) is some(member) and not (member.invited or member.disabled)
  if not can_sign_in {
    fail calls.invalid("That person can't sign in, so they can't take a job.")
  }

  save(edit db, tx, OpenJob { ..open, estimator_id })
}

export mutation delete(user: User, edit db: State, seen: Seen<ListedJob>) {
  open = access.job(db, user, seen.value.id)
  if db.latest_quote(open.id) is not none {
    fail calls.invalid("This job has been quoted, so it stays on record.")
  }

  seen.check_unchanged(listed(db, open))
  db.jobs.remove(open.id)
}
