// Who may see and change a job. Jobs are private rows, and `read_job` is the only way into one.
// Everyone with an account reads the catalog and the quotes, and the catalog's mutations take
// `Staff`.
import calls
import server/backend { User }
import server/private_rows { Private }
import ./roles
import ./state { Quote, SavedJob, State }

// A job that the user may read and change, with the id of the estimator that it belongs to.
pub data OpenJob { id: Text, estimator_id: Text, job: SavedJob }

fn may_open(user: User, stored: Private<SavedJob>) -> Bool {
  stored.owner == user.id or roles.is_owner(user.role)
}

pub fn read_job(user: User, stored: Private<SavedJob>) -> read SavedJob? {
  from stored

  // A job can be read by its estimator and by owners, and by nobody else.
  claim (result is not none) == (stored.owner == user.id or user.role >= roles.Role.owner.rank())

  if not may_open(user, stored) { return none }
  stored.read(private_rows.read_as(stored.owner))
}

// Someone else's job gets the same answer as one that doesn't exist.
pub fn job(db: State, user: User, id: Str) -> OpenJob {
  if db.jobs.get(id) is some(stored) and read_job(user, stored) is some(saved) {
    return OpenJob { id, estimator_id: stored.owner, job: saved }
  }

  fail calls.not_found("That job has been deleted, or belongs to another estimator.")
}

pub fn jobs(db: State, user: User) -> List<OpenJob> {
  ids = if roles.is_owner(user.role) {
    db.jobs.all().keys()
  } else {
    db.jobs.all_with_key(it => it.estimator, user.id).keys()
  }

  ids.map(id => job(db, user, id))
}

// Everyone reads a quote, but only these people get the link to its job, are told how that has
// changed, or record the customer's answer.
pub fn may_open_job_of(db: State, user: User, quote: Quote) -> Bool {
  db.jobs.get(quote.job_id) is some(stored) and may_open(user, stored)
}

pub fn check_may_answer(db: State, user: User, quote: Quote) {
  if not may_open_job_of(db, user, quote) {
    fail calls.forbidden("Only the job's estimator or an owner can record the customer's answer.")
  }
}
