// The kinds of plywood that the shop buys. Everyone can read them, and an owner sets them.
import calls { Edit, Seen }
import server/backend { Staff, Tx, User }
import ../share/catalog { Plywood }
import ./access
import ./catalog_names { find_plywood }
import ./state { SavedJob, SavedPlywood, State }

pub data ListedPlywood { key id: Text, plywood: Plywood, priced_at: Moment }

fn listed(id: Str, saved: SavedPlywood) -> ListedPlywood {
  ListedPlywood { id, plywood: saved.plywood, priced_at: saved.priced_at }
}

export query list(_user: User, db: State) -> List<ListedPlywood> {
  db.plywoods.all().map(row => listed(row.key(), row.value()))
}

export mutation add(_owner: Staff, edit db: State, edit tx: Tx, plywood: Plywood) -> Text {
  id = tx.new_id()
  check_name_is_free(db, id, plywood.name)
  db.plywoods.insert(id, SavedPlywood { plywood, priced_at: tx.now })
  id
}

export mutation update(
  _owner: Staff,
  edit db: State,
  edit tx: Tx,
  id: Text,
  change: Edit<Plywood>,
) -> Plywood {
  saved = db.plywoods.get(id) else fail calls.not_found("That plywood has been removed.")
  plywood = change.over(saved.plywood)
  check_name_is_free(db, id, plywood.name)
  priced_at = if plywood.price == saved.plywood.price { saved.priced_at } else { tx.now }
  db.plywoods.put(id, SavedPlywood { plywood, priced_at })
  plywood
}

export mutation remove(owner: Staff, edit db: State, seen: Seen<ListedPlywood>) {
  id = seen.value.id
  saved = db.plywoods.get(id) else return
  seen.check_unchanged(listed(id, saved))
  if db.template_using(id) is some(name) {
    fail calls.invalid("The template “{name}” uses this plywood. Change that first.")
  }

  if job_using(db, User.of_staff(owner), id) is some(job) {
    fail calls.invalid(
      "The job “{job.details.title}” for {job.details.customer} has a loose panel of this plywood. Change that first."
    )
  }

  db.plywoods.remove(id)
}

// Returns the first job that has a loose panel of this plywood. It opens every job, as only an
// owner can.
fn job_using(db: State, owner: User, plywood_id: Str) -> SavedJob? {
  for id in db.jobs.all().keys() {
    job = access.job(db, owner, id).job
    if job.lines.any(line => line.entry is :loose(panel) and panel.plywood_id == plywood_id) {
      return job
    }
  }

  none
}

// A template's panels choose their plywood by its name.
fn check_name_is_free(db: State, id: Str, name: Str) {
  if find_plywood(db, name, other_than: id) is not none {
    fail calls.invalid("Another plywood already has that name.", field: "name")
  }
}
