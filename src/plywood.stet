// The kinds of plywood that the shop buys. Everyone can read them, and an owner sets them.
import server/backend { Staff, Tx, User }
import ../share/catalog { Plywood }
import ./state { SavedPlywood, State }

pub data ListedPlywood { key id: Text, plywood: Plywood }

export query list(_user: User, db: State) -> List<ListedPlywood> {
  db.plywoods.all().map(row => ListedPlywood { id: row.key(), plywood: row.value().plywood })
}

export mutation add(_owner: Staff, edit db: State, edit tx: Tx, plywood: Plywood) -> Text {
  id = tx.new_id()
  db.plywoods.insert(id, SavedPlywood { plywood, priced_at: tx.now })
  id
}
