// The shop's letterhead and its saw. Everyone can read them, and an owner sets them.
import calls { Edit }
import server/backend { Staff, User }
import ../share/catalog { Shop }
import ./state { State }

export query details(_user: User, db: State) -> Shop { db.shop }

// allow(mass-assignment): an owner may set every field of the shop's details.
export mutation update(_owner: Staff, edit db: State, change: Edit<Shop>) -> Shop {
  db.shop = change.over(db.shop)
  db.shop
}
