// Finding a plywood or a template by its name, ignoring case and any spaces at the ends.
import unicode
import server/store
import ./state { State }

// Each of these returns an id, and passes over the one that's `other_than`.
pub fn find_plywood(db: State, name: Str, other_than: Str? = none) -> Text? {
  find(db.plywoods, saved => saved.plywood.name, name, other_than)
}

// A retired template counts too.
pub fn find_template(db: State, name: Str, other_than: Str? = none) -> Text? {
  find(db.templates, saved => saved.template.name, name, other_than)
}

fn find<T: Copy + Owned>(
  rows: store.Table<Text, T>,
  name_of: fn(T) -> Text,
  name: Str,
  other_than: Str?,
) -> Text? {
  wanted = unicode.name_key(name)
  for row in rows.all() {
    if row.key() != other_than and unicode.name_key(name_of(row.value())) == wanted {
      return row.key()
    }
  }

  none
}
