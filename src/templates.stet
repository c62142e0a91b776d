// The shop's templates. Everyone can read them, and an owner writes them.
import calls { Edit }
import server/backend { Staff, Tx, User }
import ../share/template { Template }
import ./catalog_names { find_template }
import ./state { SavedTemplate, State }

pub data ListedTemplate { key id: Text, template: Template, is_retired: Bool }

fn listed(id: Str, saved: SavedTemplate) -> ListedTemplate {
  ListedTemplate { id, template: saved.template, is_retired: saved.is_retired }
}

fn find(db: State, id: Str) -> SavedTemplate {
  db.templates.get(id) else fail calls.not_found("There's no such template.")
}

export query list(_user: User, db: State) -> List<ListedTemplate> {
  db.templates.all().map(row => listed(row.key(), row.value()))
}

export query one(_user: User, db: State, id: Text) -> ListedTemplate { listed(id, find(db, id)) }

export mutation add(_owner: Staff, edit db: State, edit tx: Tx, template: Template) -> Text {
  id = tx.new_id()
  check_template(db, id, template)
  db.templates.insert(id, SavedTemplate { template })
  id
}

export mutation update(
  _owner: Staff,
  edit db: State,
  id: Text,
  change: Edit<Template>,
) -> Template {
  saved = find(db, id)
  template = change.over(saved.template)
  check_template(db, id, template)
  db.templates.put(id, SavedTemplate { ..saved, template })
  template
}

// A template is never deleted, since jobs may still use it.
export mutation set_retired(_owner: Staff, edit db: State, id: Text, is_retired: Bool) {
  db.templates.put(id, SavedTemplate { ..find(db, id), is_retired })
}

fn check_template(db: State, id: Str, template: Template) {
  if find_template(db, template.name, other_than: id) is not none {
    fail calls.invalid("Another template already has that name.", field: "name")
  }

  // The editor tells the rows apart by their ids.
  if Set.of(template.panels.map(rule => rule.id)).size < template.panels.size {
    fail calls.invalid("Two rows of panels have the same id.")
  }

  for rule in template.panels {
    if not db.plywoods.has(rule.plywood_id) {
      fail calls.invalid("The plywood for “{rule.name}” has been removed. Choose another.")
    }
  }
}
