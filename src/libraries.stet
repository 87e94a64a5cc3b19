// The consortium's libraries, which the secretary adds and renames.
import calls { Edit }
import unicode
import server/backend { Staff, Tx, User }
import ./state { State }

pub type Name = state.Name

pub data Library { key id: Text, name: Name }

// Gives the libraries in order of name.
pub fn all(db: State) -> List<Library> {
  db.libraries.all_by(it => it.name).map(row => Library { id: row.key(), name: row.value().name })
}

pub fn find(db: State, id: Str) -> Library {
  saved = db.libraries.get(id) else fail calls.not_found("There's no such library.")
  Library { id, name: saved.name }
}

// For an id that was saved with a row.
pub fn name_of(db: State, id: Str) -> Text {
  db.libraries.get(id)?.name else panic("a library is never removed")
}

export query list(_user: User, db: State) -> List<Library> { all(db) }

export mutation add(_secretary: Staff, edit db: State, edit tx: Tx, name: Name) -> Text {
  id = tx.new_id()
  save(edit db, id, name)
  id
}

export mutation rename(_secretary: Staff, edit db: State, id: Text, name: Edit<Name>) -> Name {
  new_name = name.over(find(db, id).name)
  save(edit db, id, new_name)
  new_name
}

fn save(edit db: State, id: Str, name: Name) {
  library = state.Library { name }
  if db.libraries.has_conflict(id, library) {
    fail calls.invalid("There's already a library called {unicode.trim(name)}.", field: "name")
  }

  db.libraries.put(id, library)
}
