// The consortium's libraries, which the secretary adds and renames.
import calls { Edit }
import time { Date }
import unicode
import server/backend { Staff, Tx, User }
import ../share/legible { set_apart }
import ./hidden_characters
import ./state { HistoryLine, State }

pub type Name = state.Name

pub data Library { key id: Text, name: Name }

// Gives the libraries in order of name.
pub fn all(db: State) -> List<Library> {
  db.libraries.all_by(it => it.name).map(row => Library { id: row.key(), name: row.value().name })
}

pub fn find(db: State, id: Str) -> Library {
  saved = db.libraries.get(id) else fail calls.not_found("There's no such library.")
  Library { id, name: saved.name }
}

export query list(_user: User, db: State) -> List<Library> { all(db) }

pub type Change =
  | renamed(to: Text)
  | appointed(name: Text, number: Int)
  | removed(name: Text, number: Int)
  | disabled(name: Text, number: Int)
  | enabled(name: Text, number: Int)

// `library_name` is what it was called just before the change.
pub data Line { library_name: Text, change: Change, secretary: Text, date: Date }

pub data History { library: Library, lines: List<Line> }  // newest first

export query history(_user: User, db: State, id: Text) -> History {
  library = find(db, id)
  lines = db.history.all().under(id).reversed().map(row => shown(db, row.value()))
  History { library, lines }
}

fn shown(db: State, line: HistoryLine) -> Line {
  Line {
    library_name: line.library_name,
    change: match line.event {
      :renamed(to) => :renamed(to)
      :appointed(director) => :appointed(director.name, director.number)
      :removed(director) => :removed(director.name, director.number)
      :disabled(director) => :disabled(director.name, director.number)
      :enabled(director) => :enabled(director.name, director.number)
    },
    secretary: db.signer_name(line.signed),
    date: line.date,
  }
}

export mutation add(_secretary: Staff, edit db: State, edit tx: Tx, name: Name) -> Text {
  id = tx.new_id()
  check_may_take(db, id, name)
  db.libraries.insert(id, state.Library { name })
  id
}

export mutation rename(
  _secretary: Staff,
  edit db: State,
  edit tx: Tx,
  id: Text,
  name: Edit<Name>,
) -> Name {
  new_name = name.over(find(db, id).name)
  check_may_take(db, id, new_name)
  db.rename_library(id, new_name, db.signature(tx))
  new_name
}

fn check_may_take(db: State, id: Str, name: Name) {
  hidden_characters.refuse_if_new(db, :library(id), name)
  if db.libraries.has_conflict(id, state.Library { name }) {
    fail calls.invalid(
      "There's already a library called {set_apart(unicode.trim(name))}.",
      field: "name",
    )
  }

  if db.former_holder(name) is some(holder) and holder != id {
    fail calls.invalid(
      "That's a former name of {set_apart(db.name_of_library(holder))}, so no other library can have it.",
      field: "name",
    )
  }
}
