// Every pair of libraries at a glance.
import server/backend { Now, User }
import ./account
import ./libraries { Library }
import ./state { State }

// `shared` has how many terms bind this library and each other today, by that one's id. It leaves
// out those for which that's none.
pub data Line { library: Library, director: Text?, shared: Map<Text, Int> }

export query lines(_user: User, db: State, now: Now) -> List<Line> {
  var lines = libraries.all(db)
    .map(library => Line { director: director_of(db, library.id), library, shared: Map() })
  today = db.date_at(now)
  for number in db.terms.all().keys() {
    ledger = db.ledger(number)
    if not ledger.is_in_force(today) { continue }

    parties = ledger.ratified.keys().filter(id => ledger.has_ratified(id, today))
    for edit line in lines {
      if not parties.has(line.library.id) { continue }
      for other in parties {
        if other != line.library.id { line.shared.get_or_insert(other, 0) += 1 }
      }
    }
  }

  lines
}

fn director_of(db: State, library_id: Str) -> Text? {
  (user_id, _) = try db.posts.find(it => it.directed, library_id)
  account.name_of(db, user_id)
}
