// Every pair of libraries at a glance.
import time { Date }
import server/backend { Now, User }
import ../share/ledger { Ledger }
import ./account
import ./libraries { Library }
import ./state { State }

// `shared` has how many terms bind this library and each other today, by that one's id. It leaves
// out those for which that's none.
pub data Line { library: Library, director: Text?, shared: Map<Text, Int> }

export query lines(_user: User, db: State, now: Now) -> List<Line> {
  // It counts the terms whose ledgers bind the pair, which are the ones that a lookup lists.
  claim if succeeds and all_ledgers(db) returns ledgers and db.date_at(now) returns today {
    every line in result, other: Text {
      other == line.library.id
        or (line.shared.get(other) else 0)
          == ledgers.count(it => it.qualifies(line.library.id, other, today))
    }
  }

  // No library is left out.
  claim if succeeds { result.map(line => line.library) == libraries.all(db) }

  lines_for(db, all_ledgers(db), db.date_at(now))
}

fn all_ledgers(db: State) -> List<Ledger> {
  claim result.size == db.terms.size()
  claim every i in 0..result.size { identical(result[i], db.ledger(db.terms.entries()[i].0)) }

  db.terms.all().keys().map(number => db.ledger(number))
}

fn lines_for(db: State, ledgers: [Ledger], day: Date) -> List<Line> {
  claim every line in result, other: Text {
    other == line.library.id
      or (line.shared.get(other) else 0)
        == ledgers.count(it => it.qualifies(line.library.id, other, day))
  }

  claim result.map(line => line.library) == libraries.all(db)

  parties_by_term = ledgers.map(ledger => ledger.parties(day))
  prove every id: Text, other: Text {
    parties_by_term.count(it => it.has(id) and it.has(other))
      == ledgers.count(it => it.qualifies(id, other, day))
  }

  libraries.all(db).map(library => Line {
    director: director_of(db, library.id),
    shared: shared_with(library.id, parties_by_term),
    library,
  })
}

fn shared_with(id: Str, parties_by_term: [List<Text>]) -> Map<Text, Int> {
  proved require every parties in parties_by_term { parties.all_distinct(it => it) }
  claim every other: Text {
    other == id
      or (result.get(other) else 0) == parties_by_term.count(it => it.has(id) and it.has(other))
  }

  var shared = Map<Text, Int>()
  for term, parties in parties_by_term {
    invariant every other: Text {
      other == id
        or (shared.get(other) else 0)
          == parties_by_term[..term].count(it => it.has(id) and it.has(other))
    }

    if not parties.has(id) { continue }
    spec earlier = shared
    for at, party in parties {
      invariant every other: Text {
        other == id
          or (shared.get(other) else 0)
            == (earlier.get(other) else 0) + if parties[..at].has(other) { 1 } else { 0 }
      }

      if party != id { shared.get_or_insert(party, 0) += 1 }
    }
  }

  shared
}

fn director_of(db: State, library_id: Str) -> Text? {
  (user_id, _) = try db.posts.find(it => it.directed, library_id)
  account.name_of(db, user_id)
}
