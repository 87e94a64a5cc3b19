// Every pair of libraries at a glance.
import time { Date }
import server/backend { Now, User }
import ../share/versions { Snapshot, Version }
import ./libraries { Library }
import ./state { State }

// `shared` has how many terms bind this library and each other today, by that one's id. It leaves
// out those for which that's none.
pub data Line { library: Library, director: Text?, shared: Map<Text, Int> }

export query lines(_user: User, db: State, now: Now) -> List<Line> {
  // It counts one for each set of versions of which any qualifies, since just one of those binds.
  claim if succeeds and all_versions(db) returns sets and db.date_at(now) returns today {
    every line in result, other: Text {
      other == line.library.id
        or (line.shared.get(other) else 0)
          == sets.count(all => all.any(it => it.ledger.qualifies(line.library.id, other, today)))
    }
  }

  // No library is left out.
  claim if succeeds { result.map(line => line.library) == libraries.all(db) }

  lines_for(db, all_versions(db), db.date_at(now))
}

fn all_versions(db: State) -> List<List<Version>> {
  claim result.size == db.originals().size
  claim every i in 0..result.size { identical(result[i], db.versions(db.originals()[i])) }

  db.originals().map(original => db.versions(original))
}

fn lines_for(db: State, sets: [List<Version>], day: Date) -> List<Line> {
  claim every line in result, other: Text {
    other == line.library.id
      or (line.shared.get(other) else 0)
        == sets.count(all => all.any(it => it.ledger.qualifies(line.library.id, other, day)))
  }

  claim result.map(line => line.library) == libraries.all(db)

  snapshots = sets.map(all => versions.snapshot(all, day))
  prove every id: Text, other: Text {
    snapshots.count(it => it.binding(id, other) is not none)
      == sets.count(all => all.any(it => it.ledger.qualifies(id, other, day)))
  }

  libraries.all(db).map(library => Line {
    director: director_of(db, library.id),
    shared: shared_with(library.id, snapshots),
    library,
  })
}

fn shared_with(id: Str, snapshots: [Snapshot]) -> Map<Text, Int> {
  claim every other: Text {
    other == id
      or (result.get(other) else 0) == snapshots.count(it => it.binding(id, other) is not none)
  }

  var shared = Map<Text, Int>()
  for term, snapshot in snapshots {
    invariant every other: Text {
      other == id
        or (shared.get(other) else 0)
          == snapshots[..term].count(it => it.binding(id, other) is not none)
    }

    if not snapshot.libraries.has(id) { continue }
    spec earlier = shared
    for at, party in snapshot.libraries {
      invariant every other: Text {
        other == id
          or (shared.get(other) else 0)
            == (earlier.get(other) else 0)
              + if snapshot.libraries[..at].has(other) and snapshot.binding(id, other) is not none {
                1
              } else {
                0
              }
      }

      if party != id and snapshot.binding(id, party) is not none {
        shared.get_or_insert(party, 0) += 1
      }
    }
  }

  shared
}

fn director_of(db: State, library_id: Str) -> Text? {
  (user_id, _) = try db.posts.find(it => it.directed, library_id)
  db.name_of_person(user_id)
}
