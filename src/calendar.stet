// The consortium's calendar. Its time zone decides what today is, and so what counts as backdating.
import calls { Edit }
import time { Date }
import tzdata
import server/backend { Now, Staff, Tx, User }
import ./state { State }

pub data Today { date: Date, time_zone: Text, time_left: time.Milliseconds }

export query today(_user: User, db: State, now: Now) -> Today {
  Today { date: db.date_at(now), time_zone: db.time_zone, time_left: db.day_ends(now) - now }
}

export query time_zones(_secretary: Staff) -> List<Text> {
  tzdata.names().filter(name => name == "UTC" or (name.has('/') and not name.starts_with("Etc/")))
}

export mutation set_time_zone(
  _secretary: Staff,
  edit db: State,
  edit tx: Tx,
  change: Edit<Text>,
) -> Text {
  name = change.over(db.time_zone)
  if tzdata.load(name) is none { fail calls.invalid("Choose a time zone from the list.") }

  if db.would_reopen_a_day(name, tx.now) {
    fail calls.invalid(
      "It's still yesterday there, so this would reopen a day that has passed. Try again after midnight there."
    )
  }

  db.move_to_zone(name, tx.now)
  name
}
