// The changes that are on record for days still to come, so that no notice takes a library by
// surprise.
import time { Date }
import server/backend { Now, User }
import ../share/ledger { Ledger }
import ../share/outlook
import ../share/periods { Period }
import ./libraries
import ./state { State }

pub type Change =
  | joins(library: Text)
  | withdraws(library: Text)
  | needs(required: Int)
  | comes_into_force
  | lapses

// All that changes about one term on one day, with the causes before their effect.
pub data Turn { date: Date, number: Int, title: Text, changes: List<Change> }

// Gives the soonest first.
export query list(_user: User, db: State, now: Now) -> List<Turn> {
  today = db.date_at(now)
  var turns = List<Turn>()
  for row in db.terms.all() {
    (number, term) = (row.key(), row.value())
    if term.is_retracted { continue }

    var by_date = Map<Date, List<Change>>()
    for (date, change) in dated_changes(db, db.ledger(number), today) {
      if today < date { by_date.get_or_insert(date, []).push(change) }
    }

    for date, changes in by_date {
      turns.push(Turn { date, number, title: term.wording.title, changes })
    }
  }

  turns.sorted_by(turn => turn.date)
}

fn dated_changes(db: State, ledger: Ledger, today: Date) -> List<(Date, Change)> {
  var found = List<(Date, Change)>()
  for id, _ in ledger.ratified {
    name = libraries.name_of(db, id)
    found += edges(outlook.ratified_periods(ledger, id), :joins(name), :withdraws(name))
  }

  for (date, required) in ledger.required.changes_after(today) {
    found.push((date, :needs(required)))
  }

  found + edges(outlook.in_force_periods(ledger), :comes_into_force, :lapses)
}

fn edges(spans: [Period], at_start: Change, at_end: Change) -> List<(Date, Change)> {
  spans.map(it => (it.starts, copy at_start))
    + spans.filter_map(it => it.ends.map(ends => (ends, copy at_end)))
}
