// The changes that are on record for days still to come, so that no notice takes a library by
// surprise.
import time { Date }
import server/backend { Now, User }
import ../share/ledger { Ledger }
import ../share/outlook
import ../share/periods { is_eve_of, Period }
import ./state { State }

pub type Change =
  | joins(library: Text)
  | withdraws(library: Text)
  | needs(required: Int)
  | comes_into_force
  | lapses

pub data Cited { number: Int, title: Text }

// All that changes about one term on one day, with the causes before their effect.
pub data Turn {
  date: Date,
  number: Int,
  title: Text,
  replaces: Cited?,
  changes: List<Change>,
  has_later_version: Bool,
}

// Gives the soonest first.
export query list(_user: User, db: State, now: Now) -> List<Turn> {
  today = db.date_at(now)
  var turns = List<Turn>()
  for row in db.terms.all() {
    (term_number, term) = (row.key(), row.value())
    if term.is_retracted { continue }

    var by_date = Map<Date, List<Change>>()
    for (date, change) in dated_changes(db, db.ledger(term_number), today) {
      if today < date { by_date.get_or_insert(date, []).push(change) }
    }

    has_later_version = db.has_later_version(term_number)
    replaces = term.replaces.map(it => cited(db, it.number))
    for date, changes in by_date {
      turns.push(Turn {
        date,
        number: term_number,
        title: term.wording.title,
        replaces,
        changes,
        has_later_version,
      })
    }
  }

  turns.sorted_by(turn => turn.date)
}

fn cited(db: State, term_number: Int) -> Cited {
  title = db.terms.get(term_number)?.wording.title else panic("a term is never removed")
  Cited { number: term_number, title }
}

fn dated_changes(db: State, ledger: Ledger, today: Date) -> List<(Date, Change)> {
  // A term is said to start or lapse on just those days on which it does.
  claim every eve: Date, date: Date {
    if is_eve_of(eve, date) {
      result.has((date, :comes_into_force))
          == (ledger.is_in_force(date) and not ledger.is_in_force(eve))
        and result.has((date, :lapses))
          == (ledger.is_in_force(eve) and not ledger.is_in_force(date))
    }
  }

  var found = List<(Date, Change)>()
  for id, _ in ledger.ratified {
    invariant every (_, change) in found { change is :joins(_) | :withdraws(_) }

    name = db.name_of_library(id)
    found += edges(outlook.ratified_periods(ledger, id), :joins(name), :withdraws(name))
  }

  for (date, required) in ledger.required.changes_after(today) {
    invariant every (_, change) in found { change is not :comes_into_force | :lapses }

    found.push((date, :needs(required)))
  }

  in_force = outlook.in_force_periods(ledger)
  prove every eve: Date, date: Date {
    if is_eve_of(eve, date) {
      in_force.any(it => it.starts == date)
          == (ledger.is_in_force(date) and not ledger.is_in_force(eve))
        and in_force.any(it => it.ends == date)
          == (ledger.is_in_force(eve) and not ledger.is_in_force(date))
    }
  } by {
    periods.edges_are_turns(in_force, eve, date)
  }

  found + edges(in_force, :comes_into_force, :lapses)
}

fn edges(spans: [Period], at_start: Change, at_end: Change) -> List<(Date, Change)> {
  proved require at_start != at_end
  claim every (_, change) in result { change == at_start or change == at_end }
  claim every date: Date {
    result.has((date, at_start)) == spans.any(it => it.starts == date)
  }

  claim every date: Date {
    result.has((date, at_end)) == spans.any(it => it.ends == date)
  }

  spans.map(it => (it.starts, copy at_start))
    + spans.filter_map(it => it.ends.map(ends => (ends, copy at_end)))
}
