// What a library can do about a term, and which of those are open to it today.
import time { Date }
import ./ledger { Ledger }
import ./outlook
import ./periods { is_eve_of }

// `is_ratified` is where the act leaves the library, from its date on.
pub table Act         | is_ratified: Bool {
  ratify              | true
  withdraw            | false
  cancel_ratification | false
  cancel_withdrawal   | true
}

// A library ratifies and withdraws by turns. Until the date of its latest act comes, it may take
// that back, by recording the opposite for the same date.
pub data Choices { next: Act, earliest: Date, taking_back: (Act, Date)? = none }

pub fn choices(ledger: Ledger, library_id: Str, today: Date) -> Choices {
  // No date is offered that's on or before a start or an end that the library still has to come.
  claim every eve: Date, day: Date {
    if is_eve_of(eve, day)
        and today < day
        and ledger.has_ratified(library_id, eve) != ledger.has_ratified(library_id, day) {
      day < result.earliest
    }
  }

  latest = outlook.ratified_periods(ledger, library_id).last()
    else return Choices { next: :ratify, earliest: today }

  match latest.ends {
    none if today < latest.starts => Choices {
      next: :withdraw,
      earliest: day_after(latest.starts),
      taking_back: (:cancel_ratification, latest.starts),
    }
    none => Choices { next: :withdraw, earliest: day_after(today) }
    some(ends) if today < ends => Choices {
      next: :ratify,
      earliest: day_after(ends),
      taking_back: (:cancel_withdrawal, ends),
    }
    some(_) => Choices { next: :ratify, earliest: today }
  }
}

// The calendar stops at the end of 9999.
pub fn day_after(day: Date) -> Date { day.plus_days(1) else day }
