// What a library can do about a term, and which of those are open to it today.
import time { Date }
import ./ledger { Ledger }
import ./outlook
import ./periods { is_eve_of }

// `is_ratified` is where the act leaves the library, from its date on.
pub table Act         | is_ratified: Bool {
  ratify              | true
  withdraw            | false
  cancel_ratification | false
  cancel_withdrawal   | true
}

pub fn Act.is_taking_back(self) -> Bool { self is :cancel_ratification | :cancel_withdrawal }

// A library ratifies and withdraws by turns. Until the date of its latest act comes, it may take
// that back, by recording the opposite for the same date. `earliest` is none if that date is the
// calendar's last, at the end of 9999.
pub data Choices { next: Act, earliest: Date?, taking_back: (Act, Date)? = none }

pub fn Choices.allows(self, starts: Date) -> Bool { @earliest is some(first) and first <= starts }

pub fn choices(ledger: Ledger, library_id: Str, today: Date) -> Choices {
  // No date is offered that's on or before a start or an end that the library still has to come.
  claim every eve: Date, day: Date {
    if is_eve_of(eve, day)
        and today < day
        and ledger.has_ratified(library_id, eve) != ledger.has_ratified(library_id, day) {
      result.earliest is not some(earliest) or day < earliest
    }
  }

  // Some date is offered, unless a decision that can still be taken back is on the very last.
  claim (result.earliest is none)
    == (result.taking_back is some((_, pending)) and pending.plus_days(1) is none)

  latest = outlook.ratified_periods(ledger, library_id).last()
    else return Choices { next: :ratify, earliest: today }

  match latest.ends {
    none if today < latest.starts => Choices {
      next: :withdraw,
      earliest: latest.starts.plus_days(1),
      taking_back: (:cancel_ratification, latest.starts),
    }
    none => Choices { next: :withdraw, earliest: tomorrow(today) }
    some(ends) if today < ends => Choices {
      next: :ratify,
      earliest: ends.plus_days(1),
      taking_back: (:cancel_withdrawal, ends),
    }
    some(_) => Choices { next: :ratify, earliest: today }
  }
}

pub fn tomorrow(today: Date) -> Date { today.plus_days(1) else panic("the year isn't 9999") }
