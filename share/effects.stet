// What a change to a term's ledger would do to its being in force, as a preview tells it.
import time { Date }
import ./ledger { Ledger }
import ./outlook
import ./periods { is_eve_of }

// Each has the first day that the term would gain, or the first that it would lose.
pub type Effect = starts(Date) | calls_off_stop(Date) | falls_short(Date) | calls_off_start(Date)

pub fn of(before: Ledger, after: Ledger, today: Date, is_taking_back: Bool) -> List<Effect> {
  claim every effect in result { comes_true(effect, before, after, today) }
  claim result.is_empty() == every day: Date { before.is_in_force(day) == after.is_in_force(day) }

  var found = List<Effect>()
  if first_day_only_in(after, before) is some(day) {
    // A stop that came this morning can't be called off.
    stays = today < day and is_in_force_on_eve(after, day)
    found.push(if stays { :calls_off_stop(day) } else { :starts(day) })
  }

  if first_day_only_in(before, after) is some(day) {
    is_called_off = is_taking_back and not is_in_force_on_eve(after, day)
    found.push(if is_called_off { :calls_off_start(day) } else { :falls_short(day) })
  }

  found
}

// What someone who is told of an effect will take to be so.
spec fn comes_true(effect: Effect, before: Ledger, after: Ledger, today: Date) -> Bool {
  match effect {
    :starts(day) => after.is_in_force(day)
      and not before.is_in_force(day)
      and (day <= today
        or every eve: Date { not is_eve_of(eve, day) or not after.is_in_force(eve) })
    :calls_off_stop(day) => after.is_in_force(day)
      and not before.is_in_force(day)
      and today < day
      and every eve: Date {
        if is_eve_of(eve, day) { before.is_in_force(eve) and after.is_in_force(eve) }
      }
    :falls_short(day) => before.is_in_force(day) and not after.is_in_force(day)
    :calls_off_start(day) => before.is_in_force(day)
      and not after.is_in_force(day)
      and every eve: Date {
        if is_eve_of(eve, day) { not before.is_in_force(eve) and not after.is_in_force(eve) }
      }
  }
}

fn is_in_force_on_eve(ledger: Ledger, day: Date) -> Bool {
  day.plus_days(-1) is some(eve) and ledger.is_in_force(eve)
}

// The first day on which the term is in force by one ledger, and isn't by the other.
fn first_day_only_in(ledger: Ledger, other: Ledger) -> Date? {
  claim if result is some(first) { ledger.is_in_force(first) and not other.is_in_force(first) }
  claim every day: Date {
    if ledger.is_in_force(day) and not other.is_in_force(day) {
      result is some(first) and first <= day
    }
  }

  days = outlook.turning_days(ledger) + outlook.turning_days(other)

  // Each day is like the last of these that isn't after it.
  prove every day: Date {
    if ledger.is_in_force(day) and not other.is_in_force(day) {
      days.any(it => it <= day and ledger.is_in_force(it) and not other.is_in_force(it))
    }
  } by {
    if days.filter(it => it <= day).max() is some(latest) {
      prove periods.none_between(outlook.turning_days(ledger), latest, day)
      prove periods.none_between(outlook.turning_days(other), latest, day)
      prove ledger.is_in_force(latest) and not other.is_in_force(latest)
    }
  }

  days.filter(day => ledger.is_in_force(day) and not other.is_in_force(day)).min()
}
