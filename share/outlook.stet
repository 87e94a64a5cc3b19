// What a term's ledger means over time: when it's in force, and how far it is from binding a pair.
// Wherever it's a parameter, `replaced` has the days on which a later version binds that pair.
import time { Date }
import ./ledger { Ledger }
import ./periods { cover, none_between, Period, Standing }
import ./schedule

// The days on which anything about the term may change, in no order. The periods below are found
// by looking at these days alone.
pub fn turning_days(ledger: Ledger) -> List<Date> {
  claim every earlier: Date, later: Date {
    if earlier <= later and none_between(result, earlier, later) {
      is_same_on(ledger, earlier, later)
    }
  }

  claim every day: Date {
    if ledger.required.on(day) is not none { result.any(it => it <= day) }
  }

  days = ledger.required.turning_days() + ledger.ratified.values().flat_map(it => it.turning_days())
  prove every earlier: Date, later: Date {
    if earlier <= later and none_between(days, earlier, later) {
      is_same_on(ledger, earlier, later)
    }
  } by {
    steady_between_steps(ledger, earlier, later)
  }

  days
}

// The same for one pair, for whom a later version's dates matter too.
fn turns_for_pair(ledger: Ledger, replaced: [Period]) -> List<Date> {
  claim every earlier: Date, later: Date {
    if earlier <= later and none_between(result, earlier, later) {
      is_same_on(ledger, earlier, later) and cover(replaced, earlier) == cover(replaced, later)
    }
  }

  claim every day: Date {
    if ledger.required.on(day) is not none { result.any(it => it <= day) }
  }

  turning_days(ledger) + periods.edges(replaced)
}

spec fn is_same_on(ledger: Ledger, earlier: Date, later: Date) -> Bool {
  ledger.required.on(earlier) == ledger.required.on(later)
    and ledger.count(earlier) == ledger.count(later)
    and every id: Text {
      ledger.has_ratified(id, earlier) == ledger.has_ratified(id, later)
    }
}

proof fn steady_between_steps(ledger: Ledger, earlier: Date, later: Date) {
  require earlier <= later and ledger.required.has_no_step_between(earlier, later)
  require every _, own in ledger.ratified { own.has_no_step_between(earlier, later) }
  claim is_same_on(ledger, earlier, later)

  proof schedule.steady_between_steps(ledger.required, earlier, later)
  prove every _, own in ledger.ratified { own.on(earlier) == own.on(later) } by {
    schedule.steady_between_steps(own, earlier, later)
  }
}

pub fn ratified_periods(ledger: Ledger, library_id: Str) -> List<Period> {
  claim every day: Date {
    result.any(it => it.has(day)) == ledger.has_ratified(library_id, day)
  }

  claim periods.are_apart(result)

  own = ledger.ratified.get(library_id) else return []
  periods.where_true(own.turning_days(), day => ledger.has_ratified(library_id, day))
}

pub fn standing(ledger: Ledger, library_id: Str, day: Date) -> Standing {
  claim (result is :within(_)) == ledger.has_ratified(library_id, day)

  periods.standing_on(ratified_periods(ledger, library_id), day)
}

pub fn in_force_periods(ledger: Ledger) -> List<Period> {
  claim every day: Date { result.any(it => it.has(day)) == ledger.is_in_force(day) }
  claim periods.are_apart(result)

  periods.where_true(turning_days(ledger), day => ledger.is_in_force(day))
}

pub fn qualifying_periods(ledger: Ledger, first: Str, second: Str) -> List<Period> {
  claim every day: Date {
    result.any(it => it.has(day)) == ledger.qualifies(first, second, day)
  }

  claim periods.are_apart(result)

  periods.where_true(turning_days(ledger), day => ledger.qualifies(first, second, day))
}

pub fn binds(ledger: Ledger, replaced: [Period], first: Str, second: Str, day: Date) -> Bool {
  ledger.qualifies(first, second, day) and not cover(replaced, day)
}

pub fn binding_periods(
  ledger: Ledger,
  replaced: [Period],
  first: Str,
  second: Str,
) -> List<Period> {
  claim every day: Date {
    result.any(it => it.has(day)) == binds(ledger, replaced, first, second, day)
  }

  claim periods.are_apart(result)

  periods.where_true(
    turns_for_pair(ledger, replaced),
    day => binds(ledger, replaced, first, second, day),
  )
}

// The fewest further ratifications with which the term would qualify for two different libraries
// that day, counting their own. It's none if the term has no number yet.
pub fn shortfall(ledger: Ledger, first: Str, second: Str, day: Date) -> Int? {
  claim (result is none) == (ledger.required.on(day) is none)
  claim (result == 0) == ledger.qualifies(first, second, day)

  required = try ledger.required.on(day)
  own = [first, second].count(library_id => not ledger.has_ratified(library_id, day))
  max(own, required - ledger.count(day))
}

// What a term lacks to bind two libraries on `date`: how many ratifications, and whether each one's
// own is among them.
pub data Gap { date: Date, missing: Int, lacks_first: Bool, lacks_second: Bool }

// The gap on the first day, from this one on, that it's at its smallest. So it doesn't ask for a
// ratification that's only waiting for its date. The days on which the term is replaced are
// skipped, and it's none if the term has no number on any other.
pub fn smallest_gap(
  ledger: Ledger,
  replaced: [Period],
  first: Str,
  second: Str,
  day: Date,
) -> Gap? {
  claim if result is some(gap) {
    day <= gap.date
      and not cover(replaced, gap.date)
      and shortfall(ledger, first, second, gap.date) == gap.missing
      and gap.lacks_first != ledger.has_ratified(first, gap.date)
      and gap.lacks_second != ledger.has_ratified(second, gap.date)
  }

  claim every later: Date {
    if day <= later
        and not cover(replaced, later)
        and shortfall(ledger, first, second, later) is some(missing) {
      result is some(gap) and gap.missing <= missing
    }
  }

  turns = turns_for_pair(ledger, replaced)
  days = [day] + turns.filter(it => day < it).sorted()

  // Each later day is like the last of these that comes before it.
  prove every later: Date {
    if day <= later {
      days.any(
        date => is_same_on(ledger, date, later) and cover(replaced, date) == cover(replaced, later)
      )
    }
  } by {
    if days.filter(it => it <= later).max() is some(latest) {
      prove none_between(turns, latest, later)
    }
  }

  days.filter_map(date => gap_on(ledger, replaced, first, second, date)).min_by(gap => gap.missing)
}

fn gap_on(ledger: Ledger, replaced: [Period], first: Str, second: Str, date: Date) -> Gap? {
  if cover(replaced, date) { return none }
  Gap {
    date,
    missing: try shortfall(ledger, first, second, date),
    lacks_first: not ledger.has_ratified(first, date),
    lacks_second: not ledger.has_ratified(second, date),
  }
}

pub const close_days = 90
pub const close_shortfall = 2

pub type Verdict =
  | binds(Period)
  | due(Date)  // What's on record will make it bind from this date, which is soon.
  | nearly     // It needs only a few more ratifications.
  | remote

pub fn Verdict.is_close(self) -> Bool { self is :due(_) | :nearly }

pub fn verdict(ledger: Ledger, replaced: [Period], first: Str, second: Str, day: Date) -> Verdict {
  claim (result is :binds(_)) == binds(ledger, replaced, first, second, day)

  // It binds them throughout the period that's given, and not on the day that this ends.
  claim if result is :binds(period) {
    period.has(day)
      and (every other: Date {
        if period.has(other) { binds(ledger, replaced, first, second, other) }
      })
      and (period.ends is not some(ends) or not binds(ledger, replaced, first, second, ends))
  }

  // It's due if it starts to bind them within 90 days, and the date is the first on which it does.
  claim if result is :due(starts) {
    day < starts
      and starts.day_number() - day.day_number() <= 90
      and binds(ledger, replaced, first, second, starts)
  }

  claim every later: Date {
    if day < later
        and later.day_number() - day.day_number() <= 90
        and binds(ledger, replaced, first, second, later) {
      result is :binds(_) or (result is :due(starts) and starts <= later)
    }
  }

  // Otherwise it's close if, that day or within 90 days, one of the two has a ratification in
  // effect, it's at most two short, and no later version binds them.
  claim if result is :nearly | :remote {
    (result is :nearly) == any later: Date {
      day <= later
        and later.day_number() - day.day_number() <= 90
        and not cover(replaced, later)
        and (ledger.has_ratified(first, later) or ledger.has_ratified(second, later))
        and ledger.required.on(later) is some(required)
        and ledger.count(later) + 2 >= required
    }
  }

  match periods.standing_on(binding_periods(ledger, replaced, first, second), day) {
    :within(period) => :binds(period)
    :ahead(starts) if is_soon(starts, day) => :due(starts)
    else => if is_nearly_there_soon(ledger, replaced, first, second, day) {
      :nearly
    } else {
      :remote
    }
  }
}

fn is_soon(later: Date, day: Date) -> Bool { later.day_number() - day.day_number() <= close_days }

// Boards often agree on one starting date, so most of a term's ratifications may be still to start.
fn is_nearly_there_soon(
  ledger: Ledger,
  replaced: [Period],
  first: Str,
  second: Str,
  day: Date,
) -> Bool {
  claim result == any later: Date {
    day <= later and is_soon(later, day) and is_nearly_there(ledger, replaced, first, second, later)
  }

  spans = periods.where_true(
    turns_for_pair(ledger, replaced),
    it => is_nearly_there(ledger, replaced, first, second, it),
  )
  spans.any(span => span.has(day) or (day < span.starts and is_soon(span.starts, day)))
}

// A term that neither library has taken up isn't close for them, however popular it is.
fn is_nearly_there(ledger: Ledger, replaced: [Period], first: Str, second: Str, day: Date) -> Bool {
  (ledger.has_ratified(first, day) or ledger.has_ratified(second, day))
    and shortfall(ledger, first, second, day) is some(missing)
    and missing <= close_shortfall
    and not cover(replaced, day)
}
