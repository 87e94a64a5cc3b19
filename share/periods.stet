// Stretches of days, such as those on which a term binds two libraries.
import time { Date }

// `ends` is the first day that's outside the period, or none if no end is in sight.
pub data Period { starts: Date, ends: Date? = none }

pub fn Period.has(self, day: Date) -> Bool {
  @starts <= day and (@ends is not some(ends) or day < ends)
}

pub fn cover(periods: [Period], day: Date) -> Bool { periods.any(it => it.has(day)) }

// Whether none of the days comes after `earlier`, up to and including `later`.
pub spec fn none_between(days: [Date], earlier: Date, later: Date) -> Bool {
  every day in days { day <= earlier or later < day }
}

pub spec fn is_eve_of(eve: Date, day: Date) -> Bool { eve.day_number() + 1 == day.day_number() }

// Whether the periods are in order, with a gap after each, and none is empty.
pub spec fn are_apart(periods: [Period]) -> Bool {
  (every period in periods { period.has(period.starts) })
    and every i in 0..periods.size, j in 0..i {
      periods[j].ends is some(ends) and ends < periods[i].starts
    }
}

// A period starts on each day that's covered after one that isn't, and ends on the reverse.
pub proof fn edges_are_turns(periods: [Period], eve: Date, day: Date) {
  require are_apart(periods), is_eve_of(eve, day)

  spec has_eve = periods.any(it => it.has(eve))
  spec has_day = periods.any(it => it.has(day))
  claim periods.any(it => it.starts == day) == (has_day and not has_eve)
  claim periods.any(it => it.ends == day) == (has_eve and not has_day)

  prove every other: Date { (other <= eve) == (other < day) }
}

// The days on which any of the periods starts or ends. They may overlap, and be in any order.
pub fn edges(periods: [Period]) -> List<Date> {
  claim every earlier: Date, later: Date {
    if earlier <= later and none_between(result, earlier, later) {
      cover(periods, earlier) == cover(periods, later)
    }
  }

  periods.map(it => it.starts) + periods.filter_map(it => it.ends)
}

// Returns the periods in which `holds` is true, which has to be false before the first of
// `turning_days`, and to change only on those.
pub fn where_true(turning_days: [Date], holds: pure fn(Date) -> Bool) -> List<Period> {
  proved require every day: Date {
    if holds(day) { turning_days.any(it => it <= day) }
  }

  proved require every earlier: Date, later: Date {
    if earlier <= later and none_between(turning_days, earlier, later) {
      holds(earlier) == holds(later)
    }
  }

  claim every day: Date { result.any(period => period.has(day)) == holds(day) }
  claim are_apart(result)

  days = turning_days.sorted()
  var found = List<Period>(), open_since: Date? = none
  for at, day in days {
    invariant (open_since is not none) == (at > 0 and holds(days[at - 1]))
    invariant if open_since is some(starts) { starts <= days[at - 1] }
    invariant every period in found {
      at > 0 and period.ends is some(ends) and ends <= days[at - 1]
    }

    invariant are_apart(found)
    invariant every period in found { period.ends is some(ends) and not holds(ends) }
    invariant if open_since is some(starts) {
      holds(starts) and every period in found { period.ends is some(ends) and ends < starts }
    }

    invariant every past: Date {
      if at == days.size or past < days[at] {
        holds(past)
          == (found.any(period => period.has(past))
            or (open_since is some(starts) and starts <= past))
      }
    }

    if holds(day) {
      if open_since is none { open_since = day }
    } else if open_since.take() is some(starts) {
      found.push(Period { starts, ends: day })
    }
  }

  if open_since is some(starts) { found.push(Period { starts }) }
  found
}

// How a day lies among some periods.
pub type Standing =
  | within(Period)
  | ahead(Date)  // The next one starts on this date.
  | ended(Date)  // The last one ended on this date.
  | no_periods

pub fn standing_on(periods: [Period], day: Date) -> Standing {
  claim (result is :within(_)) == periods.any(period => period.has(day))
  claim if result is :within(period) { periods.has(period) and period.has(day) }

  if periods.first_where(period => period.has(day)) is some(period) { return :within(period) }
  if periods.first_where(period => day < period.starts) is some(next) { return :ahead(next.starts) }
  if periods.last()?.ends is some(ends) { :ended(ends) } else { :no_periods }
}
