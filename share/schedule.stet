// A value that changes on given dates, such as whether a library has a ratification in effect.
import time { Date }
import ./periods { is_eve_of }

pub data Step<T> { starts: Date, value: T }

// The steps are in the order that they were decided, which needn't be the order of their dates. A
// later step overrides the earlier ones from its date on, which is how a notice is taken back.
pub data Schedule<T> { steps: List<Step<T>> = [] }

// Returns none if nothing had started by that day.
pub fn Schedule.on<T: Copy>(self, day: Date) -> T? {
  claim (result is none) == @steps.all(step => day < step.starts)

  @steps.last_where(step => step.starts <= day)?.value
}

pub fn Schedule.set_from<T: Copy + Equal>(edit self, starts: Date, take value: T) {
  claim every day: Date {
    @on(day) == if day < starts { old @on(day) } else { some(value) }
  }

  @steps.push(Step { starts, value })
}

pub fn Schedule.turning_days<T>(self) -> List<Date> { @steps.map(step => step.starts) }

// The later days on which the value changes, each with its new value.
pub fn Schedule.changes_after<T: Copy + Equal + Owned>(self, day: Date) -> List<(Date, T)> {
  var changes = List<(Date, T)>(), current = @on(day)
  for later in @turning_days().filter(it => day < it).sorted() {
    if @on(later) is some(value) and current != value {
      changes.push((later, value))
      current = value
    }
  }

  changes
}

// The steps that are still to start, and never would if a new one were set from `starts`. They're
// soonest first.
pub fn Schedule.canceled_by<T: Copy + Equal + Owned>(
  self,
  starts: Date,
  today: Date,
) -> List<Step<T>> {
  // Each of them was really on its way.
  claim every step in result {
    today < step.starts and starts <= step.starts and @on(step.starts) == step.value
  }

  // No change that was due is called off without being named.
  claim every eve: Date, day: Date {
    if is_eve_of(eve, day) and today < day and starts <= day and @on(eve) != @on(day) {
      result.any(step => step.starts == day)
    }
  }

  var found = List<Step<T>>()
  for at, step in reverse @steps {
    invariant every it in found {
      today < it.starts and starts <= it.starts and @on(it.starts) == it.value
    }

    invariant every later in at..@steps.size {
      found.last() is some(next) and next.starts <= @steps[later].starts
    }

    invariant every eve: Date, day: Date {
      if is_eve_of(eve, day) and found.last() is some(next) and next.starts <= day {
        @on(eve) == @on(day) or found.any(it => it.starts == day)
      }
    }

    // Any step before this one either starts as early, or was canceled by it.
    if step.starts <= today or step.starts < starts { break }
    if found.last() is not some(next) or step.starts < next.starts { found.push(copy step) }
  }

  found.reversed()
}

pub spec fn Schedule.has_no_step_between<T>(self, earlier: Date, later: Date) -> Bool {
  every step in @steps { step.starts <= earlier or later < step.starts }
}

pub proof fn steady_between_steps<T: Copy + Equal>(
  schedule: Schedule<T>,
  earlier: Date,
  later: Date,
) {
  require earlier <= later and schedule.has_no_step_between(earlier, later)
  claim schedule.on(earlier) == schedule.on(later)
}
