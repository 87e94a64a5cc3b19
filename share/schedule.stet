// A value that changes on given dates, such as whether a library has a ratification in effect.
import time { Date }

pub data Step<T> { starts: Date, value: T }

// The steps are in the order that they were decided, which needn't be the order of their dates. A
// later step overrides the earlier ones from its date on, which is how a notice is taken back.
pub data Schedule<T> { steps: List<Step<T>> = [] }

// Returns none if nothing had started by that day.
pub fn Schedule.on<T: Copy>(self, day: Date) -> T? {
  claim (result is none) == @steps.all(step => day < step.starts)

  @steps.last_where(step => step.starts <= day)?.value
}

pub fn Schedule.set_from<T: Copy + Equal>(edit self, starts: Date, take value: T) {
  claim every day: Date {
    @on(day) == if day < starts { old @on(day) } else { some(value) }
  }

  @steps.push(Step { starts, value })
}

pub fn Schedule.turning_days<T>(self) -> List<Date> { @steps.map(step => step.starts) }

// The later days on which the value changes, each with its new value.
pub fn Schedule.changes_after<T: Copy + Equal + Owned>(self, day: Date) -> List<(Date, T)> {
  var changes = List<(Date, T)>(), current = @on(day)
  for later in @turning_days().filter(it => day < it).sorted() {
    if @on(later) is some(value) and current != value {
      changes.push((later, value))
      current = value
    }
  }

  changes
}

pub spec fn Schedule.has_no_step_between<T>(self, earlier: Date, later: Date) -> Bool {
  every step in @steps { step.starts <= earlier or later < step.starts }
}

pub proof fn steady_between_steps<T: Copy + Equal>(
  schedule: Schedule<T>,
  earlier: Date,
  later: Date,
) {
  require earlier <= later and schedule.has_no_step_between(earlier, later)
  claim schedule.on(earlier) == schedule.on(later)
}
