// Everything that's been decided about one term, and the rule for whom it qualifies. The server
// answers from this, and the page uses it to show what a decision would do before it's made.
import time { Date }
import ./schedule { Schedule }

pub type Required = Int where it >= 2, "Enter 2 or more, since a term is between two libraries."

pub data Ledger {
  ratified: Map<Text, Schedule<Bool>> = Map(),  // by library id
  required: Schedule<Required> = Schedule {},
}

// Whether the library has a ratification in effect that day.
pub fn Ledger.has_ratified(self, library_id: Str, day: Date) -> Bool {
  @ratified.get(library_id) is some(schedule) and schedule.on(day) == true
}

// How many libraries have a ratification in effect that day.
pub fn Ledger.count(self, day: Date) -> Int {
  claim result == @ratified.keys().count(library_id => @has_ratified(library_id, day))

  @ratified.count((_, schedule) => schedule.on(day) == true)
}

pub fn Ledger.is_in_force(self, day: Date) -> Bool {
  @required.on(day) is some(required) and @count(day) >= required
}

// A term that qualifies for two libraries binds them, unless a later version qualifies too.
pub fn Ledger.qualifies(self, first: Str, second: Str, day: Date) -> Bool {
  claim result
    == (@has_ratified(first, day)
      and @has_ratified(second, day)
      and @required.on(day) is some(required)
      and @ratified.keys().count(library_id => @has_ratified(library_id, day)) >= required)

  @has_ratified(first, day) and @has_ratified(second, day) and @is_in_force(day)
}

// The libraries for any two of which the term qualifies that day, each once.
pub fn Ledger.parties(self, day: Date) -> List<Text> {
  claim every first: Text, second: Text {
    (result.has(first) and result.has(second)) == @qualifies(first, second, day)
  }

  claim result.all_distinct(id => id)

  if not @is_in_force(day) { return [] }
  @ratified.keys().filter(id => @has_ratified(id, day))
}

// The count doesn't fall while every library that had ratified still has.
pub proof fn count_follows_ratifiers(before: Ledger, after: Ledger, day: Date) {
  require every id: Text {
    not before.has_ratified(id, day) or after.has_ratified(id, day)
  }

  claim before.count(day) <= after.count(day)

  pigeonhole(
    before.ratified.keys().filter(id => before.has_ratified(id, day)),
    id => id,
    after.ratified.keys().filter(id => after.has_ratified(id, day)),
  )
}

// Whether two ledgers have the same number that day, and the same ratifications in effect.
pub spec fn agree_on(one: Ledger, other: Ledger, day: Date) -> Bool {
  one.required.on(day) == other.required.on(day)
    and one.count(day) == other.count(day)
    and every id: Text { one.has_ratified(id, day) == other.has_ratified(id, day) }
}

// What staff rely on when a ledger changes: every answer for a day that has passed is the same, and
// a term that qualified for two libraries today still does.
pub spec fn honors(before: Ledger, after: Ledger, today: Date) -> Bool {
  every first: Text, second: Text {
    (not before.qualifies(first, second, today) or after.qualifies(first, second, today))
      and every day: Date {
        if day < today {
          after.qualifies(first, second, day) == before.qualifies(first, second, day)
        }
      }
  }
}

// Whether a decision may be given this date. One that releases a library has to wait until
// tomorrow.
pub fn may_decide(starts: Date, is_ratified: Bool, today: Date) -> Bool {
  today < starts or (starts == today and is_ratified)
}

// Records that a library's ratification is in effect from a day on, or that it isn't.
pub fn Ledger.set_ratified(edit self, library_id: Str, starts: Date, is_ratified: Bool) {
  claim every day: Date {
    @has_ratified(library_id, day)
      == if day < starts { old @has_ratified(library_id, day) } else { is_ratified }
  }

  // No library is committed or released by what another decides.
  claim every other: Text, day: Date {
    other == library_id or @has_ratified(other, day) == old @has_ratified(other, day)
  }

  // No answer changes for an earlier day, and a ratification never takes a term from anyone.
  claim every first: Text, second: Text, day: Date {
    if day < starts {
      @qualifies(first, second, day) == old @qualifies(first, second, day)
    }
  }

  claim every first: Text, second: Text, day: Date {
    if is_ratified and old @qualifies(first, second, day) { @qualifies(first, second, day) }
  }

  claim every today: Date {
    if may_decide(starts, is_ratified, today) { honors(old self, self, today) }
  }

  @ratified.get_or_insert(library_id, Schedule {}).set_from(starts, is_ratified)
}

// Whether a number may be given this date. One that would stop the term has to wait until tomorrow.
pub fn Ledger.may_require(self, starts: Date, required: Required, today: Date) -> Bool {
  stops_it_today = @is_in_force(today) and @count(today) < required
  today < starts or (starts == today and not stops_it_today)
}

// Records how many ratifications are needed from a day on.
pub fn Ledger.set_required(edit self, starts: Date, required: Required) {
  claim every day: Date {
    if starts <= day { @required.on(day) == required }
  }

  claim identical(@ratified, old @ratified)

  // If the date is allowed, the past is as it was, and nobody loses a term that qualifies today.
  claim every today: Date {
    if old @may_require(starts, required, today) { honors(old self, self, today) }
  }

  @required.set_from(starts, required)
}
