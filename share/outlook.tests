import ./ledger { day, sample_ledger }

test "a third library's withdrawal ends the term for the other two, until the number is met again" {
  var ledger = sample_ledger()
  ledger.set_ratified("d", day(30), true)
  expect binding_periods(ledger, [], "a", "b")
    == [Period { starts: day(10), ends: day(20) }, Period { starts: day(30) }]
  expect binding_periods(ledger, [], "a", "c") == [Period { starts: day(10), ends: day(20) }]
}

test "a term runs without a break if one library starts on the day that another leaves" {
  var ledger = sample_ledger()
  ledger.set_ratified("d", day(20), true)
  expect in_force_periods(ledger) == [Period { starts: day(10) }]
}

test "a term is due from 90 days before it starts" {
  ledger = sample_ledger()
  expect verdict(ledger, [], "a", "b", day(-80)) == :due(day(10))
  expect verdict(ledger, [], "a", "b", day(-81)) == :nearly
}

test "a term is nearly there from 90 days before it's two short" {
  ledger = sample_ledger()
  expect verdict(ledger, [], "a", "b", day(-89)) == :nearly
  expect verdict(ledger, [], "a", "b", day(-90)) == :remote
}

test "a term is nearly there if one of the two has ratified it, and at most two more are needed" {
  var ledger = sample_ledger()
  expect shortfall(ledger, "a", "d", day(1)) == 2
    and verdict(ledger, [], "a", "d", day(1)) == :nearly

  // The number is met, and D still has to ratify.
  expect shortfall(ledger, "d", "a", day(10)) == 1
    and verdict(ledger, [], "d", "a", day(10)) == :nearly
  expect shortfall(ledger, "d", "e", day(10)) == 2
    and verdict(ledger, [], "d", "e", day(10)) == :remote

  ledger.set_required(day(20), 5)
  expect shortfall(ledger, "a", "b", day(20)) == 3
    and verdict(ledger, [], "a", "b", day(20)) == :remote
}

// ## A plain model, which keeps a cell for each library on each day

const last_day = 12

type DayNumber = Int where 1 <= it < last_day
type LibraryNumber = Int where 0 <= it < 4
type SmallRequirement = Int where 2 <= it <= 5
type Entry = decide(LibraryNumber, DayNumber, Bool) | set_required(DayNumber, SmallRequirement)

data Cells { has_ratified: [Bool; 4] = [false; 4], required: Int? = none }

fn Cells.binds_first_two(self) -> Bool {
  @has_ratified[0] and @has_ratified[1] and @has_ratified.count(it => it) >= (@required else 99)
}

// Lets the first two libraries ratify and then others, one at a time, until the term binds the two.
fn Cells.missing(self) -> Int? {
  required = try @required
  var added = @has_ratified[..2].count(it => not it)
  while @has_ratified.count(it => it) + added < required { added += 1 }
  added
}

test "the verdict and its dates match the model" (entries: List<Entry>) {
  var ledger = Ledger {}, days = List.filled(last_day + 1, Cells {})
  for entry in entries {
    match entry {
      :decide(library, starts, is_ratified) => {
        ledger.set_ratified("{library}", day(starts), is_ratified)
        for n in starts..=last_day { days[n].has_ratified[library] = is_ratified }
      }
      :set_required(starts, required) => {
        ledger.set_required(day(starts), required)
        for n in starts..=last_day { days[n].required = required }
      }
    }
  }

  binds = days.map(cells => cells.binds_first_two())
  for n in 0..=last_day {
    found = verdict(ledger, [], "0", "1", day(n))
    expect shortfall(ledger, "0", "1", day(n)) == days[n].missing()
    next_change = binds[n..].find(not binds[n]).map(offset => day(n + offset))
    if binds[n] {
      last_without = binds[..n].find_last_where(it => not it) else panic("day 0 has nothing")
      expect found == :binds(Period { starts: day(last_without + 1), ends: next_change })
    } else if next_change is some(starts) {
      expect found == :due(starts)
    } else if days[n..].any(it => it.has_ratified[..2].has(true) and it.missing() is some(1 | 2)) {
      expect found == :nearly
    } else {
      expect found == :remote
    }
  }
}
