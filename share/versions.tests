// Compares a preview with a plain model, which keeps a cell for each version on each day.
import ./ledger { day }

const last_day = 6

type Which = Int where 0 <= it < 3
type Who = Int where 0 <= it < 4
type DayNumber = Int where 1 <= it <= last_day
type SmallRequirement = Int where 2 <= it <= 5
type Entry = decide(Which, Who, DayNumber, Bool) | set_required(Which, DayNumber, SmallRequirement)

data Cell { has_ratified: [Bool; 4] = [false; 4], required: Int = 99 }

data World {
  all: List<Version> = List.filled_by(3, number => Version { number, ledger: Ledger {} }),
  days: List<List<Cell>> = List.filled(last_day + 1, List.filled(3, Cell {})),
}

fn World.enter(edit self, entry: Entry) {
  match entry {
    :decide(which, who, starts, is_ratified) => {
      @all[which].ledger.set_ratified("{who}", day(starts), is_ratified)
      for n in starts..=last_day { @days[n][which].has_ratified[who] = is_ratified }
    }
    :set_required(which, starts, required) => {
      @all[which].ledger.set_required(day(starts), required)
      for n in starts..=last_day { @days[n][which].required = required }
    }
  }
}

fn World.version(self, first: Int, second: Int, n: Int) -> Int? {
  @days[n].find_last_where(cell => {
    cell.has_ratified[first]
      and cell.has_ratified[second]
      and cell.has_ratified.count(it => it) >= cell.required
  })
}

test "a preview has each move of each pair, at its first date" (
  entries: [Entry; 8],
  change: Entry,
) {
  // Each version starts with every library but one.
  var before = World {}
  for which in 0..3 {
    before.enter(:set_required(which, 1, 2))
    for who in 0..4 { before.enter(:decide(which, who, 1, who != which)) }
  }

  for entry in entries { before.enter(entry) }
  var after = copy before
  after.enter(change)

  found = shifts(before.all, after.all.reversed(), day(0))
  dates = found.keys().map(it => it.date)
  expect dates == dates.sorted()
  for first in 0..4 {
    for second in first + 1..4 {
      var expected = List<Shift>()
      for n in 1..=last_day {
        eve = after.version(first, second, n - 1)
        from = before.version(first, second, n) else eve else continue
        to = after.version(first, second, n) else continue
        if from == to or expected.any(it => it.from == from and it.to == to) { continue }
        expected.push(Shift { date: day(n), from, to, is_switch: eve == from })
      }

      pair: (Text, Text) = ("{first}", "{second}")
      expect found.filter((_, pairs) => pairs.has(pair)).keys() == expected
    }
  }
}
