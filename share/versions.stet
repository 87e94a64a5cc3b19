// Which of a term's versions binds two libraries.
import time { Date }
import ./ledger { Ledger }
import ./outlook
import ./periods { cover, Period }

// `number` is the term's, so a version that was proposed later has a higher one.
pub data Version { number: Int, ledger: Ledger }

// The rule itself: of the versions that qualify, only the last proposed binds.
pub spec fn binds(all: [Version], number: Int, first: Str, second: Str, day: Date) -> Bool {
  all.any(it => it.number == number and it.ledger.qualifies(first, second, day))
    and not all.any(it => number < it.number and it.ledger.qualifies(first, second, day))
}

// ## One pair, on every day

// A period in which a version qualifies for the pair.
pub data Spell { number: Int, period: Period }

pub fn spells(all: [Version], first: Str, second: Str) -> List<Spell> {
  all.flat_map(version => spells_of(version, first, second))
}

fn spells_of(version: Version, first: Str, second: Str) -> List<Spell> {
  outlook.qualifying_periods(version.ledger, first, second)
    .map(period => Spell { number: version.number, period })
}

// The days on which a version that's later than this one binds the pair.
pub fn replaced_periods(spells: [Spell], number: Int) -> List<Period> {
  spells.filter(it => number < it.number).map(it => it.period)
}

pub fn binding_on(spells: [Spell], day: Date) -> Int? {
  spells.filter(it => it.period.has(day)).map(it => it.number).max()
}

// ## Every pair, on one day

// A version, and the libraries for any two of which it qualifies.
data Circle { number: Int, parties: Set<Text> }

// `circles` has the versions that are in force, oldest first, and `libraries` all of their parties.
pub type Snapshot { circles: List<Circle>, pub readonly libraries: List<Text> }

pub fn snapshot(all: [Version], day: Date) -> Snapshot {
  circles = all
    .map(it => Circle { number: it.number, parties: Set.of(it.ledger.parties(day)) })
    .filter(it => not it.parties.is_empty())
    .sorted_by(it => it.number)
  Snapshot { libraries: Set.of(circles.flat_map(it => it.parties.keys())).into_list(), circles }
}

pub fn Snapshot.binding(self, first: Str, second: Str) -> Int? {
  @circles.last_where(it => it.parties.has(first) and it.parties.has(second))?.number
}

// Two libraries, and the version that binds them.
data Bond { first: Text, second: Text, number: Int }

// Each pair comes once, with the lower id first.
fn Snapshot.bonds(self) -> List<Bond> {
  @libraries.flat_map(first => @libraries.filter_map(second => @bond(first, second)))
}

fn Snapshot.bond(self, first: Str, second: Str) -> Bond? {
  if first >= second { return none }
  Bond { number: try @binding(first, second), first, second }
}

// How many pairs each version binds, by its number.
pub fn pair_counts(all: [Version], day: Date) -> Map<Int, Int> {
  var counts = Map.of(all, it => (it.number, 0))
  for bond in snapshot(all, day).bonds() { counts.get_or_insert(bond.number, 0) += 1 }
  counts
}

// ## What a change does to the pairs

// Two libraries that have one version in place of another.
pub data Move { first: Text, second: Text, from: Int, to: Int }

// The pairs that one version binds that day before a change, and another after it.
pub fn moves_on(before: [Version], after: [Version], day: Date) -> List<Move> {
  moves_between(snapshot(before, day), snapshot(after, day))
}

fn moves_between(before: Snapshot, after: Snapshot) -> List<Move> {
  before.bonds().filter_map(bond => move_of(bond, after))
}

fn move_of(bond: Bond, after: Snapshot) -> Move? {
  to = try after.binding(bond.first, bond.second)
  if to == bond.number { return none }
  Move { first: bond.first, second: bond.second, from: bond.number, to }
}

// From `date`, some pairs would have version `to` in place of `from`. `is_switch` is whether they'd
// really have `from` on the day before, and weren't just due to get it.
pub data Shift { date: Date, from: Int, to: Int, is_switch: Bool }

// The pairs that a change would move from today on, soonest first, each at the first date on which
// it would make that move. Going straight from one version to another counts too, even for a pair
// that would otherwise be left with none.
pub fn shifts(before: [Version], after: [Version], today: Date) -> Map<Shift, List<(Text, Text)>> {
  turns = (before + after).flat_map(it => outlook.turning_days(it.ledger))
  var found = Map<Shift, List<(Text, Text)>>(), seen = Set<Move>(), eve = snapshot(before, today)
  for date in Set.of([today] + turns.filter(it => today < it).sorted()) {
    (was, now) = (snapshot(before, date), snapshot(after, date))
    if was != now {
      unbroken = moves_between(eve, now).filter(it => was.binding(it.first, it.second) is none)
      for move in moves_between(was, now) + unbroken {
        Move { first, second, from, to } = move
        shift = Shift { date, from, to, is_switch: eve.binding(first, second) == from }
        if seen.add(move) { found.get_or_insert(shift, []).push((first, second)) }
      }
    }

    eve = now
  }

  found
}

// Why something that would make these moves today has to wait, or none if there aren't any. The
// form and the refusal both say this.
pub fn why_not_today(moves: [Move], name_of: fn(Str) -> Text) -> Text? {
  move = try moves.first()
  pair: Text = "{name_of(move.first)} and {name_of(move.second)}"
  rest: Text = if moves.size == 1 {
    ""
  } else {
    ", and {(moves.size - 1).with_noun("more pair", "more pairs")} between versions,"
  }

  "Starting today would move {pair} from term {move.from} to term {move.to}{rest} in the middle of the day."
}
