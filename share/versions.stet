// Which of a term's versions binds two libraries.
import time { Date }
import ./ledger { Ledger }
import ./outlook
import ./periods { cover, Period }

// `number` is the term's, so a version that was proposed later has a higher one.
pub data Version { number: Int, ledger: Ledger }

// The rule itself: of the versions that qualify, only the last proposed binds.
pub spec fn binds(all: [Version], term_number: Int, first: Str, second: Str, day: Date) -> Bool {
  opaque

  all.any(it => it.number == term_number and it.ledger.qualifies(first, second, day))
    and not all.any(it => term_number < it.number and it.ledger.qualifies(first, second, day))
}

// The desk is never given two versions to follow, and a replacement never leaves it with none.
pub proof fn just_one_binds(all: [Version], first: Str, second: Str, day: Date) {
  claim every one: Int, other: Int {
    if binds(all, one, first, second, day) and binds(all, other, first, second, day) {
      one == other
    }
  }

  claim all.any(it => binds(all, it.number, first, second, day))
    == all.any(it => it.ledger.qualifies(first, second, day))

  if all.filter(it => it.ledger.qualifies(first, second, day)).map(it => it.number).max()
      is some(last) {
    prove binds(all, last, first, second, day)
  }
}

// Whether `now` has the versions of `was`, and then perhaps more, and the same ones qualify.
pub spec fn qualify_alike(
  was: [Version],
  now: [Version],
  first: Str,
  second: Str,
  day: Date,
) -> Bool {
  was.size <= now.size
    and (every i in 0..was.size {
      now[i].number == was[i].number
        and now[i].ledger.qualifies(first, second, day)
          == was[i].ledger.qualifies(first, second, day)
    })
    and every i in was.size..now.size { not now[i].ledger.qualifies(first, second, day) }
}

pub proof fn the_same_binds(was: [Version], now: [Version], first: Str, second: Str, day: Date) {
  require qualify_alike(was, now, first, second, day)
  claim every term_number: Int {
    binds(now, term_number, first, second, day) == binds(was, term_number, first, second, day)
  }
}

// ## One pair, on every day

// A period in which a version qualifies for the pair.
pub data Spell { number: Int, period: Period }

pub fn spells(all: [Version], first: Str, second: Str) -> List<Spell> {
  claim every spell in result, day: Date {
    if spell.period.has(day) {
      all.any(it => it.number == spell.number and it.ledger.qualifies(first, second, day))
    }
  }

  claim every version in all, day: Date {
    if version.ledger.qualifies(first, second, day) {
      result.any(it => it.number == version.number and it.period.has(day))
    }
  }

  all.flat_map(version => spells_of(version, first, second))
}

fn spells_of(version: Version, first: Str, second: Str) -> List<Spell> {
  claim every it in result {
    it.number == version.number and it.period.has(it.period.starts)
  }

  claim every day: Date {
    result.any(it => it.period.has(day)) == version.ledger.qualifies(first, second, day)
  }

  outlook.qualifying_periods(version.ledger, first, second)
    .map(period => Spell { number: version.number, period })
}

// Versions that never qualify make no difference.
pub proof fn the_same_spells(was: [Version], now: [Version], first: Str, second: Str) {
  require was.size <= now.size and every i in 0..was.size { identical(now[i], was[i]) }
  require every i in was.size..now.size, day: Date {
    not now[i].ledger.qualifies(first, second, day)
  }

  require spells(was, first, second) returns _, spells(now, first, second) returns _
  claim identical(spells(now, first, second), spells(was, first, second))

  prove every i in was.size..now.size { spells_of(now[i], first, second).is_empty() } by {
    if spells_of(now[i], first, second).first() is some(spell) {
      prove now[i].ledger.qualifies(first, second, spell.period.starts)
    }
  }

  prove identical(now[..was.size], was)
  prove every n in was.size..=now.size {
    identical(
      now[..n].flat_map(version => spells_of(version, first, second)),
      was.flat_map(version => spells_of(version, first, second)),
    )
  }
}

// The days on which a version that's later than this one binds the pair.
pub fn replaced_periods(spells: [Spell], term_number: Int) -> List<Period> {
  claim every day: Date {
    cover(result, day) == spells.any(it => term_number < it.number and it.period.has(day))
  }

  spells.filter(it => term_number < it.number).map(it => it.period)
}

pub fn binding_on(spells: [Spell], day: Date) -> Int? {
  spells.filter(it => it.period.has(day)).map(it => it.number).max()
}

// ## Every pair, on one day

// A version, and the libraries for any two of which it qualifies.
data Circle { number: Int, parties: Set<Text> }

// `circles` has the versions that are in force, oldest first, and `libraries` all of their parties.
pub type Snapshot { circles: List<Circle>, pub readonly libraries: List<Text> }
  claim every i in 0..@circles.size, j in 0..i { @circles[j].number <= @circles[i].number }
  claim @libraries.all_distinct(id => id)
  claim has_every_party(@libraries, @circles)

spec fn has_every_party(libraries: [Text], circles: [Circle]) -> Bool {
  opaque

  every circle in circles, id: Text {
    if circle.parties.has(id) { libraries.has(id) }
  }
}

pub fn snapshot(all: [Version], day: Date) -> Snapshot {
  claim every first: Text, second: Text {
    match result.binding(first, second) {
      some(term_number) => binds(all, term_number, first, second, day)
      none => not all.any(it => it.ledger.qualifies(first, second, day))
    }
  }

  claim every first: Text, second: Text {
    (result.binding(first, second) is not none)
      == all.any(it => it.ledger.qualifies(first, second, day))
  }

  circles = circles_of(all, day).sorted_by(it => it.number)
  prove every circle in circles, first: Text, second: Text {
    if circle.parties.has(first) and circle.parties.has(second) {
      all.any(it => it.number == circle.number and it.ledger.qualifies(first, second, day))
    }
  }

  prove every version in all, first: Text, second: Text {
    if version.ledger.qualifies(first, second, day) {
      circles.any(
        it => it.number == version.number and it.parties.has(first) and it.parties.has(second)
      )
    }
  }

  Snapshot { libraries: all_parties(circles), circles }
}

fn circles_of(all: [Version], day: Date) -> List<Circle> {
  claim every circle in result, first: Text, second: Text {
    if circle.parties.has(first) and circle.parties.has(second) {
      all.any(it => it.number == circle.number and it.ledger.qualifies(first, second, day))
    }
  }

  claim every version in all, first: Text, second: Text {
    if version.ledger.qualifies(first, second, day) {
      result.any(
        it => it.number == version.number and it.parties.has(first) and it.parties.has(second)
      )
    }
  }

  all.filter_map(it => circle_of(it, day))
}

fn circle_of(version: Version, day: Date) -> Circle? {
  claim if result is some(circle) { circle.number == version.number }
  claim every first: Text, second: Text {
    version.ledger.qualifies(first, second, day)
      == (result is some(circle) and circle.parties.has(first) and circle.parties.has(second))
  }

  parties = version.ledger.parties(day)
  if parties.is_empty() { return none }
  Circle { number: version.number, parties: Set.of(parties) }
}

fn all_parties(circles: [Circle]) -> List<Text> {
  claim result.all_distinct(id => id)
  claim has_every_party(result, circles)

  var found = Set<Text>()
  for at, circle in circles {
    invariant every i in 0..at, id: Text {
      if circles[i].parties.has(id) { found.has(id) }
    }

    found.add_all(circle.parties)
  }

  found.into_list()
}

pub fn Snapshot.binding(self, first: Str, second: Str) -> Int? {
  claim if result is some(term_number) {
    @circles.any(
      it => it.number == term_number and it.parties.has(first) and it.parties.has(second)
    )
  }

  claim every it in @circles {
    if it.parties.has(first) and it.parties.has(second) {
      result is some(term_number) and it.number <= term_number
    }
  }

  @circles.last_where(it => it.parties.has(first) and it.parties.has(second))?.number
}

// Two libraries, and the version that binds them.
data Bond { first: Text, second: Text, number: Int }

// Each pair comes once, with the lower id first.
fn Snapshot.bonds(self) -> List<Bond> {
  claim every it in result {
    it.first < it.second and @binding(it.first, it.second) == it.number
  }

  claim every first: Text, second: Text {
    if first < second and @binding(first, second) is not none {
      result.any(it => it.first == first and it.second == second)
    }
  }

  @libraries.flat_map(first => @libraries.filter_map(second => @bond(first, second)))
}

fn Snapshot.bond(self, first: Str, second: Str) -> Bond? {
  if first >= second { return none }
  Bond { number: try @binding(first, second), first, second }
}

// How many pairs each version binds, by term number.
pub fn pair_counts(all: [Version], day: Date) -> Map<Int, Int> {
  var counts = Map.of(all, it => (it.number, 0))
  for bond in snapshot(all, day).bonds() { counts.get_or_insert(bond.number, 0) += 1 }
  counts
}

// ## What a change does to the pairs

// Two libraries that have one version in place of another.
pub data Move { first: Text, second: Text, from: Int, to: Int }

pub spec fn no_pair_moves(before: [Version], after: [Version], day: Date) -> Bool {
  every first: Text, second: Text, from: Int, to: Int {
    if first != second
        and binds(before, from, first, second, day)
        and binds(after, to, first, second, day) {
      from == to
    }
  }
}

// The pairs that one version binds that day before a change, and another after it.
pub fn moves_on(before: [Version], after: [Version], day: Date) -> List<Move> {
  claim every it in result {
    it.first != it.second
      and it.from != it.to
      and binds(before, it.from, it.first, it.second, day)
      and binds(after, it.to, it.first, it.second, day)
  }

  claim if result.is_empty() { no_pair_moves(before, after, day) }

  moves_between(snapshot(before, day), snapshot(after, day))
}

fn moves_between(before: Snapshot, after: Snapshot) -> List<Move> {
  claim every it in result {
    it.first != it.second
      and it.from != it.to
      and before.binding(it.first, it.second) == it.from
      and after.binding(it.first, it.second) == it.to
  }

  claim every first: Text, second: Text {
    if first < second
        and before.binding(first, second) is some(from)
        and after.binding(first, second) is some(to) {
      from == to or not result.is_empty()
    }
  }

  before.bonds().filter_map(bond => move_of(bond, after))
}

fn move_of(bond: Bond, after: Snapshot) -> Move? {
  to = try after.binding(bond.first, bond.second)
  if to == bond.number { return none }
  Move { first: bond.first, second: bond.second, from: bond.number, to }
}

// From `date`, some pairs would have version `to` in place of `from`. `is_switch` is whether they'd
// really have `from` on the day before, and weren't just due to get it.
pub data Shift { date: Date, from: Int, to: Int, is_switch: Bool }

// The pairs that a change would move from today on, soonest first, each at the first date on which
// it would make that move. Going straight from one version to another counts too, even for a pair
// that would otherwise be left with none.
pub fn shifts(before: [Version], after: [Version], today: Date) -> Map<Shift, List<(Text, Text)>> {
  turns = (before + after).flat_map(it => outlook.turning_days(it.ledger))
  var found = Map<Shift, List<(Text, Text)>>(), seen = Set<Move>(), eve = snapshot(before, today)
  for date in Set.of([today] + turns.filter(it => today < it).sorted()) {
    (was, now) = (snapshot(before, date), snapshot(after, date))
    if was != now {
      unbroken = moves_between(eve, now).filter(it => was.binding(it.first, it.second) is none)
      for move in moves_between(was, now) + unbroken {
        Move { first, second, from, to } = move
        shift = Shift { date, from, to, is_switch: eve.binding(first, second) == from }
        if seen.add(move) { found.get_or_insert(shift, []).push((first, second)) }
      }
    }

    eve = now
  }

  found
}
