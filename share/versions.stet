// Which of a term's versions binds two libraries.
import time { Date }
import ./ledger { Ledger }
import ./outlook
import ./periods { cover, Period }

// `number` is the term's, so a version that was proposed later has a higher one.
pub data Version { number: Int, ledger: Ledger }

// The rule itself: of the versions that qualify, only the last proposed binds.
pub spec fn binds(all: [Version], number: Int, first: Str, second: Str, day: Date) -> Bool {
  all.any(it => it.number == number and it.ledger.qualifies(first, second, day))
    and not all.any(it => number < it.number and it.ledger.qualifies(first, second, day))
}

// ## One pair, on every day

// A period in which a version qualifies for the pair.
pub data Spell { number: Int, period: Period }

pub fn spells(all: [Version], first: Str, second: Str) -> List<Spell> {
  all.flat_map(version => spells_of(version, first, second))
}

fn spells_of(version: Version, first: Str, second: Str) -> List<Spell> {
  outlook.qualifying_periods(version.ledger, first, second)
    .map(period => Spell { number: version.number, period })
}

// The days on which a version that's later than this one binds the pair.
pub fn replaced_periods(spells: [Spell], number: Int) -> List<Period> {
  spells.filter(it => number < it.number).map(it => it.period)
}

pub fn binding_on(spells: [Spell], day: Date) -> Int? {
  spells.filter(it => it.period.has(day)).map(it => it.number).max()
}
