// Which terms bind two libraries on a date, and which are close to it. That the answer for a past
// day never changes is proved in promises.stet.
import time { Date }
import server/backend { Now, User }
import ../share/outlook { Gap, Verdict }
import ../share/periods { Standing }
import ../share/versions { Spell, Version }
import ./libraries { Library }
import ./state { State }
import ./terms { Tally, Term }

// One term, as it stands between two libraries on a date. `pair` is how that date lies among the
// periods in which it binds them, and `first` and `second` are about each one's own ratification.
pub data Finding {
  term: Term,
  verdict: Verdict,
  tally: Tally,
  gap: Gap?,
  pair: Standing,
  first: Standing,
  second: Standing,
  binding_version: Int?,  // the version that binds them on that date, which may be this one
  next_version: Int?,     // if this one binds them, the version that takes over when it stops
}

pub data Answer {
  first: Library,
  second: Library,
  date: Date,
  today: Date,
  findings: List<Finding>,
}

// Whatever is left out is filled in: the reader's own library, another one, and today. The answer
// is none until the consortium has two libraries.
export query between(
  user: User,
  db: State,
  now: Now,
  first_id: Text?,
  second_id: Text?,
  date: Date?,
) -> Answer? {
  // The findings are about the libraries and the date that the answer names, which are the ones
  // that were asked for.
  claim if succeeds and result is some(answer) {
    answer.first.id != answer.second.id
      and (first_id is none or first_id == answer.first.id)
      and (second_id is none or second_id == answer.first.id or second_id == answer.second.id)
      and answer.today == db.date_at(now)
      and answer.date == (date else answer.today)
      and identical(
        answer.findings,
        findings(db, answer.first.id, answer.second.id, answer.date, answer.today),
      )
  }

  // Two libraries that exist always get an answer.
  claim if first_id is some(one) and second_id is some(other) and one != other {
    if db.libraries.has(one) and db.libraries.has(other) { succeeds and result is not none }
  }

  own_id = db.posts.get(user.id)?.library_id
  first = try choose(db, first_id else own_id, other_than: none)
  second = try choose(db, second_id, other_than: first.id)
  today = db.date_at(now)
  day = date else today
  Answer {
    findings: findings(db, first.id, second.id, day, today),
    first,
    second,
    date: day,
    today,
  }
}

fn choose(db: State, id: Text?, other_than: Text?) -> Library? {
  if id is some(chosen) and id != other_than { return libraries.find(db, chosen) }
  libraries.all(db).first_where(library => library.id != other_than)
}

fn findings(db: State, first: Str, second: Str, day: Date, today: Date) -> List<Finding> {
  // Every term that's listed as binding does bind them, and none that binds them is left out.
  claim every it in result {
    if db.versions(db.original_of(it.term.number)) returns all {
      (it.verdict is :binds(_)) == versions.binds(all, it.term.number, first, second, day)
    }
  }

  // Each is shown in its own words.
  claim every it in result { db.terms.get(it.term.number)?.wording == it.term.wording }

  claim every term_number in db.terms.all().keys() {
    if db.versions(db.original_of(term_number)) returns all
        and versions.binds(all, term_number, first, second, day) {
      result.any(it => it.term.number == term_number)
    }
  }

  originals = db.originals()
  found = originals.flat_map(original => findings_of(db, original, first, second, day, today))
  prove every it in found {
    if db.versions(db.original_of(it.term.number)) returns all {
      (it.verdict is :binds(_)) == versions.binds(all, it.term.number, first, second, day)
    }
  }

  prove every original in originals, term_number: Int {
    if db.versions(original) returns all and versions.binds(all, term_number, first, second, day) {
      found.any(it => it.term.number == term_number)
    }
  } by {
    prove findings_of(db, original, first, second, day, today)
      .any(it => it.term.number == term_number)
  }

  prove every term_number in db.terms.all().keys() { originals.has(db.original_of(term_number)) }
  found.sorted_by(it => it.term.number)
}

// The findings for the versions of one term.
internal fn findings_of(
  db: State,
  original: Int,
  first: Str,
  second: Str,
  day: Date,
  today: Date,
) -> List<Finding> {
  claim every it in result {
    db.original_of(it.term.number) == original
      and db.terms.get(it.term.number)?.wording == it.term.wording
  }

  claim if db.versions(original) returns whole {
    every it in result {
      (it.verdict is :binds(_)) == versions.binds(whole, it.term.number, first, second, day)
    }
  }

  claim if db.versions(original) returns whole {
    every term_number: Int {
      if versions.binds(whole, term_number, first, second, day) {
        result.any(it => it.term.number == term_number)
      }
    }
  }

  // What was due on a day that has passed mustn't depend on what has been decided since.
  all = if day < today { db.versions_at_end_of(original, day) } else { db.versions(original) }
  spells = versions.spells(all, first, second)
  found = all.filter_map(version => finding(db, version, spells, first, second, day))
  prove every version in all {
    db.terms.has(version.number) and db.original_of(version.number) == original
  }

  prove every version in all {
    versions.binds(all, version.number, first, second, day)
      == (version.ledger.qualifies(first, second, day)
        and not spells.any(it => version.number < it.number and it.period.has(day)))
  }

  prove every it in found {
    (it.verdict is :binds(_)) == versions.binds(all, it.term.number, first, second, day)
  }

  prove every term_number: Int {
    if versions.binds(all, term_number, first, second, day) {
      found.any(it => it.term.number == term_number)
    }
  }

  prove if db.versions(original) returns whole {
    every term_number: Int {
      versions.binds(all, term_number, first, second, day)
        == versions.binds(whole, term_number, first, second, day)
    }
  } by {
    versions.the_same_binds(db.versions(original), all, first, second, day)
  }

  found
}

// Returns none for a term that wasn't on the table that day.
internal fn finding(
  db: State,
  version: Version,
  spells: [Spell],
  first: Str,
  second: Str,
  day: Date,
) -> Finding? {
  claim if result is some(found) {
    found.term.number == version.number
      and db.terms.get(version.number)?.wording == found.term.wording
  }

  claim if db.terms.has(version.number) {
    (result?.verdict is some(:binds(_)))
      == (version.ledger.qualifies(first, second, day)
        and not spells.any(it => version.number < it.number and it.period.has(day)))
  }

  claim if result is some(found) and found.verdict is not :remote {
    any id: Text, other_day: Date { version.ledger.has_ratified(id, other_day) }
  }

  Version { number: term_number, ledger } = version
  term = try db.terms.get(term_number)
  replaced = versions.replaced_periods(spells, term_number)
  verdict = outlook.verdict(ledger, replaced, first, second, day)
  if verdict is not :binds(_) and (term.is_retracted or day < db.date_at(term.proposed.at)) {
    return none
  }

  Finding {
    term: terms.shown(term_number, term),
    verdict,
    tally: terms.tally(ledger, day),
    gap: outlook.smallest_gap(ledger, replaced, first, second, day),
    pair: periods.standing_on(outlook.binding_periods(ledger, replaced, first, second), day),
    first: outlook.standing(ledger, first, day),
    second: outlook.standing(ledger, second, day),
    binding_version: versions.binding_on(spells, day),
    next_version: if verdict is :binds(period) and period.ends is some(ends) {
      versions.binding_on(spells, ends)
    } else {
      none
    },
  }
}
