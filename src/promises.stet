// What the rules add up to, for the people who rely on a term. `State.rules` has every change prove
// `is_lawful`, and the public lemmas here say what follows from that.
part of state

// `signed` is who makes the change and when, `today` is that moment's date, and it ends at
// `tonight`.
pub spec fn is_lawful(
  before: State,
  after: State,
  signed: Signature,
  today: Date,
  tonight: Moment,
) -> Bool {
  date_in(before.zone_at(signed.at), signed.at) == today
    and signed.at < tonight
    and only_appends(before, after, signed, today)
    and (before.terms.size() == 0 or keeps_zones(before, after, tonight))
    and keeps_ratified_terms(before, after)
    and keeps_links(before, after)
    and keeps_pairs(before, after, today)
}

// Nothing is changed, erased or slipped in, up to and including any row that was there before.
spec fn grows_at_end<Row: Copy + Owned>(before: Record<Row>, after: Record<Row>) -> Bool {
  every term_number: Int, place: Int, earlier: Int {
    if earlier <= place and before.row((term_number, place)) is not none {
      identical(after.row((term_number, earlier)), before.row((term_number, earlier)))
    }
  }
}

// The record only gains rows at its end, with this signature and with dates that are allowed, and
// any decision among them is for the library that this user directs.
spec fn only_appends(before: State, after: State, signed: Signature, today: Date) -> Bool {
  grows_at_end(before.requirements, after.requirements)
    and grows_at_end(before.decisions, after.decisions)
    and (every key: (Int, Int) {
      if before.requirements.row(key) is none and after.requirements.row(key) is some(row) {
        row.signed == signed
          and today <= row.starts
          and before.ledger(key.0).may_require(row.starts, row.required, today)
      }
    })
    and every key: (Int, Int) {
      if before.decisions.row(key) is none and after.decisions.row(key) is some(row) {
        row.signed == signed
          and may_decide(row.starts, row.act.is_ratified, today)
          and before.library_directed_by(signed.user_id) == row.library_id
      }
    }
}

spec fn keeps_zones(before: State, after: State, until: Moment) -> Bool {
  every moment: Moment {
    if moment < until { after.zone_at(moment) == before.zone_at(moment) }
  }
}

spec fn keeps_ratified_terms(before: State, after: State) -> Bool {
  every key: (Int, Int) {
    if before.decisions.row(key) is not none and before.terms.row(key.0) is some(term) {
      after.terms.row(key.0) == term
    }
  }
}

// Each term still replaces what it did, and any new one comes after it.
spec fn keeps_links(before: State, after: State) -> Bool {
  every term_number: Int {
    if before.terms.row(term_number) is some(term) {
      after.terms.row(term_number) is some(now)
        and now.replaces == term.replaces
        and every other: Int {
          if before.terms.row(other) is none and after.terms.row(other) is not none {
            term_number < other
          }
        }
    }
  }
}

spec fn keeps_pairs(before: State, after: State, today: Date) -> Bool {
  every term_number: Int {
    if has_new_row(before, after, term_number) { moves_no_pair(before, after, term_number, today) }
  }
}

spec fn has_new_row(before: State, after: State, term_number: Int) -> Bool {
  any place: Int {
    (before.requirements.row((term_number, place)) is none
        and after.requirements.row((term_number, place)) is not none)
      or (before.decisions.row((term_number, place)) is none
        and after.decisions.row((term_number, place)) is not none)
  }
}

// Every change keeps this true, so a new version has no ratifications from before it was proposed.
pub spec fn State.decides_only_on_terms(self) -> Bool {
  every key: (Int, Int) {
    if @decisions.row(key) is not none { @terms.row(key.0) is not none }
  }
}

// The rules only prove that a change keeps that true, so this shows that a new server begins with
// it true. Nothing calls it.
pub proof fn starts_without_decisions() { claim State {}.decides_only_on_terms() }

// Nothing on record was entered later than today, which is so unless the clock has been set back.
pub spec fn State.is_signed_before(self, tonight: Moment) -> Bool {
  (every term_number: Int {
    if @terms.row(term_number) is some(term) { term.proposed.at < tonight }
  })
    and every key: (Int, Int) {
      (if @requirements.row(key) is some(row) { row.signed.at < tonight })
        and if @decisions.row(key) is some(row) { row.signed.at < tonight }
    }
}

// In a library's history, two lines have the same number exactly when they're about one account.
// Every change keeps this true.
spec fn State.director_numbers_tell_apart(self) -> Bool {
  every library_id: Text, one: Text, its_number: Int, other: Text, other_number: Int {
    if has_directed(@history, library_id, one, its_number)
        and has_directed(@history, library_id, other, other_number) {
      (one == other) == (its_number == other_number)
    }
  }
}

// This too has to be true of a new server, or there would be nothing for a change to keep.
pub proof fn director_numbers_start_apart() { claim State {}.director_numbers_tell_apart() }

// ## What follows

pub proof fn each_term_is_honored(
  before: State,
  after: State,
  signed: Signature,
  today: Date,
  tonight: Moment,
  term_number: Int,
) {
  require is_lawful(before, after, signed, today, tonight)
  require before.ledger(term_number) returns _, after.ledger(term_number) returns _

  spec was = before.ledger(term_number)
  spec now = after.ledger(term_number)

  // It qualifies for the same pairs on an earlier day, and for no fewer today.
  claim honors(was, now, today)

  // Nothing else about an earlier day changes either, even if the term bound nobody then.
  claim every day: Date {
    if day < today { agree_on(was, now, day) }
  }

  // No library is committed or released, for any day, except by its own director.
  claim every id: Text, day: Date {
    before.library_directed_by(signed.user_id) == id
      or now.has_ratified(id, day) == was.has_ratified(id, day)
  }

  spec requirements = added(before.requirements, after.requirements, term_number)
  spec decisions = added(before.decisions, after.decisions, term_number)
  old_rows_come_first(before.requirements, after.requirements, term_number)
  old_rows_come_first(before.decisions, after.decisions, term_number)
  prove every (_, row) in requirements { was.may_require(row.starts, row.required, today) }
  prove every (_, row) in decisions {
    may_decide(row.starts, row.act.is_ratified, today)
      and before.library_directed_by(signed.user_id) == row.library_id
  }

  added_rows_honor(
    was,
    now,
    filed_under(before.requirements, term_number),
    requirements,
    filed_under(before.decisions, term_number),
    decisions,
    today,
  )
}

pub proof fn each_pair_keeps_its_version(
  before: State,
  after: State,
  signed: Signature,
  today: Date,
  tonight: Moment,
  original: Int,
  first: Text,
  second: Text,
) {
  require is_lawful(before, after, signed, today, tonight), before.decides_only_on_terms()
  require before.versions(original) returns _, after.versions(original) returns _, first != second

  spec was = before.versions(original)
  spec now = after.versions(original)

  // The version that bound them on an earlier day is the same, and so is the one that binds today.
  claim every term_number: Int, day: Date {
    if day < today {
      versions.binds(now, term_number, first, second, day)
        == versions.binds(was, term_number, first, second, day)
    }
  }

  claim every term_number: Int {
    if versions.binds(was, term_number, first, second, today) {
      versions.binds(now, term_number, first, second, today)
    }
  }

  old_versions_come_first(before, after, original)
  prove was.size <= now.size
  prove every i in 0..was.size { now[i].number == was[i].number }
  prove every i in 0..was.size { honors(was[i].ledger, now[i].ledger, today) } by {
    each_term_is_honored(before, after, signed, today, tonight, was[i].number)
  }

  prove every i in was.size..now.size { before.terms.row(now[i].number) is none }
  prove every i in was.size..now.size, day: Date {
    if day < today { not now[i].ledger.has_ratified(first, day) }
  }

  prove every term_number: Int, day: Date {
    if day < today {
      versions.binds(now, term_number, first, second, day)
        == versions.binds(was, term_number, first, second, day)
    }
  } by {
    versions.the_same_binds(was, now, first, second, day)
  }

  // A version that has just begun to qualify has a new row, so the rules have compared the pairs.
  prove every i in 0..now.size { after.original_of(now[i].number) == original }
  if now.first_where(it => has_new_row(before, after, it.number)) is some(changed) {
    prove moves_no_pair(before, after, changed.number, today)
    prove versions.no_pair_moves(was, now, today)
    prove if was.any(it => it.ledger.qualifies(first, second, today)) {
      now.any(it => it.ledger.qualifies(first, second, today))
    }

    versions.just_one_binds(now, first, second, today)
  } else {
    prove every i in 0..was.size { agree_on(was[i].ledger, now[i].ledger, today) } by {
      ledger_follows_rows(before, after, was[i].number, today)
    }

    prove every i in was.size..now.size { not now[i].ledger.has_ratified(first, today) }
    versions.the_same_binds(was, now, first, second, today)
  }
}

// Today is still today until tonight, and each entry keeps the date on which it was made.
pub proof fn no_date_moves(
  before: State,
  after: State,
  signed: Signature,
  today: Date,
  tonight: Moment,
  moment: Moment,
) {
  require is_lawful(before, after, signed, today, tonight)
  require before.terms.size() > 0, moment < tonight
  claim if before.date_at(moment) returns date { after.date_at(moment) == date }
}

// What was on record at the end of an earlier day is just what it was.
pub proof fn past_ledgers_stand(
  before: State,
  after: State,
  signed: Signature,
  today: Date,
  tonight: Moment,
  term_number: Int,
  day: Date,
) {
  require is_lawful(before, after, signed, today, tonight)
  require before.terms.size() > 0, before.is_signed_before(tonight), day < today
  claim if before.ledger_at_end_of(term_number, day) returns was
      and after.ledger_at_end_of(term_number, day) returns now {
    identical(now, was)
  }

  old_rows_come_first(before.requirements, after.requirements, term_number)
  old_rows_come_first(before.decisions, after.decisions, term_number)
  prove not after.is_by_end_of(day, signed.at)
  filter_ignores_tail(
    filed_under(before.requirements, term_number),
    added(before.requirements, after.requirements, term_number),
    ((_, it)) => before.knew_of(it.starts, it.signed, day),
    ((_, it)) => after.knew_of(it.starts, it.signed, day),
  )
  filter_ignores_tail(
    filed_under(before.decisions, term_number),
    added(before.decisions, after.decisions, term_number),
    ((_, it)) => before.knew_of(it.starts, it.signed, day),
    ((_, it)) => after.knew_of(it.starts, it.signed, day),
  )
}

// So a term's versions were just what they were, and a new one had no ratifications then.
pub proof fn past_versions_stand(
  before: State,
  after: State,
  signed: Signature,
  today: Date,
  tonight: Moment,
  original: Int,
  day: Date,
) {
  require is_lawful(before, after, signed, today, tonight)
  require before.decides_only_on_terms(),
    before.terms.size() > 0,
    before.is_signed_before(tonight),
    day < today
  require before.versions_at_end_of(original, day) returns _,
    after.versions_at_end_of(original, day) returns _

  spec was = before.versions_at_end_of(original, day)
  spec now = after.versions_at_end_of(original, day)
  claim was.size <= now.size and every i in 0..was.size { identical(now[i], was[i]) }
  claim every i in was.size..now.size, id: Text, other_day: Date {
    not now[i].ledger.has_ratified(id, other_day)
  }

  old_versions_come_first(before, after, original)
  prove was.size <= now.size
  prove every i in 0..was.size { now[i].number == was[i].number }
  prove every i in 0..was.size { identical(now[i].ledger, was[i].ledger) } by {
    past_ledgers_stand(before, after, signed, today, tonight, was[i].number, day)
  }

  prove not after.is_by_end_of(day, signed.at)
  prove every i in was.size..now.size { before.terms.row(now[i].number) is none }
  prove every i in was.size..now.size, place: Int {
    if after.decisions.row((now[i].number, place)) is some(row) {
      not after.knew_of(row.starts, row.signed, day)
    }
  }
}

// A term that binds two libraries on a past day, or is close to it, is shown just the same after
// any change, and no other term joins those lists.
pub proof fn past_findings_stand(
  before: State,
  after: State,
  signed: Signature,
  today: Date,
  tonight: Moment,
  original: Int,
  first: Str,
  second: Str,
  day: Date,
) {
  require is_lawful(before, after, signed, today, tonight), before.decides_only_on_terms()
  require before.terms.size() > 0, before.is_signed_before(tonight), day < today
  require lookup.findings_of(before, original, first, second, day, today) returns _
  require lookup.findings_of(after, original, first, second, day, today) returns _

  spec was = lookup.findings_of(before, original, first, second, day, today)
  spec now = lookup.findings_of(after, original, first, second, day, today)
  claim every it in was {
    it.verdict is :remote or now.any(other => identical(other, it))
  }

  claim every it in now {
    it.verdict is :remote or was.any(other => identical(other, it))
  }

  spec earlier = before.versions_at_end_of(original, day)
  spec later = after.versions_at_end_of(original, day)
  spec spells = versions.spells(earlier, first, second)
  past_versions_stand(before, after, signed, today, tonight, original, day)
  versions.the_same_spells(earlier, later, first, second)
  prove identical(
    was,
    earlier.filter_map(version => lookup.finding(before, version, spells, first, second, day)),
  )
  prove identical(
    now,
    later.filter_map(version => lookup.finding(after, version, spells, first, second, day)),
  )
  prove every i in 0..earlier.size {
    is_shown_alike(
      lookup.finding(before, earlier[i], spells, first, second, day),
      lookup.finding(after, later[i], spells, first, second, day),
    )
  } by {
    past_finding_stands(
      before,
      after,
      signed,
      today,
      tonight,
      earlier[i],
      spells,
      first,
      second,
      day,
    )
  }

  prove every i in earlier.size..later.size {
    lookup.finding(after, later[i], spells, first, second, day)?.verdict is none | some(:remote)
  }
}

// ## Lemmas

spec fn added<Row: Copy + Owned>(
  before: Record<Row>,
  after: Record<Row>,
  term_number: Int,
) -> [Filed<Row>] {
  filed_under(after, term_number).filter(((key, _)) => before.row(key) is none)
}

proof fn old_rows_come_first<Row: Copy + Owned>(
  before: Record<Row>,
  after: Record<Row>,
  term_number: Int,
) {
  require grows_at_end(before, after)

  spec joined = filed_under(before, term_number) + added(before, after, term_number)
  claim identical(filed_under(after, term_number), joined)

  same_members_sorted(filed_under(after, term_number), joined, (a, b) => a.0.1 < b.0.1)
}

proof fn ledger_follows_rows(before: State, after: State, term_number: Int, day: Date) {
  require grows_at_end(before.requirements, after.requirements),
    grows_at_end(before.decisions, after.decisions)
  require not has_new_row(before, after, term_number)
  require before.ledger(term_number) returns _, after.ledger(term_number) returns _
  claim agree_on(before.ledger(term_number), after.ledger(term_number), day)

  same_members_sorted(
    filed_under(before.requirements, term_number),
    filed_under(after.requirements, term_number),
    (a, b) => a.0.1 < b.0.1,
  )
  same_members_sorted(
    filed_under(before.decisions, term_number),
    filed_under(after.decisions, term_number),
    (a, b) => a.0.1 < b.0.1,
  )
  count_follows_ratifiers(before.ledger(term_number), after.ledger(term_number), day)
  count_follows_ratifiers(after.ledger(term_number), before.ledger(term_number), day)
}

proof fn old_versions_come_first(before: State, after: State, original: Int) {
  require keeps_links(before, after)
  require before.term_numbers_of_versions(original) returns _,
    after.term_numbers_of_versions(original) returns _

  spec was = before.term_numbers_of_versions(original)
  spec now = after.term_numbers_of_versions(original)
  claim was.size <= now.size and every i in 0..was.size { now[i] == was[i] }
  claim every i in was.size..now.size { before.terms.row(now[i]) is none }

  same_members_sorted(now, was + now.filter(it => before.terms.row(it) is none), (a, b) => a < b)
}

proof fn added_rows_honor(
  was: Ledger,
  now: Ledger,
  requirements: [Filed<Requirement>],
  new_requirements: [Filed<Requirement>],
  decisions: [Filed<Decision>],
  new_decisions: [Filed<Decision>],
  today: Date,
) {
  require is_replay_of(was, requirements, decisions)
  require is_replay_of(now, requirements + new_requirements, decisions + new_decisions)
  require every (_, row) in new_requirements { was.may_require(row.starts, row.required, today) }
  require every (_, row) in new_decisions { may_decide(row.starts, row.act.is_ratified, today) }
  claim honors(was, now, today)
  claim every day: Date {
    if day < today { agree_on(was, now, day) }
  }

  claim every id: Text, day: Date {
    new_decisions.any(((_, row)) => row.library_id == id)
      or now.has_ratified(id, day) == was.has_ratified(id, day)
  }

  prove every day: Date {
    if day < today { now.required.on(day) == was.required.on(day) }
  }

  prove every id: Text, day: Date {
    if day < today { now.has_ratified(id, day) == was.has_ratified(id, day) }
  }

  prove every day: Date {
    if day < today { now.count(day) == was.count(day) }
  } by {
    count_follows_ratifiers(was, now, day)
    count_follows_ratifiers(now, was, day)
  }

  prove every id: Text {
    if was.has_ratified(id, today) { now.has_ratified(id, today) }
  }

  count_follows_ratifiers(was, now, today)
  prove if was.is_in_force(today) {
    now.required.on(today) is some(required) and required <= was.count(today)
  }
}

proof fn filter_ignores_tail<T: Exact>(
  items: [T],
  tail: [T],
  was_kept: fn(T) -> Bool,
  is_kept: fn(T) -> Bool,
) {
  require every item in items { is_kept(item) == was_kept(item) }
  require every item in tail { not is_kept(item) }
  claim identical((items + tail).filter(is_kept), items.filter(was_kept))
}

spec fn is_shown_alike(was: Finding?, now: Finding?) -> Bool {
  identical(now, was)
    or (was?.verdict is none | some(:remote) and now?.verdict is none | some(:remote))
}

proof fn past_finding_stands(
  before: State,
  after: State,
  signed: Signature,
  today: Date,
  tonight: Moment,
  version: Version,
  spells: [Spell],
  first: Str,
  second: Str,
  day: Date,
) {
  require is_lawful(before, after, signed, today, tonight), before.is_signed_before(tonight)
  require before.terms.has(version.number)
  require before.ledger_at_end_of(version.number, day) returns _
  require identical(before.ledger_at_end_of(version.number, day), version.ledger)
  claim if lookup.finding(before, version, spells, first, second, day) returns was
      and lookup.finding(after, version, spells, first, second, day) returns now {
    is_shown_alike(was, now)
  }

  prove before.terms.size() > 0

  if before.terms.row(version.number) is some(term) {
    no_date_moves(before, after, signed, today, tonight, term.proposed.at)
  }

  if any id: Text, other_day: Date { version.ledger.has_ratified(id, other_day) } {
    prove any place: Int { before.decisions.row((version.number, place)) is not none }
    prove identical(after.terms.row(version.number), before.terms.row(version.number))
  }
}
