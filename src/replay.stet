// How a term's saved rows become its ledger, from which every screen answers.
part of state

// A table of the record, and one of its rows with its key.
type Record<Row: Copy + Owned> = store.Table<(Int, Int), Row>
type Filed<Row> = ((Int, Int), Row)

// The place for a term's next row. A later row overrides an earlier one, so it has to come last.
pub fn next_place<Row: Copy + Owned>(record: Record<Row>, term_number: Int) -> Int {
  claim every place: Int {
    if record.row((term_number, place)) is not none { place < result }
  }

  (_, last) = record.all().under(term_number).keys().last() else return 0
  last + 1
}

// All of one term's rows and no others, oldest first.
spec fn filed_under<Row: Copy + Owned>(record: Record<Row>, term_number: Int) -> [Filed<Row>] {
  claim every (key, row) in result {
    key.0 == term_number and identical(record.row(key), some(row))
  }

  claim every place: Int {
    if record.row((term_number, place)) is not none { result.any(((key, _)) => key.1 == place) }
  }

  claim result.strictly_sorted((earlier, later) => earlier.0.1 < later.0.1)

  record.entries().filter(((key, _)) => key.0 == term_number)
}

fn rows_of<Row: Copy + Owned + Equal>(record: Record<Row>, term_number: Int) -> List<Filed<Row>> {
  claim identical(result, filed_under(record, term_number))

  rows = record.all().under(term_number).to_list()
  prove every (key, row) in rows { identical(record.row(key), some(row)) }
  prove every it in rows { filed_under(record, term_number).has(it) }
  prove every it in filed_under(record, term_number) { rows.has(it) }
  proof same_members_sorted(rows, filed_under(record, term_number), (a, b) => a.0.1 < b.0.1)
  rows
}

// The requirement that applies on a day is the last one entered, of those that had started.
spec fn required_by(rows: [Filed<Requirement>], day: Date) -> Required? {
  (_, row) = try rows.last_where(((_, it)) => it.starts <= day)
  row.required
}

// So is a library's position, and only its own rows count.
spec fn is_ratified_by(rows: [Filed<Decision>], library_id: Str, day: Date) -> Bool {
  rows.last_where(((_, it)) => it.library_id == library_id and it.starts <= day) is some((_, row))
    and row.act is :ratify | :cancel_withdrawal
}

spec fn is_replay_of(
  ledger: Ledger,
  requirements: [Filed<Requirement>],
  decisions: [Filed<Decision>],
) -> Bool {
  every day: Date {
    ledger.required.on(day) == required_by(requirements, day) and every library_id: Text {
      ledger.has_ratified(library_id, day) == is_ratified_by(decisions, library_id, day)
    }
  }
}

fn replay(requirements: [Filed<Requirement>], decisions: [Filed<Decision>]) -> Ledger {
  claim is_replay_of(result, requirements, decisions)

  var ledger = Ledger {}
  for at, (_, row) in requirements {
    invariant is_replay_of(ledger, requirements[..at], [])

    ledger.set_required(row.starts, row.required)
  }

  for at, (_, row) in decisions {
    invariant is_replay_of(ledger, requirements, decisions[..at])

    ledger.set_ratified(row.library_id, row.starts, row.act.is_ratified)
  }

  ledger
}

pub fn State.ledger(self, term_number: Int) -> Ledger {
  claim is_replay_of(
    result,
    filed_under(@requirements, term_number),
    filed_under(@decisions, term_number),
  )

  // A library counts as having ratified only through a row of its own for this term.
  claim every library_id: Text, day: Date {
    if result.has_ratified(library_id, day) {
      any place: Int {
        @decisions.row((term_number, place)) is some(row)
          and row.library_id == library_id
          and row.starts <= day
          and row.act is :ratify | :cancel_withdrawal
      }
    }
  }

  replay(rows_of(@requirements, term_number), rows_of(@decisions, term_number))
}

// The ledger as it stood when a day ended, without what has been entered since for later dates.
pub fn State.ledger_at_end_of(self, term_number: Int, day: Date) -> Ledger {
  spec all_requirements = filed_under(@requirements, term_number)
  spec all_decisions = filed_under(@decisions, term_number)
  claim if @ledger(term_number) returns whole { agree_on(result, whole, day) }
  claim every id: Text, other_day: Date {
    if result.has_ratified(id, other_day) {
      any place: Int {
        @decisions.row((term_number, place)) is some(row) and @knew_of(row.starts, row.signed, day)
      }
    }
  }

  requirements =
    rows_of(@requirements, term_number).filter(((_, it)) => @knew_of(it.starts, it.signed, day))
  decisions =
    rows_of(@decisions, term_number).filter(((_, it)) => @knew_of(it.starts, it.signed, day))
  ledger = replay(requirements, decisions)
  proof filter_keeps_last(
    all_requirements,
    ((_, it)) => @knew_of(it.starts, it.signed, day),
    ((_, it)) => it.starts <= day,
  )
  prove every id: Text {
    is_ratified_by(decisions, id, day) == is_ratified_by(all_decisions, id, day)
  } by {
    filter_keeps_last(
      all_decisions,
      ((_, it)) => @knew_of(it.starts, it.signed, day),
      ((_, it)) => it.library_id == id and it.starts <= day,
    )
  }

  prove every whole: Ledger {
    if is_replay_of(whole, all_requirements, all_decisions) {
      ledger.count(day) == whole.count(day)
    }
  } by {
    count_follows_ratifiers(ledger, whole, day)
    count_follows_ratifiers(whole, ledger, day)
  }

  ledger
}

// Whether a row was on record when a day ended. One that had started by then must have been.
fn State.knew_of(self, starts: Date, signed: Signature, day: Date) -> Bool {
  starts <= day or @is_by_end_of(day, signed.at)
}

proof fn filter_keeps_last<T: Exact>(items: [T], is_kept: fn(T) -> Bool, is_sought: fn(T) -> Bool) {
  require every item in items { is_kept(item) or not is_sought(item) }
  claim identical(items.filter(is_kept).last_where(is_sought), items.last_where(is_sought))

  if items.size > 0 {
    filter_keeps_last(items[..items.size - 1], is_kept, is_sought)
  }
}
