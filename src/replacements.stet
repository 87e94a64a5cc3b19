// Which terms are versions of one another.
part of state

// The term that a replacement names, and the `original` that its line of replacements began with.
// Terms are versions of one another exactly when they have the same original.
pub data Replaced { number: Int, original: Int }

pub data TermIndexes { original: store.Index<Int> }

pub TermIndexes is store.Indexes<Int, Term> {
  fn add_keys(edit self, number: Int, term: Term) {
    @original.add(term.replaces?.original else number)
  }
}

// A term that replaces nothing is its own original.
pub fn State.original_of(self, term_number: Int) -> Int {
  @terms.get(term_number)?.replaces?.original else term_number
}

// One for each set of versions.
pub fn State.originals(self) -> List<Int> {
  claim result.all_distinct(it => it)
  claim every term_number: Int {
    if @terms.row(term_number) is not none { result.has(@original_of(term_number)) }
  }

  Set.of(@terms.all().keys().map(term_number => @original_of(term_number))).into_list()
}

pub fn State.term_numbers_of_versions(self, original: Int) -> List<Int> {
  claim every term_number: Int {
    result.has(term_number)
      == (@terms.row(term_number) is not none and @original_of(term_number) == original)
  }

  claim result.strictly_sorted((a, b) => a < b)

  @terms.all_with_key(it => it.original, original).keys()
}

pub fn State.versions(self, original: Int) -> List<Version> {
  claim result.map(it => it.number) == @term_numbers_of_versions(original)
  claim every it in result { identical(it.ledger, @ledger(it.number)) }

  @term_numbers_of_versions(original)
    .map(term_number => Version { number: term_number, ledger: @ledger(term_number) })
}

pub fn State.versions_at_end_of(self, original: Int, day: Date) -> List<Version> {
  claim result.map(it => it.number) == @term_numbers_of_versions(original)
  claim every it in result { identical(it.ledger, @ledger_at_end_of(it.number, day)) }
  claim if @versions(original) returns whole {
    every first: Text, second: Text { versions.qualify_alike(whole, result, first, second, day) }
  }

  @term_numbers_of_versions(original).map(term_number => Version {
    number: term_number,
    ledger: @ledger_at_end_of(term_number, day),
  })
}

// Whether a term may be in force without binding every pair that has ratified it.
pub fn State.has_later_version(self, term_number: Int) -> Bool {
  for row in @terms.all_with_key(it => it.original, @original_of(term_number)).reversed() {
    if not row.value().is_retracted { return term_number < row.key() }
  }

  false
}

// Which version binds goes by the order of proposing, so a new term has to have the highest number.
pub fn State.next_term_number(self) -> Int {
  claim every term_number: Int {
    if @terms.row(term_number) is not none { term_number < result }
  }

  (@terms.all().keys().last() else 0) + 1
}

// Whether any library has entered a ratification of a term, even one that it then took back.
pub fn State.was_ever_ratified(self, term_number: Int) -> Bool {
  @decisions.count_under(term_number) > 0
}

// For the rules: whether a change moves no pair between a term's versions on that day.
fn moves_no_pair(before: State, after: State, term_number: Int, day: Date) -> Bool {
  original = after.original_of(term_number)
  versions.moves_on(before.versions(original), after.versions(original), day).is_empty()
}
