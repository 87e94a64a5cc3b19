// Which terms are versions of one another.
part of state

// The term that a replacement names, and the `original` that its line of replacements began with.
// Terms are versions of one another exactly when they have the same original.
pub data Replaced { number: Int, original: Int }

// A term that replaces nothing is its own original.
pub fn State.original_of(self, number: Int) -> Int {
  @terms.get(number)?.replaces?.original else number
}

// Which version binds goes by the order of proposing, so a new term has to have the highest number.
pub fn State.next_term_number(self) -> Int {
  claim every number: Int {
    if @terms.row(number) is not none { number < result }
  }

  (@terms.all().keys().last() else 0) + 1
}

// Whether any library has entered a ratification of a term, even one that it then took back.
pub fn State.was_ever_ratified(self, number: Int) -> Bool { @decisions.count_under(number) > 0 }
