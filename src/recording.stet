// The steps that a decision and a requirement share on their way to a term's record.
import calls { Seen }
import time { Date }
import zone
import ../share/mid_day
import ./state { Decision, next_place, Requirement, State }
import ./terms { Basis }

// Returns the term number, if the term is still open and is as the person saw it.
pub fn check_basis(db: State, user_id: Str, seen: Seen<Basis>) -> Int {
  term_number = seen.value.term.number
  if terms.saved(db, term_number).is_retracted {
    fail calls.invalid("This proposal has been retracted.")
  }

  seen.check_unchanged(terms.basis_for(db, user_id, term_number))
  term_number
}

pub type Row = decision(Decision) | requirement(Requirement)

// Puts a row at the end of a term's record. If that moves any pair to another version today, the
// call is refused, and nothing is saved.
pub fn add(edit db: State, term_number: Int, take row: Row, today: Date) {
  original = db.original_of(term_number)
  before = db.versions(original)
  match take row {
    :decision(it) => db.decisions.insert((term_number, next_place(db.decisions, term_number)), it)
    :requirement(it) =>
      db.requirements.insert((term_number, next_place(db.requirements, term_number)), it)
  }

  after = db.versions(original)
  delay = mid_day.delay(before, after, today, id => db.name_of_library(id)) else return
  fail calls.invalid("{delay.reason} {choose_from(delay.until)}", field: "starts")
}

pub fn choose_from(earliest: Date) -> Text {
  "Choose {zone.format("%B %-d, %Y", earliest.start_of_day())} or later."
}
