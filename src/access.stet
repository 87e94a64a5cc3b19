// Who may do what. Everyone who is signed in may read everything but email addresses, and an export
// that takes `Staff` is the secretary's. The other tests of who someone is are here.
import calls
import ./roles { Position, secretary_rank }
import ./state { State, Term }

pub fn position_of(db: State, user_id: Str, rank: Int) -> Position {
  if rank >= secretary_rank { return Position { role: :secretary } }
  post = db.posts.get(user_id) else return Position { role: :staff }
  Position { role: if post.is_director { :director } else { :staff }, library_id: post.library_id }
}

// The library that someone may act for. It comes from their post, and never from the browser.
pub fn directed_library(db: State, user_id: Str) -> Text {
  db.library_directed_by(user_id)
    else fail calls.forbidden("Only a library's director can do that.")
}

// Returns why someone may not retract a term, or none if they may. The page is told this too, so it
// offers only what the server would allow.
pub fn retracting_refusal(db: State, user_id: Str, term_number: Int, term: Term) -> Str? {
  if db.library_directed_by(user_id) != term.library_id {
    return "Only the director of the library that proposed this term can change it."
  }

  if term.is_retracted { return "This proposal has been retracted." }
  if db.was_ever_ratified(term_number) {
    return "A library has ratified these words, so they can't change. Propose a new term instead."
  }

  none
}

// The same for rewording it.
pub fn rewording_refusal(db: State, user_id: Str, term_number: Int, term: Term) -> Str? {
  if retracting_refusal(db, user_id, term_number, term) is some(reason) { return reason }
  if db.requirements.count_under(term_number) > 0 {
    return "The secretary has set a number for these words, so they can't change. Propose a new term instead."
  }

  none
}

pub fn may_replace(db: State, user_id: Str, term_number: Int) -> Bool {
  db.library_directed_by(user_id) is not none and db.was_ever_ratified(term_number)
}
