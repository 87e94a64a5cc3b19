// A director proposes a term for their library, and may retract it until it's ratified. They may
// reword it until then too, unless it has been given a number.
import calls { Edit, Seen }
import server/backend { Tx }
import ../share/wording { Wording }
import ./access
import ./hidden_characters
import ./state { daily_proposals, Replaced, State }
import ./terms { Term }

// Returns the term number, by which a board can cite it in its minutes.
export mutation propose(edit db: State, edit tx: Tx, wording: Wording) -> Int {
  add(edit db, tx, access.directed_library(db, tx.user_id), wording, none)
}

export mutation propose_replacement(
  edit db: State,
  edit tx: Tx,
  number: Int,
  wording: Wording,
) -> Int {
  library_id = access.directed_library(db, tx.user_id)
  _ = terms.saved(db, number)
  if not db.was_ever_ratified(number) {
    fail calls.invalid("No library has ratified that term, so it can't be replaced.")
  }

  add(edit db, tx, library_id, wording, Replaced { number, original: db.original_of(number) })
}

fn add(edit db: State, tx: Tx, library_id: Str, wording: Wording, replaces: Replaced?) -> Int {
  if not db.has_room_to_propose(db.signature(tx)) {
    fail calls.invalid(
      "You can propose up to {daily_proposals} terms in 24 hours. Try again later."
    )
  }

  term_number = db.next_term_number()
  hidden_characters.refuse_if_new(db, :term(term_number), wording.title)
  director_number = db.director_number(library_id, tx.user_id)
  db.terms.insert(term_number, state.Term {
    wording,
    library_id,
    proposed: db.signature(tx),
    director_number,
    replaces,
  })

  term_number
}

export mutation reword(edit db: State, edit tx: Tx, number: Int, change: Edit<Wording>) -> Wording {
  var term = terms.saved(db, number)
  refuse_if(access.rewording_refusal(db, tx.user_id, number, term))
  wording = change.over(term.wording)
  hidden_characters.refuse_if_new(db, :term(number), wording.title)
  term.wording = wording
  db.terms.put(number, term)
  term.wording
}

export mutation retract(edit db: State, edit tx: Tx, seen: Seen<Term>) {
  term_number = seen.value.number
  var term = terms.saved(db, term_number)
  refuse_if(access.retracting_refusal(db, tx.user_id, term_number, term))
  seen.check_unchanged(terms.shown(term_number, term))
  term.is_retracted = true
  db.terms.put(term_number, term)
}

fn refuse_if(refusal: Str?) {
  if refusal is some(reason) { fail calls.forbidden(reason) }
}
