// A director ratifies a term for their library, gives notice of withdrawal, or takes either back.
import calls { Seen }
import time { Date }
import server/backend { Tx }
import ../share/acts { Act }
import ../share/ledger
import ../share/wording { Note }
import ./access
import ./recording
import ./state { daily_decisions, Decision, State }
import ./terms { Basis }

export mutation ratify(edit db: State, edit tx: Tx, seen: Seen<Basis>, starts: Date, note: Note) {
  decide(edit db, tx, seen, :ratify, starts, note)
}

// `starts` is the first day on which the library is no longer bound.
export mutation withdraw(edit db: State, edit tx: Tx, seen: Seen<Basis>, starts: Date, note: Note) {
  decide(edit db, tx, seen, :withdraw, starts, note)
}

export mutation take_back(edit db: State, edit tx: Tx, seen: Seen<Basis>) {
  library_id = access.directed_library(db, tx.user_id)
  term_number = recording.check_basis(db, tx.user_id, seen)
  (act, starts) = acts.choices(db.ledger(term_number), library_id, db.date_at(tx.now)).taking_back
    else fail calls.invalid("That has already taken effect, so it can't be taken back.")
  decision = Decision { library_id, act, starts, note: "", signed: db.signature(tx) }
  record(edit db, term_number, decision)
}

fn decide(edit db: State, tx: Tx, seen: Seen<Basis>, act: Act, starts: Date, note: Note) {
  library_id = access.directed_library(db, tx.user_id)
  term_number = recording.check_basis(db, tx.user_id, seen)
  today = db.date_at(tx.now)
  choices = acts.choices(db.ledger(term_number), library_id, today)
  if act != choices.next { fail calls.invalid(why_out_of_turn(act)) }
  if not ledger.may_decide(starts, act.is_ratified, today) or not choices.allows(starts) {
    advice = choices.earliest.map(recording.choose_from) else "There's no later date to choose."
    fail calls.invalid("{why_too_early(act, starts, today)} {advice}", field: "starts")
  }

  record(edit db, term_number, Decision { library_id, act, starts, note, signed: db.signature(tx) })
}

fn record(edit db: State, term_number: Int, take decision: Decision) {
  if not db.has_room_to_decide(term_number, decision.act, decision.signed) {
    fail calls.invalid(
      "You can ratify or withdraw from a term up to {daily_decisions} times in 24 hours. Try again later."
    )
  }

  decision.director_number = db.director_number(decision.library_id, decision.signed.user_id)
  today = db.date_at(decision.signed.at)
  recording.add(edit db, term_number, :decision(decision), today)
}

table why_out_of_turn(act: Act) -> Str {
  :ratify => "Your library has already ratified this term."
  else    => "Your library has no ratification to withdraw."
}

fn why_too_early(act: Act, starts: Date, today: Date) -> Str {
  match act {
    :ratify if starts < today => "A ratification can't be backdated."
    :ratify => "A new ratification has to start after your withdrawal."
    _ if starts < today => "A withdrawal can't be backdated."
    _ if starts == today => "A withdrawal needs at least a day's notice."
    else => "A withdrawal has to come after your ratification starts."
  }
}
