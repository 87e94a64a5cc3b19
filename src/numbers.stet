// The secretary sets how many ratifications bring each term to life.
import calls { Seen }
import time { Date }
import server/backend { Staff, Tx }
import ../share/ledger { Required }
import ./state { Requirement, Signature, State }
import ./terms { Basis }

export mutation set(
  _secretary: Staff,
  edit db: State,
  edit tx: Tx,
  seen: Seen<Basis>,
  required: Required,
  starts: Date,
) {
  number = terms.check_basis(db, tx.user_id, seen)
  today = db.date_at(tx.now)
  if not db.ledger(number).may_require(starts, required, today) {
    fail calls.invalid(why_too_early(starts, today), field: "starts")
  }

  place = (number, state.next_place(db.requirements, number))
  db.requirements.insert(place, Requirement { required, starts, signed: Signature.of(tx) })
}

fn why_too_early(starts: Date, today: Date) -> Str {
  if starts < today {
    return "A number can't be backdated. Choose today or a later date."
  }

  "That would stop a term that libraries are lending under today. Choose tomorrow or later."
}
