// The secretary sets how many ratifications bring each term to life. The screens and this
// file's address call that a term's "number", and the code calls it a requirement.
import calls { Seen }
import time { Date }
import server/backend { Staff, Tx }
import ../share/ledger { Required }
import ./recording
import ./state { Requirement, State }
import ./terms { Basis }

export mutation set(
  _secretary: Staff,
  edit db: State,
  edit tx: Tx,
  seen: Seen<Basis>,
  required: Required,
  starts: Date,
) {
  term_number = recording.check_basis(db, tx.user_id, seen)
  today = db.date_at(tx.now)
  if starts < today {
    fail calls.invalid(
      "A number can't be backdated. Choose today or a later date.",
      field: "starts",
    )
  }

  // Stopping a term can move pairs back to an earlier version, and then that's the reason given. So
  // the row is added before that's tested, against the ledger as it was.
  ledger = db.ledger(term_number)
  row = Requirement { required, starts, signed: db.signature(tx) }
  recording.add(edit db, term_number, :requirement(row), today)
  if not ledger.may_require(starts, required, today) {
    fail calls.invalid(
      "That would stop a term that's in force today. Choose tomorrow or later.",
      field: "starts",
    )
  }
}
