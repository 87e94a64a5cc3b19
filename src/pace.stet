// How fast a director may add to the record. Nothing is erased, and every lookup reads it all, so a
// flood from one account would stop the app for good. These leave time to disable that account.
part of state

pub const daily_proposals = 100
pub const daily_decisions = 20  // on one term

pub fn State.has_room_to_propose(self, signed: Signature) -> Bool {
  @terms.all().values().count(term => term.proposed.is_recent_for(signed)) < daily_proposals
}

// Taking back isn't limited, since each one undoes a decision that was.
pub fn State.has_room_to_decide(self, term_number: Int, act: Act, signed: Signature) -> Bool {
  if act.is_taking_back() { return true }
  rows = rows_of(@decisions, term_number)
  rows.count(((_, row)) => not row.act.is_taking_back() and row.signed.is_recent_for(signed))
    < daily_decisions
}

// Whether the same person made this in the 24 hours up to `latest`.
fn Signature.is_recent_for(self, latest: Signature) -> Bool {
  @user_id == latest.user_id and latest.at - 24h < @at <= latest.at
}
