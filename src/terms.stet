// Reading the terms. Everyone who is signed in sees all of them.
import calls { Seen }
import time { Date }
import server/backend { Now, User }
import ../share/ledger { Ledger, Required }
import ../share/outlook
import ../share/periods { Standing }
import ../share/schedule { Schedule }
import ../share/status { Status }
import ../share/wording { Wording }
import ./access
import ./libraries
import ./state { State }

// A term as someone saw it. A mutation that acts on it refuses if this has changed since.
pub data Term { key number: Int, wording: Wording, is_retracted: Bool, replaces: Int? }

// How many ratifications are in effect on a day, and how many are needed.
pub data Tally { count: Int, required: Int? }

// `own` is where the reader's library stands, if they have one.
pub data Summary { term: Term, proposer: Text, status: Status, tally: Tally, own: Standing? }

// What someone relies on when they decide about a term. `library_id` is the one that they direct,
// and `own` has its decisions.
pub data Basis { term: Term, required: Schedule<Required>, library_id: Text?, own: Schedule<Bool> }

// `replaced` is the term that this one was proposed to replace.
pub data Detail {
  summary: Summary,
  replaced: Term?,
  ledger: Ledger,
  basis: Basis,
  today: Date,
  may_reword: Bool,
  may_retract: Bool,
  may_replace: Bool,
}

export query list(user: User, db: State, now: Now) -> List<Summary> {
  today = db.date_at(now)
  db.terms.all().map(row => summary(db, user, row.key(), row.value(), today))
}

export query detail(user: User, db: State, now: Now, number: Int) -> Detail {
  (term, today) = (saved(db, number), db.date_at(now))
  Detail {
    summary: summary(db, user, number, term, today),
    replaced: term.replaces.map(it => shown(it.number, saved(db, it.number))),
    ledger: db.ledger(number),
    basis: basis_for(db, user.id, number),
    today,
    may_reword: access.rewording_refusal(db, user.id, number, term) is none,
    may_retract: access.retracting_refusal(db, user.id, number, term) is none,
    may_replace: access.may_replace(db, user.id, number),
  }
}

pub fn saved(db: State, number: Int) -> state.Term {
  db.terms.get(number) else fail calls.not_found("There's no such term.")
}

pub fn shown(number: Int, term: state.Term) -> Term {
  Term {
    number,
    wording: term.wording,
    is_retracted: term.is_retracted,
    replaces: term.replaces?.number,
  }
}

pub fn tally(ledger: Ledger, day: Date) -> Tally {
  Tally { count: ledger.count(day), required: ledger.required.on(day) }
}

fn summary(db: State, user: User, number: Int, term: state.Term, today: Date) -> Summary {
  ledger = db.ledger(number)
  Summary {
    term: shown(number, term),
    proposer: libraries.name_of(db, term.library_id),
    status: status.of(ledger, term.is_retracted, today),
    tally: tally(ledger, today),
    own: db.posts.get(user.id).map(post => outlook.standing(ledger, post.library_id, today)),
  }
}

fn basis_for(db: State, user_id: Str, number: Int) -> Basis {
  (ledger, library_id) = (db.ledger(number), db.library_directed_by(user_id))
  Basis {
    term: shown(number, saved(db, number)),
    required: ledger.required,
    library_id,
    own: ledger.ratified.get(library_id else "") else Schedule {},
  }
}

// Returns the term's number, if it's still open and is as the person saw it.
pub fn check_basis(db: State, user_id: Str, seen: Seen<Basis>) -> Int {
  number = seen.value.term.number
  if saved(db, number).is_retracted { fail calls.invalid("This proposal has been retracted.") }
  seen.check_unchanged(basis_for(db, user_id, number))
  number
}
