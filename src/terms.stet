// Reading the terms. Everyone who is signed in sees all of them.
import calls
import time { Date }
import server/backend { Now, User }
import ../share/ledger { Ledger, Required }
import ../share/outlook
import ../share/periods { Standing }
import ../share/schedule { Schedule }
import ../share/status { Status }
import ../share/versions { Version }
import ../share/wording { Wording }
import ./access
import ./state { State }

// A term as someone saw it. A mutation that acts on it refuses if this has changed since.
pub data Term { key number: Int, wording: Wording, is_retracted: Bool, replaces: Int? }

// How many ratifications are in effect on a day, and how many are needed.
pub data Tally { count: Int, required: Int? }

// `own` is where the reader's library stands, if they have one. `pairs` is how many pairs the term
// binds today, and is only counted for one that has other versions.
pub data Summary {
  term: Term,
  proposer: Text,
  status: Status,
  tally: Tally,
  own: Standing?,
  pairs: Int?,
}

// What someone relies on when they decide about a term. `library_id` is the one that they direct,
// and `own` has its decisions.
pub data Basis { term: Term, required: Schedule<Required>, library_id: Text?, own: Schedule<Bool> }

// `versions` are in the order that they were proposed, and include this one.
pub data Detail {
  summary: Summary,
  versions: List<Summary>,
  ledger: Ledger,
  other_ledgers: List<Version>,
  basis: Basis,
  today: Date,
  has_later_version: Bool,
  may_reword: Bool,
  may_retract: Bool,
  may_replace: Bool,
}

export query list(user: User, db: State, now: Now) -> List<Summary> {
  today = db.date_at(now)
  db.originals()
    .flat_map(original => summaries(db, user, db.versions(original), today))
    .sorted_by(it => it.term.number)
}

export query detail(user: User, db: State, now: Now, number: Int) -> Detail {
  (term, today) = (saved(db, number), db.date_at(now))
  ledgers = db.versions(db.original_of(number))
  all = summaries(db, user, ledgers, today)
  Detail {
    summary: all.first_where(it => it.term.number == number)
      else panic("a term is one of its versions"),
    versions: all,
    ledger: db.ledger(number),
    other_ledgers: ledgers.filter(it => it.number != number),
    basis: basis_for(db, user.id, number),
    today,
    has_later_version: db.has_later_version(number),
    may_reword: access.rewording_refusal(db, user.id, number, term) is none,
    may_retract: access.retracting_refusal(db, user.id, number, term) is none,
    may_replace: access.may_replace(db, user.id, number),
  }
}

pub fn saved(db: State, term_number: Int) -> state.Term {
  db.terms.get(term_number) else fail calls.not_found("There's no such term.")
}

pub fn shown(term_number: Int, term: state.Term) -> Term {
  Term {
    number: term_number,
    wording: term.wording,
    is_retracted: term.is_retracted,
    replaces: term.replaces?.number,
  }
}

pub fn tally(ledger: Ledger, day: Date) -> Tally {
  Tally { count: ledger.count(day), required: ledger.required.on(day) }
}

// One for each version of a term.
fn summaries(db: State, user: User, all: [Version], today: Date) -> List<Summary> {
  counts = if all.size > 1 { versions.pair_counts(all, today) } else { Map<Int, Int>() }
  all.map(version => summary(db, user, version, counts.get(version.number), today))
}

fn summary(db: State, user: User, version: Version, pairs: Int?, today: Date) -> Summary {
  Version { number: term_number, ledger } = version
  term = saved(db, term_number)
  Summary {
    term: shown(term_number, term),
    proposer: db.name_of_library(term.library_id),
    status: status.of(ledger, term.is_retracted, today),
    tally: tally(ledger, today),
    own: db.posts.get(user.id).map(post => outlook.standing(ledger, post.library_id, today)),
    pairs,
  }
}

pub fn basis_for(db: State, user_id: Str, term_number: Int) -> Basis {
  (ledger, library_id) = (db.ledger(term_number), db.library_directed_by(user_id))
  Basis {
    term: shown(term_number, saved(db, term_number)),
    required: ledger.required,
    library_id,
    own: ledger.ratified.get(library_id else "") else Schedule {},
  }
}
