// Reading the terms. Everyone who is signed in sees all of them.
import calls
import server/backend { User }
import ../share/wording { Wording }
import ./access
import ./libraries
import ./state { State }

// A term as someone saw it. A mutation that acts on it refuses if this has changed since.
pub data Term { key number: Int, wording: Wording, is_retracted: Bool }

pub data Summary { term: Term, proposer: Text }

pub data Detail { summary: Summary, may_amend: Bool }

pub fn saved(db: State, number: Int) -> state.Term {
  db.terms.get(number) else fail calls.not_found("There's no such term.")
}

pub fn shown(number: Int, term: state.Term) -> Term {
  Term { number, wording: term.wording, is_retracted: term.is_retracted }
}

fn summary(db: State, number: Int, term: state.Term) -> Summary {
  Summary { term: shown(number, term), proposer: libraries.name_of(db, term.library_id) }
}

export query list(_user: User, db: State) -> List<Summary> {
  db.terms.all().map(row => summary(db, row.key(), row.value()))
}

export query detail(user: User, db: State, number: Int) -> Detail {
  term = saved(db, number)
  Detail {
    summary: summary(db, number, term),
    may_amend: access.amending_refusal(db, user.id, term) is none,
  }
}
