// A small consortium for scenes to start from.
import calls { Seen }
import time { Date }
import server/scenarios { TestClient }
import ../share/ledger { day, Required }
import ../share/wording { Note, Wording }
import ./account { signed_in }
import ./numbers
import ./people { invited }
import ./proposals
import ./terms { Basis }
import ./decisions
import ./libraries

// A library, and its director.
pub data Member { id: Text, director: TestClient }

pub data Consortium { secretary: TestClient, ashby: Member, brill: Member, corfe: Member }

pub fn add_member(secretary: TestClient, library: Str, director: Str) -> Member {
  id = secretary.send(Server.libraries.add(library))
  Member { id, director: invited(director, :director, id).0 }
}

pub fn found_consortium() -> Consortium {
  secretary = signed_in("secretary")
  Consortium {
    secretary,
    ashby: add_member(secretary, "Ashby", "Ann"),
    brill: add_member(secretary, "Brill", "Bo"),
    corfe: add_member(secretary, "Corfe", "Cy"),
  }
}

pub fn worded(title: Str) -> Wording { Wording { title, text: "The words of {title}." } }

pub fn Member.propose(self, title: Str) -> Int {
  @director.send(Server.proposals.propose(worded(title)))
}

pub fn Member.propose_replacement(self, term: Int, title: Str) -> Int {
  @director.send(Server.proposals.propose_replacement(term, worded(title)))
}

// What a person's screen would show of a term just now.
pub fn basis(person: TestClient, term: Int) -> Seen<Basis> {
  Seen.of(person.send(Server.terms.detail(term)).basis)
}

pub fn Consortium.set_number(self, term: Int, required: Required, starts: Date) {
  @secretary.send(Server.numbers.set(basis(@secretary, term), required, starts))
}

pub fn Member.retract(self, term: Int) {
  @director.send(Server.proposals.retract(Seen.of(basis(@director, term).value.term)))
}

pub fn Member.ratify(self, term: Int, starts: Date, note: Note = "") {
  @director.send(Server.decisions.ratify(basis(@director, term), starts, note))
}

pub fn Member.withdraw(self, term: Int, starts: Date, note: Note = "") {
  @director.send(Server.decisions.withdraw(basis(@director, term), starts, note))
}

pub fn Member.take_back(self, term: Int) {
  @director.send(Server.decisions.take_back(basis(@director, term)))
}

// Term 1 needs three, and binds Ashby, Brill and Corfe. Term 2 would replace it, and nobody has
// ratified that. This also returns a fourth library, Dunmow.
pub fn two_versions(second_needs: Required? = 2) -> (Consortium, Member) {
  all = found_consortium()
  all.set_number(all.ashby.propose("Three-week loans"), 3, day(1))
  for member in [all.ashby, all.brill, all.corfe] { member.ratify(1, day(1)) }
  second = all.ashby.propose_replacement(1, "Four-week loans")
  if second_needs is some(required) { all.set_number(second, required, day(1)) }
  (all, add_member(all.secretary, "Dunmow", "Di"))
}
