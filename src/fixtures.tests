// Every helper that scenes share. A scene runs the real server and page, on a simulated network,
// disk and clock.
import calls { Edit, Seen }
import test_tabs { BrowserTab, css }
import time { Date }
import server/scenarios {
  anonymous, as_user, becomes_true, Checkpoint, checkpoint, last_as_reply, TestClient,
}
import ../share/ledger { Required }
import ../share/wording { Note, Wording }
import ./account
import ./calendar
import ./decisions
import ./libraries
import ./lookup { Answer }
import ./main
import ./numbers
import ./people
import ./proposals
import ./reset
import ./roles { Position, Role }
import ./state { Name }
import ./terms { Basis, Term }

// ## The server and its calendar

// Starts the server and runs a scene.
pub fn play(scene: fn()) { play_with_files([], scene) }

pub fn play_with_files(files: [(Str, [u8])], scene: fn()) {
  settings: [Str] = [
    "ADMIN_EMAIL=secretary@example.com",
    "ADMIN_PASSWORD=a-password",
    "SMTP={scenarios.mail_relay_address("smtp")}",
    "MAIL_FROM=app@example.com",
    "SITE_URL=https://app.example",
  ]

  scenarios.run(main.main, settings: settings, files: files, scene)
}

// Day 1 is March 1, 2027, on which every scene starts. The tests in share/ count days the same way.
pub fn day(nth: Int) -> Date { ledger.day(nth) }

// ## People

// The settings in `play` add a secretary, who is `signed_in("secretary")`.
pub fn signed_in(name: Str) -> TestClient {
  signing_in = Server.account.sign_in("{name}@example.com", "a-password")
  as_user(name).with_login(anonymous().post_call(signing_in))
}

pub fn sign_in_by_form(tab: BrowserTab, name: Str, password: Str) {
  tab.type("Email", "{name}@example.com")
  tab.type("Password", password)
  tab.click("Sign in")
}

// Returns the code that ends the link in the newest mail to them.
pub fn mailed_code(name: Str, since: Checkpoint) -> Text {
  to_them: Text = "MAIL {name.lower_ascii()}@example.com"
  expect becomes_true(20s, () => not since.outgoing_calls(to_them).is_empty())
  line = copy last_as_reply(since.outgoing_calls(to_them)).body.lines()[0]
  Text(line.cut('#').1 else line)
}

pub fn change_name(person: TestClient, name: Name) { person.send(Server.account.set_name(name)) }

// Returns someone whom the secretary has invited, and their account's id. Their address is made
// from `name`, and so is what others see, unless they're `called` something else.
pub fn invited(
  name: Str,
  role: Role = :staff,
  library_id: Text? = none,
  called: Str? = none,
) -> (TestClient, Text) {
  (secretary, since) = (signed_in("secretary"), checkpoint())
  email: Text = "{name.lower_ascii()}@example.com"
  secretary.send(Server.people.invite(called else name, email, Position { role, library_id }))
  anonymous().send(Server.reset.set_password(mailed_code(name, since), "a-password"))
  (signed_in(name), id_of(secretary, email))
}

pub fn id_of(secretary: TestClient, email: Str) -> Text {
  everyone = secretary.send(Server.people.list())
  copy (everyone.first_where(it => it.email == email) else panic("not listed")).id
}

// Has the secretary change the position of someone who was `invited` by that name.
pub fn reassign(name: Str, role: Role, library_id: Text? = none) {
  secretary = signed_in("secretary")
  everyone = secretary.send(Server.people.list())
  person = everyone.first_where(it => it.email == "{name.lower_ascii()}@example.com")
    else panic("not listed")
  change = Edit.of(person.position, Position { role, library_id })
  _ = secretary.send(Server.people.set_position(person.id, change))
}

// ## Libraries

// A library, and its director.
pub data Member { id: Text, director: TestClient }

pub data Consortium { secretary: TestClient, ashby: Member, brill: Member, corfe: Member }

pub fn add_member(secretary: TestClient, library: Str, director: Str) -> Member {
  id = secretary.send(Server.libraries.add(library))
  Member { id, director: invited(director, :director, id).0 }
}

pub fn found_consortium() -> Consortium {
  secretary = signed_in("secretary")
  Consortium {
    secretary,
    ashby: add_member(secretary, "Ashby", "Ann"),
    brill: add_member(secretary, "Brill", "Bo"),
    corfe: add_member(secretary, "Corfe", "Cy"),
  }
}

pub fn history_of(reader: TestClient, library_id: Str) -> List<Text> {
  reader.open_tab("/libraries/{library_id}").texts(css("#history p"))
}

// ## Terms

pub fn worded(title: Str) -> Wording { Wording { title, text: "The words of {title}." } }

pub fn Member.propose(self, title: Str) -> Int {
  @director.send(Server.proposals.propose(worded(title)))
}

pub fn Member.propose_replacement(self, term: Int, title: Str) -> Int {
  @director.send(Server.proposals.propose_replacement(term, worded(title)))
}

// What a person's screen would show of a term just now.
pub fn basis(person: TestClient, term: Int) -> Seen<Basis> {
  Seen.of(person.send(Server.terms.detail(term)).basis)
}

pub fn Consortium.set_required(self, term: Int, required: Required, starts: Date) {
  @secretary.send(Server.numbers.set(basis(@secretary, term), required, starts))
}

pub fn Member.retract(self, term: Int) {
  @director.send(Server.proposals.retract(Seen.of(basis(@director, term).value.term)))
}

pub fn Member.ratify(self, term: Int, starts: Date, note: Note = "") {
  @director.send(Server.decisions.ratify(basis(@director, term), starts, note))
}

pub fn Member.withdraw(self, term: Int, starts: Date, note: Note = "") {
  @director.send(Server.decisions.withdraw(basis(@director, term), starts, note))
}

pub fn Member.take_back(self, term: Int) {
  @director.send(Server.decisions.take_back(basis(@director, term)))
}

// Ashby proposes a term, and the secretary sets what it needs from today. Each of the members then
// ratifies it from the given day.
pub fn Consortium.add_term(
  self,
  title: Str,
  required: Required,
  ratifiers: [(Member, Int)] = [],
) -> Int {
  term = @ashby.propose(title)
  @set_required(term, required, @secretary.send(Server.calendar.today()).date)
  for (member, starts) in ratifiers { member.ratify(term, day(starts)) }
  term
}

// Term 1 needs three, and binds Ashby, Brill and Corfe. Term 2 would replace it, and nobody has
// ratified that. This also returns a fourth library, Dunmow.
pub fn two_versions(second_needs: Required? = 2) -> (Consortium, Member) {
  all = found_consortium()
  _ = all.add_term("Three-week loans", 3, [(all.ashby, 1), (all.brill, 1), (all.corfe, 1)])
  second = all.ashby.propose_replacement(1, "Four-week loans")
  if second_needs is some(required) { all.set_required(second, required, day(1)) }
  (all, add_member(all.secretary, "Dunmow", "Di"))
}

// ## Lookups

// What the server tells the first library's director. With no date, that's for today.
pub fn answer_between(first: Member, second: Member, date: Date?) -> Answer {
  first.director.send(Server.lookup.between(first.id, second.id, date)) else never
}

pub fn binding_terms(answer: Answer) -> List<Term> {
  answer.findings.filter(it => it.verdict is :binds(_)).map(it => copy it.term)
}

// The term numbers of those that bind two libraries on a day.
pub fn terms_between(first: Member, second: Member, on: Int) -> List<Int> {
  binding_terms(answer_between(first, second, day(on))).map(it => it.number)
}
