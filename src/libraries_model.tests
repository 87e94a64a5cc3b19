// Plays generated appointments and changes of name against the real server, and against a plain
// model of NOTES.md. The model calls none of the app's code.
import calls { Edit }
import server/scenarios { TestClient }
import ./fixtures { change_name, found_consortium, id_of, play, reassign, signed_in, worded }
import ./libraries { Change, Name }
import ./people
import ./proposals
import ./record
import ./roles { Position }

with scenarios

const hidden: Name = "Elm\u{202e}"  // Nobody and no library may take this.
const some_names: [Name] = ["Ashby", "Brill", "BRILL", "Corfe", "Elm", hidden]

// The first three have accounts, and the others are only ever invited.
const persons: [Name] = ["Ann", "Bo", "Cy", "Di", "Ed"]

type Which = Int where 0 <= it < 3
type Who = Int where 0 <= it < 5
type Invitee = Int where 3 <= it < 5
type NameIndex = Int where 0 <= it < 6
type Job = director(Which) | staff(Which) | secretary

type Move =
  | rename(Which, NameIndex)
  | add(NameIndex)
  | reassign(Who, Job)
  | invite(Invitee, Job, called: Who)
  | cancel(Invitee)
  | propose(Which)
  | set_disabled(Which, Bool)
  | change_name(Which, to: Who)
  | change_secretarys_name(to: Who)
  | take_hidden_name

// ## The model

// `held` has the names that it has had since there was a term, and `directors` the accounts that
// have directed it, in order.
data Place {
  name: Name,
  held: List<Text> = [],
  directors: List<Int> = [],
  director: Int? = none,
  lines: List<(Change, Text)> = [],  // with what the secretary was called
}

data Model {
  places: List<Place> = [],
  accounts: List<Int?> = [0, 1, 2, none, none],  // by person
  account_count: Int = 3,
  is_disabled: [Bool; 3] = [false; 3],
  names: List<Name> = List.filled_by(5, who => persons[who]),
  secretary: Text = "Secretary",
  proposers: List<(Text, Int)> = [],  // each term's director's name and number
}

fn Place.director_number(self, account: Int) -> Int { (@directors.find(account) else never) + 1 }

fn Model.direct(edit self, who: Int, which: Int?) -> Bool {
  account = @accounts[who] else return false
  if which is some(at) and @places[at].director is some(holder) { return holder == account }
  if which is not none and who < 3 and @is_disabled[who] { return false }
  for at in 0..@places.size {
    edit place = @places[at]
    if place.director == account {
      place.director = none
      place.lines.push((:removed(@names[who], place.director_number(account)), @secretary))
    } else if which == at {
      if not place.directors.has(account) { place.directors.push(account) }
      place.director = account
      place.lines.push((:appointed(@names[who], place.director_number(account)), @secretary))
    }
  }

  true
}

fn Model.is_free_for(self, which: Int, name: Str) -> Bool {
  name != hidden and every at in 0..@places.size {
    at == which
      or not (@places[at].held + [Text(@places[at].name)]).any(it => it.equals_no_case_ascii(name))
  }
}

fn directed(job: Job) -> Int? {
  if job is :director(which) { which } else { none }
}

// Returns none if the move has to be refused.
fn after(take model: Model, move: Move) -> Model? {
  match move {
    :rename(which, index) => {
      name = some_names[index]
      if not model.is_free_for(which, name) { return none }
      if name != model.places[which].name {
        model.places[which].lines.push((:renamed(name), model.secretary))
      }

      model.places[which].name = name
    }
    :add(index) => {
      if not model.is_free_for(-1, some_names[index]) { return none }
      model.places.push(Place { name: some_names[index] })
    }
    :reassign(who, job) => if not model.direct(who, directed(job)) { return none }
    :invite(who, job, called) => {
      if model.accounts[who] is none { model.accounts[who] = model.account_count }
      model.account_count += 1

      // A library that they leave knew them by their old name, and one that they join by the new.
      stays = directed(job) is some(at) and model.places[at].director == model.accounts[who]
      if not stays { _ = model.direct(who, none) }
      model.names[who] = persons[called]
      if not model.direct(who, directed(job)) { return none }
    }
    :cancel(who) => {
      _ = model.direct(who, none)
      model.accounts[who] = none
    }
    :set_disabled(who, is_disabled) => {
      for edit place in model.places {
        if place.director != who or model.is_disabled[who] == is_disabled { continue }
        (name, director_number) = (model.names[who], place.director_number(who))
        change: Change = if is_disabled {
          :disabled(name, director_number)
        } else {
          :enabled(name, director_number)
        }

        place.lines.push((change, model.secretary))
      }

      model.is_disabled[who] = is_disabled
    }
    :propose(who) => {
      place = try model.places.first_where(it => it.director == who)
      model.proposers.push((model.names[who], place.director_number(who)))
    }
    :change_name(who, to) => model.names[who] = persons[to]
    :change_secretarys_name(to) => model.secretary = persons[to]
    :take_hidden_name => return none
  }

  if not model.proposers.is_empty() {
    for edit place in model.places { place.held.push(place.name) }
  }

  model
}

// ## The server

data Clients { secretary: TestClient, directors: List<TestClient>, library_ids: List<Text> }

fn Clients.position(self, job: Job) -> Position {
  match job {
    :director(which) => Position { role: :director, library_id: @library_ids[which] }
    :staff(which) => Position { role: :staff, library_id: @library_ids[which] }
    :secretary => Position { role: :secretary }
  }
}

fn email(who: Int) -> Text { "{persons[who].lower_ascii()}@example.com" }

fn Clients.send(edit self, before: Model, move: Move) {
  match move {
    :rename(which, index) => {
      change = Edit.of(before.places[which].name, some_names[index])
      _ = @secretary.send(Server.libraries.rename(@library_ids[which], change))
    }
    :add(index) => @library_ids.push(@secretary.send(Server.libraries.add(some_names[index])))
    :reassign(who, job) => reassign(persons[who], @position(job).role, @position(job).library_id)
    :invite(who, job, called) =>
      @secretary.send(Server.people.invite(persons[called], email(who), @position(job)))
    :cancel(who) => @secretary.send(Server.people.cancel_invitation(id_of(@secretary, email(who))))
    :propose(who) => _ = @directors[who].send(Server.proposals.propose(worded("A term")))
    :set_disabled(who, is_disabled) => {
      @secretary.send(Server.people.set_disabled(id_of(@secretary, email(who)), is_disabled))
      if before.is_disabled[who] and not is_disabled { @directors[who] = signed_in(persons[who]) }
    }
    :change_name(who, to) => change_name(@directors[who], persons[to])
    :change_secretarys_name(to) => change_name(@secretary, persons[to])
    :take_hidden_name => change_name(@secretary, hidden)
  }
}

// Random moves seldom free a post and then fill it, so some are drawn in pairs.
type Step = single(Move) | replace_director(Which, Who)

fn moves_for(step: Step, model: Model) -> List<Move> {
  match step {
    :single(move) => [move]
    :replace_director(which, who) => {
      var moves = List<Move>()
      if model.places[which].director is some(account) {
        moves.push(:reassign(model.accounts.find(account) else never, :staff(which)))
      }

      moves.push(
        if who < 3 { :reassign(who, :director(which)) } else { :invite(who, :director(which), who) }
      )
      moves
    }
  }
}

// Returns the model as it is after the move.
fn check_move(edit clients: Clients, model: Model, move: Move) -> Model {
  // The People screen has no row to act on for someone who hasn't been invited.
  if move is :reassign(who, _) and model.accounts[who] is none { return model }
  if move is :cancel(who) and model.accounts[who] is none { return model }

  if move is :propose(who) | :change_name(who, _) and model.is_disabled[who] {
    expect clients.send(model, move) fails refusal and refusal.kind is :signed_out
    return model
  }

  next = after(model, move)
  if next is none {
    expect clients.send(model, move) fails refusal
      and refusal.kind == if move is :propose(_) { :forbidden } else { :invalid }
  } else {
    clients.send(model, move)
  }

  expected = next else model
  for at, place in expected.places {
    history = clients.secretary.send(Server.libraries.history(clients.library_ids[at]))
    expect history.library.name == place.name
    expect history.lines.map(it => (it.change, it.secretary)) == place.lines.reversed()
  }

  everyone = clients.secretary.send(Server.people.list())
  for who, account in expected.accounts {
    expect everyone.first_where(it => it.email == email(who))?.name
      == account.map(_ => Text(expected.names[who]))
  }

  expected
}

test "names, histories and directors' numbers are just what the model says" (steps: [Step; 75]) {
  set_time_limit(5m)
  play(() => {
    all = found_consortium()
    members = [all.ashby, all.brill, all.corfe]
    var clients = Clients {
      secretary: all.secretary,
      directors: members.map(it => copy it.director),
      library_ids: members.map(it => it.id),
    }

    var model = Model {
      places: [Place { name: "Ashby" }, Place { name: "Brill" }, Place { name: "Corfe" }],
    }

    for who in 0..3 { _ = model.direct(who, who) }
    for step in steps {
      for move in moves_for(step, model) { model = check_move(edit clients, model, move) }
    }

    for at, (name, director_number) in model.proposers {
      entry = all.secretary.send(Server.record.of_term(at + 1))[0]
      expect entry.entered_by == name and entry.director_number == director_number
    }
  })
}
