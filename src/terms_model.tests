// Plays generated histories against the real server, and against a plain model of NOTES.md that
// keeps a cell for each library on each day. The model calls none of the app's code.
import calls { Edit }
import time
import server/scenarios { wait }
import ../share/wording { Wording }
import ./calendar
import ./fixtures {
  answer_between, basis, change_name, Consortium, day, found_consortium, Member, play,
}
import ./lookup { Finding }
import ./overview
import ./proposals
import ./terms
import ./upcoming { Change, Cited, Turn }

with scenarios

const names: [Str] = ["Ashby", "Brill", "Corfe"]
const pairs: [(Int, Int)] = [(0, 1), (1, 2), (2, 0)]
const last_day = 27

type Who = Int where 0 <= it < 3
type Which = Int where 0 <= it < 5
type Original = Int where 0 <= it < 2
type DaysAhead = Int where -1 <= it <= 3
type SmallRequirement = Int where 2 <= it <= 4

// None of these has summer time.
table Place  | zone_name: Str       | hours_ahead: Int {
  utc        | "UTC"                | 0
  kiritimati | "Pacific/Kiritimati" | 14
  pitcairn   | "Pacific/Pitcairn"   | -8
}

type Move =
  | ratify(Which, Who, DaysAhead)
  | withdraw(Which, Who, DaysAhead)
  | take_back(Which, Who)
  | set_required(Which, SmallRequirement, DaysAhead)
  | reword(Original)
  | replace(Which)
  | move_to(Place)
  | change_name(Who)
  | next_day

// ## The model

// One term on one day.
data Cell { has_ratified: [Bool; 3] = [false; 3], required: Int? = none }

fn Cell.count(self) -> Int { @has_ratified.count(it => it) }

fn Cell.is_in_force(self) -> Bool { @count() >= (@required else 99) }

fn Cell.qualifies(self, first: Int, second: Int) -> Bool {
  @has_ratified[first] and @has_ratified[second] and @is_in_force()
}

fn Cell.nearly_binds(self, first: Int, second: Int) -> Bool {
  (@has_ratified[first] or @has_ratified[second]) and @count() + 2 >= (@required else 99)
}

// Lets the two libraries ratify and then others, one at a time, until the term binds the two.
fn Cell.missing(self, first: Int, second: Int) -> Int? {
  required = try @required
  var added = [first, second].count(who => not @has_ratified[who])
  while @count() + added < required { added += 1 }
  added
}

data Model {
  terms: List<List<Cell>> = List.filled(2, List.filled(last_day + 1, Cell {})),
  replaces: List<Int?> = [none, none],
  with_requirement: Set<Int> = Set(),
  ratified: Set<Int> = Set(),
  today: Int = 1,
  place: Place = :utc,
}

// The last day on which a library's position changes, or 0, and what it is from then on.
fn Model.latest(self, term: Int, who: Int) -> (Int, Bool) {
  own = @terms[term].map(cell => cell.has_ratified[who])
  ((own.find_last_where(it => it != own[last_day]) else -1) + 1, own[last_day])
}

fn Model.set_ratified(edit self, term: Int, who: Int, starts: Int, has_ratified: Bool) {
  for n in starts..=last_day { @terms[term][n].has_ratified[who] = has_ratified }
}

fn Model.first_version(self, term: Int) -> Int {
  if @replaces[term] is some(earlier) { @first_version(earlier) } else { term }
}

fn Model.versions(self, term: Int) -> List<Int> {
  List.filled_by(@terms.size, it => it).filter(it => @first_version(it) == @first_version(term))
}

// The version of a term that binds two libraries, on each day.
fn Model.binding(self, term: Int, first: Int, second: Int) -> List<Int?> {
  all = @versions(term)
  List.filled_by(last_day + 1, n => all.filter(it => @terms[it][n].qualifies(first, second)).max())
}

fn Model.lacks_term_for(self, move: Move) -> Bool {
  move is :ratify(term, _, _)
      | :withdraw(term, _, _)
      | :take_back(term, _)
      | :set_required(term, _, _)
      | :replace(term)
    and term >= @terms.size
}

// Returns false if the move has to be refused.
fn Model.apply(edit self, move: Move) -> Bool {
  var after = copy self
  if @lacks_term_for(move) or not after.apply_to_one_term(move) { return false }
  if move is not :next_day {
    for term in 0..@terms.size {
      for (first, second) in pairs {
        morning = @binding(term, first, second)[@today] else continue
        if after.binding(term, first, second)[@today] != morning { return false }
      }
    }
  }

  self = after
  true
}

fn Model.apply_to_one_term(edit self, move: Move) -> Bool {
  match move {
    :ratify(term, who, ahead) => {
      (since, has_ratified) = @latest(term, who)
      if has_ratified or ahead < 0 or (@today < since and @today + ahead <= since) { return false }
      @set_ratified(term, who, @today + ahead, true)
      @ratified.add(term)
    }
    :withdraw(term, who, ahead) => {
      (since, has_ratified) = @latest(term, who)
      if not has_ratified or ahead < 1 or @today + ahead <= since { return false }
      @set_ratified(term, who, @today + ahead, false)
    }
    :take_back(term, who) => {
      (since, has_ratified) = @latest(term, who)
      if since <= @today { return false }
      @set_ratified(term, who, since, not has_ratified)
    }
    :set_required(term, required, ahead) => {
      cell = @terms[term][@today]
      if ahead < 0 or (ahead == 0 and cell.is_in_force() and cell.count() < required) {
        return false
      }

      for n in @today + ahead..=last_day { @terms[term][n].required = required }
      @with_requirement.add(term)
    }
    :reword(term) => return not @with_requirement.has(term) and not @ratified.has(term)
    :replace(term) => {
      if not @ratified.has(term) { return false }
      @terms.push(List.filled(last_day + 1, Cell {}))
      @replaces.push(term)
    }
    :move_to(place) => {
      if place != @place and time.date(Clock.now() + 1h * place.hours_ahead) < day(@today) {
        return false
      }

      @place = place
    }
    :change_name(_) => {}
    :next_day => @today += 1
  }

  true
}

// What a lookup says of a term, in brief.
data Gist {
  verdict: Text,
  count: Int,
  required: Int?,
  missing: Int?,
  binding_version: Int?,
  next_version: Int?,
}

fn binds_during(starts: time.Date, ends: time.Date?) -> Text {
  if ends is some(date) { "binds from {starts} until {date}" } else { "binds from {starts}" }
}

fn Model.look_up(self, first: Int, second: Int, on: Int) -> List<Gist> {
  List.filled_by(@terms.size, term => {
    (cells, binding) = (@terms[term], @binding(term, first, second))
    var unreplaced = List<Cell>(), next_version: Int? = none
    for n in on..=last_day {
      if (binding[n] else term) <= term { unreplaced.push(cells[n]) }
    }

    verdict: Text = match binding[on..].find(term) {
      some(0) => {
        eve = binding[..on].find_last_where(it => it != term) else panic("day 0 has nothing")
        ends = binding[on..].find_where(it => it != term).map(ahead => on + ahead)
        if ends is some(n) { next_version = binding[n] }
        binds_during(day(eve + 1), ends.map(day))
      }
      some(ahead) => "due on {day(on + ahead)}"
      none => if unreplaced.any(it => it.nearly_binds(first, second)) { "nearly" } else { "remote" }
    }

    Gist {
      verdict,
      count: cells[on].count(),
      required: cells[on].required,
      missing: unreplaced.filter_map(it => it.missing(first, second)).min(),
      binding_version: binding[on],
      next_version,
    }
  })
}

fn Model.coming_up(self) -> List<Turn> {
  var turns = List<Turn>()
  for n in @today + 1..=last_day {
    for term, cells in @terms {
      changes = changes_between(cells[n - 1], cells[n])
      if changes.is_empty() { continue }
      turns.push(Turn {
        date: day(n),
        number: term + 1,
        title: "Term {term + 1}",
        replaces: @replaces[term].map(it => Cited { number: it + 1, title: "Term {it + 1}" }),
        changes,
        has_later_version: @versions(term).last() != term,
      })
    }
  }

  turns
}

fn changes_between(eve: Cell, cell: Cell) -> List<Change> {
  var changes = List<Change>()
  for who, name in names {
    if cell.has_ratified[who] == eve.has_ratified[who] { continue }
    changes.push(if cell.has_ratified[who] { :joins(name) } else { :withdraws(name) })
  }

  if cell.required != eve.required { changes.push(:needs(cell.required else never)) }
  if cell.is_in_force() != eve.is_in_force() {
    changes.push(if cell.is_in_force() { :comes_into_force } else { :lapses })
  }

  changes
}

// ## The server

fn Consortium.member(self, who: Int) -> Member { [@ashby, @brill, @corfe][who] }

fn send(all: Consortium, before: Model, move: Move) {
  match move {
    :ratify(term, who, ahead) => all.member(who).ratify(term + 1, day(before.today + ahead))
    :withdraw(term, who, ahead) => all.member(who).withdraw(term + 1, day(before.today + ahead))
    :take_back(term, who) => all.member(who).take_back(term + 1)
    :set_required(term, required, ahead) =>
      all.set_required(term + 1, required, day(before.today + ahead))
    :reword(term) => {
      was = basis(all.ashby.director, term + 1).value.term.wording
      change = Edit.of(was, Wording { ..was, text: "{was.text} More." })
      _ = all.ashby.director.send(Server.proposals.reword(term + 1, change))
    }
    :replace(term) => _ = all.brill.propose_replacement(term + 1, "Term {before.terms.size + 1}")
    :move_to(place) => _ = all.secretary.send(
      Server.calendar.set_time_zone(Edit.of(before.place.zone_name, place.zone_name))
    )
    :change_name(who) => change_name(all.member(who).director, "Pat")

    // The half hour keeps the clock away from any zone's midnight.
    :next_day => wait(all.secretary.send(Server.calendar.today()).time_left + 30m)
  }
}

fn findings(all: Consortium, first: Int, second: Int, on: Int) -> List<Finding> {
  answer_between(all.member(first), all.member(second), day(on)).findings
}

fn gist_of(finding: Finding) -> Gist {
  verdict: Text = match finding.verdict {
    :binds(period) => binds_during(period.starts, period.ends)
    :due(starts) => "due on {starts}"
    :nearly => "nearly"
    :remote => "remote"
  }

  Gist {
    verdict,
    count: finding.tally.count,
    required: finding.tally.required,
    missing: finding.gap?.missing,
    binding_version: finding.binding_version.map(it => it - 1),
    next_version: finding.next_version.map(it => it - 1),
  }
}

fn expect_same_screens(all: Consortium, model: Model) {
  expect all.secretary.send(Server.calendar.today()).date == day(model.today)
  for on in model.today + 1..=model.today + 3 {
    expect findings(all, 0, 1, on).map(gist_of) == model.look_up(0, 1, on)
  }

  lines = all.secretary.send(Server.overview.lines())
  for (first, second) in pairs {
    found = findings(all, first, second, model.today)
    expect found.map(gist_of) == model.look_up(first, second, model.today)
    binding = found.count(it => it.verdict is :binds(_))
    expect (lines[first].shared.get(all.member(second).id) else 0) == binding
    expect (lines[second].shared.get(all.member(first).id) else 0) == binding
  }

  for term, summary in all.secretary.send(Server.terms.list()) {
    bound =
      pairs.count(((first, second)) => model.binding(term, first, second)[model.today] == term)
    expect summary.pairs == if model.versions(term).size > 1 { some(bound) } else { none }
    expect summary.term.replaces == model.replaces[term].map(it => it + 1)
  }

  turns = all.secretary.send(Server.upcoming.list())
  expect turns.map(with_libraries_by_name) == model.coming_up()
}

// The server lists the libraries in the order that they first decided, which no rule asks for.
fn with_libraries_by_name(turn: Turn) -> Turn {
  changes = turn.changes.sorted_by(change => match change {
    :joins(name) | :withdraws(name) => names.find(name) else never
    else => names.size
  })

  Turn { ..turn, changes }
}

// After this the first term is in force, and the second is due in three days. The third replaces
// the first for one pair in two days, and the fourth, which would replace the third, is one short.
const opening: [Move] = [
  :reword(0), :set_required(0, 2, 0), :reword(0), :ratify(0, 0, 0), :ratify(0, 1, 0),
  :ratify(0, 2, 1), :reword(1), :set_required(1, 2, 1), :reword(1), :ratify(1, 1, 3),
  :ratify(1, 0, 0), :replace(0), :replace(2), :set_required(2, 2, 0), :ratify(2, 0, 0),
  :ratify(2, 1, 0), :ratify(2, 1, 2), :replace(2), :set_required(3, 3, 0), :ratify(3, 0, 0),
  :ratify(3, 1, 0),
]

test "the server accepts just what the model does, and its screens agree with it" (
  moves: [Move; 23],
) {
  set_time_limit(5m)
  play(() => {
    all = found_consortium()
    for term_number in 1..=2 { _ = all.ashby.propose("Term {term_number}") }

    // `past` has what a lookup showed at the end of each day, from day 1.
    var model = Model {}, past = List<List<Finding>>()
    for at, move in opening + moves {
      if move is :next_day { past.push(findings(all, 0, 1, model.today)) }
      before = copy model
      if model.apply(move) {
        send(all, before, move)
      } else {
        expect send(all, before, move) fails refusal
          and refusal.kind
            == if before.lacks_term_for(move) {
              :not_found
            } else if move is :reword(_) {
              :forbidden
            } else {
              :invalid
            }
      }

      if at < opening.size - 1 { continue }
      expect_same_screens(all, model)
      for n, shown in past { expect findings(all, 0, 1, n + 1) == shown }
    }
  })
}
