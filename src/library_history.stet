// Each library's history: its renames, the directors that it gained and lost, and when their
// accounts were disabled or enabled.
part of state

// An account that has directed a library, and its number among those that have.
pub data Director { user_id: Text, name: Name, number: Int }

pub type LibraryEvent =
  | renamed(to: Name)
  | appointed(Director)
  | removed(Director)
  | disabled(Director)
  | enabled(Director)

// A line has its own copy of the names and the date, so that it always reads the same. A library
// can be renamed, an invited director can be renamed or erased, and the time zone can change.
pub data HistoryLine { library_name: Name, event: LibraryEvent, signed: Signature, date: Date }

type Histories = store.Table<(Text, Int), HistoryLine>

fn HistoryLine.director(self) -> Director? {
  match @event {
    :appointed(director) | :removed(director) | :disabled(director) | :enabled(director) => director
    :renamed(_) => none
  }
}

// The number that an account has among a library's directors, or would get if it were appointed.
// A director from before there were histories is no. 1, since no line names another director until
// they've been removed.
pub fn State.director_number(self, library_id: Str, user_id: Str) -> Int {
  claim is_director_number_for(@history, library_id, user_id, result)

  named = directors_named(@history, library_id)
  named.filter(it => it.user_id == user_id).map(it => it.number).max()
    else (named.map(it => it.number).max() else 0) + 1
}

// One for each line of a library's history that names a director.
fn directors_named(history: Histories, library_id: Str) -> List<Director> {
  claim every it in result { has_directed(history, library_id, it.user_id, it.number) }
  claim every id: Text, director_number: Int {
    if has_directed(history, library_id, id, director_number) {
      result.any(it => it.user_id == id and it.number == director_number)
    }
  }

  rows = history.all().under(library_id).to_list()
  prove every (key, line) in rows {
    key.0 == library_id and history.row((library_id, key.1)) == line
  }

  rows.filter_map(((_, line)) => line.director())
}

spec fn has_directed(
  history: Histories,
  library_id: Str,
  user_id: Str,
  director_number: Int,
) -> Bool {
  any place: Int {
    history.row((library_id, place))?.director() is some(it)
      and it.user_id == user_id
      and it.number == director_number
  }
}

// An account that a line names has its own number. Any other gets the next after the highest.
spec fn is_director_number_for(
  history: Histories,
  library_id: Str,
  user_id: Str,
  director_number: Int,
) -> Bool {
  if any had: Int { has_directed(history, library_id, user_id, had) } {
    has_directed(history, library_id, user_id, director_number) and every had: Int {
      if has_directed(history, library_id, user_id, had) { had <= director_number }
    }
  } else if any other: Text, had: Int { has_directed(history, library_id, other, had) } {
    (any id: Text { has_directed(history, library_id, id, director_number - 1) })
      and every other: Text, had: Int {
        if has_directed(history, library_id, other, had) { had < director_number }
      }
  } else {
    director_number == 1
  }
}

// Tells the library that someone directs, if any, that their account was just disabled or enabled.
pub fn State.record_access(edit self, user_id: Str, is_disabled: Bool, signed: Signature) {
  library_id = @library_directed_by(user_id) else return
  who = @director(library_id, user_id)
  @add_line(library_id, if is_disabled { :disabled(who) } else { :enabled(who) }, signed)
}

fn State.director(self, library_id: Str, user_id: Str) -> Director {
  name = @name_of_person(user_id)
  Director { user_id, name, number: @director_number(library_id, user_id) }
}

fn State.add_line(edit self, library_id: Str, take event: LibraryEvent, signed: Signature) {
  library_name = @name_of_library(library_id)
  line = HistoryLine { library_name, event, signed, date: @date_at(signed.at) }
  @history.insert(@next_line(library_id), line)
}

fn State.next_line(self, library_id: Str) -> (Text, Int) {
  claim result.0 == library_id and result.1 > Int.min_value()
  claim @history.row((library_id, result.1 - 1)) is not none
    or (result.1 == 0 and every place: Int { @history.row((library_id, place)) is none })
  claim every place: Int {
    if @history.row((library_id, place)) is not none { place < result.1 }
  }

  (_, last) = @history.all().under(library_id).keys().last() else return (library_id, 0)
  (library_id, last + 1)
}

proof fn next_line_stays(before: State, after: State, library_id: Str) {
  require every place: Int {
    (after.history.row((library_id, place)) is none)
      == (before.history.row((library_id, place)) is none)
  }

  claim if before.next_line(library_id) returns was and after.next_line(library_id) returns now {
    now == was
  }
}

// ## For the rules

// What a change has added to a library's history.
fn new_event(before: State, after: State, library_id: Str) -> LibraryEvent? {
  after.history.get(before.next_line(library_id))?.event
}

// Whether the library that an account stopped directing, and the one that it began to, both say so.
fn is_move_recorded(before: State, after: State, user_id: Str) -> Bool {
  (was, now) = (before.library_directed_by(user_id), after.library_directed_by(user_id))
  if was == now { return true }
  (was is not some(left)
      or (new_event(before, after, left) is some(:removed(who)) and who.user_id == user_id))
    and (now is not some(joined)
      or (new_event(before, after, joined) is some(:appointed(who)) and who.user_id == user_id))
}

// Whether a new line tells of something that this change did. Accounts aren't in the State, so of a
// line about one, this can only check that it names the library's director.
fn is_true_line(before: State, after: State, library_id: Str, line: HistoryLine) -> Bool {
  before.libraries.get(library_id)?.name == line.library_name and match line.event {
    :renamed(to) => to != line.library_name and after.libraries.get(library_id)?.name == to
    :appointed(who) => after.is_directed_by(library_id, who)
      and before.library_directed_by(who.user_id) != library_id
      and who.number == before.director_number(library_id, who.user_id)
    :removed(who) => before.is_directed_by(library_id, who)
      and after.library_directed_by(who.user_id) != library_id
      and who.number == before.director_number(library_id, who.user_id)
    :disabled(who) | :enabled(who) => before.is_directed_by(library_id, who)
      and who.number == before.director_number(library_id, who.user_id)
  }
}

fn State.is_directed_by(self, library_id: Str, who: Director) -> Bool {
  @library_directed_by(who.user_id) == library_id and @names.get(who.user_id) == who.name
}
