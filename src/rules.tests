// These tests break each rule in `State.rules` on purpose. The mutations never do, so nothing else
// would notice if a rule were weakened or removed.
import system
import ./fixtures { day }

fn now() -> Moment { day(1).start_of_day() + 9h }

// Ann directs Ashby, Bo directs Brill, and Cy is on Ashby's staff. Ashby has proposed four terms.
// The first is open, the second is in force with two ratifications, the third is retracted, and the
// fourth has only a number. No library has a history yet, and Corfe has no director.
fn sample_state() -> State {
  var sample = State {}
  sample.libraries.insert("ashby", Library { name: "Ashby" })
  sample.libraries.insert("brill", Library { name: "Brill" })
  sample.libraries.insert("corfe", Library { name: "Corfe" })
  for id in ["ann", "bo", "cy", "secretary"] { sample.names.insert(id, Name.of(id) else never) }
  sample.posts.insert("ann", Post { library_id: "ashby", is_director: true })
  sample.posts.insert("bo", Post { library_id: "brill", is_director: true })
  sample.posts.insert("cy", Post { library_id: "ashby", is_director: false })
  sample.terms.insert(1, term_by("ashby", "Long loans"))
  sample.terms.insert(2, term_by("ashby", "No fines"))
  sample.decisions.insert((2, 0), decision(:ratify, 1))
  sample.decisions.insert((2, 1), Decision {
    ..decision(:ratify, 1, by: "bo"),
    library_id: "brill",
  })

  sample.requirements.insert((2, 0), requirement(2, 1))
  sample.terms.insert(3, Term { ..term_by("ashby", "Free vans"), is_retracted: true })
  sample.terms.insert(4, term_by("ashby", "Short holds"))
  sample.requirements.insert((4, 0), requirement(3, 1))
  sample
}

fn signed(user_id: Str) -> Signature { Signature { user_id, at: now(), name: Name.of(user_id) } }

fn requirement(required: Required, starts: Int, by: Str = "secretary") -> Requirement {
  Requirement { required, starts: day(starts), signed: signed(by) }
}

fn decision(act: Act, starts: Int, by: Str = "ann") -> Decision {
  Decision {
    library_id: "ashby",
    act,
    starts: day(starts),
    note: "",
    signed: signed(by),
    director_number: 1,
  }
}

fn term_by(library_id: Str, title: Str) -> Term {
  Term {
    wording: Wording { title, text: "Some words." },
    library_id,
    proposed: signed("ann"),
    director_number: 1,
  }
}

fn director(user_id: Str, director_number: Int) -> Director {
  Director { user_id, name: Name.of(user_id) else never, number: director_number }
}

fn line(library_name: Name, take event: LibraryEvent, by: Str = "secretary") -> HistoryLine {
  HistoryLine { library_name, event, signed: signed(by), date: day(1) }
}

// Renames Ashby to Elm, with all that the rules ask for.
fn rename_ashby(edit db: State, by: Str = "secretary") {
  db.libraries.put("ashby", Library { name: "Elm" })
  db.history.put(("ashby", 0), line("Ashby", :renamed("Elm"), by: by))
  db.former_names.put("ashby", "ashby")
}

fn appoint_at_corfe(edit db: State, user_id: Str, director_number: Int = 1, by: Str = "secretary") {
  db.posts.put(user_id, Post { library_id: "corfe", is_director: true })
  db.history.put(
    db.next_line("corfe"),
    line("Corfe", :appointed(director(user_id, director_number)), by: by),
  )
}

// Returns whether the rules let `user_id` make this edit to the sample.
fn is_allowed(user_id: Str, make_edit: fn(edit State)) -> Bool {
  is_allowed_from(sample_state(), user_id, make_edit)
}

fn is_allowed_from(before: State, user_id: Str, make_edit: fn(edit State)) -> Bool {
  rank = if user_id == "secretary" { secretary_rank } else { 0 }
  var after = copy before, tx = saved_state.fake_tx(user_id, now(), rank)
  make_edit(edit after)
  saved_state.run_rules(before, after, edit tx)
  tx.broken_rule is none
}

// ## The calendar

test "only the secretary sets the time zone, and once there are terms the date never goes back" {
  expect is_allowed("secretary", db => db.move_to_zone("Asia/Tokyo", now()))
  expect not is_allowed("ann", db => db.move_to_zone("Asia/Tokyo", now()))
  expect not is_allowed("secretary", db => db.move_to_zone("Pacific/Honolulu", now()))
}

test "a new time zone exists, even before there are terms" {
  expect is_allowed_from(State {}, "secretary", db => db.time_zone = "Asia/Tokyo")
  expect not is_allowed_from(State {}, "secretary", db => db.time_zone = "Narnia")
}

test "once there are terms, a new time zone takes over when today ends" {
  expect not is_allowed("secretary", db => db.time_zone = "Asia/Tokyo")
  expect not is_allowed(each("ann", "secretary"), db => db.earlier_zones.push(EarlierZone {
    name: "Asia/Tokyo",
    until: now(),
  }))

  hours_left = each(0, 14, 15, 16)
  expect is_allowed("secretary", db => {
    db.earlier_zones.push(EarlierZone { name: "UTC", until: now() + 1h * hours_left })
    db.time_zone = "Asia/Tokyo"
  }) == (hours_left == 15)
}

// ## People's names

// Hashing takes its settings from a store.
fn some_password() -> members.PasswordHash {
  with Fs, Disk, FileInfo, FileControl = system.FakeDisk.new() {
    with saved_state.Store = database.open(store_options) {
      members.hash_password("a-password", database)
    }
  }
}

test "only the secretary sets someone else's name, and only until they've accepted" {
  expect is_allowed("ann", db => db.set_own_name("ann", "Ann"))

  (by, has_accepted) = (each("bo", "secretary"), each(false, true))
  var tx = saved_state.fake_tx(by, now(), if by == "secretary" { secretary_rank } else { 0 })
  password = if has_accepted { some_password() } else { members.no_password() }
  id = members.add_account(edit tx, "di@example.com", password, database).id
  var before = sample_state()
  before.names.insert(id, "Dee")
  var after = copy before
  if each(false, true) { after.names.remove(id) } else { after.names.put(id, "Di") }
  saved_state.run_rules(before, after, edit tx)
  expect (tx.broken_rule is none) == (by == "secretary" and not has_accepted)
}

test "a change of name leaves the terms and their record alone" {
  is_renamed = each(false, true)
  expect is_allowed("ann", db => {
    if is_renamed { db.set_own_name("ann", "Ann") }
    db.decisions.put((1, 0), decision(:ratify, 1))
  }) != is_renamed

  expect is_allowed("ann", db => {
    if is_renamed { db.set_own_name("ann", "Ann") }
    db.terms.put(9, term_by("ashby", "New"))
  }) != is_renamed

  expect is_allowed("secretary", db => {
    if is_renamed { db.names.put("di", "Di") }
    db.requirements.put((4, 1), requirement(2, 5))
  }) != is_renamed
}

test "the name that someone had before they first changed it is remembered for good" {
  expect not is_allowed("ann", db => db.names.put("ann", "Ann"))
  expect not is_allowed("ann", db => db.original_names.put("ann", "Ann"))

  var sample = sample_state()
  sample.set_own_name("ann", "Ann")
  expect is_allowed_from(sample, "ann", db => db.names.put("ann", "Anne"))
  expect not is_allowed_from(sample, "ann", db => db.original_names.put("ann", "Ann"))
  expect not is_allowed_from(sample, "ann", db => db.original_names.remove("ann"))
}

test "each new row has the name that its signer has then" {
  name = each(none, Name.of("ann"), Name.of("secretary"))
  (ann, secretary) =
    (Signature { ..signed("ann"), name }, Signature { ..signed("secretary"), name })
  term = Term { ..term_by("ashby", "New"), proposed: ann }
  ratification = Decision { ..decision(:ratify, 1), signed: ann }
  new_requirement = Requirement { ..requirement(2, 5), signed: secretary }
  disabling = HistoryLine { ..line("Ashby", :disabled(director("ann", 1))), signed: secretary }
  expect is_allowed("ann", db => db.terms.put(9, term)) == (name == "ann")
  expect is_allowed("ann", db => db.decisions.put((1, 0), ratification)) == (name == "ann")
  expect is_allowed("secretary", db => db.requirements.put((4, 1), new_requirement))
    == (name == "secretary")
  expect is_allowed("secretary", db => db.history.put(("ashby", 0), disabling))
    == (name == "secretary")
}

// ## Hidden characters, in any name or title

test "a new name or title is legible, and one that's already saved may stay" {
  text = each("Elm", "Elm\u{202e}", "\u{200e}")
  (name, is_plain) = (Name.of(text) else never, text == "Elm")
  expect is_allowed("ann", db => db.set_own_name("ann", name)) == is_plain
  expect is_allowed("secretary", db => db.names.put("di", name)) == is_plain
  expect is_allowed("secretary", db => db.libraries.put("elm", Library { name })) == is_plain
  expect is_allowed("secretary", db => db.rename_library("ashby", name, signed("secretary")))
    == is_plain
  for term_number in [1, 9] {
    expect is_allowed("ann", db => db.terms.put(term_number, term_by("ashby", text))) == is_plain
  }

  var sample = sample_state()
  sample.names.put("di", name)
  sample.libraries.put("ashby", Library { name })
  sample.terms.put(1, term_by("ashby", text))
  expect is_allowed_from(sample, "secretary", db => db.names.put("di", name))
  expect is_allowed_from(sample, "ann", db => {
    db.terms.put(1, Term { ..term_by("ashby", text), is_retracted: true })
  })

  sample.rename_library("ashby", "Oak", signed("secretary"))
  expect is_allowed_from(sample, "secretary", db => {
    db.rename_library("ashby", name, signed("secretary"))
  })
}

// ## Libraries and their names

test "only the secretary adds or renames a library, and none is removed" {
  expect is_allowed("secretary", db => db.libraries.put("new", Library { name: "Elm" }))
  expect not is_allowed("ann", db => db.libraries.put("new", Library { name: "Elm" }))
  expect is_allowed("secretary", db => rename_ashby(edit db))
  expect not is_allowed("ann", db => rename_ashby(edit db, by: "ann"))
  expect not is_allowed("secretary", db => db.libraries.remove("ashby"))
}

test "once there are terms, a name never passes from one library to another" {
  var sample = sample_state()
  holder = each("ashby", "brill")
  sample.former_names.insert("elm", holder)
  expect is_allowed_from(sample, "secretary", db => rename_ashby(edit db)) == (holder == "ashby")
  expect not is_allowed_from(sample, "secretary", db => db.libraries.put("new", Library {
    name: " ELM",
  }))

  expect not is_allowed_from(sample, "secretary", db => db.former_names.remove("elm"))
  expect not is_allowed_from(sample, "secretary", db => db.former_names.put("elm", "corfe"))

  // The name that's given up has to be remembered.
  has_terms = each(false, true)
  before = if has_terms {
    sample_state()
  } else {
    State { names: sample_state().names, libraries: sample_state().libraries }
  }

  expect is_allowed_from(before, "secretary", db => {
    rename_ashby(edit db)
    db.former_names.remove("ashby")
  }) != has_terms
}

// ## Libraries' histories

test "no library gains or loses a director, or is renamed, without a line in its history" {
  expect not is_allowed("secretary", db => {
    rename_ashby(edit db)
    db.history.remove(("ashby", 0))
  })

  expect not is_allowed("secretary", db => db.posts.remove("ann"))
  expect not is_allowed("secretary", db => db.posts.put("cy", Post {
    library_id: "corfe",
    is_director: true,
  }))

  // A move from one library to another takes a line in each.
  is_ashby_told = each(false, true)
  expect is_allowed("secretary", db => {
    appoint_at_corfe(edit db, "ann")
    if is_ashby_told {
      db.history.put(("ashby", 0), line("Ashby", :removed(director("ann", 1))))
    }
  }) == is_ashby_told
}

test "a history only gains a line at its end, in the secretary's own name" {
  var sample = sample_state()
  sample.history.insert(("brill", 0), line("Old Brill", :renamed("Brill")))
  expect not is_allowed_from(sample, "secretary", db => db.history.remove(("brill", 0)))

  (place, by, date) = (each(-1, 0, 1), each("secretary", "ann"), day(each(0, 1)))
  expect is_allowed_from(sample, "secretary", db => {
    removal = line("Brill", :removed(director("bo", 1)), by: by)
    db.posts.remove("bo")
    db.history.put(("brill", 1), removal)
    db.history.put(("brill", place), HistoryLine { ..removal, date })
  }) == (place == 1 and by == "secretary" and date == day(1))
}

test "a line in a history says what happened" {
  made_up = each(
    LibraryEvent.renamed("Elm"),
    :renamed("Ashby"),
    :appointed(director("ann", 1)),
    :appointed(director("cy", 1)),
    :removed(director("ann", 1)),
    :removed(director("cy", 1)),
    :disabled(director("cy", 1)),
    :disabled(director("ann", 2)),
    :enabled(director("bo", 1)),
  )
  expect not is_allowed("secretary", db => db.history.put(("ashby", 0), line("Ashby", made_up)))
}

test "a line has the right names, and a new director doesn't get an earlier one's number" {
  var sample = sample_state()
  sample.history.insert(("corfe", 0), line("Corfe", :removed(director("di", 1))))
  (library, name, director_number) = (each("Corfe", "Brill"), each("cy", "di"), each(1, 2, 3))
  expect is_allowed_from(sample, "secretary", db => {
    db.posts.put("cy", Post { library_id: "corfe", is_director: true })
    who = Director { ..director(name, director_number), user_id: "cy" }
    db.history.put(("corfe", 1), line(Name.of(library) else never, :appointed(who)))
  }) == (library == "Corfe" and name == "cy" and director_number == 2)
}

// ## Directors: who is one, and what only they may do

test "only the secretary gives out positions, and never to themselves" {
  (post, other) = (Post { library_id: "corfe", is_director: false }, each("ann", "cy"))
  expect is_allowed("secretary", db => db.posts.put("cy", post))
  expect not is_allowed(other, db => db.posts.put("cy", post))
  expect is_allowed("secretary", db => appoint_at_corfe(edit db, "cy"))
  expect not is_allowed(other, db => appoint_at_corfe(edit db, "cy", by: other))
  expect not is_allowed("secretary", db => appoint_at_corfe(edit db, "secretary"))
}

test "a director proposes and amends only their own library's terms, and none is removed" {
  (term_number, other) = (each(1, 9), each("bo", "cy", "secretary"))
  expect is_allowed("ann", db => db.terms.put(term_number, term_by("ashby", "New")))
  expect not is_allowed(other, db => db.terms.put(term_number, term_by("ashby", "New")))
  expect not is_allowed("bo", db => db.terms.put(1, term_by("brill", "New")))
  expect not is_allowed("ann", db => db.terms.remove(1))
}

test "only a library's director decides for it, in their own name" {
  other = each("bo", "cy", "secretary", "")
  expect is_allowed("ann", db => db.decisions.put((1, 0), decision(:ratify, 1)))
  expect not is_allowed(other, db => db.decisions.put((1, 0), decision(:ratify, 1, by: other)))
  expect not is_allowed("ann", db => db.decisions.put((1, 0), decision(:ratify, 1, by: other)))
}

test "a proposal or a decision has the number of the director who entered it" {
  (term_number, director_number) = (each(1, 9), each(none, some(1), some(2)))
  term = Term { ..term_by("ashby", "New"), director_number }
  ratification = Decision { ..decision(:ratify, 1), director_number }
  expect is_allowed("ann", db => db.terms.put(term_number, term)) == (director_number == 1)
  expect is_allowed("ann", db => db.decisions.put((1, 0), ratification)) == (director_number == 1)
}

test "nobody proposes once they've reached the day's limit" {
  (earlier, age) = (each(99, 100), each(23h, 24h))
  var busy = State { names: sample_state().names, posts: sample_state().posts }
  for term_number in 1..=earlier {
    proposed = Signature { user_id: "ann", at: now() - age }
    busy.terms.insert(term_number, Term { ..term_by("ashby", "Old"), proposed })
  }

  expect is_allowed_from(busy, "ann", db => db.terms.put(101, term_by("ashby", "New")))
    == (earlier == 99 or age == 24h)
}

test "nobody decides once they've reached the day's limit, except to take something back" {
  (earlier, act) = (each(19, 20), each(:ratify, :withdraw, Act.cancel_ratification))
  var busy = sample_state()
  for place in 0..earlier { busy.decisions.insert((1, place), decision(:ratify, 5)) }
  expect is_allowed_from(busy, "ann", db => db.decisions.put((1, 20), decision(act, 9)))
    == (earlier == 19 or act is :cancel_ratification)
}

// ## Proposals and replacements

test "a proposal keeps the name and time of its making, and a retraction is final" {
  (term_number, term) = (each(1, 9), term_by("ashby", "New"))
  forged = each(signed("bo"), Signature { ..signed("ann"), at: now() - 24h })
  expect is_allowed("ann", db => db.terms.put(term_number, term))
  expect not is_allowed("ann", db => db.terms.put(term_number, Term { ..term, proposed: forged }))
  expect not is_allowed("ann", db => db.terms.put(3, term_by("ashby", "Free vans")))
}

test "a new term has a higher number than any before it" {
  term_number = each(0, 5)
  expect is_allowed("ann", db => db.terms.put(term_number, term_by("ashby", "New")))
    == (term_number == 5)
}

fn replacement(term_number: Int, original: Int) -> Term {
  Term { ..term_by("ashby", "New"), replaces: Replaced { number: term_number, original } }
}

test "a replacement names a term that has been ratified, and has the same original" {
  var sample = sample_state()
  sample.terms.insert(5, replacement(2, 2))
  sample.decisions.insert((5, 0), decision(:ratify, 9))
  (term_number, original) = (each(1, 2, 5, 6, 99), each(1, 2, 5, 6, 99))
  expect is_allowed_from(sample, "ann", db => db.terms.put(6, replacement(term_number, original)))
    == (term_number is 2 | 5 and original == 2)
}

test "what a term replaces never changes" {
  var sample = sample_state()
  sample.terms.insert(5, replacement(2, 2))
  expect not is_allowed_from(sample, "ann", db => db.terms.put(1, replacement(2, 2)))
  expect not is_allowed_from(sample, "ann", db => db.terms.put(5, replacement(1, 1)))
  expect not is_allowed_from(sample, "ann", db => db.terms.put(5, term_by("ashby", "New")))
}

// ## A term's wording

test "a term that has been ratified never changes, and a retracted one isn't ratified" {
  expect not is_allowed("ann", db => db.terms.put(2, term_by("ashby", "Some fines")))
  expect not is_allowed("ann", db => db.decisions.put((each(3, 9), 0), decision(:ratify, 1)))
}

test "a term's wording never changes once it has a number" {
  expect is_allowed("ann", db => db.terms.put(1, term_by("ashby", "No holds")))
  expect not is_allowed("ann", db => db.terms.put(4, term_by("ashby", "No holds")))
  expect is_allowed("ann", db => db.terms.put(4, Term {
    ..term_by("ashby", "Short holds"),
    is_retracted: true,
  }))
}

// ## The record: each term's requirements and decisions

test "nothing on the record is changed or erased" {
  expect not is_allowed("secretary", db => db.requirements.put((4, 0), requirement(2, 5)))
  expect not is_allowed("secretary", db => db.requirements.remove((4, 0)))
  expect not is_allowed("ann", db => db.decisions.put((2, 0), decision(:ratify, 5)))
  expect not is_allowed("ann", db => db.decisions.remove((2, 0)))
}

test "a new row goes at the end of its term's record" {
  expect is_allowed("secretary", db => db.requirements.put((4, 1), requirement(2, 5)))
  expect not is_allowed("secretary", db => db.requirements.put((4, -1), requirement(2, 5)))
  expect is_allowed("ann", db => db.decisions.put((2, 2), decision(:withdraw, 5)))
  expect not is_allowed("ann", db => db.decisions.put((2, -1), decision(:withdraw, 5)))
}

test "only the secretary sets a number, in their own name" {
  expect is_allowed("secretary", db => db.requirements.put((4, 1), requirement(2, 5)))
  expect not is_allowed(
    each("ann", "secretary"),
    db => db.requirements.put((4, 1), requirement(2, 5, by: "ann")),
  )
}

test "a number isn't backdated, and doesn't stop a term today" {
  expect is_allowed("secretary", db => db.requirements.put((4, 1), requirement(4, 1)))
  expect not is_allowed("secretary", db => db.requirements.put((4, 1), requirement(2, 0)))
  expect is_allowed("secretary", db => db.requirements.put((2, 1), requirement(2, 1)))
  expect not is_allowed("secretary", db => db.requirements.put((2, 1), requirement(3, 1)))
  expect is_allowed("secretary", db => db.requirements.put((2, 1), requirement(3, 2)))
}

test "a decision isn't backdated, and a withdrawal gives a day's notice" {
  act = each(:ratify, :withdraw, :cancel_ratification, Act.cancel_withdrawal)
  expect not is_allowed("ann", db => db.decisions.put((2, 2), decision(act, 0)))
  expect is_allowed("ann", db => db.decisions.put((2, 2), decision(act, 1)))
    == (act is :ratify | :cancel_withdrawal)
  expect is_allowed("ann", db => db.decisions.put((2, 2), decision(act, 2)))
}

test "no number or decision moves a pair from one version to another today" {
  var sample = sample_state()
  is_version = each(false, true)
  sample.terms.insert(5, if is_version { replacement(2, 2) } else { term_by("ashby", "New") })
  sample.decisions.insert((5, 0), Decision {
    ..decision(:ratify, 1, by: "bo"),
    library_id: "brill",
  })

  var with_requirement = copy sample, ratified = copy sample
  with_requirement.requirements.insert((5, 0), requirement(2, 1))
  ratified.decisions.insert((5, 1), decision(:ratify, 1))

  starts = each(1, 2)
  is_harmless = starts == 2 or not is_version
  expect is_allowed_from(
    with_requirement,
    "ann",
    db => db.decisions.put((5, 1), decision(:ratify, starts)),
  ) == is_harmless
  expect is_allowed_from(
    ratified,
    "secretary",
    db => db.requirements.put((5, 0), requirement(2, starts)),
  ) == is_harmless
}
