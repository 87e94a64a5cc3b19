// Hidden characters are kept out of new names and titles, and do no harm in those already saved.
import calls { Edit }
import test_tabs { BrowserTab, css, open_tab }
import server/scenarios { move_clock }
import ../share/wording { Title, Wording }
import ./fixtures {
  add_member, answer_between, binding_terms, change_name, Consortium, day, found_consortium, id_of,
  Member, play, play_with_files, reassign, sign_in_by_form, signed_in, worded,
}
import ./libraries { Name }
import ./people
import ./proposals
import ./roles { Position }

with scenarios, test_tabs

// ## New names and titles

type Use = own_name | invitation | new_library | rename | proposal | replacement | rewording

// Term 1 has been ratified, and term 2 can still be reworded.
fn found_with_terms() -> Consortium {
  all = found_consortium()
  all.ashby.ratify(all.ashby.propose("Long loans"), day(1))
  _ = all.ashby.propose("No fines")
  all
}

fn enter(all: Consortium, use: Use, text: Str) {
  (secretary, ann) = (all.secretary, all.ashby.director)
  name = Name.of(text) else never
  wording = Wording { title: Title.of(text) else never, text: "Some words." }
  match use {
    :own_name => change_name(ann, name)
    :invitation =>
      secretary.send(Server.people.invite(name, "di@example.com", Position { role: :staff }))
    :new_library => _ = secretary.send(Server.libraries.add(name))
    :rename => _ = secretary.send(Server.libraries.rename(all.brill.id, Edit.of("Brill", name)))
    :proposal => _ = ann.send(Server.proposals.propose(wording))
    :replacement => _ = ann.send(Server.proposals.propose_replacement(1, wording))
    :rewording => _ = ann.send(Server.proposals.reword(2, Edit.of(worded("No fines"), wording)))
  }
}

test "a name or a title that shows as nothing, or has a hidden character, is refused" {
  play(() => {
    all = found_with_terms()
    for use in Use.all {
      for text in ["\u{200e}", "\u{ad}", "\u{3164}", "Bo\u{202e}", "a\nb"] {
        expect enter(all, use, text) fails e and e.kind is :invalid and e.message.contains("Retype")
      }
    }
  })
}

test "names and titles in any script are accepted, with their joiners" {
  play(
    () => enter(found_with_terms(), each(Use.all), each("José", "李明", "דוד", "علی\u{200c}رضا"))
  )
}

fn expect_refused(tab: BrowserTab, field: Str, button: Str, shown_in: Str = ".field-error") {
  tab.type(field, "Bo\u{202e}")
  tab.click(button)
  expect tab.has_text(css(shown_in), "has hidden characters. Retype it, without pasting.")
}

test "each form asks for such a name or title to be retyped" {
  set_time_limit(2m)
  play(() => {
    all = found_with_terms()
    tab = all.secretary.open_tab("/account")
    expect_refused(tab, "Your name", "Change name")
    tab.visit("/people")
    tab.click("Invite someone")
    tab.type("Their email", "di@example.com")
    expect_refused(tab, "Their name", "Invite")
    tab.visit("/libraries")
    tab.click("Rename Brill")
    expect_refused(tab, "Name", "Save", shown_in: ".form-error")
    tab.click("Cancel")
    expect_refused(tab, "New library", "Add library")

    terms = all.ashby.director.open_tab("/account")
    for (address, opener, button) in [
      ("/terms", "Propose a term", "Propose"),
      ("/terms/1", "Propose a replacement", "Propose"),
      ("/terms/2", "Reword", "Save"),
    ] {
      terms.visit(address)
      terms.click(opener)
      terms.type("Wording", "Some words.")
      expect_refused(terms, "Title", button)
      terms.click("Cancel")
    }
  })
}

// ## What's already saved

// This data folder was saved on March 1 by a build that let hidden characters in. Most of its names
// end in U+202E, which reverses whatever follows it.
//
// - Ashby's director is Ann. Brill's is Bo, with U+202E.
// - The secretary is Sal, with U+202E, and has invited di@example.com under the name U+200E.
// - Corfe was renamed Corfe with U+202E, and then Corfe Vale with U+2067 in the middle. Its
//   director is Cy, with U+2069, a line break and U+202E.
// - Term 1, Long loans, needs 2, and Bo has ratified it.
// - Corfe proposed the others, whose titles end in U+202E. Term 2, Holds, binds Ashby and Corfe.
//   Term 3, Long holds, would replace it, and needs 2. Term 4, Fees, can still be reworded.
const earlier_data = embed "earlier/"

fn play_on_earlier_data(scene: fn(Consortium)) {
  play_with_files(earlier_data, () => {
    move_clock(1h)
    secretary = signed_in("secretary")
    [ashby, brill, corfe] = secretary.send(Server.libraries.list()) else never
    scene(Consortium {
      secretary,
      ashby: Member { id: ashby.id, director: signed_in("Ann") },
      brill: Member { id: brill.id, director: signed_in("Bo") },
      corfe: Member { id: corfe.id, director: signed_in("Cy") },
    })
  })
}

test "a director whose saved name has a hidden character gives notice, and corrects it" {
  play_on_earlier_data(_ => {
    tab = open_tab("/terms/1")
    sign_in_by_form(tab, "bo", "a-password")
    tab.click("Give notice of withdrawal")
    tab.click("Give notice")
    tab.click("Your account")
    expect tab.value("Your name") == "Bo\u{202e}"
    tab.type("Your name", "Bo Berg")
    tab.click("Change name")
    expect tab.is_visible("Your name is saved.")

    tab.visit("/terms/1")
    expect tab.texts(css("#record p"))[..2] == [
      "Brill gave notice that it withdraws on Mar 2, 2027.",
      "Brill ratified it, starting Mar 1, 2027.",
    ]
    for signed in tab.texts(css("#record small"))[..2] {
      expect signed == "Entered by Bo, Brill's director no. 1, on Mar 1, 2027"
    }
  })
}

test "what's already saved stays, and stands in nobody's way" {
  play_on_earlier_data(all => {
    (secretary, corfe, staff) = (all.secretary, all.corfe, Position { role: :staff })
    expect binding_terms(answer_between(all.ashby, corfe, day(1))).map(it => it.wording.title)
      == ["Holds\u{202e}"]

    change_name(all.brill.director, "Bo\u{202e}")
    reassign("Bo", :staff, all.brill.id)
    secretary.send(Server.people.invite("\u{200e}", "di@example.com", staff))
    fees = Wording { title: "Fees\u{202e}", text: "Some words." }
    _ = corfe.director.send(Server.proposals.reword(4, Edit.of(fees, Wording {
      ..fees,
      text: "Other words.",
    })))

    // A replacement is a new term, so its title is new too.
    expect corfe.propose_replacement(2, "Holds\u{202e}") fails e and e.message.contains("Retype")
  })
}

test "a library may return to a name that it has held, but only to the letter" {
  play_on_earlier_data(all => {
    (secretary, corfe) = (all.secretary, all.corfe.id)
    _ = secretary.send(Server.libraries.rename(corfe, Edit.of("Corfe\u{2067} Vale", "Vale")))
    for name in [Name.of("Corfe\n") else never, "CORFE\u{202e}"] {
      expect secretary.send(Server.libraries.rename(corfe, Edit.of("Vale", name))) fails e
        and e.message.contains("Retype")
    }

    expect secretary.send(Server.libraries.rename(corfe, Edit.of("Vale", "Corfe\u{202e}")))
      == "Corfe\u{202e}"
  })
}

// A browser keeps right-to-left letters to themselves if they're between two left-to-right marks.
// No other mark of direction may be drawn.
fn reorders_nothing(shown: Str) -> Bool {
  var is_between_marks = false
  for c in shown.chars {
    match c {
      '\u{200e}' => is_between_marks = not is_between_marks
      '\u{202e}' | '\u{2067}' | '\u{2069}' => return false
      'א'..='ת' if not is_between_marks => return false
      else => {}
    }
  }

  not is_between_marks
}

// What's in a field is left out, since nothing is drawn beside it, and it has to be as it's saved.
fn expect_in_order(tab: BrowserTab) {
  screen = tab.screen().replace("Your account: ד", "")  // That initial has a circle to itself.
  for piece in screen.split('<') {
    shown = piece.cut('>').1 else piece

    // The comparison of two versions has this title alone, with just its topic after it.
    expect shown.lines().filter(line => line != "שלום" and not reorders_nothing(line)) == []
  }

  expect reorders_nothing(tab.title())
}

test "on every screen, a saved name or title leaves the words around it in order" {
  set_time_limit(5m)
  play_on_earlier_data(all => {
    (secretary, ashby, corfe) = (all.secretary, all.ashby, all.corfe)
    hebrew = add_member(secretary, "דוד", "Dana")
    change_name(hebrew.director, "דנה")
    cy = id_of(secretary, "cy@example.com")
    for is_disabled in [true, false] { secretary.send(Server.people.set_disabled(cy, is_disabled)) }
    reassign("Cy", :staff, corfe.id)
    reassign("Cy", :director, corfe.id)
    cy_again = signed_in("Cy")

    // Term 3 binds Ashby and Corfe from March 5 to 8, and term 5 is due for the other pair.
    hebrew.ratify(2, day(1))
    Member { ..corfe, director: cy_again }.ratify(3, day(1))
    ashby.ratify(3, day(5))
    ashby.withdraw(3, day(9))
    wording = Wording { title: "שלום", text: "Some words." }
    all.set_required(
      hebrew.director.send(Server.proposals.propose_replacement(3, wording)),
      2,
      day(1),
    )
    for member in [ashby, hebrew] { member.ratify(5, day(20)) }
    Member { ..corfe, director: cy_again }.retract(4)

    tab = secretary.open_tab("/account")
    for address in [
      Text("/?first={corfe.id}&second={ashby.id}"),
      "/?first={corfe.id}&date=2027-03-06",
      "/?first={hebrew.id}&second={corfe.id}",
      "/?first={all.brill.id}&second={corfe.id}",
      "/terms",
      "/terms/1",
      "/terms/2",
      "/terms/3",
      "/terms/4",
      "/terms/5",
      "/coming-up",
      "/libraries/{corfe.id}",
      "/libraries/{hebrew.id}",
    ] {
      tab.visit(address)
      if tab.count(css("#others")) > 0 { tab.click(css("#others summary")) }
      expect_in_order(tab)
    }

    tab.visit("/libraries")
    tab.type("New library", "דוד")
    tab.click("Add library")
    expect tab.has_text(css("form"), "There's already a library called")
    tab.click(css("button[aria-label^='Rename Corfe']"))
    expect_in_order(tab)

    tab.visit("/people")
    tab.click("Change bo@example.com")
    tab.click("Change position")
    tab.type("Their library", "דוד")
    tab.click("Save")
    expect tab.has_text(css("dialog"), "already has a director")
    expect_in_order(tab)

    for (director, term) in [(cy_again, 5), (hebrew.director, 3)] {
      panel = director.open_tab("/terms/{term}")
      panel.click("Ratify this term")
      expect panel.has_text(css("dialog"), "would move")
      expect_in_order(panel)
    }

    expect hebrew.ratify(3, day(1)) fails e and reorders_nothing(e.message)
  })
}
