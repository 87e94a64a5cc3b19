// Hidden characters are kept out of new names and titles, and do no harm in those already saved.
import calls { Edit }
import test_tabs { BrowserTab, css, open_tab }
import server/scenarios { move_clock }
import ../share/ledger { day }
import ../share/wording { Title, Wording }
import ./account { change_name, sign_in_by_form, signed_in }
import ./fixtures { Consortium, found_consortium, Member, worded }
import ./libraries { Name }
import ./main { play, play_with_files }
import ./people
import ./proposals
import ./roles { Position }

with scenarios, test_tabs

// ## New names and titles

type Use = own_name | invitation | new_library | rename | proposal | replacement | rewording

// Term 1 has been ratified, and term 2 can still be reworded.
fn found_with_terms() -> Consortium {
  all = found_consortium()
  all.ashby.ratify(all.ashby.propose("Long loans"), day(1))
  _ = all.ashby.propose("No fines")
  all
}

fn enter(all: Consortium, use: Use, text: Str) {
  (secretary, ann) = (all.secretary, all.ashby.director)
  name = Name.of(text) else never
  wording = Wording { title: Title.of(text) else never, text: "Some words." }
  match use {
    :own_name => change_name(ann, name)
    :invitation =>
      secretary.send(Server.people.invite(name, "di@example.com", Position { role: :staff }))
    :new_library => _ = secretary.send(Server.libraries.add(name))
    :rename => _ = secretary.send(Server.libraries.rename(all.brill.id, Edit.of("Brill", name)))
    :proposal => _ = ann.send(Server.proposals.propose(wording))
    :replacement => _ = ann.send(Server.proposals.propose_replacement(1, wording))
    :rewording => _ = ann.send(Server.proposals.reword(2, Edit.of(worded("No fines"), wording)))
  }
}

test "a name or a title that shows as nothing, or has a hidden character, is refused" {
  play(() => {
    all = found_with_terms()
    for use in Use.all {
      for text in ["\u{200e}", "\u{ad}", "\u{3164}", "Bo\u{202e}", "a\nb"] {
        expect enter(all, use, text) fails e and e.kind is :invalid and e.message.contains("Retype")
      }
    }
  })
}

test "names and titles in any script are accepted, with their joiners" {
  play(
    () => enter(found_with_terms(), each(Use.all), each("José", "李明", "דוד", "علی\u{200c}رضا"))
  )
}

// ## What's already saved

// This data folder was saved on March 1 by a build that let hidden characters in. Most of its names
// end in U+202E, which reverses whatever follows it.
//
// - Ashby's director is Ann. Brill's is Bo, with U+202E.
// - The secretary is Sal, with U+202E, and has invited di@example.com under the name U+200E.
// - Corfe was renamed Corfe with U+202E, and then Corfe Vale with U+2067 in the middle. Its
//   director is Cy, with U+2069, a line break and U+202E.
// - Term 1, Long loans, needs 2, and Bo has ratified it.
// - Corfe proposed the others, whose titles end in U+202E. Term 2, Holds, binds Ashby and Corfe.
//   Term 3, Long holds, would replace it, and needs 2. Term 4, Fees, can still be reworded.
const earlier_data = embed "earlier/"

fn play_on_earlier_data(scene: fn(Consortium)) {
  play_with_files(earlier_data, () => {
    move_clock(1h)
    secretary = signed_in("secretary")
    [ashby, brill, corfe] = secretary.send(Server.libraries.list()) else never
    scene(Consortium {
      secretary,
      ashby: Member { id: ashby.id, director: signed_in("Ann") },
      brill: Member { id: brill.id, director: signed_in("Bo") },
      corfe: Member { id: corfe.id, director: signed_in("Cy") },
    })
  })
}

test "a director whose saved name has a hidden character gives notice, and corrects it" {
  play_on_earlier_data(_ => {
    tab = open_tab("/terms/1")
    sign_in_by_form(tab, "bo", "a-password")
    tab.click("Give notice of withdrawal")
    tab.click("Give notice")
    tab.click("Your account")
    expect tab.value("Your name") == "Bo\u{202e}"
    tab.type("Your name", "Bo Berg")
    tab.click("Change name")
    expect tab.is_visible("Your name is saved.")

    tab.visit("/terms/1")
    expect tab.texts(css("#record p"))[..2] == [
      "Brill gave notice that it withdraws on Mar 2, 2027.",
      "Brill ratified it, starting Mar 1, 2027.",
    ]
    for signed in tab.texts(css("#record small"))[..2] {
      expect signed == "Entered by Bo, Brill's director no. 1, on Mar 1, 2027"
    }
  })
}
