// People change their own names. Libraries' names are tested in libraries.tests.
import calls { Edit }
import tasks
import test_tabs { BrowserTab, css, open_tab }
import server/scenarios { anonymous, becomes_true, checkpoint, kill, start, TestClient }
import ./account
import ./fixtures {
  add_member, change_name, day, found_consortium, id_of, invited, mailed_code, Member, play,
  reassign, sign_in_by_form, signed_in,
}
import ./people
import ./reset
import ./roles { Position }

with scenarios, test_tabs

fn save_name(tab: BrowserTab, name: Str) {
  tab.type("Your name", name)
  tab.click("Change name")
}

fn shows_at_top(tab: BrowserTab, name: Str) -> Bool { tab.texts(css(".me .wide-only")) == [name] }

fn name_of(person: TestClient) -> Text { person.send(Server.account.me()).name }

test "a new name shows in tabs that are open, lasts, and goes on what's entered next" {
  set_time_limit(2m)
  play(() => {
    all = found_consortium()
    (tab, other_tab) = (all.brill.director.open_tab("/account"), all.brill.director.open_tab("/"))
    (list, grid) = (all.secretary.open_tab("/people"), all.ashby.director.open_tab("/libraries"))
    expect tab.value("Your name") == "Bo"
    save_name(tab, "Bo Lindqvist")
    expect tab.is_visible("Your name is saved.")

    for is_restarted in [false, true] {
      if is_restarted {
        kill()
        start([])
        tab.reload()
        other_tab.reload()
        list.reload()
        grid.reload()
      }

      expect shows_at_top(tab, "Bo Lindqvist")
      expect becomes_true(2s, () => shows_at_top(other_tab, "Bo Lindqvist"))
      expect becomes_true(2s, () => list.is_visible("Bo Lindqvist"))
      expect becomes_true(2s, () => grid.is_visible("Director: Bo Lindqvist"))
      expect grid.texts(css(".library-name > div > *"))[2..4] == ["Brill", "Director: Bo Lindqvist"]
    }

    term = all.ashby.propose("Long loans")
    Member { id: all.brill.id, director: signed_in("Bo") }.ratify(term, day(1))
    tab.visit("/terms/{term}")
    expect tab.texts(css("#record small"))[0]
      == "Entered by Bo Lindqvist, Brill's director no. 1, on Mar 1, 2027"
  })
}

test "the first secretary gives herself a name, and a restart doesn't take it back" {
  play(() => {
    tab = open_tab("/account")
    sign_in_by_form(tab, "secretary", "a-password")
    expect tab.value("Your name") == "Secretary"
    save_name(tab, "Maud Okafor")
    tab.visit("/libraries/{add_member(signed_in("secretary"), "Ashby", "Ann").id}")
    expect tab.texts(css("#history p, #history small"))
      == ["Ann, Ashby's director no. 1, was appointed.", "Entered by Maud Okafor on Mar 1, 2027"]

    kill()
    start([])
    expect name_of(signed_in("secretary")) == "Maud Okafor"
  })
}

test "a name has up to 100 characters and isn't blank, and a director's gives none of their rights" {
  play(() => {
    all = found_consortium()
    term = all.ashby.propose("Long loans")
    (di, _) = invited("Di", :staff, all.ashby.id)
    tab = di.open_tab("/account")
    for refused in [Text(""), "   ", "a".repeat(101)] {
      save_name(tab, refused)
      expect tab.attribute("Your name", "aria-invalid") == "true"
      expect tab.is_visible("Enter a name of up to 100 characters.")
      expect name_of(di) == "Di" and shows_at_top(tab, "Di")
    }

    for accepted in ["é".repeat(100), "é".repeat(100), "Ann"] {
      save_name(tab, accepted)
      expect name_of(di) == accepted and tab.count(css("[aria-invalid=true]")) == 0
    }

    clerk = Member { id: all.ashby.id, director: di }
    expect clerk.propose("No fines") fails e and e.kind is :forbidden
    expect clerk.ratify(term, day(1)) fails e and e.kind is :forbidden
    expect di.send(Server.account.me()).position
      == Position { role: :staff, library_id: all.ashby.id }
  })
}

test "a visitor changes no name, and the secretary only that of someone who hasn't accepted" {
  play(() => {
    all = found_consortium()
    expect anonymous().send(Server.account.set_name("Anne")) fails e and e.kind is :signed_out
    director = Position { role: :director, library_id: all.ashby.id }
    expect all.secretary.send(Server.people.invite("Anne", "ann@example.com", director)) fails e
      and e.message == "That name or email address already has an account."
    expect name_of(all.ashby.director) == "Ann"

    all.secretary.send(Server.people.invite("Dee", "di@example.com", Position { role: :staff }))
    expect name_of(invited("Di").0) == "Di"
  })
}

test "what was entered earlier keeps the name that it was entered under" {
  play(() => {
    all = found_consortium()
    term = all.brill.propose("Long loans")
    all.set_required(term, 2, day(1))
    change_name(all.brill.director, "Bo Lindqvist")
    change_name(all.secretary, "Maud")
    all.brill.ratify(term, day(1))
    change_name(all.brill.director, "Ann")
    reassign("Bo", :staff, all.brill.id)
    change_name(all.secretary, "Maud Okafor")

    tab = all.corfe.director.open_tab("/terms/{term}")
    expect tab.texts(css("#record small")) == [
      "Entered by Bo Lindqvist, Brill's director no. 1, on Mar 1, 2027",
      "Entered by Secretary on Mar 1, 2027",
      "Entered by Bo, Brill's director no. 1, on Mar 1, 2027",
    ]
    tab.visit("/libraries/{all.brill.id}")
    expect tab.texts(css("#history p, #history small")) == [
      "Ann, Brill's director no. 1, was removed.",
      "Entered by Maud on Mar 1, 2027",
      "Bo, Brill's director no. 1, was appointed.",
      "Entered by Secretary on Mar 1, 2027",
    ]
  })
}

test "the longest name doesn't push a control out of sight" {
  play(() => {
    all = found_consortium()
    longest = Name.of("W".repeat(100)) else never
    for person in [all.secretary, all.brill.director] { change_name(person, longest) }
    tab = all.secretary.open_tab("/people")
    tab.resize(1280, 800)
    for control in ["Sign out", "Change bo@example.com"] {
      expect tab.bounding_box(control).x < 1280 - 32
    }

    tab.visit("/libraries")
    expect tab.bounding_box("History of Brill").x == tab.bounding_box("History of Ashby").x
  })
}

test "a name that's changed just as the secretary changes the person's position isn't put back" {
  play(() => {
    all = found_consortium()
    (bo, brill) = (all.brill.director, all.brill.id)
    demotion = Edit.of(Position { role: :director, library_id: brill }, Position { role: :staff })
    requests = [
      bo.new_call(Server.account.set_name("Bo Lindqvist")),
      all.secretary.new_call(
        Server.people.set_position(id_of(all.secretary, "bo@example.com"), demotion)
      ),
    ]
    _ = simulate(only: [], () => tasks.map_index(requests.size, i => requests[i].send()))
    me = bo.send(Server.account.me())
    expect me.name == "Bo Lindqvist" and me.position == Position { role: :staff }
  })
}

test "when someone accepts just as they're invited under another name, only one of those counts" {
  play(() => {
    (secretary, since, staff) = (signed_in("secretary"), checkpoint(), Position { role: :staff })
    secretary.send(Server.people.invite("Dee", "di@example.com", staff))
    requests = [
      anonymous().new_call(Server.reset.set_password(mailed_code("Di", since), "a-password")),
      secretary.new_call(Server.people.invite("Di", "di@example.com", staff)),
    ]
    _ = simulate(only: [], () => tasks.map_index(requests.size, i => requests[i].send()))
    person = secretary.send(Server.people.list()).first_where(it => not it.is_me) else never
    expect (person.status is :active and person.name == "Dee")
      or (person.status is :invited and person.name == "Di")
  })
}

test "the same name is accepted from a second tab, and when a lost reply has it sent again" {
  play(() => {
    (di, _) = invited("Di")
    (tab, other_tab) = (di.open_tab("/account"), di.open_tab("/account"))
    other_tab.type("Your name", "Diana")
    tab.set_network(each(:ok, :lost_reply(1)))
    save_name(tab, "Diana")
    expect becomes_true(10s, () => tab.is_visible("Your name is saved."))
    expect becomes_true(2s, () => shows_at_top(other_tab, "Diana"))
    other_tab.click("Change name")
    expect other_tab.is_visible("Your name is saved.") and name_of(di) == "Diana"

    // A field that has been saved follows the name again.
    expect tab.value("Your name") == "Diana"
    save_name(other_tab, "Di Marsh")
    expect becomes_true(2s, () => tab.value("Your name") == "Di Marsh")
    expect other_tab.value("Your name") == "Di Marsh"
  })
}

// Data from before people could change their names has signatures with no name.
test "an older entry keeps the name that its signer had before their first change" {
  var db = State {}
  db.names.insert("bo", "Bo")
  older = Signature { user_id: "bo", at: Moment.epoch() }
  expect db.signer_name(older) == "Bo"
  db.set_own_name("bo", "Bo Lindqvist")
  db.set_own_name("bo", "Bo Berg")
  expect db.signer_name(older) == "Bo"
}
