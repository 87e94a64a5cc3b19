// A library's history, and the numbers of its directors, as people read them.
import calls { Edit }
import tasks
import test_tabs { css }
import server/scenarios { anonymous, kill, start, wait }
import ./calendar
import ./fixtures { day, found_consortium, history_of, id_of, invited, play, reassign, signed_in }
import ./libraries
import ./overview
import ./people
import ./roles { Position }

with scenarios, test_tabs

test "another library's staff read who has directed a library, and a visitor doesn't" {
  play(() => {
    all = found_consortium()
    brill = all.brill.id
    reassign("Bo", :staff, brill)
    _ = invited("other-bo", :director, brill, called: "Bo")
    reassign("other-bo", :staff, brill)
    reassign("Bo", :director, brill)

    tab = invited("Di", :staff, all.corfe.id).0.open_tab("/libraries")
    tab.click("History of Brill")
    expect tab.texts(css("#history p")) == [
      "Bo, Brill's director no. 1, was appointed.",
      "Bo, Brill's director no. 2, was removed.",
      "Bo, Brill's director no. 2, was appointed.",
      "Bo, Brill's director no. 1, was removed.",
      "Bo, Brill's director no. 1, was appointed.",
    ]
    expect tab.received_text().contains("Brill")
      and not tab.received_text().contains("@example.com")
    expect anonymous().send(Server.libraries.history(brill)) fails e and e.kind is :signed_out
    expect all.secretary.send(Server.libraries.history("elm")) fails e and e.kind is :not_found
  })
}

test "a canceled invitation stays in the history, and keeps its number" {
  play(() => {
    secretary = signed_in("secretary")
    dunmow = secretary.send(Server.libraries.add("Dunmow"))
    expect secretary.open_tab("/libraries/{dunmow}")
      .is_visible("No rename or change of director has been recorded yet.")

    director = Position { role: :director, library_id: dunmow }
    secretary.send(Server.people.invite("Di", "di@example.com", director))
    secretary.send(Server.people.cancel_invitation(id_of(secretary, "di@example.com")))
    secretary.send(Server.people.invite("Dee", each("dee@example.com", "di@example.com"), director))
    lines: List<Text> = [
      "Dee, Dunmow's director no. 2, was appointed.",
      "Di, Dunmow's director no. 1, was removed.",
      "Di, Dunmow's director no. 1, was appointed.",
    ]
    expect history_of(secretary, dunmow) == lines
    kill()
    start([])
    expect history_of(secretary, dunmow) == lines
  })
}

test "a director who moves is in both histories, and their proposal keeps its old number" {
  play(() => {
    all = found_consortium()
    term = all.ashby.propose("Long loans")
    reassign("Cy", :staff, all.corfe.id)
    reassign("Ann", :director, all.corfe.id)
    expect history_of(all.secretary, all.ashby.id)[0] == "Ann, Ashby's director no. 1, was removed."
    expect history_of(all.secretary, all.corfe.id)[0]
      == "Ann, Corfe's director no. 2, was appointed."
    expect all.secretary.open_tab("/terms/{term}").texts(css("#record small"))
      == ["Entered by Ann, Ashby's director no. 1, on Mar 1, 2027"]
  })
}

test "disabling or enabling a director adds a line, unless it changes nothing" {
  play(() => {
    all = found_consortium()
    (cy, clerk) = (id_of(all.secretary, "cy@example.com"), invited("Di", :staff, all.corfe.id).1)
    for is_disabled in [false, true, true, false, false] {
      for id in [cy, clerk] {
        all.secretary.send(Server.people.set_disabled(id, is_disabled))
      }
    }

    expect history_of(all.ashby.director, all.corfe.id) == [
      "Cy, Corfe's director no. 1, had their account enabled.",
      "Cy, Corfe's director no. 1, had their account disabled.",
      "Cy, Corfe's director no. 1, was appointed.",
    ]
  })
}

test "a line says which secretary did it and when, and reads the same whatever changes later" {
  play(() => {
    (first, (sal, _)) = (signed_in("secretary"), invited("Sal", :secretary))
    dunmow = first.send(Server.libraries.add("Dunmow"))
    first.send(Server.people.invite("Di", "di@example.com", Position {
      role: :director,
      library_id: dunmow,
    }))

    wait(24h)
    _ = sal.send(Server.libraries.rename(dunmow, Edit.of("Dunmow", "Elm")))
    sal.send(Server.people.invite("Dee", "di@example.com", Position { role: :staff }))

    // There's no term, so this takes over at once. It's a day earlier there.
    _ = sal.send(Server.calendar.set_time_zone(Edit.of("UTC", "Pacific/Honolulu")))
    expect first.open_tab("/libraries/{dunmow}").texts(css("#history p, #history small")) == [
      "Di, Elm's director no. 1, was removed.",
      "Entered by Sal on Mar 2, 2027",
      "Dunmow was renamed Elm.",
      "Entered by Sal on Mar 2, 2027",
      "Di, Dunmow's director no. 1, was appointed.",
      "Entered by Secretary on Mar 1, 2027",
    ]
  })
}

test "when two secretaries appoint a director at once, the history has the one who got the post" {
  play(() => {
    (first, (second, _)) = (signed_in("secretary"), invited("Sal", :secretary))
    dunmow = first.send(Server.libraries.add("Dunmow"))
    director = Position { role: :director, library_id: dunmow }
    requests = [
      first.new_call(Server.people.invite("Di", "di@example.com", director)),
      second.new_call(Server.people.invite("Dee", "dee@example.com", director)),
    ]
    _ = simulate(only: [], () => tasks.map_index(requests.size, i => requests[i].send()))
    winner = first.send(Server.overview.lines())[0].director else panic("neither was appointed")
    expect first.send(Server.libraries.history(dunmow)).lines.map(it => it.change)
      == [:appointed(winner, 1)]
  })
}

// Data from before there were histories has directors, but no line that appointed them.
test "a director from before there were histories is no. 1, and stays so" {
  var db = State {}
  post = Post { library_id: "brill", is_director: true }
  db.libraries.insert("brill", Library { name: "Brill" })
  db.names.insert("bo", "Bo")
  db.posts.insert("bo", post)
  signed = Signature { user_id: "secretary", at: day(1).start_of_day() }

  db.rename_library("brill", "Elm", signed)
  expect db.director_number("brill", "bo") == 1
  db.record_access("bo", true, signed)
  db.set_person("bo", "Bo", none, signed)
  db.set_person("di", "Di", post, signed)
  db.set_person("di", none, none, signed)
  db.set_person("bo", "Bo", post, signed)

  (bo, di) = (
    Director { user_id: "bo", name: "Bo", number: 1 },
    Director { user_id: "di", name: "Di", number: 2 },
  )
  expect db.history.all().values().map(line => line.event)
    == [:renamed("Elm"), :disabled(bo), :removed(bo), :appointed(di), :removed(di), :appointed(bo)]
}
