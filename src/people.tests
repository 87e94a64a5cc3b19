import tasks
import test_tabs { css }
import server/scenarios { anonymous, checkpoint }
import ./account
import ./fixtures {
  found_consortium, history_of, id_of, invited, mailed_code, play, reassign, signed_in,
}
import ./overview
import ./people
import ./reset

test "the secretary invites a director, makes them staff, and disables them"
    with scenarios, test_tabs {
  play(() => {
    (secretary, since) = (signed_in("secretary"), checkpoint())
    ashby = secretary.send(Server.libraries.add("Ashby"))
    tab = secretary.open_tab("/people")
    tab.click("Invite someone")
    tab.type("Their name", "Ann")
    tab.type("Their email", "ann@example.com")
    tab.type("Their position", "Director")
    tab.click("Invite")
    expect tab.is_visible("Choose the library that they direct.")
    tab.type("Their library", "Ashby")
    tab.click("Invite")
    expect tab.texts(css("tbody tr:first-child td"))[..5]
      == ["Ann", "ann@example.com", "Director", "Ashby", "Invited"]

    anonymous().send(Server.reset.set_password(mailed_code("ann", since), "a-password"))
    ann = signed_in("ann")
    expect ann.send(Server.account.me()).position == Position { role: :director, library_id: ashby }

    tab.click("Change ann@example.com")
    tab.click("Change position")
    tab.type("Their position", "Staff")
    tab.click("Save")
    expect ann.send(Server.account.me()).position == Position { role: :staff, library_id: ashby }

    tab.click("Change ann@example.com")
    tab.click("Disable")
    expect ann.send(Server.account.me()) fails e and e.kind is :signed_out
  })
}

test "someone who is invited as a secretary has no library, and the form warns of their powers"
    with scenarios, test_tabs {
  play(() => {
    warning = "A secretary can demote or disable any other, including you."
    tab = found_consortium().secretary.open_tab("/people")
    tab.click("Invite someone")
    expect tab.is_visible("Their library") and not tab.is_visible(warning)
    tab.type("Their position", "Secretary")
    expect not tab.is_visible("Their library") and tab.is_visible(warning)
  })
}

test "a library has one director, and a canceled invitation frees the post" with scenarios {
  play(() => {
    secretary = signed_in("secretary")
    director = Position {
      role: :director,
      library_id: secretary.send(Server.libraries.add("Ashby")),
    }

    secretary.send(Server.people.invite("Ann", "ann@example.com", director))
    inviting_bo = Server.people.invite("Bo", "bo@example.com", director)
    expect secretary.send(inviting_bo) fails e
      and e.message == "Ashby already has a director. Change their position first."
    secretary.send(Server.people.cancel_invitation(id_of(secretary, "ann@example.com")))
    secretary.send(inviting_bo)
  })
}

test "nobody changes their own position, or disables themselves" with scenarios {
  play(() => {
    secretary = signed_in("secretary")
    director = Position {
      role: :director,
      library_id: secretary.send(Server.libraries.add("Ashby")),
    }

    own_id = id_of(secretary, "secretary@example.com")
    promotion = Edit.of(Position { role: :secretary }, director)
    expect secretary.send(Server.people.set_position(own_id, promotion)) fails e
      and e.message == "You can't change your own position."
    expect secretary.send(Server.people.invite("Me", "secretary@example.com", director)) fails _
    expect secretary.send(Server.people.set_disabled(own_id, true)) fails e and e.kind is :forbidden

    (ann, ann_id) = invited("ann")
    expect ann.send(
      Server.people.set_position(ann_id, Edit.of(Position { role: :staff }, director))
    ) fails e and e.kind is :forbidden
  })
}

test "a director who becomes secretary gives up their library, and can disable the last secretary"
    with scenarios {
  play(() => {
    first = signed_in("secretary")
    ashby = first.send(Server.libraries.add("Ashby"))
    (ann, ann_id) = invited("ann", :director, ashby)
    promotion = Edit.of(
      Position { role: :director, library_id: ashby },
      Position { role: :secretary, library_id: ashby },
    )
    expect first.send(Server.people.set_position(ann_id, promotion))
      == Position { role: :secretary }
    _ = invited("bo", :director, ashby)

    ann.send(Server.people.set_disabled(id_of(ann, "secretary@example.com"), true))
    expect first.send(Server.people.list()) fails e and e.kind is :signed_out
  })
}

test "when two secretaries remove each other at once, one is left" with scenarios {
  play(() => {
    (first, (second, second_id)) = (signed_in("secretary"), invited("Sal", :secretary))
    first_id = id_of(first, "secretary@example.com")
    demotion = Edit.of(Position { role: :secretary }, Position { role: :staff })
    requests = [
      first.new_call(Server.people.set_disabled(second_id, true)),
      each(
        second.new_call(Server.people.set_disabled(first_id, true)),
        second.new_call(Server.people.set_position(first_id, demotion)),
      ),
    ]
    _ = simulate(only: [], () => tasks.map_index(requests.size, i => requests[i].send()))
    expect [first, second].count(it => it.post_call(Server.people.list()).status() == 200) == 1
  })
}

// ## Disabled accounts

const disabled_refusal =
  "Their account is disabled, so they can't be made a director. Enable it first."

test "a disabled director can be made staff, but not a director again until he's enabled"
    with scenarios, test_tabs {
  play(() => {
    all = found_consortium()
    (corfe, cy) = (all.corfe.id, id_of(all.secretary, "cy@example.com"))
    all.secretary.send(Server.people.set_disabled(cy, true))
    expect all.secretary.send(Server.overview.lines())[2].director == "Cy"
    reassign("Cy", :staff, corfe)
    lines = history_of(all.secretary, corfe)
    expect lines[0] == "Cy, Corfe's director no. 1, was removed."

    tab = all.secretary.open_tab("/people")
    tab.click("Change cy@example.com")
    tab.click("Change position")
    tab.type("Their position", "Director")
    tab.click("Save")
    expect tab.is_visible(disabled_refusal) and history_of(all.secretary, corfe) == lines

    all.secretary.send(Server.people.set_disabled(cy, false))
    tab.click("Save")
    expect history_of(all.secretary, corfe)
      == ["Cy, Corfe's director no. 1, was appointed."] + lines
  })
}

test "a disabled director keeps their own library, and can't be moved to direct another"
    with scenarios, test_tabs {
  play(() => {
    all = found_consortium()
    dunmow = all.secretary.send(Server.libraries.add("Dunmow"))
    all.secretary.send(Server.people.set_disabled(id_of(all.secretary, "cy@example.com"), true))
    lines = history_of(all.secretary, all.corfe.id)
    expect reassign("Cy", :director, each(copy dunmow, copy all.ashby.id)) fails e
      and e.message == disabled_refusal
    reassign("Cy", :director, all.corfe.id)
    expect history_of(all.secretary, all.corfe.id) == lines
    expect history_of(all.secretary, dunmow).is_empty()
  })
}

test "inviting a disabled account again doesn't make it a director" with scenarios, test_tabs {
  play(() => {
    secretary = signed_in("secretary")
    dunmow = secretary.send(Server.libraries.add("Dunmow"))
    secretary.send(Server.people.invite("Di", "di@example.com", Position { role: :staff }))
    secretary.send(Server.people.set_disabled(id_of(secretary, "di@example.com"), true))
    director = Position { role: :director, library_id: dunmow }
    expect secretary.send(Server.people.invite("Di", "di@example.com", director)) fails e
      and e.message == "That name or email address already has an account."
    expect history_of(secretary, dunmow).is_empty()
  })
}

test "when someone is disabled and appointed at once, the history says so or they aren't appointed"
    with scenarios {
  play(() => {
    (first, (second, _), (_, di)) =
      (signed_in("secretary"), invited("Sal", :secretary), invited("Di"))
    dunmow = first.send(Server.libraries.add("Dunmow"))
    promotion = Edit.of(Position { role: :staff }, Position { role: :director, library_id: dunmow })
    requests = [
      first.new_call(Server.people.set_position(di, promotion)),
      second.new_call(Server.people.set_disabled(di, true)),
    ]
    _ = simulate(only: [], () => tasks.map_index(requests.size, i => requests[i].send()))
    changes = first.send(Server.libraries.history(dunmow)).lines.map(it => it.change)
    expect changes.is_empty() or changes == [:disabled("Di", 1), :appointed("Di", 1)]
  })
}
