import test_tabs { css }
import server/scenarios
import ./fixtures { found_consortium, history_of, invited, play, signed_in }

with scenarios, test_tabs

test "the secretary adds and renames libraries, which are listed by name" {
  play(() => {
    tab = signed_in("secretary").open_tab("/libraries")
    expect tab.is_visible("The secretary hasn't added any libraries yet.")
    for name in ["Corfe", "ashby", "Brill"] {
      tab.type("New library", name)
      tab.click("Add library")
    }

    tab.click("Rename Brill")
    tab.type("Name", "Dent")
    tab.click("Save")
    expect tab.texts(css(".library-name strong")) == ["ashby", "Corfe", "Dent"]
  })
}

test "two libraries can't share a name, however it's typed" {
  play(() => {
    secretary = signed_in("secretary")
    _ = secretary.send(Server.libraries.add("Ashby"))
    brill = secretary.send(Server.libraries.add("Brill"))
    expect secretary.send(Server.libraries.add(" ASHBY ")) fails e
      and e.message == "There's already a library called ASHBY."
    expect secretary.send(Server.libraries.rename(brill, Edit.of("Brill", "ashby"))) fails e
      and e.message == "There's already a library called ashby."
    expect secretary.send(Server.libraries.rename(brill, Edit.of("Brill", "BRILL"))) == "BRILL"
  })
}

test "staff see the libraries, but can't add or rename one" {
  play(() => {
    (ashby, (ann, _)) = (signed_in("secretary").send(Server.libraries.add("Ashby")), invited("ann"))
    tab = ann.open_tab("/libraries")
    expect tab.is_visible("Ashby")
    expect not tab.is_visible("Add library") and not tab.is_visible("Rename Ashby")
    expect ann.send(Server.libraries.add("Brill")) fails e and e.kind is :forbidden
    expect ann.send(Server.libraries.rename(ashby, Edit.of("Ashby", "Elm"))) fails e
      and e.kind is :forbidden
  })
}

test "once there's a term, a library's former name goes to no other, but it may have it back" {
  play(() => {
    all = found_consortium()
    (secretary, brill, corfe) = (all.secretary, all.brill.id, all.corfe.id)
    _ = all.ashby.propose("Long loans")
    _ = secretary.send(Server.libraries.rename(brill, Edit.of("Brill", "Brill and District")))

    refusal = "That's a former name of Brill and District, so no other library can have it."
    expect secretary.send(Server.libraries.rename(corfe, Edit.of("Corfe", "Brill"))) fails e
      and e.message == refusal
    tab = secretary.open_tab("/libraries")
    tab.type("New library", "brill")
    tab.click("Add library")
    expect tab.is_visible(refusal)
    expect tab.texts(css(".library-name strong")) == ["Ashby", "Brill and District", "Corfe"]
    expect history_of(secretary, corfe) == ["Cy, Corfe's director no. 1, was appointed."]

    _ = secretary.send(Server.libraries.rename(brill, Edit.of("Brill and District", "Brill")))
    expect history_of(secretary, brill) == [
      "Brill and District was renamed Brill.",
      "Brill was renamed Brill and District.",
      "Bo, Brill's director no. 1, was appointed.",
    ]
  })
}

test "until there's a term, names move freely" {
  play(() => {
    all = found_consortium()
    (secretary, brill, corfe) = (all.secretary, all.brill.id, all.corfe.id)
    _ = secretary.send(Server.libraries.rename(brill, Edit.of("Brill", "X")))
    _ = secretary.send(Server.libraries.rename(corfe, Edit.of("Corfe", "Brill")))
    _ = secretary.send(Server.libraries.rename(brill, Edit.of("X", "Corfe")))
    expect history_of(secretary, brill)[..2] == ["X was renamed Corfe.", "Brill was renamed X."]
    expect history_of(secretary, corfe)[0] == "Corfe was renamed Brill."

    _ = all.ashby.propose("Long loans")
    _ = secretary.send(Server.libraries.add("X"))
  })
}
