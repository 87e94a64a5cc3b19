import test_tabs { css }
import server/scenarios
import ./account { signed_in }
import ./main { play }
import ./people { invited }

with scenarios, test_tabs

test "the secretary adds and renames libraries, which are listed by name" {
  play(() => {
    tab = signed_in("secretary").open_tab("/libraries")
    expect tab.is_visible("The secretary hasn't added any libraries yet.")
    for name in ["Corfe", "ashby", "Brill"] {
      tab.type("New library", name)
      tab.click("Add library")
    }

    tab.click("Rename Brill")
    tab.type("Name", "Dent")
    tab.click("Save")
    expect tab.texts(css(".library-name strong")) == ["ashby", "Corfe", "Dent"]
  })
}

test "two libraries can't share a name, however it's typed" {
  play(() => {
    secretary = signed_in("secretary")
    _ = secretary.send(Server.libraries.add("Ashby"))
    brill = secretary.send(Server.libraries.add("Brill"))
    expect secretary.send(Server.libraries.add(" ASHBY ")) fails e
      and e.message == "There's already a library called ASHBY."
    expect secretary.send(Server.libraries.rename(brill, Edit.of("Brill", "ashby"))) fails e
      and e.message == "There's already a library called ashby."
    expect secretary.send(Server.libraries.rename(brill, Edit.of("Brill", "BRILL"))) == "BRILL"
  })
}

test "staff see the libraries, but can't add or rename one" {
  play(() => {
    (ashby, (ann, _)) = (signed_in("secretary").send(Server.libraries.add("Ashby")), invited("ann"))
    tab = ann.open_tab("/libraries")
    expect tab.is_visible("Ashby")
    expect not tab.is_visible("Add library") and not tab.is_visible("Rename Ashby")
    expect ann.send(Server.libraries.add("Brill")) fails e and e.kind is :forbidden
    expect ann.send(Server.libraries.rename(ashby, Edit.of("Ashby", "Elm"))) fails e
      and e.kind is :forbidden
  })
}
