// The app as a whole.
import test_tabs { BrowserTab, css, open_tab }
import server/scenarios { Checkpoint, checkpoint }
import ./fixtures { day, found_consortium, mailed_code, sign_in_by_form, signed_in }

// `stet eval src/main.stet` starts its scene with a `play` that's declared in this file.
fn play(scene: fn()) { fixtures.play(scene) }

fn accept_invitation(tab: BrowserTab, name: Str, since: Checkpoint) {
  tab.visit("/reset#{mailed_code(name, since)}")
  tab.type("Password", "another-long-password")
  tab.click("Set password")
  tab.click("Sign in with it")
  sign_in_by_form(tab, name, "another-long-password")
}

test "the example in README.md goes from an empty server to a term that binds"
    with scenarios, test_tabs {
  set_time_limit(2m)
  play(() => {
    (tab, since) = (open_tab("/"), checkpoint())
    sign_in_by_form(tab, "secretary", "a-password")
    tab.click("Libraries")
    for library in ["Ashby", "Brill"] {
      tab.type("New library", library)
      tab.click("Add library")
    }

    tab.click("People")
    for (name, library) in [("Ann", "Ashby"), ("Bo", "Brill")] {
      tab.click("Invite someone")
      tab.type("Their name", name)
      tab.type("Their email", "{name.lower_ascii()}@example.com")
      tab.type("Their position", "Director")
      tab.type("Their library", library)
      tab.click("Invite")
    }

    accept_invitation(tab, "ann", since)
    tab.click("Terms")
    tab.click("Propose a term")
    tab.type("Title", "Six-week loans")
    tab.type("Wording", "A book may be kept for six weeks.")
    for button in ["Propose", "Ratify this term", "Ratify"] { tab.click(button) }

    accept_invitation(tab, "bo", since)
    for target in ["Terms", "Six-week loans", "Ratify this term", "Ratify", "Sign out"] {
      tab.click(target)
    }

    sign_in_by_form(tab, "secretary", "a-password")
    for target in ["Terms", "Six-week loans", "Set the number", "Save", "Look up"] {
      tab.click(target)
    }

    expect tab.is_visible("1 term binds Ashby and Brill today, March 1, 2027.")
    expect tab.texts(css("#binding .words")) == ["A book may be kept for six weeks."]
  })
}

test "no screen panics, whatever a director or the secretary presses" with scenarios, test_tabs {
  set_time_limit(5m)
  play(() => {
    all = found_consortium()
    term = all.add_term("Long loans", 2, [(all.brill, 1)])
    all.set_required(all.brill.propose_replacement(term, "Longer loans"), 2, day(1))
    all.brill.ratify(2, day(1))
    person = each(copy all.ashby.director, copy all.secretary)
    person.open_tab(each("/", "/terms/1")).run_random_steps(60)
  })
}

test "each link in the bar leads to its screen, and is marked there" with scenarios, test_tabs {
  play(() => {
    tab = signed_in("secretary").open_tab("/account")
    for (link, address) in [
      ("Terms", "/terms"), ("Coming up", "/coming-up"), ("Libraries", "/libraries"),
      ("People", "/people"), ("Settings", "/settings"), ("Look up", "/"),
    ] {
      tab.click(css("header nav a", text: link))
      expect tab.address() == address and tab.texts(css("header [aria-current]")) == [link]
    }
  })
}

test "on every screen, the keyboard can reach whatever has a tooltip" with scenarios, test_tabs {
  play(() => {
    all = found_consortium()
    _ = all.add_term("Long loans", 2, [(all.ashby, 1), (all.brill, 10)])

    tab = all.secretary.open_tab("/account")
    history: Text = "/libraries/{all.ashby.id}"
    for address in [
      "/",
      "/terms",
      "/terms/1",
      "/coming-up",
      "/libraries",
      history,
      "/people",
      "/settings",
    ] {
      tab.visit(address)
      expect tab.count(css("[data-tip]"))
        == tab.count(css("button[data-tip], a[data-tip], [data-tip][tabindex='0']"))
    }
  })
}

test "a term or a library that doesn't exist gets a page that says so, and leads back"
    with scenarios, test_tabs {
  play(() => {
    ashby = found_consortium().ashby
    _ = ashby.propose("Long loans")
    for (address, message) in [
      ("/terms/99", "There's no such term."),
      ("/libraries/nope", "There's no such library."),
    ] {
      tab = ashby.director.open_tab(address)
      expect tab.texts(css("h1")) == [message]
      tab.click("Back to the start")
      expect tab.address() == "/" and tab.is_visible("Which terms apply?")
    }
  })
}
