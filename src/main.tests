// What holds of every screen.
import test_tabs { css }
import server/scenarios
import ./fixtures { day, found_consortium, play, signed_in }

test "no screen panics, whatever a director or the secretary presses" with scenarios, test_tabs {
  set_time_limit(5m)
  play(() => {
    all = found_consortium()
    term = all.add_term("Long loans", 2, [(all.brill, 1)])
    all.set_required(all.brill.propose_replacement(term, "Longer loans"), 2, day(1))
    all.brill.ratify(2, day(1))
    person = each(copy all.ashby.director, copy all.secretary)
    person.open_tab(each("/", "/terms/1")).run_random_steps(60)
  })
}

test "each link in the bar leads to its screen, and is marked there" with scenarios, test_tabs {
  play(() => {
    tab = signed_in("secretary").open_tab("/account")
    for (link, address) in [
      ("Terms", "/terms"), ("Coming up", "/coming-up"), ("Libraries", "/libraries"),
      ("People", "/people"), ("Settings", "/settings"), ("Look up", "/"),
    ] {
      tab.click(css("header nav a", text: link))
      expect tab.address() == address and tab.texts(css("header [aria-current]")) == [link]
    }
  })
}

test "on every screen, the keyboard can reach whatever has a tooltip" with scenarios, test_tabs {
  play(() => {
    all = found_consortium()
    _ = all.add_term("Long loans", 2, [(all.ashby, 1), (all.brill, 10)])

    tab = all.secretary.open_tab("/account")
    history: Text = "/libraries/{all.ashby.id}"
    for address in [
      "/",
      "/terms",
      "/terms/1",
      "/coming-up",
      "/libraries",
      history,
      "/people",
      "/settings",
    ] {
      tab.visit(address)
      expect tab.count(css("[data-tip]"))
        == tab.count(css("button[data-tip], a[data-tip], [data-tip][tabindex='0']"))
    }
  })
}

test "a term or a library that doesn't exist gets a page that says so, and leads back"
    with scenarios, test_tabs {
  play(() => {
    ashby = found_consortium().ashby
    _ = ashby.propose("Long loans")
    for (address, message) in [
      ("/terms/99", "There's no such term."),
      ("/libraries/nope", "There's no such library."),
    ] {
      tab = ashby.director.open_tab(address)
      expect tab.texts(css("h1")) == [message]
      tab.click("Back to the start")
      expect tab.address() == "/" and tab.is_visible("Which terms apply?")
    }
  })
}
