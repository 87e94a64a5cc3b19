import test_tabs { css }
import server/scenarios
import ../share/ledger { day }
import ./fixtures { found_consortium }
import ./main { play }

test "the grid counts the terms that bind each pair today, and leads to them"
    with scenarios, test_tabs {
  play(() => {
    all = found_consortium()
    _ = all.secretary.send(Server.libraries.add("Dent"))

    // Ashby and Brill ratify each today, and Corfe from the given day.
    for (title, required, corfe_starts) in [("All", 3, 1), ("Two", 2, 2), ("Short", 3, 2)] {
      term = all.ashby.propose(title)
      all.set_number(term, required, day(1))
      all.ashby.ratify(term, day(1))
      all.brill.ratify(term, day(1))
      all.corfe.ratify(term, day(corfe_starts))
    }

    tab = all.ashby.director.open_tab("/libraries")
    expect tab.texts(css(".library-name small"))
      == ["Director: Ann", "Director: Bo", "Director: Cy", "No director yet"]
    expect tab.texts(css(".pair-cell")).join("|") == "|2|1|0|2||1|0|1|1||0|0|0|0|"
    tab.click("Corfe and Brill: 1 term")
    expect tab.is_visible("1 term binds Corfe and Brill today, March 1, 2027.")
  })
}
