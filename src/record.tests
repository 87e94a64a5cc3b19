import test_tabs { css }
import server/scenarios { wait }
import ../share/ledger { day }
import ./fixtures { found_consortium }
import ./main { play }

test "the record keeps every step, with who entered it and when" with scenarios, test_tabs {
  play(() => {
    all = found_consortium()
    (other, term) = (all.ashby.propose("No fines"), all.ashby.propose("Long loans"))
    all.corfe.ratify(other, day(1))
    all.brill.ratify(term, day(5), "Minute 7")
    wait(24h)
    all.set_number(term, 2, day(3))
    all.brill.withdraw(term, day(9))
    all.brill.take_back(term)
    all.brill.take_back(term)

    tab = all.corfe.director.open_tab("/terms/{term}")
    expect tab.texts(css("#record p")) == [
      "Brill took back the ratification that was to start on Mar 5, 2027.",
      "Brill took back its notice for Mar 9, 2027.",
      "Brill gave notice that it withdraws on Mar 9, 2027.",
      "The secretary set the number at 2, from Mar 3, 2027.",
      "Brill ratified it, starting Mar 5, 2027.",
      "Ashby proposed this term.",
    ]
    expect tab.texts(css("#record small"))[2..] == [
      "Entered by Bo on Mar 2, 2027",
      "Entered by Secretary on Mar 2, 2027",
      "Entered by Bo on Mar 1, 2027",
      "Entered by Ann on Mar 1, 2027",
    ]
    expect tab.texts(css("#record q")) == ["Minute 7"]
  })
}
