import test_tabs { css }
import server/scenarios { wait }
import ./fixtures { day, found_consortium, invited, Member, play, reassign }

test "the record keeps every step, with who entered it and when" with scenarios, test_tabs {
  play(() => {
    all = found_consortium()
    (other, term) = (all.ashby.propose("No fines"), all.ashby.propose("Long loans"))
    all.corfe.ratify(other, day(1))
    all.brill.ratify(term, day(5), "Minute 7")
    wait(24h)
    all.set_required(term, 2, day(3))
    all.brill.withdraw(term, day(9))
    all.brill.take_back(term)
    all.brill.take_back(term)

    tab = all.corfe.director.open_tab("/terms/{term}")
    expect tab.texts(css("#record p")) == [
      "Brill took back the ratification that was to start on Mar 5, 2027.",
      "Brill took back its notice for Mar 9, 2027.",
      "Brill gave notice that it withdraws on Mar 9, 2027.",
      "The secretary set the number at 2, from Mar 3, 2027.",
      "Brill ratified it, starting Mar 5, 2027.",
      "Ashby proposed this term.",
    ]
    expect tab.texts(css("#record small"))[2..] == [
      "Entered by Bo, Brill's director no. 1, on Mar 2, 2027",
      "Entered by Secretary on Mar 2, 2027",
      "Entered by Bo, Brill's director no. 1, on Mar 1, 2027",
      "Entered by Ann, Ashby's director no. 1, on Mar 1, 2027",
    ]
    expect tab.texts(css("#record q")) == ["Minute 7"]
  })
}

test "the record tells apart two directors who have the same name" with scenarios, test_tabs {
  play(() => {
    all = found_consortium()
    (brill, term) = (all.brill, all.ashby.propose("Long loans"))
    reassign("Bo", :staff, brill.id)
    (other_bo, _) = invited("other-bo", :director, brill.id, called: "Bo")
    Member { id: brill.id, director: other_bo }.ratify(term, day(1))
    reassign("other-bo", :staff, brill.id)
    reassign("Bo", :director, brill.id)
    brill.withdraw(term, day(5))

    tab = all.corfe.director.open_tab("/terms/{term}")
    expect tab.texts(css("#record p"))[..2] == [
      "Brill gave notice that it withdraws on Mar 5, 2027.",
      "Brill ratified it, starting Mar 1, 2027.",
    ]
    expect tab.texts(css("#record small"))[..2] == [
      "Entered by Bo, Brill's director no. 1, on Mar 1, 2027",
      "Entered by Bo, Brill's director no. 2, on Mar 1, 2027",
    ]
  })
}
