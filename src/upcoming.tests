import test_tabs { css }
import server/scenarios
import ./fixtures { day, found_consortium, play }

test "what's coming up is listed by date, without today's or what was taken back"
    with scenarios, test_tabs {
  play(() => {
    all = found_consortium()
    tab = all.secretary.open_tab("/coming-up")
    expect tab.is_visible("Nothing is due to change.")

    loans = all.add_term("Long loans", 2, [(all.ashby, 1), (all.brill, 10)])
    fines = all.ashby.propose("No fines")
    all.ashby.withdraw(loans, day(20))
    all.corfe.ratify(loans, day(15))
    all.corfe.take_back(loans)
    all.set_required(fines, 3, day(2))
    all.corfe.ratify(fines, day(10))

    tab.reload()
    expect tab.texts(css(".days h2")) == ["March 2, 2027", "March 10, 2027", "March 20, 2027"]
    expect tab.texts(css(".turn > *")) == [
      "No fines",
      "The number becomes 3.",
      "Long loans",
      "The ratification by Brill starts.",
      "The term comes into force.",
      "No fines",
      "The ratification by Corfe starts.",
      "Long loans",
      "Ashby withdraws.",
      "The term falls short of its number, and stops for every library.",
    ]
  })
}

test "a replacement's card names the term that it replaces" with scenarios, test_tabs {
  play(() => {
    all = found_consortium()
    _ = all.add_term("Three-week loans", 2, [(all.ashby, 1), (all.brill, 1)])
    all.ashby.ratify(all.ashby.propose_replacement(1, "Four-week loans"), day(10))
    all.corfe.ratify(1, day(12))
    all.brill.ratify(all.brill.propose_replacement(2, "Five-week loans"), day(14))

    tab = all.secretary.open_tab("/coming-up")
    expect tab.texts(css(".days h2, .turn > *")) == [
      "March 10, 2027",
      "Four-week loans",
      "Replaces term 1 (Three-week loans)",
      "The ratification by Ashby starts.",
      "March 12, 2027",
      "Three-week loans",
      "The ratification by Corfe starts.",
      "March 14, 2027",
      "Five-week loans",
      "Replaces term 2 (Four-week loans)",
      "The ratification by Brill starts.",
    ]
  })
}
