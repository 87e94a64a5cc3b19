import test_tabs { css }
import server/scenarios
import ../share/ledger { day }
import ./fixtures { found_consortium }
import ./main { play }

test "what's coming up is listed by date, without today's or what was taken back"
    with scenarios, test_tabs {
  play(() => {
    all = found_consortium()
    tab = all.secretary.open_tab("/coming-up")
    expect tab.is_visible("Nothing is due to change.")

    (loans, fines) = (all.ashby.propose("Long loans"), all.ashby.propose("No fines"))
    all.set_number(loans, 2, day(1))
    all.ashby.ratify(loans, day(1))
    all.brill.ratify(loans, day(10))
    all.ashby.withdraw(loans, day(20))
    all.corfe.ratify(loans, day(15))
    all.corfe.take_back(loans)
    all.set_number(fines, 3, day(2))
    all.corfe.ratify(fines, day(10))

    tab.reload()
    expect tab.texts(css(".days h2")) == ["March 2, 2027", "March 10, 2027", "March 20, 2027"]
    expect tab.texts(css(".turn > *")) == [
      "No fines",
      "The number becomes 3.",
      "Long loans",
      "The ratification by Brill starts.",
      "The term comes into force.",
      "No fines",
      "The ratification by Corfe starts.",
      "Long loans",
      "Ashby withdraws.",
      "The term falls short of its number, and stops for every library.",
    ]
  })
}
