// Whatever a director decides, the dialog first says what then really happens to the term.
import test_tabs { BrowserTab, css }
import server/scenarios { wait }
import ../share/acts { Act }
import ./fixtures {
  add_member, answer_between, Consortium, day, found_consortium, play, two_versions,
}

// Whether a lookup says that the number is met, on each day from March 9 to 15.
fn days_in_force(all: Consortium) -> List<Bool> {
  var days = List<Bool>()
  for n in 9..=15 {
    tally = answer_between(all.ashby, all.brill, day(n)).findings[0].tally
    days.push(tally.count >= (tally.required else never))
  }

  days
}

// `eve` is whether the term is in force on the day before the first that changes, and `then` is
// whether it will be on that day.
table warning(is_taking_back: Bool, eve: Bool, then: Bool) -> Str {
  _    | true  | true  => "The term would then stay in force, and not stop on"
  true | false | false => "The term would then be short of its number, and not come into force on"
  _    | _     | true  => "This puts the term in force from"
  _    | _     | false => "This leaves the term short of its number, so it will bind no library from"
}

test "each kind of decision is previewed, and the preview comes true" with scenarios, test_tabs {
  set_time_limit(5m)
  play(() => {
    all = found_consortium()
    term = all.add_term("Long loans", each(2, 3), [(all.ashby, 1)])
    (brill_joins, brill_leaves) =
      each((1, none), (10, none), (14, none), (1, some(10)), (1, some(14)))
    all.brill.ratify(term, day(brill_joins))
    if brill_leaves is some(n) { all.brill.withdraw(term, day(n)) }

    // Corfe's decision is always for March 10.
    act = each(Act.all)
    if act is :withdraw | :cancel_withdrawal { all.corfe.ratify(term, day(1)) }
    if act is :cancel_ratification { all.corfe.ratify(term, day(10)) }
    if act is :cancel_withdrawal { all.corfe.withdraw(term, day(10)) }

    tab = all.corfe.director.open_tab("/terms/{term}")
    (opener, confirmer) = match act {
      :ratify => ("Ratify this term", "Ratify")
      :withdraw => ("Give notice of withdrawal", "Give notice")
      :cancel_ratification => ("Take back the ratification", "Take it back")
      :cancel_withdrawal => ("Take back the notice", "Take it back")
    }

    tab.click(opener)
    is_taking_back = act is :cancel_ratification | :cancel_withdrawal
    if not is_taking_back { tab.type(css("input[type=date]"), "2027-03-10") }
    (said, before) = (tab.texts(css("dialog .effect p")), days_in_force(all))
    tab.click(confirmer)
    after = days_in_force(all)

    first = List.filled_by(after.size, i => before[i] != after[i]).find(true)
    expect said == [
      match first {
        some(i) => "{warning(is_taking_back, after[i - 1], after[i])} Mar {9 + i}, 2027."
        none => "This doesn't change when the term is in force."
      },
    ]
  })
}

fn effect(tab: BrowserTab) -> List<Text> { tab.texts(css("dialog .effect p")) }

test "a ratification that calls off a stop is previewed as that" with scenarios, test_tabs {
  play(() => {
    all = found_consortium()
    term = all.add_term("Long loans", 2, [(all.ashby, 1), (all.brill, 1)])
    all.brill.withdraw(term, day(93))

    tab = all.corfe.director.open_tab("/terms/{term}")
    tab.click("Ratify this term")
    for starts in ["2027-03-01", "2027-06-01"] {
      tab.type("Starting date", starts)
      expect effect(tab) == ["The term would then stay in force, and not stop on Jun 1, 2027."]
    }

    tab.type("Starting date", "2027-06-02")
    expect effect(tab) == ["This puts the term in force from Jun 2, 2027."]
  })
}

test "a number that calls off a stop is previewed as that" with scenarios, test_tabs {
  play(() => {
    all = found_consortium()
    term = all.add_term("Long loans", 2, [(all.ashby, 1), (all.brill, 1), (all.corfe, 1)])
    all.set_number(term, 4, day(60))

    tab = all.secretary.open_tab("/terms/{term}")
    tab.click("Change the number")
    tab.type("Ratifications needed", "3")
    tab.type("Applies from", "2027-03-02")
    expect effect(tab) == ["The term would then stay in force, and not stop on Apr 29, 2027."]
    tab.type("Applies from", "2027-04-30")
    expect effect(tab) == ["This puts the term in force from Apr 30, 2027."]
  })
}

test "a term that stopped this morning is put in force again, and doesn't stay so"
    with scenarios, test_tabs {
  play(() => {
    all = found_consortium()
    term = all.add_term("Long loans", 2, [(all.ashby, 1), (all.brill, 1)])
    all.brill.withdraw(term, day(2))
    wait(24h)

    tab = all.corfe.director.open_tab("/terms/{term}")
    tab.click("Ratify this term")
    expect effect(tab) == ["This puts the term in force from Mar 2, 2027."]
  })
}

// ## Moves between versions

fn moves(tab: BrowserTab) -> List<Text> { tab.texts(css("dialog .moves p")) }

test "a director is told which pairs each kind of decision would move" with scenarios, test_tabs {
  play(() => {
    (all, _) = two_versions()
    all.ashby.ratify(2, day(10))
    tab = all.brill.director.open_tab("/terms/2")
    tab.click("Ratify this term")
    expect moves(tab) == ["Ashby and Brill would move from term 1 to term 2 on Mar 10, 2027."]
    tab.type("Starting date", "2027-03-10")
    tab.click("Ratify")

    tab.click("Take back the ratification")
    expect moves(tab)
      == ["Ashby and Brill would then have term 1 and not term 2 from Mar 10, 2027."]
    tab.click("Cancel")

    tab.click("Give notice of withdrawal")
    tab.type("Withdrawal takes effect on", "2027-04-01")
    expect moves(tab) == ["Ashby and Brill would go back from term 2 to term 1 on Apr 1, 2027."]
    tab.click("Give notice")

    tab.click("Take back the notice")
    expect moves(tab) == ["Ashby and Brill would then have term 2 and not term 1 from Apr 1, 2027."]
    tab.click("Take it back")

    // Two pairs would lose term 1, and get no other.
    tab.visit("/terms/1")
    tab.click("Give notice of withdrawal")
    expect moves(tab) == ["This moves no pair from one version to another."]
  })
}

test "a move is previewed even if the old version was about to stop" with scenarios, test_tabs {
  play(() => {
    (all, _) = two_versions()
    all.corfe.withdraw(1, day(10))
    all.ashby.ratify(2, day(10))
    tab = all.brill.director.open_tab("/terms/2")
    tab.click("Ratify this term")
    expect moves(tab) == ["Ashby and Brill would move from term 1 to term 2 on Mar 10, 2027."]
    tab.type("Starting date", "2027-03-11")
    expect moves(tab) == ["This moves no pair from one version to another."]
  })
}

test "a number's moves are previewed, and many pairs are summed up" with scenarios, test_tabs {
  play(() => {
    (all, dunmow) = two_versions(second_needs: none)
    elm = add_member(all.secretary, "Elm", "Ed")
    for member in [dunmow, elm] { member.ratify(1, day(1)) }
    for member in [all.ashby, all.brill, all.corfe, dunmow, elm] { member.ratify(2, day(1)) }
    tab = all.secretary.open_tab("/terms/2")
    tab.click("Set the number")
    expect moves(tab) == [
      "10 pairs would move from term 1 to term 2 on Mar 2, 2027: Ashby and Brill; Ashby and Corfe; Ashby and Dunmow; Ashby and Elm; Brill and Corfe; Brill and Dunmow; and 4 more.",
    ]
  })
}

test "moves on many dates are summed up" with scenarios, test_tabs {
  play(() => {
    (all, _) = two_versions()
    for n in 2..=9 {
      member = add_member(all.secretary, "Branch {n}", "director-{n}")
      member.ratify(1, day(1))
      member.ratify(2, day(n))
    }

    tab = all.ashby.director.open_tab("/terms/2")
    tab.click("Ratify this term")
    expect moves(tab)[5..] == [
      "Ashby and Branch 7 would move from term 1 to term 2 on Mar 7, 2027.",
      "There would be more moves from Mar 8, 2027 on, for 2 pairs.",
    ]
  })
}
