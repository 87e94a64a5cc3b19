// Before a decision or a number is saved, its dialog says what then really happens.
import test_tabs { BrowserTab, css }
import time { Date }
import server/scenarios { move_clock, wait }
import ../share/acts { Act }
import ./fixtures {
  add_member, answer_between, Consortium, day, found_consortium, play, terms_between, two_versions,
}

with scenarios, test_tabs

fn enter_requirement(tab: BrowserTab, required: Int, starts: Date) {
  tab.type("Ratifications needed", "{required}")
  tab.type("Applies from", "{starts}")
}

// ## When the term is in force

fn effect(tab: BrowserTab) -> List<Text> { tab.texts(css("dialog .effect p")) }

// Whether a lookup says that the number is met, on each day from March 9 to 15.
fn days_in_force(all: Consortium) -> List<Bool> {
  var days = List<Bool>()
  for n in 9..=15 {
    tally = answer_between(all.ashby, all.brill, day(n)).findings[0].tally
    days.push(tally.count >= (tally.required else never))
  }

  days
}

// `eve` is whether the term is in force on the day before the first that changes, and `then` is
// whether it will be on that day.
table warning(is_taking_back: Bool, eve: Bool, then: Bool) -> Str {
  _    | true  | true  => "The term would then stay in force, and not stop on"
  true | false | false => "The term would then be short of its number, and not come into force on"
  _    | _     | true  => "This puts the term in force from"
  _    | _     | false => "This leaves the term short of its number, so it will bind no library from"
}

test "each kind of decision is previewed, and the preview comes true" {
  set_time_limit(5m)
  play(() => {
    all = found_consortium()
    term = all.add_term("Long loans", each(2, 3), [(all.ashby, 1)])
    (brill_joins, brill_leaves) =
      each((1, none), (10, none), (14, none), (1, some(10)), (1, some(14)))
    all.brill.ratify(term, day(brill_joins))
    if brill_leaves is some(n) { all.brill.withdraw(term, day(n)) }

    // Corfe's decision is always for March 10.
    act = each(Act.all)
    if act is :withdraw | :cancel_withdrawal { all.corfe.ratify(term, day(1)) }
    if act is :cancel_ratification { all.corfe.ratify(term, day(10)) }
    if act is :cancel_withdrawal { all.corfe.withdraw(term, day(10)) }

    tab = all.corfe.director.open_tab("/terms/{term}")
    (opener, confirmer) = match act {
      :ratify => ("Ratify this term", "Ratify")
      :withdraw => ("Give notice of withdrawal", "Give notice")
      :cancel_ratification => ("Take back the ratification", "Take it back")
      :cancel_withdrawal => ("Take back the notice", "Take it back")
    }

    tab.click(opener)
    is_taking_back = act is :cancel_ratification | :cancel_withdrawal
    if not is_taking_back { tab.type(css("input[type=date]"), "2027-03-10") }
    (said, before) = (effect(tab), days_in_force(all))
    tab.click(confirmer)
    after = days_in_force(all)

    first = List.filled_by(after.size, i => before[i] != after[i]).find(true)
    expect said == [
      match first {
        some(i) => "{warning(is_taking_back, after[i - 1], after[i])} Mar {9 + i}, 2027."
        none => "This doesn't change when the term is in force."
      },
    ]
  })
}

test "a director is told that taking back a ratification would keep the term from starting" {
  play(() => {
    all = found_consortium()
    term = all.add_term("Long loans", 3, [(all.ashby, 1), (all.brill, 1), (all.corfe, 10)])

    tab = all.corfe.director.open_tab("/terms/{term}")
    tab.click("Take back the ratification")
    expect effect(tab)
      == ["The term would then be short of its number, and not come into force on Mar 10, 2027."]
    tab.click("Cancel")
    tab.reload()
    expect tab.is_visible("Scheduled") and tab.is_visible("From Mar 10, 2027")
  })
}

test "a director is told that taking back a notice would keep the term in force" {
  play(() => {
    all = found_consortium()
    term = all.add_term("Long loans", 3, [(all.ashby, 1), (all.brill, 1), (all.corfe, 1)])
    all.corfe.withdraw(term, day(10))

    tab = all.corfe.director.open_tab("/terms/{term}")
    tab.click("Take back the notice")
    expect effect(tab) == ["The term would then stay in force, and not stop on Mar 10, 2027."]
    tab.click("Take it back")
    expect terms_between(all.ashby, all.brill, 10) == [term]
  })
}

test "the warning follows other libraries' decisions, and the dialog takes back only what it names" {
  play(() => {
    all = found_consortium()
    term = all.add_term("Long loans", 2, [(all.corfe, 10)])
    tab = all.corfe.director.open_tab("/terms/{term}")
    tab.click("Take back the ratification")
    expect effect(tab) == ["This doesn't change when the term is in force."]
    all.ashby.ratify(term, day(12))
    wait(10s)
    expect tab.has_text(css(".effect p"), "not come into force on Mar 12, 2027.")

    all.corfe.withdraw(term, day(20))
    wait(10s)
    expect tab.count(css("dialog")) == 0

    // Sent twice, it would take back the ratification too.
    tab.click("Take back the notice")
    tab.set_network(each(:ok, :lost_reply(1), :repeat(5s)))
    tab.click("Take it back")
    wait(45s)
    expect tab.count(css("dialog")) == 0
    expect tab.texts(css("#own-library p")) == ["Ratified, starting Mar 10, 2027"]
  })
}

test "a ratification that calls off a stop is previewed as that" {
  play(() => {
    all = found_consortium()
    term = all.add_term("Long loans", 2, [(all.ashby, 1), (all.brill, 1)])
    all.brill.withdraw(term, day(93))

    tab = all.corfe.director.open_tab("/terms/{term}")
    tab.click("Ratify this term")
    for starts in ["2027-03-01", "2027-06-01"] {
      tab.type("Starting date", starts)
      expect effect(tab) == ["The term would then stay in force, and not stop on Jun 1, 2027."]
    }

    tab.type("Starting date", "2027-06-02")
    expect effect(tab) == ["This puts the term in force from Jun 2, 2027."]
  })
}

test "the secretary is shown what a number would do, before saving it" {
  play(() => {
    all = found_consortium()
    term = all.add_term("Long loans", 3, [(all.ashby, 1), (all.brill, 5), (all.corfe, 9)])

    tab = all.secretary.open_tab("/terms/{term}")
    tab.click("Change the number")
    expect effect(tab) == ["This doesn't change when the term is in force."]
    tab.type("Ratifications needed", "2")
    expect effect(tab) == ["This puts the term in force from Mar 5, 2027."]
    tab.type("Ratifications needed", "4")
    expect effect(tab)
      == ["This leaves the term short of its number, so it will bind no library from Mar 9, 2027."]
  })
}

test "a number that calls off a stop is previewed as that" {
  play(() => {
    all = found_consortium()
    term = all.add_term("Long loans", 2, [(all.ashby, 1), (all.brill, 1), (all.corfe, 1)])
    all.set_required(term, 4, day(60))

    tab = all.secretary.open_tab("/terms/{term}")
    tab.click("Change the number")
    tab.type("Ratifications needed", "3")
    tab.type("Applies from", "2027-03-02")
    expect effect(tab) == ["The term would then stay in force, and not stop on Apr 29, 2027."]
    tab.type("Applies from", "2027-04-30")
    expect effect(tab) == ["This puts the term in force from Apr 30, 2027."]
  })
}

test "a number that would stop the term today has no preview, and is refused" {
  play(() => {
    all = found_consortium()
    term = all.add_term("Long loans", 2, [(all.ashby, 1), (all.brill, 1)])
    tab = all.secretary.open_tab("/terms/{term}")
    tab.click("Change the number")
    enter_requirement(tab, 3, day(1))
    expect effect(tab).is_empty()
    tab.click("Save")
    expect tab.is_visible("That would stop a term that's in force today. Choose tomorrow or later.")

    tab.type("Applies from", "2027-03-02")
    expect effect(tab)
      == ["This leaves the term short of its number, so it will bind no library from Mar 2, 2027."]
  })
}

test "a preview doesn't say that a stop is brief, but what's coming up does" {
  play(() => {
    all = found_consortium()
    term = all.add_term("Long loans", 2, [(all.ashby, 1), (all.brill, 1), (all.corfe, 20)])
    tab = all.brill.director.open_tab("/terms/{term}")
    tab.click("Give notice of withdrawal")
    tab.type("Withdrawal takes effect on", "2027-03-19")
    expect tab.texts(css("dialog [role=status] p"))
      == ["This leaves the term short of its number, so it will bind no library from Mar 19, 2027."]
    tab.click("Give notice")

    tab.visit("/coming-up")
    expect tab.texts(css(".days h2, .turn p")) == [
      "March 19, 2027",
      "Brill withdraws.",
      "The term falls short of its number, and stops for every library.",
      "March 20, 2027",
      "The ratification by Corfe starts.",
      "The term comes into force.",
    ]
  })
}

test "a term that stopped this morning is put in force again, and doesn't stay so" {
  play(() => {
    all = found_consortium()
    term = all.add_term("Long loans", 2, [(all.ashby, 1), (all.brill, 1)])
    all.brill.withdraw(term, day(2))
    wait(24h)

    tab = all.corfe.director.open_tab("/terms/{term}")
    tab.click("Ratify this term")
    expect effect(tab) == ["This puts the term in force from Mar 2, 2027."]
  })
}

// ## Moves between versions

fn moves(tab: BrowserTab) -> List<Text> { tab.texts(css("dialog .moves p")) }

test "a director is told which pairs each kind of decision would move" {
  play(() => {
    (all, _) = two_versions()
    all.ashby.ratify(2, day(10))
    tab = all.brill.director.open_tab("/terms/2")
    tab.click("Ratify this term")
    expect moves(tab) == ["Ashby and Brill would move from term 1 to term 2 on Mar 10, 2027."]
    tab.type("Starting date", "2027-03-10")
    tab.click("Ratify")

    tab.click("Take back the ratification")
    expect moves(tab)
      == ["Ashby and Brill would then have term 1 and not term 2 from Mar 10, 2027."]
    tab.click("Cancel")

    tab.click("Give notice of withdrawal")
    tab.type("Withdrawal takes effect on", "2027-04-01")
    expect moves(tab) == ["Ashby and Brill would go back from term 2 to term 1 on Apr 1, 2027."]
    tab.click("Give notice")

    tab.click("Take back the notice")
    expect moves(tab) == ["Ashby and Brill would then have term 2 and not term 1 from Apr 1, 2027."]
    tab.click("Take it back")

    // Two pairs would lose term 1, and get no other.
    tab.visit("/terms/1")
    tab.click("Give notice of withdrawal")
    expect moves(tab) == ["This moves no pair from one version to another."]
  })
}

test "a move is previewed even if the old version was about to stop" {
  play(() => {
    (all, _) = two_versions()
    all.corfe.withdraw(1, day(10))
    all.ashby.ratify(2, day(10))
    tab = all.brill.director.open_tab("/terms/2")
    tab.click("Ratify this term")
    expect moves(tab) == ["Ashby and Brill would move from term 1 to term 2 on Mar 10, 2027."]
    tab.type("Starting date", "2027-03-11")
    expect moves(tab) == ["This moves no pair from one version to another."]
  })
}

test "a number's moves are previewed, and many pairs are summed up" {
  play(() => {
    (all, dunmow) = two_versions(second_needs: none)
    elm = add_member(all.secretary, "Elm", "Ed")
    for member in [dunmow, elm] { member.ratify(1, day(1)) }
    for member in [all.ashby, all.brill, all.corfe, dunmow, elm] { member.ratify(2, day(1)) }
    tab = all.secretary.open_tab("/terms/2")
    tab.click("Set the number")
    expect moves(tab) == [
      "10 pairs would move from term 1 to term 2 on Mar 2, 2027: Ashby and Brill; Ashby and Corfe; Ashby and Dunmow; Ashby and Elm; Brill and Corfe; Brill and Dunmow; and 4 more.",
    ]
  })
}

test "moves on many dates are summed up" {
  play(() => {
    (all, _) = two_versions()
    for n in 2..=9 {
      member = add_member(all.secretary, "Branch {n}", "director-{n}")
      member.ratify(1, day(1))
      member.ratify(2, day(n))
    }

    tab = all.ashby.director.open_tab("/terms/2")
    tab.click("Ratify this term")
    expect moves(tab)[5..] == [
      "Ashby and Branch 7 would move from term 1 to term 2 on Mar 7, 2027.",
      "There would be more moves from Mar 8, 2027 on, for 2 pairs.",
    ]
  })
}

// ## Numbers that a new one cancels

fn canceled(tab: BrowserTab) -> List<Text> { tab.texts(css("dialog .canceled p")) }

test "the form and the record name a number that a new one cancels" {
  play(() => {
    all = found_consortium()
    term = all.add_term("Long loans", 2, [(all.ashby, 1), (all.brill, 1), (all.corfe, 1)])
    april_29 = 60
    all.set_required(term, 4, day(april_29))

    tab = all.secretary.open_tab("/terms/{term}")
    tab.click("Change the number")
    enter_requirement(tab, 3, day(april_29 + 1))
    expect canceled(tab).is_empty()
    enter_requirement(tab, 3, day(2))
    expect canceled(tab) == ["This cancels the 4 scheduled for Apr 29, 2027."]
    tab.click("Save")
    expect tab.texts(css("#record p"))[..2] == [
      "The secretary set the number at 3, from Mar 2, 2027. That canceled the 4 scheduled for Apr 29, 2027.",
      "The secretary set the number at 4, from Apr 29, 2027.",
    ]
  })
}

test "a new number cancels each one that's scheduled for its own date or later" {
  play(() => {
    all = found_consortium()
    (term, april_29, may_10) = (all.ashby.propose("Long loans"), 60, 71)
    for (required, starts) in [(2, 1), (3, april_29), (4, may_10)] {
      all.set_required(term, required, day(starts))
    }

    tab = all.secretary.open_tab("/terms/{term}")
    tab.click("Change the number")
    enter_requirement(tab, 2, day(april_29))
    expect canceled(tab)
      == ["This cancels the 3 scheduled for Apr 29, 2027 and the 4 scheduled for May 10, 2027."]
    enter_requirement(tab, 2, day(april_29 + 1))
    expect canceled(tab) == ["This cancels the 4 scheduled for May 10, 2027."]
  })
}

type SmallRequirement = Int where 2 <= it <= 4
type DaysAhead = Int where 0 <= it <= 4

data NewRequirement { is_next_day: Bool, required: SmallRequirement, ahead: DaysAhead }

fn in_words(scheduled: [(Int, Int)]) -> Text {
  parts = scheduled.map(((required, n)) => Text("the {required} scheduled for Mar {n}, 2027"))
  if parts.size <= 2 { return parts.join(" and ") }
  "{parts[..parts.size - 1].join(", ")}, and {parts[parts.size - 1]}"
}

// The model is a list of the numbers that are still to start, each with its day of March.
test "every number that never gets to start is named once, in the form and on the record" (
  entries: [NewRequirement; 10],
) {
  set_time_limit(5m)
  play(() => {
    all = found_consortium()
    term = all.add_term("Long loans", 2)
    var today = 1, scheduled = List<(Int, Int)>()
    var record: List<Text> = [
      "The secretary set the number at 2, from Mar 1, 2027.",
      "Ashby proposed this term.",
    ]
    for at, entry in entries {
      if entry.is_next_day {
        move_clock(24h)
        today += 1
      }

      starts = today + entry.ahead
      scheduled.retain(((_, n)) => today < n)
      lost = scheduled.filter(((_, n)) => starts <= n)
      scheduled.retain(((_, n)) => n < starts)
      scheduled.push((entry.required, starts))

      record.insert(0, "The secretary set the number at {entry.required}, from Mar {starts}, 2027.")
      if not lost.is_empty() { record[0].add(" That canceled {in_words(lost)}.") }

      // The page is slow to test, so only the last one goes through the form.
      if at < entries.size - 1 {
        all.set_required(term, entry.required, day(starts))
        continue
      }

      tab = all.secretary.open_tab("/terms/{term}")
      tab.click("Change the number")
      enter_requirement(tab, entry.required, day(starts))
      if lost.is_empty() {
        expect canceled(tab).is_empty()
      } else {
        expect canceled(tab) == ["This cancels {in_words(lost)}."]
      }

      tab.click("Save")
      expect tab.texts(css("#record p")) == record
    }
  })
}
