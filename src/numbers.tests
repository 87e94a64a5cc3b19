import calls { Edit }
import tasks
import test_tabs { BrowserTab, css }
import server/scenarios { move_clock, wait }
import ./fixtures { basis, day, found_consortium, play, worded }
import ./proposals

with scenarios, test_tabs

test "the secretary sets a term's number, and schedules a higher one" {
  play(() => {
    all = found_consortium()
    tab = all.secretary.open_tab("/terms/{all.ashby.propose("Long loans")}")
    expect tab.is_visible("Needs a number") and tab.is_visible("0 ratified, no number yet")
    tab.click("Set the number")
    tab.type("Ratifications needed", "1")
    tab.click("Save")
    expect tab.is_visible("Enter 2 or more, since a term is between two libraries.")
    tab.type("Ratifications needed", "2")
    tab.click("Save")
    expect tab.is_visible("Gathering") and tab.is_visible("0 ratified, 2 needed")

    tab.click("Change the number")
    tab.type("Ratifications needed", "4")
    expect tab.is_visible("That can't be met until more libraries join.")
    tab.type("Applies from", "2027-04-01")
    tab.click("Save")
    expect tab.texts(css("#status p.muted")) == ["From Apr 1, 2027, 4 are needed."]
    expect tab.is_visible("0 ratified, 2 needed")
  })
}

test "the secretary is shown the words that a first number will fix, even if they've just changed" {
  play(() => {
    all = found_consortium()
    term = all.ashby.propose("Long loans")
    warning = "Saving a number fixes this wording for good, whatever date the number starts on."
    tab = all.secretary.open_tab("/terms/{term}")
    tab.click("Set the number")
    expect tab.is_visible(warning) and tab.has_text(css("dialog"), "The words of Long loans.")

    _ = all.ashby.director.send(
      Server.proposals.reword(term, Edit.of(worded("Long loans"), worded("No fees")))
    )
    wait(10s)
    tab.click("Save")
    expect tab.has_text(css("dialog"), "changed since")
      and tab.has_text(css("dialog"), "The words of No fees.")
    tab.click("Save")
    tab.click("Change the number")
    expect not tab.is_visible(warning)
  })
}

test "when a number is set just as the term is reworded, only one of them is saved" {
  play(() => {
    all = found_consortium()
    term = all.ashby.propose("Long loans")
    requests = [
      all.secretary.new_call(Server.numbers.set(basis(all.secretary, term), 2, day(5))),
      all.ashby.director.new_call(
        Server.proposals.reword(term, Edit.of(worded("Long loans"), worded("No fees")))
      ),
    ]
    _ = simulate(only: [], () => tasks.map_index(requests.size, i => requests[i].send()))
    after = basis(all.secretary, term).value
    expect (after.term.wording.title, after.required.steps.size) is ("Long loans", 1)
      | ("No fees", 0)
  })
}

test "the secretary is shown what a number would do, before saving it" {
  play(() => {
    all = found_consortium()
    term = all.add_term("Long loans", 3, [(all.ashby, 1), (all.brill, 5), (all.corfe, 9)])

    tab = all.secretary.open_tab("/terms/{term}")
    tab.click("Change the number")
    expect tab.texts(css(".effect p")) == ["This doesn't change when the term is in force."]
    tab.type("Ratifications needed", "2")
    expect tab.texts(css(".effect p")) == ["This puts the term in force from Mar 5, 2027."]
    tab.type("Ratifications needed", "4")
    expect tab.texts(css(".effect p"))
      == ["This leaves the term short of its number, so it will bind no library from Mar 9, 2027."]
  })
}

test "a number is never backdated, and can be corrected today unless that would stop the term" {
  play(() => {
    all = found_consortium()
    term = all.ashby.propose("Long loans")
    expect all.set_number(term, 3, day(0)) fails e
      and e.message.starts_with("A number can't be backdated.")
    all.set_number(term, 2, day(1))
    all.set_number(term, 4, day(1))

    for member in [all.ashby, all.brill, all.corfe] { member.ratify(term, day(1)) }
    all.set_number(term, 2, day(1))
    all.set_number(term, 3, day(1))
    expect all.set_number(term, 4, day(1)) fails e
      and e.message.starts_with("That would stop a term")
    all.set_number(term, 4, day(2))
    wait(24h)
    expect all.set_number(term, 2, day(1)) fails e
      and e.message.starts_with("A number can't be backdated.")
  })
}

test "only the secretary sets a number, and not from a screen that's out of date" {
  play(() => {
    all = found_consortium()
    (term, ann) = (all.ashby.propose("Long loans"), all.ashby.director)
    expect not ann.open_tab("/terms/{term}").is_visible("Set the number")
    expect ann.send(Server.numbers.set(basis(ann, term), 2, day(1))) fails e
      and e.kind is :forbidden

    stale = basis(all.secretary, term)
    all.set_number(term, 3, day(5))
    expect all.secretary.send(Server.numbers.set(stale, 2, day(1))) fails e
      and e.code == "changed_elsewhere"
  })
}

// ## Numbers that a new one cancels

fn enter_number(tab: BrowserTab, required: Int, starts: Date) {
  tab.type("Ratifications needed", "{required}")
  tab.type("Applies from", "{starts}")
}

fn canceled(tab: BrowserTab) -> List<Text> { tab.texts(css("dialog .canceled p")) }

test "the form and the record name a number that a new one cancels" {
  play(() => {
    all = found_consortium()
    term = all.add_term("Long loans", 2, [(all.ashby, 1), (all.brill, 1), (all.corfe, 1)])
    april_29 = 60
    all.set_number(term, 4, day(april_29))

    tab = all.secretary.open_tab("/terms/{term}")
    tab.click("Change the number")
    enter_number(tab, 3, day(april_29 + 1))
    expect canceled(tab).is_empty()
    enter_number(tab, 3, day(2))
    expect canceled(tab) == ["This cancels the 4 scheduled for Apr 29, 2027."]
    tab.click("Save")
    expect tab.texts(css("#record p"))[..2] == [
      "The secretary set the number at 3, from Mar 2, 2027. That canceled the 4 scheduled for Apr 29, 2027.",
      "The secretary set the number at 4, from Apr 29, 2027.",
    ]
  })
}

test "a new number cancels each one that's scheduled for its own date or later" {
  play(() => {
    all = found_consortium()
    (term, april_29, may_10) = (all.ashby.propose("Long loans"), 60, 71)
    for (required, starts) in [(2, 1), (3, april_29), (4, may_10)] {
      all.set_number(term, required, day(starts))
    }

    tab = all.secretary.open_tab("/terms/{term}")
    tab.click("Change the number")
    enter_number(tab, 2, day(april_29))
    expect canceled(tab)
      == ["This cancels the 3 scheduled for Apr 29, 2027 and the 4 scheduled for May 10, 2027."]
    enter_number(tab, 2, day(april_29 + 1))
    expect canceled(tab) == ["This cancels the 4 scheduled for May 10, 2027."]
  })
}

type SmallNumber = Int where 2 <= it <= 4
type DaysAhead = Int where 0 <= it <= 4

data NewNumber { is_next_day: Bool, required: SmallNumber, ahead: DaysAhead }

fn in_words(scheduled: [(Int, Int)]) -> Text {
  parts = scheduled.map(((required, n)) => Text("the {required} scheduled for Mar {n}, 2027"))
  if parts.size <= 2 { return parts.join(" and ") }
  "{parts[..parts.size - 1].join(", ")}, and {parts[parts.size - 1]}"
}

// The model is a list of the numbers that are still to start, each with its day of March.
test "every number that never gets to start is named once, in the form and on the record" (
  entries: [NewNumber; 10],
) {
  set_time_limit(5m)
  play(() => {
    all = found_consortium()
    term = all.add_term("Long loans", 2)
    var today = 1, scheduled = List<(Int, Int)>()
    var record: List<Text> = [
      "The secretary set the number at 2, from Mar 1, 2027.",
      "Ashby proposed this term.",
    ]
    for at, entry in entries {
      if entry.is_next_day {
        move_clock(24h)
        today += 1
      }

      starts = today + entry.ahead
      scheduled.retain(((_, n)) => today < n)
      lost = scheduled.filter(((_, n)) => starts <= n)
      scheduled.retain(((_, n)) => n < starts)
      scheduled.push((entry.required, starts))

      record.insert(0, "The secretary set the number at {entry.required}, from Mar {starts}, 2027.")
      if not lost.is_empty() { record[0].add(" That canceled {in_words(lost)}.") }

      // The page is slow to test, so only the last one goes through the form.
      if at < entries.size - 1 {
        all.set_number(term, entry.required, day(starts))
        continue
      }

      tab = all.secretary.open_tab("/terms/{term}")
      tab.click("Change the number")
      enter_number(tab, entry.required, day(starts))
      if lost.is_empty() {
        expect canceled(tab).is_empty()
      } else {
        expect canceled(tab) == ["This cancels {in_words(lost)}."]
      }

      tab.click("Save")
      expect tab.texts(css("#record p")) == record
    }
  })
}
