import calls { Edit }
import tasks
import test_tabs { css }
import server/scenarios { wait }
import ./fixtures { basis, day, found_consortium, play, worded }
import ./libraries
import ./proposals

with scenarios, test_tabs

test "the secretary sets a term's number, and schedules a higher one" {
  play(() => {
    all = found_consortium()
    tab = all.secretary.open_tab("/terms/{all.ashby.propose("Long loans")}")
    expect tab.is_visible("Needs a number") and tab.is_visible("0 ratified, no number yet")
    tab.click("Set the number")
    tab.type("Ratifications needed", "1")
    tab.click("Save")
    expect tab.is_visible("Enter 2 or more, since a term is between two libraries.")
    tab.type("Ratifications needed", "2")
    tab.click("Save")
    expect tab.is_visible("Gathering") and tab.is_visible("0 ratified, 2 needed")

    tab.click("Change the number")
    tab.type("Ratifications needed", "4")
    expect tab.is_visible("That can't be met until more libraries join.")
    tab.type("Applies from", "2027-04-01")
    tab.click("Save")
    expect tab.texts(css("#status p.muted")) == ["From Apr 1, 2027, 4 are needed."]
    expect tab.is_visible("0 ratified, 2 needed")
  })
}

test "the form offers a majority from today, and after that the same number from tomorrow" {
  play(() => {
    all = found_consortium()
    for name in ["Dunmow", "Ely"] { _ = all.secretary.send(Server.libraries.add(name)) }
    tab = all.secretary.open_tab("/terms/{all.ashby.propose("Long loans")}")
    tab.click("Set the number")
    expect tab.value("Ratifications needed") == "3" and tab.value("Applies from") == "2027-03-01"
    expect tab.is_visible("The consortium has 5 libraries.")
    expect tab.texts(css("dialog blockquote")) == ["Long loans The words of Long loans."]
    tab.click("Save")

    tab.click("Change the number")
    expect tab.value("Ratifications needed") == "3" and tab.value("Applies from") == "2027-03-02"
    expect not tab.has_text(css("dialog"), "Long loans")
  })
}

test "the secretary is shown the words that a first number will fix, even if they've just changed" {
  play(() => {
    all = found_consortium()
    term = all.ashby.propose("Long loans")
    warning = "Saving a number fixes this wording for good, whatever date the number starts on."
    tab = all.secretary.open_tab("/terms/{term}")
    tab.click("Set the number")
    expect tab.is_visible(warning) and tab.has_text(css("dialog"), "The words of Long loans.")

    _ = all.ashby.director.send(
      Server.proposals.reword(term, Edit.of(worded("Long loans"), worded("No fees")))
    )
    wait(10s)
    tab.click("Save")
    expect tab.has_text(css("dialog"), "changed since")
      and tab.has_text(css("dialog"), "The words of No fees.")
    tab.click("Save")
    tab.click("Change the number")
    expect not tab.is_visible(warning)
  })
}

test "when a number is set just as the term is reworded, only one of them is saved" {
  play(() => {
    all = found_consortium()
    term = all.ashby.propose("Long loans")
    requests = [
      all.secretary.new_call(Server.numbers.set(basis(all.secretary, term), 2, day(5))),
      all.ashby.director.new_call(
        Server.proposals.reword(term, Edit.of(worded("Long loans"), worded("No fees")))
      ),
    ]
    _ = simulate(only: [], () => tasks.map_index(requests.size, i => requests[i].send()))
    after = basis(all.secretary, term).value
    expect (after.term.wording.title, after.required.steps.size) is ("Long loans", 1)
      | ("No fees", 0)
  })
}

test "a number is never backdated, and can be corrected today unless that would stop the term" {
  play(() => {
    all = found_consortium()
    term = all.ashby.propose("Long loans")
    expect all.set_required(term, 3, day(0)) fails e
      and e.message.starts_with("A number can't be backdated.")
    all.set_required(term, 2, day(1))
    all.set_required(term, 4, day(1))

    for member in [all.ashby, all.brill, all.corfe] { member.ratify(term, day(1)) }
    all.set_required(term, 2, day(1))
    all.set_required(term, 3, day(1))
    expect all.set_required(term, 4, day(1)) fails e
      and e.message.starts_with("That would stop a term")
    all.set_required(term, 4, day(2))
    wait(24h)
    expect all.set_required(term, 2, day(1)) fails e
      and e.message.starts_with("A number can't be backdated.")
  })
}

test "only the secretary sets a number, and not from a screen that's out of date" {
  play(() => {
    all = found_consortium()
    (term, ann) = (all.ashby.propose("Long loans"), all.ashby.director)
    expect not ann.open_tab("/terms/{term}").is_visible("Set the number")
    expect ann.send(Server.numbers.set(basis(ann, term), 2, day(1))) fails e
      and e.kind is :forbidden

    stale = basis(all.secretary, term)
    all.set_required(term, 3, day(5))
    expect all.secretary.send(Server.numbers.set(stale, 2, day(1))) fails e
      and e.code == "changed_elsewhere"
  })
}
