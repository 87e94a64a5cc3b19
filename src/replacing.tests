// One term replaces another, pair by pair. Each scene starts from `two_versions`.
import calls { Edit }
import tasks
import test_tabs { BrowserTab, css }
import server/scenarios { kill, start, wait }
import ./decisions
import ./fixtures { basis, day, Member, play, terms_between, two_versions, worded }
import ./proposals
import ./terms

with scenarios, test_tabs

fn look_up(first: Member, second: Member, on: Int) -> BrowserTab {
  first.director.open_tab("/?first={first.id}&second={second.id}&date={day(on)}")
}

fn binding_cards(tab: BrowserTab) -> List<Text> { tab.texts(css("#binding h3, .dates > span")) }

fn close_cards(tab: BrowserTab) -> List<Text> { tab.texts(css("#close h3, #close article > p")) }

fn other_rows(tab: BrowserTab) -> List<Text> {
  tab.click(css("#others summary"))
  tab.texts(css("#others li > div > *"))
}

test "a replacement takes over for the pair that ratified it, and the others keep the old term" {
  play(() => {
    (all, _) = two_versions()
    for member in [all.ashby, all.brill] { member.ratify(2, day(10)) }

    eve = look_up(all.ashby, all.brill, 9)
    expect binding_cards(eve) == [
      "Three-week loans",
      "Binding since Mar 1, 2027",
      "Stops after Mar 9, 2027",
      "Then term 2 (Four-week loans) takes over.",
    ]
    expect close_cards(eve) == [
      "Four-week loans",
      "Takes effect between them on Mar 10, 2027.",
      "On this date they have term 1 (Three-week loans).",
    ]

    moved = look_up(all.ashby, all.brill, 10)
    expect binding_cards(moved) == ["Four-week loans", "Binding since Mar 10, 2027"]
    expect close_cards(moved).is_empty()
    expect other_rows(moved) == [
      "Three-week loans",
      "It stopped after Mar 9, 2027.",
      "Replaced between them by term 2 (Four-week loans).",
    ]

    stayed = look_up(all.ashby, all.corfe, 10)
    expect binding_cards(stayed) == ["Three-week loans", "Binding since Mar 1, 2027"]
    expect close_cards(stayed) == [
      "Four-week loans",
      "Needs 1 more ratification, from Corfe.",
      "On this date they have term 1 (Three-week loans).",
    ]
  })
}

test "the grid and each version's screen count only the pairs that it binds" {
  play(() => {
    (all, _) = two_versions()
    for member in [all.ashby, all.brill] { member.ratify(2, day(10)) }
    wait(24h * 9)
    tab = all.secretary.open_tab("/libraries")
    expect tab.texts(css(".pair-cell")).join("|") == "|1|1|0|1||1|0|1|1||0|0|0|0|"
    for term_number in 1..=2 {
      tab.visit("/terms/{term_number}")
      expect tab.texts(css("#versions li > div > *")) == [
        "Term 1: Three-week loans",
        "Binds 2 pairs today",
        "Term 2: Four-week loans",
        "Binds 1 pair today",
      ]
    }

    tab.visit("/terms/{all.ashby.propose("No fines")}")
    expect tab.is_visible("No fines") and tab.count(css("#versions")) == 0
  })
}

test "the list marks a term as replaced once it's in force and binds no pair" {
  play(() => {
    (all, dunmow) = two_versions()
    tab = all.secretary.open_tab("/terms")
    expect tab.texts(css("td .badge")) == ["Gathering", "In force"]
    for member in [all.ashby, dunmow] { member.ratify(2, day(1)) }
    expect all.brill.ratify(2, day(1)) fails e and e.message == refusal
    for member in [all.brill, all.corfe] { member.ratify(2, day(2)) }
    tab.reload()
    expect tab.texts(css("td .badge")) == ["In force", "In force"]

    wait(16h)
    expect tab.texts(css("td .badge, .badge + .byline"))
      == ["In force", "Since Mar 1, 2027", "Replaced", "Binds no pair today"]
  })
}

test "the status, the timeline and what's coming up don't say that a replaced version binds" {
  play(() => {
    (all, _) = two_versions()
    for member in [all.ashby, all.brill, all.corfe] { member.ratify(2, day(2)) }
    all.corfe.withdraw(1, day(10))
    all.corfe.ratify(1, day(20))
    tab = all.secretary.open_tab("/terms/1")
    expect tab.is_visible("Even in force, it doesn't bind a pair that a later version binds.")

    wait(16h)
    expect tab.texts(css("#status .badge, #status .alert"))
      == ["In force", "It binds no pair today, since a later version has replaced it for each."]
    expect tab.name_of(css(".lane:nth-child(3) .bar.bound.open"))
      == "Ratified with the number met from Mar 20, 2027"
    expect not tab.has_text(css(".timeline"), "Bound")
    tab.visit("/terms/2")
    expect tab.name_of(css(".lane:nth-child(3) .bar.bound")) == "Bound from Mar 2, 2027"

    tab.visit("/coming-up")
    expect tab.texts(css(".turn p")) == [
      "Corfe withdraws.",
      "The term falls short of its number, and is no longer in force. That won't affect a pair that a later version binds.",
      "The ratification by Corfe starts.",
      "The term comes into force, but won't bind a pair that a later version binds.",
    ]
  })
}

test "the earlier version binds again when the later one stops qualifying" {
  play(() => {
    (all, _) = two_versions()
    for member in [all.ashby, all.brill] { member.ratify(2, day(10)) }
    all.brill.withdraw(2, day(32))

    before = look_up(all.ashby, all.brill, 20)
    expect binding_cards(before) == [
      "Four-week loans",
      "Binding since Mar 10, 2027",
      "Stops after Mar 31, 2027",
      "Then term 1 (Three-week loans) takes over.",
    ]
    expect close_cards(before) == [
      "Three-week loans",
      "Takes effect between them on Apr 1, 2027.",
      "Replaced between them by term 2 (Four-week loans).",
    ]
    expect binding_cards(look_up(all.ashby, all.brill, 32))
      == ["Three-week loans", "Binding since Apr 1, 2027"]

    all.brill.take_back(2)
    expect terms_between(all.ashby, all.brill, 32) == [2]
  })
}

test "an earlier version isn't close while a later one binds, though it lacks only one" {
  play(() => {
    (all, dunmow) = two_versions()
    for member in [all.ashby, dunmow] { member.ratify(2, day(1)) }
    tab = look_up(all.ashby, dunmow, 1)
    expect binding_cards(tab) == ["Four-week loans", "Binding since Mar 1, 2027"]
      and close_cards(tab).is_empty()
    expect other_rows(tab)
      == ["Three-week loans", "Replaced between them by term 2 (Four-week loans)."]

    // What it needs is counted from the day on which it's no longer replaced.
    dunmow.withdraw(2, day(91))
    expect close_cards(look_up(all.ashby, dunmow, 1))[1]
      == "To take effect on May 30, 2027, it needs 1 more ratification, from Dunmow."
    dunmow.take_back(2)
    dunmow.withdraw(2, day(92))
    expect close_cards(look_up(all.ashby, dunmow, 1)).is_empty()
  })
}

test "among rivals and their replacements, the last proposed binds, even after a restart" {
  play(() => {
    (all, _) = two_versions()
    (ashby, brill, corfe) = (all.ashby, all.brill, all.corfe)
    for member in [ashby, brill] { member.ratify(2, day(10)) }
    all.set_required(corfe.propose_replacement(1, "Five-week loans"), 2, day(1))
    for member in [brill, corfe] { member.ratify(3, day(15)) }
    ashby.ratify(3, day(20))
    all.set_required(ashby.propose_replacement(2, "Six-week loans"), 2, day(1))
    for member in [ashby, corfe] { member.ratify(4, day(25)) }

    if each(false, true) {
      kill()
      start([])
    }

    for (on, expected) in [(15, [2, 1, 3]), (20, [3, 3, 3]), (25, [3, 4, 3])] {
      expect terms_between(ashby, brill, on)
          + terms_between(ashby, corfe, on)
          + terms_between(brill, corfe, on)
        == expected
    }
  })
}

test "a past day's lookup doesn't tell of a later takeover, or of a later version" {
  play(() => {
    (all, _) = two_versions()
    all.ashby.ratify(2, day(2))
    wait(24h * 3)
    tab = look_up(all.ashby, all.brill, 3)
    expect binding_cards(tab) == ["Three-week loans", "Binding since Mar 1, 2027"]
    expect close_cards(tab)[..2] == ["Four-week loans", "Needs 1 more ratification, from Brill."]
    shown = tab.screen()
    tab.close()

    wait(24h)
    all.brill.ratify(2, day(10))
    _ = all.corfe.propose_replacement(1, "Five-week loans")
    wait(24h * 7)
    expect look_up(all.ashby, all.brill, 3).screen() == shown
    expect terms_between(all.ashby, all.brill, 12) == [2]
  })
}

test "rewording and retracting a replacement leave the earlier term as it was" {
  play(() => {
    (all, _) = two_versions(second_needs: none)
    rewording = Edit.of(worded("Four-week loans"), worded("Five-week loans"))
    _ = all.ashby.director.send(Server.proposals.reword(2, rewording))
    expect basis(all.secretary, 2).value.term.replaces == 1
    all.ashby.retract(2)
    expect not all.secretary.open_tab("/terms/1").has_text(css("#status"), "later version")
    for (first, second) in [
      (all.ashby, all.brill),
      (all.ashby, all.corfe),
      (all.brill, all.corfe),
    ] {
      expect terms_between(first, second, 1) == [1]
    }
  })
}

test "the list says that a retracted replacement would have replaced its term" {
  play(() => {
    (all, _) = two_versions()
    all.ashby.retract(2)
    expect all.brill.director.open_tab("/terms").texts(css(".replaces"))
      == ["Would have replaced term 1 (Three-week loans)"]
  })
}

test "no screen says that a replacement replaces anything once it's retracted" {
  play(() => {
    (all, _) = two_versions(second_needs: none)

    // A number that's still to start gives it a card in "Coming up".
    all.set_required(2, 2, day(5))
    is_retracted = each(false, true)
    if is_retracted { all.ashby.retract(2) }

    tab = all.brill.director.open_tab("/account")
    var saying_so = List<Text>()
    for address in ["/", "/terms", "/terms/1", "/terms/2", "/coming-up"] {
      tab.visit(address)
      if tab.screen().lower_ascii().contains("replaces term") { saying_so.push(address) }
    }

    expect saying_so == if is_retracted { [] } else { [Text("/terms"), "/coming-up"] }
  })
}

// ## Never in mid-day

const reason =
  "Starting today would move Ashby and Brill from term 1 to term 2 in the middle of the day."

const refusal = "{reason} Choose March 2, 2027 or later."

test "nothing starts today that would move a pair today, even a pair of other libraries" {
  play(() => {
    (all, dunmow) = two_versions(second_needs: 3)
    for member in [all.ashby, all.brill] { member.ratify(2, day(1)) }
    expect dunmow.ratify(2, day(1)) fails e and e.message == refusal
    expect all.set_required(2, 2, day(1)) fails e and e.message == refusal
    dunmow.ratify(2, day(2))

    expect terms_between(all.ashby, all.brill, 1) == [1]
    expect terms_between(all.ashby, all.brill, 2) == [2]
    expect terms_between(all.ashby, dunmow, 2) == [2]
    expect terms_between(all.ashby, all.corfe, 2) == [1]
    expect terms_between(all.corfe, dunmow, 2).is_empty()

    // Nor does a pair go back in mid-day. Ratifying the earlier version moves nobody.
    wait(24h)
    expect all.set_required(2, 4, day(2)) fails e
      and e.message
        == "Starting today would move Ashby and Brill from term 2 to term 1 in the middle of the day. Choose March 3, 2027 or later."
    dunmow.ratify(1, day(2))
    expect terms_between(all.ashby, dunmow, 2) + terms_between(all.corfe, dunmow, 2) == [2, 1]
    expect all.corfe.ratify(2, day(2)) fails e
      and e.message.contains(
        "move Ashby and Corfe from term 1 to term 2, and 2 more pairs between versions, in"
      )
  })
}

test "a number can't stop a term today, even one that's replaced for every pair" {
  play(() => {
    (all, _) = two_versions()
    for member in [all.ashby, all.brill, all.corfe] { member.ratify(2, day(2)) }
    wait(24h)
    expect all.secretary.send(Server.terms.list())[0].pairs == 0
    expect all.set_required(1, 4, day(2)) fails e
      and e.message == "That would stop a term that's in force today. Choose tomorrow or later."
    all.set_required(1, 4, day(3))
  })
}

test "each form says why it can't start today, and offers tomorrow" {
  play(() => {
    (all, dunmow) = two_versions(second_needs: 3)
    for member in [all.ashby, all.brill] { member.ratify(2, day(1)) }
    tab = dunmow.director.open_tab("/terms/2")
    tab.click("Ratify this term")
    expect tab.is_visible(reason) and tab.is_visible("Mar 2, 2027 at the earliest.")
    expect tab.value("Starting date") == "2027-03-02"
    tab.type("Starting date", "2027-03-01")
    tab.click("Ratify")
    expect tab.is_visible(refusal)

    office = all.secretary.open_tab("/terms/2")
    office.click("Change the number")
    expect office.count(css(".not-today")) == 0
    office.type("Ratifications needed", "2")
    office.type("Applies from", "2027-03-01")
    expect office.is_visible("{reason} Choose Mar 2, 2027 or later.")
    office.click("Save")
    expect office.is_visible(refusal)
  })
}

test "when two libraries ratify from today at once, the one that would move them is refused" {
  play(() => {
    (all, _) = two_versions()
    (ann, bo) = (all.ashby.director, all.brill.director)
    requests = [
      ann.new_call(Server.decisions.ratify(basis(ann, 2), day(1), "")),
      bo.new_call(Server.decisions.ratify(basis(bo, 2), day(1), "")),
    ]
    replies = simulate(only: [], () => tasks.map_index(requests.size, i => requests[i].send()))
    expect replies.count(reply => reply.status() == 200) == 1
    expect terms_between(all.ashby, all.brill, 1) == [1]
  })
}
