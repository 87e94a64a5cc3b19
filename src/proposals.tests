import test_tabs { css }
import server/scenarios { wait }
import ./fixtures { day, found_consortium, invited, play, two_versions, worded }

with scenarios, test_tabs

test "a director proposes a term, rewords it and retracts it" {
  play(() => {
    tab = found_consortium().ashby.director.open_tab("/terms")
    expect tab.is_visible("No library has proposed a term yet.")
    tab.click("Propose a term")
    tab.type("Title", "No fines")
    tab.type("Its topic", "Fees")
    tab.type("Wording", " ")
    tab.click("Propose")
    expect tab.is_visible("Write the term in up to 4,000 characters.")
    tab.type("Wording", "Nobody is fined.")
    tab.click("Propose")
    expect tab.address() == "/terms/1" and tab.is_visible("Term 1 · Fees · Proposed by Ashby")

    tab.click("Reword")
    tab.type("Wording", "No child is fined.")
    tab.click("Save")
    expect tab.texts(css(".clause")) == ["No child is fined."]

    tab.click("Retract")
    tab.click("Retract it")
    expect tab.is_visible("Ashby has retracted this proposal, so it can't be ratified.")
    expect not tab.is_visible("Reword")
  })
}

test "a proposal that's being written survives a press of Escape" {
  play(() => {
    tab = found_consortium().ashby.director.open_tab("/terms")
    tab.click("Propose a term")
    tab.type("Wording", "An hour's careful drafting.")
    tab.press("escape")
    tab.click("Propose a term")
    expect tab.value("Wording") == "An hour's careful drafting."

    // Once it's proposed, the next one starts blank.
    tab.type("Title", "Long loans")
    tab.click("Propose")
    tab.visit("/terms")
    tab.click("Propose a term")
    expect tab.value("Wording") == ""
  })
}

type Interruption = escape | reload | other_screen | requirement | ratification | cancel

test "wording that hasn't been saved can be had back after anything but Cancel" {
  set_time_limit(2m)
  play(() => {
    all = found_consortium()
    term = all.ashby.propose("Long loans")
    (address, opener) = each(("/terms", "Propose a term"), ("/terms/1", "Reword"))
    interruption = each(Interruption.all)
    tab = all.ashby.director.open_tab(address)
    tab.click(opener)
    tab.type("Wording", "Careful drafting.")
    match interruption {
      :escape => tab.press("escape")
      :reload => tab.reload()
      :other_screen => {
        tab.visit("/libraries")
        tab.back()
      }
      :requirement => all.set_required(term, 2, day(1))
      :ratification => all.brill.ratify(term, day(1))
      :cancel => tab.click("Cancel")
    }

    wait(15s)
    if tab.count(css("dialog")) == 0 and tab.is_visible(opener) { tab.click(opener) }

    // Once the words are ratified there's no form to put it in, so it's shown to be copied.
    is_kept = if tab.count(css("dialog")) == 0 {
      tab.screen().contains("Careful drafting.")
    } else {
      tab.value("Wording") == "Careful drafting."
    }

    expect is_kept == (interruption is not :cancel)
  })
}

test "a term's first number fixes its wording, whenever it starts, but it can still be retracted" {
  play(() => {
    all = found_consortium()
    tab = all.ashby.director.open_tab("/terms/{all.ashby.propose("Three-week loans")}")
    tab.click("Reword")
    tab.type("Title", "Four-week loans")
    tab.click("Save")

    tab.click("Reword")
    tab.type("Title", "No fees")
    all.set_required(1, 2, day(32))
    wait(10s)
    tab.click("Save")
    expect tab.texts(css("h1")) == ["Four-week loans"]
    expect tab.has_text(
      css("dialog"),
      "The secretary has set a number for these words, so they can't change. Propose a new term instead.",
    )

    tab.click("Cancel")
    expect not tab.is_visible("Reword")
    tab.click("Retract")
    tab.click("Retract it")
    expect tab.is_visible("Ashby has retracted this proposal, so it can't be ratified.")
  })
}

test "only a director proposes, and only the proposer's director amends" {
  play(() => {
    all = found_consortium()
    (term_number, (clerk, _)) =
      (all.ashby.propose("Long loans"), invited("Di", :staff, all.ashby.id))
    for other in [copy clerk, copy all.secretary] {
      expect not other.open_tab("/terms").is_visible("Propose a term")
      expect other.send(Server.proposals.propose(worded("Mine"))) fails e
        and e.message == "Only a library's director can do that."
    }

    for other in [clerk, all.secretary, all.brill.director] {
      expect not other.open_tab("/terms/{term_number}").is_visible("Reword")
      seen = other.send(Server.terms.detail(term_number)).summary.term
      rewording = Server.proposals.reword(term_number, Edit.of(seen.wording, worded("Mine")))
      expect other.send(rewording) fails e and e.kind is :forbidden
      expect other.send(Server.proposals.retract(Seen.of(seen))) fails e and e.kind is :forbidden
    }
  })
}

test "a director can enter an agreement of 100 terms in a day, and the next has to wait" {
  play(() => {
    all = found_consortium()
    for term_number in 1..=100 { _ = all.ashby.propose("Term {term_number}") }
    expect all.ashby.propose("One more") fails e
      and e.message == "You can propose up to 100 terms in 24 hours. Try again later."
    expect all.brill.propose("Brill's own") == 101
    all.brill.ratify(101, day(1))
    expect all.ashby.propose_replacement(101, "One more") fails e
      and e.message == "You can propose up to 100 terms in 24 hours. Try again later."

    wait(24h)
    expect all.ashby.propose("One more") == 102
  })
}

test "once a ratification is entered, any director proposes a replacement, starting from the words" {
  play(() => {
    all = found_consortium()
    tab = all.corfe.director.open_tab("/terms/{all.ashby.propose("Three-week loans")}")
    expect not tab.is_visible("Propose a replacement")
    all.brill.ratify(1, day(30))
    all.brill.take_back(1)
    tab.reload()
    tab.click("Propose a replacement")
    expect tab.value("Title") == "Three-week loans"
    expect tab.value("Wording") == "The words of Three-week loans."

    tab.type("Wording", "The words of longer loans.")
    tab.press("escape")
    tab.click("Propose a replacement")
    expect tab.value("Wording") == "The words of longer loans."
    tab.click("Propose")
    expect tab.address() == "/terms/2" and tab.is_visible("Term 2 · Loans · Proposed by Corfe")
    tab.visit("/terms")
    expect tab.texts(css(".replaces")) == ["Replaces term 1 (Three-week loans)"]
  })
}

test "a replacement shows both wordings with the differences marked, and can be reworded" {
  play(() => {
    (all, _) = two_versions(second_needs: none)
    tab = all.ashby.director.open_tab("/terms/2")
    expect tab.texts(css(".clause"))
      == ["The words of Four-week loans.", "Three-week loans The words of Three-week loans."]
    expect tab.texts(css("#changes del")) == ["Three-week", "Three-week"]
    expect tab.texts(css("#changes ins")) == ["Four-week", "Four-week"]

    tab.click("Reword")
    tab.type("Title", "Three-week loans")
    tab.type("Wording", "The words of Three-week loans.")
    tab.click("Save")
    expect tab.texts(css("#changes > p"))
      == ["It was proposed to replace term 1, which reads:", "The two are worded just the same."]
  })
}

test "a replacement has to be a director's, for a term that somebody has ratified" {
  play(() => {
    (all, _) = two_versions(second_needs: none)
    expect not all.ashby.director.open_tab("/terms/2").is_visible("Propose a replacement")
    expect all.ashby.propose_replacement(2, "Mine") fails e
      and e.message == "No library has ratified that term, so it can't be replaced."
    expect all.ashby.propose_replacement(99, "Mine") fails e and e.kind is :not_found
    for other in [invited("Ed", :staff, all.ashby.id).0, all.secretary] {
      expect not other.open_tab("/terms/1").is_visible("Propose a replacement")
      expect other.send(Server.proposals.propose_replacement(1, worded("Mine"))) fails e
        and e.message == "Only a library's director can do that."
    }
  })
}
