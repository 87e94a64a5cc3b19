// A director's panel on a term's screen, and the dialogs that it opens. What those say a decision
// would do is in previews.tests.
import calls { Edit }
import test_tabs { css }
import server/scenarios { wait }
import ./fixtures { basis, day, found_consortium, invited, play, worded }
import ./proposals
import ./record

with scenarios, test_tabs

test "a director ratifies, sees what a withdrawal would do, gives notice and takes it back" {
  play(() => {
    all = found_consortium()
    term = all.add_term("Long loans", 2, [(all.brill, 1)])

    tab = all.ashby.director.open_tab("/terms/{term}")
    tab.click("Ratify this term")
    tab.type("Starting date", "2027-02-28")
    tab.click("Ratify")
    expect tab.is_visible("A ratification can't be backdated. Choose March 1, 2027 or later.")
    tab.type("Starting date", "2027-03-01")
    expect tab.texts(css(".effect p")) == ["This puts the term in force from Mar 1, 2027."]
    tab.type("Note (optional)", "Minute 7")
    tab.click("Ratify")
    expect tab.texts(css("#own-library p")) == ["Ratified since Mar 1, 2027"]
    expect tab.texts(css("#record q")) == ["Minute 7"]
    expect tab.is_visible("In force") and tab.is_visible("2 ratified, 2 needed")

    tab.click("Give notice of withdrawal")
    tab.type("Withdrawal takes effect on", "2027-04-01")
    expect tab.is_visible("The last day of your ratification will be Mar 31, 2027.")
    expect tab.texts(css(".effect p"))
      == ["This leaves the term short of its number, so it will bind no library from Apr 1, 2027."]
    tab.click("Give notice")
    expect tab.texts(css("#own-library p")) == ["Withdraws on Apr 1, 2027"]
    expect tab.is_visible("Stops after Mar 31, 2027")

    tab.click("Take back the notice")
    tab.click("Take it back")
    expect tab.texts(css("#own-library p")) == ["Ratified since Mar 1, 2027"]
  })
}

test "a note has up to 300 characters, and the record shows all of it" {
  play(() => {
    ashby = found_consortium().ashby
    tab = ashby.director.open_tab("/terms/{ashby.propose("Long loans")}")
    tab.click("Ratify this term")
    tab.type("Note (optional)", "é".repeat(301))
    tab.click("Ratify")
    expect tab.texts(css("dialog .field-error")) == ["Keep the note to 300 characters."]
    expect ashby.director.send(Server.record.of_term(1)).map(it => it.event) == [:proposed("Ashby")]

    tab.type("Note (optional)", "é".repeat(300))
    tab.click("Ratify")
    expect tab.texts(css("#record p"))
      == ["Ashby ratified it, starting Mar 1, 2027.", "Ashby proposed this term."]
    expect tab.texts(css("#record q")) == ["é".repeat(300)]
  })
}

test "the dialog for taking back names the decision, and says that both steps stay on the record" {
  play(() => {
    all = found_consortium()
    term = all.ashby.propose("Long loans")
    all.ashby.ratify(term, day(10))
    all.brill.ratify(term, day(1))
    all.brill.withdraw(term, day(20))
    for (member, button, heading) in [
      (all.ashby, "Take back the ratification", "the ratification that starts on Mar 10, 2027"),
      (all.brill, "Take back the notice", "the withdrawal that takes effect on Mar 20, 2027"),
    ] {
      tab = member.director.open_tab("/terms/{term}")
      tab.click(button)
      expect tab.texts(css("dialog h2")) == ["Take back {heading}?"]
      expect tab.is_visible("Both steps will stay on the record.")
    }
  })
}

test "ratifying again is offered from the day after the notice's date, and refused on that date" {
  play(() => {
    all = found_consortium()
    term = all.ashby.propose("Long loans")
    all.brill.ratify(term, day(1))
    all.brill.withdraw(term, day(20))

    tab = all.brill.director.open_tab("/terms/{term}")
    tab.click("Ratify it again")
    expect tab.value("Starting date") == "2027-03-21"
    expect tab.is_visible("Mar 21, 2027 at the earliest.") and tab.count(css(".effect")) == 1
    tab.type("Starting date", "2027-03-20")
    expect tab.count(css(".effect")) == 0
    tab.click("Ratify")
    expect tab.is_visible(
      "A new ratification has to start after your withdrawal. Choose March 21, 2027 or later."
    )
  })
}

test "a director whose ratification starts on the calendar's last day can only take it back" {
  play(() => {
    ashby = found_consortium().ashby
    tab = ashby.director.open_tab("/terms/{ashby.propose("Long loans")}")
    tab.click("Ratify this term")
    tab.type("Starting date", "9999-12-31")
    tab.click("Ratify")

    tab.click("Give notice of withdrawal")
    tab.type("Withdrawal takes effect on", "9999-12-31")
    expect tab.count(css(".effect")) == 0
    tab.click("Give notice")
    expect tab.has_text(css(".field-error"), "has to come after your ratification starts.")
    tab.click("Cancel")

    tab.click("Take back the ratification")
    tab.click("Take it back")
    expect tab.texts(css("#own-library p")) == ["Not ratified"]
  })
}

test "the director's panel shows every coming step, until its date comes" {
  play(() => {
    corfe = found_consortium().corfe
    term = corfe.propose("Three-week loans")
    corfe.ratify(term, day(1))
    corfe.withdraw(term, day(10))
    corfe.ratify(term, day(200))
    tab = corfe.director.open_tab("/terms/{term}")
    expect tab.texts(css("#own-library p"))
      == ["Withdraws on Mar 10, 2027", "Ratified, starting Sep 16, 2027"]
    tab.close()

    corfe.withdraw(term, day(210))
    corfe.ratify(term, day(220))
    wait(24h * 9)
    expect corfe.director.open_tab("/terms/{term}").texts(css("#own-library p")) == [
      "Ratified, starting Sep 16, 2027",
      "Withdraws on Sep 26, 2027",
      "Ratified, starting Oct 6, 2027",
    ]
  })
}

test "staff see where their library stands, and have no buttons to change it" {
  play(() => {
    all = found_consortium()
    term = all.ashby.propose("Long loans")
    all.brill.ratify(term, day(10))
    tab = invited("Di", :staff, all.brill.id).0.open_tab("/terms/{term}")
    expect tab.texts(css("#own-library p"))
      == ["Ratified, starting Mar 10, 2027", "Only your director can ratify or withdraw."]
    expect tab.count(css("aside button")) == 0
  })
}

test "a ratification is recorded once, whatever the network does" {
  play(() => {
    ashby = found_consortium().ashby
    term = ashby.propose("Long loans")
    tab = ashby.director.open_tab("/terms/{term}")
    tab.click("Ratify this term")
    tab.set_network(each(:lost_request(1), :lost_reply(1), :repeat(5s)))
    tab.click("Ratify")
    wait(45s)
    expect basis(ashby.director, term).value.own.steps.size == 1
    expect tab.count(css("dialog")) == 0 and tab.is_visible("Ratified since Mar 1, 2027")
  })
}

test "Ratify is refused once if the wording changed while the director was deciding" {
  play(() => {
    all = found_consortium()
    term = all.ashby.propose("Long loans")
    tab = all.brill.director.open_tab("/terms/{term}")
    tab.click("Ratify this term")
    _ = all.ashby.director.send(
      Server.proposals.reword(term, Edit.of(worded("Long loans"), worded("Short loans")))
    )
    wait(10s)
    tab.click("Ratify")
    expect tab.has_text(css("dialog"), "changed since")
      and tab.has_text(css("dialog"), "Short loans")
    expect basis(all.brill.director, term).value.own.steps.is_empty()
    tab.click("Ratify")
    expect tab.is_visible("Ratified since Mar 1, 2027")
  })
}
