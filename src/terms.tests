// The screens that list the terms and show one, as a director uses them.
import calls { Edit }
import test_tabs { css, role }
import server/scenarios { becomes_true, wait }
import ./fixtures { basis, day, found_consortium, invited, play, terms_between, worded }
import ./proposals

with scenarios, test_tabs

test "a director ratifies, sees what a withdrawal would do, gives notice and takes it back" {
  play(() => {
    all = found_consortium()
    term = all.add_term("Long loans", 2, [(all.brill, 1)])

    tab = all.ashby.director.open_tab("/terms/{term}")
    tab.click("Ratify this term")
    tab.type("Starting date", "2027-02-28")
    tab.click("Ratify")
    expect tab.is_visible("A ratification can't be backdated. Choose March 1, 2027 or later.")
    tab.type("Starting date", "2027-03-01")
    expect tab.texts(css(".effect p")) == ["This puts the term in force from Mar 1, 2027."]
    tab.type("Note (optional)", "Minute 7")
    tab.click("Ratify")
    expect tab.texts(css("#own-library p")) == ["Ratified since Mar 1, 2027"]
    expect tab.texts(css("#record q")) == ["Minute 7"]
    expect tab.is_visible("In force") and tab.is_visible("2 ratified, 2 needed")

    tab.click("Give notice of withdrawal")
    tab.type("Withdrawal takes effect on", "2027-04-01")
    expect tab.is_visible("The last day of your ratification will be Mar 31, 2027.")
    expect tab.texts(css(".effect p"))
      == ["This leaves the term short of its number, so it will bind no library from Apr 1, 2027."]
    tab.click("Give notice")
    expect tab.texts(css("#own-library p")) == ["Withdraws on Apr 1, 2027"]
    expect tab.is_visible("Stops after Mar 31, 2027")

    tab.click("Take back the notice")
    tab.click("Take it back")
    expect tab.texts(css("#own-library p")) == ["Ratified since Mar 1, 2027"]
  })
}

test "a director is told that taking back a ratification would keep the term from starting" {
  play(() => {
    all = found_consortium()
    term = all.add_term("Long loans", 3, [(all.ashby, 1), (all.brill, 1), (all.corfe, 10)])

    tab = all.corfe.director.open_tab("/terms/{term}")
    tab.click("Take back the ratification")
    expect tab.texts(css("dialog .effect p"))
      == ["The term would then be short of its number, and not come into force on Mar 10, 2027."]
    tab.click("Cancel")
    tab.reload()
    expect tab.is_visible("Scheduled") and tab.is_visible("From Mar 10, 2027")
  })
}

test "a director is told that taking back a notice would keep the term in force" {
  play(() => {
    all = found_consortium()
    term = all.add_term("Long loans", 3, [(all.ashby, 1), (all.brill, 1), (all.corfe, 1)])
    all.corfe.withdraw(term, day(10))

    tab = all.corfe.director.open_tab("/terms/{term}")
    tab.click("Take back the notice")
    expect tab.texts(css("dialog .effect p"))
      == ["The term would then stay in force, and not stop on Mar 10, 2027."]
    tab.click("Take it back")
    expect terms_between(all.ashby, all.brill, 10) == [term]
  })
}

test "the warning follows other libraries' decisions, and the dialog takes back only what it names" {
  play(() => {
    all = found_consortium()
    term = all.add_term("Long loans", 2, [(all.corfe, 10)])
    tab = all.corfe.director.open_tab("/terms/{term}")
    tab.click("Take back the ratification")
    expect tab.texts(css(".effect p")) == ["This doesn't change when the term is in force."]
    all.ashby.ratify(term, day(12))
    wait(10s)
    expect tab.has_text(css(".effect p"), "not come into force on Mar 12, 2027.")

    all.corfe.withdraw(term, day(20))
    wait(10s)
    expect tab.count(css("dialog")) == 0

    // Sent twice, it would take back the ratification too.
    tab.click("Take back the notice")
    tab.set_network(each(:ok, :lost_reply(1), :repeat(5s)))
    tab.click("Take it back")
    wait(45s)
    expect tab.count(css("dialog")) == 0
    expect tab.texts(css("#own-library p")) == ["Ratified, starting Mar 10, 2027"]
  })
}

test "a director whose ratification starts on the calendar's last day can only take it back" {
  play(() => {
    ashby = found_consortium().ashby
    tab = ashby.director.open_tab("/terms/{ashby.propose("Long loans")}")
    tab.click("Ratify this term")
    tab.type("Starting date", "9999-12-31")
    tab.click("Ratify")

    tab.click("Give notice of withdrawal")
    tab.type("Withdrawal takes effect on", "9999-12-31")
    expect tab.count(css(".effect")) == 0
    tab.click("Give notice")
    expect tab.has_text(css(".field-error"), "has to come after your ratification starts.")
    tab.click("Cancel")

    tab.click("Take back the ratification")
    tab.click("Take it back")
    expect tab.texts(css("#own-library p")) == ["Not ratified"]
  })
}

test "the director's panel shows every coming step, until its date comes" {
  play(() => {
    corfe = found_consortium().corfe
    term = corfe.propose("Three-week loans")
    corfe.ratify(term, day(1))
    corfe.withdraw(term, day(10))
    corfe.ratify(term, day(200))
    tab = corfe.director.open_tab("/terms/{term}")
    expect tab.texts(css("#own-library p"))
      == ["Withdraws on Mar 10, 2027", "Ratified, starting Sep 16, 2027"]
    tab.close()

    corfe.withdraw(term, day(210))
    corfe.ratify(term, day(220))
    wait(24h * 9)
    expect corfe.director.open_tab("/terms/{term}").texts(css("#own-library p")) == [
      "Ratified, starting Sep 16, 2027",
      "Withdraws on Sep 26, 2027",
      "Ratified, starting Oct 6, 2027",
    ]
  })
}

test "staff see where their library stands, and have no buttons to change it" {
  play(() => {
    all = found_consortium()
    term = all.ashby.propose("Long loans")
    all.brill.ratify(term, day(10))
    tab = invited("Di", :staff, all.brill.id).0.open_tab("/terms/{term}")
    expect tab.texts(css("#own-library p"))
      == ["Ratified, starting Mar 10, 2027", "Only your director can ratify or withdraw."]
    expect tab.count(css("aside button")) == 0
  })
}

test "a ratification is recorded once, whatever the network does" {
  play(() => {
    ashby = found_consortium().ashby
    term = ashby.propose("Long loans")
    tab = ashby.director.open_tab("/terms/{term}")
    tab.click("Ratify this term")
    tab.set_network(each(:lost_request(1), :lost_reply(1), :repeat(5s)))
    tab.click("Ratify")
    wait(45s)
    expect basis(ashby.director, term).value.own.steps.size == 1
    expect tab.count(css("dialog")) == 0 and tab.is_visible("Ratified since Mar 1, 2027")
  })
}

test "Ratify is refused once if the wording changed while the director was deciding" {
  play(() => {
    all = found_consortium()
    term = all.ashby.propose("Long loans")
    tab = all.brill.director.open_tab("/terms/{term}")
    tab.click("Ratify this term")
    _ = all.ashby.director.send(
      Server.proposals.reword(term, Edit.of(worded("Long loans"), worded("Short loans")))
    )
    wait(10s)
    tab.click("Ratify")
    expect tab.has_text(css("dialog"), "changed since")
      and tab.has_text(css("dialog"), "Short loans")
    expect basis(all.brill.director, term).value.own.steps.is_empty()
    tab.click("Ratify")
    expect tab.is_visible("Ratified since Mar 1, 2027")
  })
}

test "the list gives each term's status, its count and the reader's own standing" {
  play(() => {
    all = found_consortium()
    var terms = List<Int>()
    for title in ["Live", "Later", "Gone", "Few", "New", "Dropped"] {
      terms.push(all.corfe.propose(title))
    }

    for term in terms[..4] {
      all.set_number(term, 2, day(1))
      all.brill.ratify(term, day(1))
    }

    all.ashby.ratify(terms[0], day(1))
    all.corfe.ratify(terms[0], day(2))
    all.ashby.ratify(terms[1], day(9))
    all.ashby.ratify(terms[2], day(1))
    all.ashby.withdraw(terms[2], day(2))
    all.corfe.retract(terms[5])
    wait(24h)

    tab = all.ashby.director.open_tab("/terms")
    expect tab.texts(css(".term-link")) == ["Dropped", "New", "Few", "Gone", "Later", "Live"]
    expect tab.texts(css("td .badge"))
      == ["Retracted", "Needs a number", "Gathering", "Lapsed", "Scheduled", "In force"]
    expect tab.texts(css(".badge + .byline")).filter(it => not it.is_empty())
      == ["Stopped after Mar 1, 2027", "From Mar 9, 2027", "Since Mar 1, 2027"]
    expect tab.texts(css(".tally")) == [
      "0 ratified, no number yet",
      "1 ratified, 2 needed",
      "1 ratified, 2 needed",
      "1 ratified, 2 needed",
      "3 ratified, 2 needed",
    ]
    expect tab.texts(css(".standing")) == [
      "Not ratified",
      "Not ratified",
      "Withdrew on Mar 2, 2027",
      "Ratified, starting Mar 9, 2027",
      "Ratified since Mar 1, 2027",
    ]
    expect all.secretary.open_tab("/terms").is_visible("1 term is waiting for you to set a number.")
  })
}

test "the timeline draws each ratification, and the days on which the number is met" {
  play(() => {
    all = found_consortium()
    term = all.add_term("Long loans", 2, [(all.corfe, 1), (all.ashby, 32)])
    all.corfe.withdraw(term, day(62))

    tab = all.secretary.open_tab("/terms/{term}")
    expect tab.texts(css(".lane .name")) == ["Corfe", "Ashby", "Brill"]
    expect tab.texts(css(".lane .standing"))
      == ["Withdraws on May 1, 2027", "Ratified, starting Apr 1, 2027", "Not ratified"]
    expect tab.texts(css(".tick")) == ["Mar 2027", "Apr 2027", "May 2027", "Jun 2027"]
    expect tab.count(css(".bar.ratified")) == 2 and tab.count(css(".bar.bound")) == 2
    expect tab.name_of(css(".bar.in-force")) == "In force from Apr 1, 2027 through Apr 30, 2027"
    expect tab.name_of(css(".lane:nth-child(3) .bar.ratified"))
      == "Ratified from Mar 1, 2027 through Apr 30, 2027"
    expect tab.name_of(css(".lane:nth-child(3) .bar.bound"))
      == "Bound from Apr 1, 2027 through Apr 30, 2027"

    // One of the two ratifications that it needs is in effect.
    filled = tab.bounding_box(css(".meter > span")).width / tab.bounding_box(css(".meter")).width
    expect (filled * 100.0).round() == 50.0

    // The axis has 122 days, of which April is the 32nd to the 61st.
    (track, bar) = (tab.bounding_box(css(".whole .track")), tab.bounding_box(css(".bar.in-force")))
    expect ((bar.x - track.x) / track.width * 122.0).round() == 31.0
    expect (bar.width / track.width * 122.0).round() == 30.0
  })
}

test "the keyboard can read the dates of a bar on the timeline" {
  play(() => {
    all = found_consortium()
    term = all.add_term("Long loans", 2, [(all.ashby, 1), (all.brill, 10)])

    tab = all.secretary.open_tab("/terms/{term}")
    tab.press_in("Change the number", "tab")
    expect becomes_true(2s, () => tab.texts(role(:tooltip)) == ["In force from Mar 10, 2027"])
  })
}
