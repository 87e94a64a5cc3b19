// The list of terms, and the timeline on a term's screen.
import test_tabs { css, role }
import server/scenarios { becomes_true, wait }
import ./fixtures { day, found_consortium, play }

with scenarios, test_tabs

test "the list gives each term's status, its count and the reader's own standing" {
  play(() => {
    all = found_consortium()
    var terms = List<Int>()
    for title in ["Live", "Later", "Gone", "Few", "New", "Dropped"] {
      terms.push(all.corfe.propose(title))
    }

    for term in terms[..4] {
      all.set_required(term, 2, day(1))
      all.brill.ratify(term, day(1))
    }

    all.ashby.ratify(terms[0], day(1))
    all.corfe.ratify(terms[0], day(2))
    all.ashby.ratify(terms[1], day(9))
    all.ashby.ratify(terms[2], day(1))
    all.ashby.withdraw(terms[2], day(2))
    all.corfe.retract(terms[5])
    wait(24h)

    tab = all.ashby.director.open_tab("/terms")
    expect tab.texts(css(".term-link")) == ["Dropped", "New", "Few", "Gone", "Later", "Live"]
    expect tab.texts(css("td .badge"))
      == ["Retracted", "Needs a number", "Gathering", "Lapsed", "Scheduled", "In force"]
    expect tab.texts(css(".badge + .byline")).filter(it => not it.is_empty())
      == ["Stopped after Mar 1, 2027", "From Mar 9, 2027", "Since Mar 1, 2027"]
    expect tab.texts(css(".tally")) == [
      "0 ratified, no number yet",
      "1 ratified, 2 needed",
      "1 ratified, 2 needed",
      "1 ratified, 2 needed",
      "3 ratified, 2 needed",
    ]
    expect tab.texts(css(".standing")) == [
      "Not ratified",
      "Not ratified",
      "Withdrew on Mar 2, 2027",
      "Ratified, starting Mar 9, 2027",
      "Ratified since Mar 1, 2027",
    ]
    expect all.secretary.open_tab("/terms").is_visible("1 term is waiting for you to set a number.")
  })
}

test "the timeline draws each ratification, and the days on which the number is met" {
  play(() => {
    all = found_consortium()
    term = all.add_term("Long loans", 2, [(all.corfe, 1), (all.ashby, 32)])
    all.corfe.withdraw(term, day(62))

    tab = all.secretary.open_tab("/terms/{term}")
    expect tab.texts(css(".lane .name")) == ["Corfe", "Ashby", "Brill"]
    expect tab.texts(css(".lane .standing"))
      == ["Withdraws on May 1, 2027", "Ratified, starting Apr 1, 2027", "Not ratified"]
    expect tab.texts(css(".tick")) == ["Mar 2027", "Apr 2027", "May 2027", "Jun 2027"]
    expect tab.count(css(".bar.ratified")) == 2 and tab.count(css(".bar.bound")) == 2
    expect tab.name_of(css(".bar.in-force")) == "In force from Apr 1, 2027 through Apr 30, 2027"
    expect tab.name_of(css(".lane:nth-child(3) .bar.ratified"))
      == "Ratified from Mar 1, 2027 through Apr 30, 2027"
    expect tab.name_of(css(".lane:nth-child(3) .bar.bound"))
      == "Bound from Apr 1, 2027 through Apr 30, 2027"

    // One of the two ratifications that it needs is in effect.
    filled = tab.bounding_box(css(".meter > span")).width / tab.bounding_box(css(".meter")).width
    expect (filled * 100.0).round() == 50.0

    // The axis has 122 days, of which April is the 32nd to the 61st.
    (track, bar) = (tab.bounding_box(css(".whole .track")), tab.bounding_box(css(".bar.in-force")))
    expect ((bar.x - track.x) / track.width * 122.0).round() == 31.0
    expect (bar.width / track.width * 122.0).round() == 30.0
  })
}

test "the keyboard can read the dates of a bar on the timeline" {
  play(() => {
    all = found_consortium()
    term = all.add_term("Long loans", 2, [(all.ashby, 1), (all.brill, 10)])

    tab = all.secretary.open_tab("/terms/{term}")
    tab.press_in("Change the number", "tab")
    expect becomes_true(2s, () => tab.texts(role(:tooltip)) == ["In force from Mar 10, 2027"])
  })
}
