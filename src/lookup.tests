import test_tabs { BrowserTab, css }
import server/scenarios { anonymous, becomes_true, kill, start, wait }
import ./fixtures {
  add_member, Consortium, day, found_consortium, invited, play, signed_in, terms_between,
}

with scenarios, test_tabs

const forecast_warning = "This date is still to come, so a later decision could change the answer."

const past_notice =
  "This is how things stood when that day ended. Each term's screen has what came later."

fn binding_titles(tab: BrowserTab) -> List<Text> { tab.texts(css("#binding h3")) }

fn close_titles(tab: BrowserTab) -> List<Text> { tab.texts(css("#close h3")) }

test "staff see what binds their library and another, what's close, and why" {
  play(() => {
    all = found_consortium()
    (ashby, brill, corfe) = (all.ashby, all.brill, all.corfe)
    _ = all.add_term("Both", 2, [(ashby, 1), (brill, 1)])
    _ = all.add_term("Too few", 3, [(ashby, 1), (brill, 1)])
    _ = all.add_term("Not Brill", 2, [(ashby, 1), (corfe, 1)])
    _ = all.add_term("Soon", 2, [(ashby, 1), (brill, 15)])
    _ = all.add_term("Only Brill", 3, [(brill, 1)])
    _ = all.add_term("Neither", 2, [(corfe, 1)])
    _ = ashby.propose("No number")
    ashby.retract(ashby.propose("Retracted"))

    tab = invited("Di", :staff, brill.id).0.open_tab("/")
    expect tab.is_visible("1 term binds Brill and Ashby today, March 1, 2027.")
    expect binding_titles(tab) == ["Both"] and tab.is_visible("The words of Both.")
    expect close_titles(tab) == ["Soon", "Too few", "Not Brill", "Only Brill"]
    expect tab.texts(css(".reason")) == [
      "Takes effect between them on Mar 15, 2027.",
      "Needs 1 more ratification, from elsewhere in the consortium.",
      "Needs 1 more ratification, from Brill.",
      "Needs 2 more ratifications, including from Ashby.",
    ]
    expect tab.texts(css("#close article:first-of-type dt")) == ["Brill", "Ashby", "All libraries"]
    expect tab.texts(css("#close article:first-of-type dd"))
      == ["Ratified, starting Mar 15, 2027", "Ratified since Mar 1, 2027", "1 ratified, 2 needed"]

    tab.click("2 other terms don't apply")
    expect tab.texts(css("#others a")) == ["Neither", "No number"]
    expect tab.texts(css("#others small"))
      == ["Needs 2 more ratifications, from Brill and Ashby.", "It has no number for this date."]

    tab.type("on", "2027-03-15")
    tab.press("enter")
    expect tab.is_visible("2 terms will bind Brill and Ashby on March 15, 2027.")
    expect binding_titles(tab) == ["Both", "Soon"] and tab.is_visible(forecast_warning)

    tab.type("Between", "Corfe")
    expect binding_titles(tab) == ["Not Brill"]
    tab.reload()
    expect tab.is_visible("1 term will bind Corfe and Ashby on March 15, 2027.")
    tab.type("and", "Corfe")
    tab.click("Today")
    expect tab.is_visible("1 term binds Ashby and Corfe today, March 1, 2027.")
  })
}

test "a term is close while the ratifications that it has are still to start" {
  play(() => {
    all = found_consortium()
    _ = all.add_term("Next week", 3, [(all.ashby, 10), (all.brill, 10)])
    _ = all.add_term("In 90 days", 3, [(all.ashby, 91), (all.brill, 91)])
    _ = all.add_term("In 91 days", 3, [(all.ashby, 92), (all.brill, 92)])
    expect close_titles(all.ashby.director.open_tab("/")) == ["Next week", "In 90 days"]
  })
}

test "close terms that are due come soonest first, and by number within a day" {
  play(() => {
    all = found_consortium()
    (ashby, brill, april_9, april_14) = (all.ashby, all.brill, 40, 45)
    _ = all.add_term("One", 2, [(ashby, 1)])
    _ = all.add_term("Two", 2, [(ashby, 1), (brill, april_14)])
    _ = all.add_term("Three", 2, [(ashby, 1), (brill, april_9)])
    _ = all.add_term("Four", 2, [(ashby, 1), (brill, april_9)])
    tab = ashby.director.open_tab("/")
    expect close_titles(tab) == ["Three", "Four", "Two", "One"]

    // These two are close since they lack only one now, and their dates are over 90 days off.
    _ = all.add_term("In July", 2, [(ashby, 1), (brill, 130)])
    _ = all.add_term("In June", 2, [(ashby, 1), (brill, 100)])
    _ = all.add_term("Lacks two", 3, [(ashby, 1)])
    _ = all.add_term("Lacks one later", 3, [(ashby, 1), (brill, 20)])
    _ = all.add_term("Lacks one sooner", 3, [(ashby, 1), (brill, 10)])
    tab.reload()
    expect close_titles(tab) == [
      "Three", "Four", "Two", "In June", "In July", "One", "Lacks one later", "Lacks one sooner",
      "Lacks two",
    ]
  })
}

test "what a term still needs leaves out the ratifications that it already has" {
  play(() => {
    all = found_consortium()
    _ = all.add_term("Both have", 3, [(all.ashby, 10), (all.brill, 10)])
    _ = all.add_term("Brill has", 4, [(all.ashby, 1), (all.brill, 5), (all.corfe, 1)])
    _ = all.add_term("Far off", 3, [(all.ashby, 200)])

    tab = all.ashby.director.open_tab("/")
    expect tab.texts(css(".reason")) == [
      "To take effect on Mar 10, 2027, it needs 1 more ratification, from elsewhere in the consortium.",
      "To take effect on Mar 5, 2027, it needs 1 more ratification, from elsewhere in the consortium.",
    ]
    tab.click("1 other term doesn't apply")
    expect tab.texts(css("#others small"))
      == ["To take effect on Sep 16, 2027, it needs 2 more ratifications, including from Brill."]
  })
}

test "a close term's figures are those of the chosen date" {
  play(() => {
    all = found_consortium()
    term = all.add_term("Long loans", 2, [(all.ashby, 4), (all.brill, 1), (all.corfe, 5)])
    all.brill.withdraw(term, day(6))
    all.set_required(term, 3, day(6))
    expect all.ashby.director.open_tab("/?date=2027-03-06").texts(css("#close dd"))
      == ["Ratified since Mar 4, 2027", "Withdrew on Mar 6, 2027", "2 ratified, 3 needed"]
  })
}

test "a third library's notice reaches an open screen, and the term ends on its date" {
  play(() => {
    all = found_consortium()
    term = all.add_term("Long loans", 3, [(all.ashby, 1), (all.brill, 1), (all.corfe, 1)])
    tab = all.ashby.director.open_tab("/")
    expect tab.texts(css(".dates > span")) == ["Binding since Mar 1, 2027"]

    all.corfe.withdraw(term, day(2))
    expect becomes_true(15s, () => tab.is_visible("Stops after Mar 1, 2027"))
    wait(15h)
    expect tab.is_visible("No term binds Ashby and Brill today, March 2, 2027.")
    expect tab.texts(css(".reason")) == [
      "It stopped after Mar 1, 2027. Needs 1 more ratification, from elsewhere in the consortium.",
    ]
  })
}

test "a past day's answer survives withdrawals, new numbers, new libraries and a restart" {
  play(() => {
    all = found_consortium()
    bound = all.add_term("Bound", 2, [(all.ashby, 1), (all.brill, 1)])
    short = all.add_term("Short", 3, [(all.ashby, 1), (all.brill, 1)])
    wait(24h)
    all.set_required(short, 2, day(2))
    all.set_required(bound, 9, day(3))
    all.brill.withdraw(bound, day(3))
    add_member(all.secretary, "Dent", "Di").ratify(short, day(2))
    _ = all.add_term("Newer", 2, [(all.ashby, 2), (all.brill, 2)])
    wait(24h)
    kill()
    start([])

    tab = all.ashby.director.open_tab("/?date=2027-03-01")
    expect tab.is_visible("1 term bound Ashby and Brill on March 1, 2027.")
    expect not tab.is_visible(forecast_warning)
    expect binding_titles(tab) == ["Bound"] and close_titles(tab) == ["Short"]
    tab.click("Today")
    expect binding_titles(tab) == ["Short", "Newer"]
  })
}

test "what was close on a past day is what was on record by its end" {
  play(() => {
    all = found_consortium()
    ignored = all.add_term("Ignored", 2)
    dropped = all.add_term("Dropped", 2, [(all.ashby, 20), (all.brill, 20)])
    late = all.add_term("Late", 2)
    wait(38h + 59m)  // It's a minute to midnight on day 2.
    for member in [all.ashby, all.brill] { member.ratify(late, day(30)) }
    wait(1m)
    all.brill.take_back(dropped)
    wait(24h * 8)
    for member in [all.ashby, all.brill] { member.ratify(ignored, day(11)) }

    tab = all.ashby.director.open_tab("/?date=2027-03-02")
    expect close_titles(tab) == ["Dropped", "Late"] and tab.is_visible(past_notice)
    expect tab.texts(css(".reason")) == [
      "Takes effect between them on Mar 20, 2027.",
      "Takes effect between them on Mar 30, 2027.",
    ]
    expect close_titles(all.ashby.director.open_tab("/?date=2027-03-01")) == ["Dropped"]

    // Without Brill, the dropped term is no longer due, and is one ratification short.
    next_day = all.ashby.director.open_tab("/?date=2027-03-03")
    expect close_titles(next_day) == ["Late", "Dropped"]
    expect next_day.texts(css(".reason"))[1]
      == "To take effect on Mar 20, 2027, it needs 1 more ratification, from Brill."

    tab.click("Today")
    expect binding_titles(tab) == ["Ignored"] and not tab.is_visible(past_notice)
  })
}

test "a new consortium says what to do first" {
  play(() => {
    secretary = signed_in("secretary")
    expect secretary.open_tab("/").is_visible("Set up the consortium")
    tab = add_member(secretary, "Ashby", "Ann").director.open_tab("/")
    expect tab.has_text(css("main"), "Once the secretary has added two libraries")
  })
}

test "a lookup needs an account, and two libraries that exist" {
  play(() => {
    ashby = found_consortium().ashby
    expect anonymous().send(Server.lookup.between(none, none, none)) fails e
      and e.kind is :signed_out
    expect ashby.director.send(Server.lookup.between(ashby.id, "nowhere", none)) fails e
      and e.message == "There's no such library."
    expect ashby.director.send(Server.lookup.between(ashby.id, ashby.id, none))?.second.name
      == "Brill"
  })
}

// ## Generated histories, played against the real server

const last_day = 8

type Who = Int where 0 <= it < 3
type DayNumber = Int where 0 <= it <= last_day
type SmallRequirement = Int where 2 <= it <= 3

type Move =
  | ratify(Who, DayNumber)
  | withdraw(Who, DayNumber)
  | take_back(Who)
  | set_required(SmallRequirement, DayNumber)
  | next_day

// The server refuses many of these, which is part of what's tested.
fn attempt(all: Consortium, term: Int, move: Move) {
  members = [all.ashby, all.brill, all.corfe]
  match move {
    :ratify(who, starts) => members[who].ratify(term, day(starts))
    :withdraw(who, starts) => members[who].withdraw(term, day(starts))
    :take_back(who) => members[who].take_back(term)
    :set_required(required, starts) => all.set_required(term, required, day(starts))
    :next_day => wait(24h)
  }
}

// Whether the term binds Ashby and Brill, on each day from 0 to `through`.
fn answers(all: Consortium, through: Int) -> List<Bool> {
  var found = List<Bool>()
  for n in 0..=through {
    found.push(not terms_between(all.ashby, all.brill, n).is_empty())
  }

  found
}

test "whatever anyone tries, the past stands and today's terms last the day" (moves: [Move; 8]) {
  set_time_limit(5m)
  play(() => {
    all = found_consortium()
    term = all.add_term("Long loans", each(2, 3), [(all.ashby, 1), (all.brill, 2)])
    var today = 1
    for move in moves {
      before = answers(all, today)
      attempt(all, term, move) catch refusal { expect refusal.kind is :invalid }
      after = answers(all, today)
      expect after[..today] == before[..today] and (after[today] or not before[today])
      if move is :next_day { today += 1 }
    }
  })
}

// ## Choices that are made before the last one's reply has come

const library_names: [Str] = ["Ashby", "Brill", "Corfe", "Dunmow"]

type Which = Int where 0 <= it < 4
type Start = bare | only_second | same_twice  // Each is a lookup of Ashby and Brill.
type Choice = first(Which) | second(Which) | march(DayNumber) | today

// A step waits half a second for its reply, so the late ones overtake each other.
table Speed | delay: Duration {
  prompt    | 0s
  late      | 800ms
  later     | 1900ms
}

test "however late its replies are, the lookup ends on what was last chosen" (
  start_at: Start,
  choices: [(Choice, Speed); 6],
) {
  set_time_limit(5m)
  play(() => {
    secretary = signed_in("secretary")
    var ids = List<Text>()
    for name in library_names { ids.push(secretary.send(Server.libraries.add(name))) }

    address: Text = match start_at {
      :bare => "/"
      :only_second => "/?second={ids[0]}"
      :same_twice => "/?first={ids[0]}&second={ids[0]}"
    }

    tab = secretary.open_tab(address)
    var first = 0, second = 1, march = 1
    for (choice, speed) in choices {
      tab.set_network(:late_reply(speed.delay), only: "/lookup/between", optional: true)
      match choice {
        :first(which) => {
          tab.type("Between", library_names[which])
          (first, second) = (which, if which == second { first } else { second })
        }
        :second(which) => {
          tab.type("and", library_names[which])
          (first, second) = (if which == first { second } else { first }, which)
        }
        :march(n) => {
          march = n + 1
          tab.type("on", "{day(march)}")
          tab.press("enter")
        }
        :today => {
          march = 1
          if tab.is_enabled("Today") { tab.click("Today") }
        }
      }
    }

    pair: Text = "{library_names[first]} and {library_names[second]}"
    headline: Text = if march == 1 {
      "No term binds {pair} today, March 1, 2027."
    } else {
      "No term will bind {pair} on March {march}, 2027."
    }

    // A reload shows that the address agrees too.
    wait(10s)
    for is_reloaded in [false, true] {
      if is_reloaded { tab.reload() }
      wait(2s)
      expect tab.texts(css(".verdict p")) == [headline]
      expect (tab.value("Between"), tab.value("and")) == (ids[first], ids[second])
      expect tab.value("on") == "{day(march)}"
    }
  })
}
