import calls { Edit }
import tasks
import server/scenarios { anonymous, kill, start, wait }
import ../share/outlook
import ../share/periods { Period }
import ./calendar
import ./fixtures { basis, day, found_consortium, invited, Member, play, worded }
import ./libraries
import ./people
import ./proposals
import ./roles { Position }

with scenarios

fn periods_of(member: Member, term: Int) -> List<Period> {
  outlook.ratified_periods(member.director.send(Server.terms.detail(term)).ledger, member.id)
}

test "neither a ratification nor a withdrawal can be backdated" {
  play(() => {
    ashby = found_consortium().ashby
    term = ashby.propose("Long loans")
    expect ashby.ratify(term, day(0)) fails e
      and e.message == "A ratification can't be backdated. Choose March 1, 2027 or later."
    ashby.ratify(term, day(1))

    wait(72h)
    expect ashby.withdraw(term, day(3)) fails e
      and e.message == "A withdrawal can't be backdated. Choose March 5, 2027 or later."
    expect ashby.withdraw(term, day(4)) fails e and e.message.contains("at least a day's notice")
    ashby.withdraw(term, day(5))
    expect periods_of(ashby, term) == [Period { starts: day(1), ends: day(5) }]
  })
}

test "backdating is judged by the consortium's calendar, and not by UTC's" {
  play(() => {
    all = found_consortium()
    _ = all.secretary.send(Server.calendar.set_time_zone(Edit.of("UTC", "Pacific/Auckland")))
    term = all.ashby.propose("Long loans")
    wait(3h)  // It's noon on day 1 in UTC, and 1 a.m. on day 2 in Auckland.
    expect all.ashby.ratify(term, day(1)) fails e and e.message.contains("can't be backdated")
    all.ashby.ratify(term, day(2))
  })
}

test "a library ratifies and withdraws by turns, each after the last" {
  play(() => {
    ashby = found_consortium().ashby
    term = ashby.propose("Long loans")
    expect ashby.withdraw(term, day(9)) fails e
      and e.message.contains("no ratification to withdraw")
    ashby.ratify(term, day(10))
    expect ashby.ratify(term, day(2)) fails e and e.message.contains("already ratified")
    expect ashby.withdraw(term, day(10)) fails e and e.message.contains("after your ratification")
    ashby.withdraw(term, day(20))
    expect ashby.ratify(term, day(20)) fails e and e.message.contains("after your withdrawal")
    ashby.ratify(term, day(21))
    expect periods_of(ashby, term)
      == [Period { starts: day(10), ends: day(20) }, Period { starts: day(21) }]
  })
}

test "that holds on the calendar's last day too, when a decision can only be taken back" {
  play(() => {
    (ashby, last_day) = (found_consortium().ashby, Date.of(9999, 12, 31) else never)
    term = ashby.propose("Long loans")
    ashby.ratify(term, last_day)
    expect ashby.withdraw(term, last_day) fails e
      and e.message
        == "A withdrawal has to come after your ratification starts. There's no later date to choose."
    ashby.take_back(term)

    ashby.ratify(term, day(1))
    ashby.withdraw(term, last_day)
    expect ashby.ratify(term, last_day) fails e and e.message.contains("after your withdrawal")
    ashby.take_back(term)
    expect periods_of(ashby, term) == [Period { starts: day(1) }]
  })
}

test "a decision can be taken back until its date comes" {
  play(() => {
    ashby = found_consortium().ashby
    term = ashby.propose("Long loans")
    ashby.ratify(term, Date.of(9999, 12, 31) else never)
    ashby.take_back(term)
    expect periods_of(ashby, term).is_empty()

    ashby.ratify(term, day(1))
    expect ashby.take_back(term) fails e and e.message.contains("already taken effect")
    ashby.withdraw(term, day(2))
    ashby.take_back(term)
    expect periods_of(ashby, term) == [Period { starts: day(1) }]

    ashby.withdraw(term, day(2))
    wait(24h)
    expect ashby.take_back(term) fails e and e.message.contains("already taken effect")
  })
}

test "a director can ratify or withdraw from a term 20 times in a day, and still take those back" {
  play(() => {
    all = found_consortium()
    (ashby, term) = (all.ashby, all.ashby.propose("Summer loans"))
    for year in 1..=10 {
      ashby.ratify(term, day(365 * year))
      ashby.withdraw(term, day(365 * year + 90))
    }

    expect ashby.ratify(term, day(5_000)) fails e and e.message.contains("20 times in 24 hours")
    all.brill.ratify(term, day(1))
    ashby.ratify(ashby.propose("Long loans"), day(1))

    // Taking one back doesn't make room, or the two could be repeated without end.
    ashby.take_back(term)
    expect ashby.withdraw(term, day(5_000)) fails e and e.message.contains("20 times in 24 hours")
    wait(24h)
    ashby.withdraw(term, day(5_000))
  })
}

test "a director acts only for their own library, and nobody else acts at all" {
  play(() => {
    all = found_consortium()
    term = all.ashby.propose("Long loans")
    all.ashby.ratify(term, day(5))
    anns_screen = basis(all.ashby.director, term)
    attempts = [
      Server.decisions.ratify(anns_screen, day(9), ""),
      Server.decisions.withdraw(anns_screen, day(9), ""),
      Server.decisions.take_back(anns_screen),
    ]

    (clerk, _) = invited("Di", :staff, all.ashby.id)
    for attempt in attempts {
      expect clerk.send(attempt) fails e and e.message == "Only a library's director can do that."
      expect all.secretary.send(attempt) fails e and e.kind is :forbidden
      expect anonymous().send(attempt) fails e and e.kind is :signed_out
      expect all.brill.director.send(attempt) fails e and e.code == "changed_elsewhere"
    }

    expect periods_of(all.ashby, term) == [Period { starts: day(5) }]
    expect periods_of(all.brill, term).is_empty()
  })
}

test "a director who has been moved can't act from their old library's screen" {
  play(() => {
    all = found_consortium()
    (dent, elm) = (
      all.secretary.send(Server.libraries.add("Dent")),
      all.secretary.send(Server.libraries.add("Elm")),
    )
    ((di, di_id), term) = (invited("Di", :director, dent), all.ashby.propose("Long loans"))
    ratifying = Server.decisions.ratify(basis(di, term), day(1), "")
    move = Edit.of(
      Position { role: :director, library_id: dent },
      Position { role: :director, library_id: elm },
    )
    _ = all.secretary.send(Server.people.set_position(di_id, move))
    expect di.send(ratifying) fails e and e.code == "changed_elsewhere"
  })
}

test "a board's ratification is of the words that it saw, which are then fixed" {
  play(() => {
    all = found_consortium()
    (term, ann, bo) = (all.ashby.propose("Long loans"), all.ashby.director, all.brill.director)
    stale = basis(bo, term)
    _ = ann.send(
      Server.proposals.reword(term, Edit.of(worded("Long loans"), worded("Short loans")))
    )
    expect bo.send(Server.decisions.ratify(stale, day(1), "")) fails e
      and e.code == "changed_elsewhere"

    all.brill.ratify(term, day(30))
    expect ann.send(
      Server.proposals.reword(term, Edit.of(worded("Short loans"), worded("No loans")))
    ) fails e and e.message.starts_with("A library has ratified these words")
    expect all.ashby.retract(term) fails e
      and e.message.starts_with("A library has ratified these words")
  })
}

test "a retracted proposal can't be ratified or given a number" {
  play(() => {
    all = found_consortium()
    term = all.ashby.propose("Long loans")
    all.ashby.retract(term)
    expect all.brill.ratify(term, day(1)) fails e
      and e.message == "This proposal has been retracted."
    expect all.set_required(term, 2, day(1)) fails e
      and e.message == "This proposal has been retracted."
  })
}

test "when directors ratify at once, and one from two screens, each library is recorded once" {
  play(() => {
    all = found_consortium()
    term = all.ashby.propose("Long loans")
    directors = [all.ashby, all.ashby, all.brill, all.corfe].map(member => copy member.director)
    requests = directors.map(
      it => it.new_call(
        Server.decisions.ratify(basis(it, term) catch _ { panic("unread") }, day(1), "")
      )
    )
    replies = simulate(only: [], () => tasks.map_index(requests.size, i => requests[i].send()))
    expect replies.count(reply => reply.status() == 200) == 3
    expect all.secretary.send(Server.terms.detail(term)).summary.tally.count == 3
  })
}

test "a ratification is saved once, even if the server crashes or its disk fails" {
  play(() => {
    ashby = found_consortium().ashby
    term = ashby.propose("Long loans")
    ratifying = Server.decisions.ratify(basis(ashby.director, term), day(3), "")
    same_call = ashby.director.with_header("idempotency-key", "first-ratification")
    _ = simulate(() => same_call.post_call(ratifying))
    same_call.send(ratifying)
    kill()
    start([])
    expect basis(ashby.director, term).value.own.steps.size == 1
    expect periods_of(ashby, term) == [Period { starts: day(3) }]
  })
}
