import test_tabs { css }
import server/scenarios { kill, start, wait }
import ./fixtures { answer_between, binding_terms, Consortium, day, found_consortium, play }
import ./lookup
import ./record

with scenarios, test_tabs

// A scene starts just after 09:00 UTC, when it's still the day before in Honolulu.

fn move_to(all: Consortium, name: Str) {
  _ = all.secretary.send(Server.calendar.set_time_zone(Edit.of("UTC", name)))
}

// Today's date, and how many terms bind Ashby and Brill on it.
fn binding_today(all: Consortium) -> (Date, Int) {
  answer = answer_between(all.ashby, all.brill, none)
  (answer.date, binding_terms(answer).size)
}

test "the secretary chooses the time zone, and the date turns at midnight there" {
  play(() => {
    secretary = found_consortium().secretary
    tab = secretary.open_tab("/settings")
    tab.type("Time zone", "honol")
    tab.click("Pacific/Honolulu")
    tab.click("Save")
    expect secretary.send(Server.calendar.today()).date == day(0)
    expect tab.has_text(css("form"), "It's now Sunday, February 28, 2027")

    // A screen that's left open follows the date.
    wait(1h)
    expect tab.has_text(css("form"), "It's now Monday, March 1, 2027")
  })
}

test "once there are terms, a new time zone can't turn the date back" {
  play(() => {
    all = found_consortium()
    _ = all.ashby.propose("Long loans")
    moving = Server.calendar.set_time_zone(Edit.of("UTC", "Pacific/Honolulu"))
    expect all.secretary.send(moving) fails e
      and e.message.starts_with("It's still yesterday there")
    wait(1h)
    expect all.secretary.send(moving) == "Pacific/Honolulu"
  })
}

test "a new time zone doesn't cut today short, whether a notice comes before it or after" {
  play(() => {
    all = found_consortium()
    term = all.add_term("Long loans", 2, [(all.ashby, 1), (all.brill, 1)])

    // Day 1 ends on Kiritimati at 10:00 UTC, so this tries it before and after.
    (hour, is_notice_first) = (each(9, 11), each(true, false))
    wait(1h * (hour - 9))
    if is_notice_first { all.brill.withdraw(term, day(2)) }
    move_to(all, "Pacific/Kiritimati")
    if not is_notice_first { all.brill.withdraw(term, day(2)) }
    expect binding_today(all) == (day(1), 1)
    wait(1h * (23 - hour))
    expect binding_today(all) == (day(1), 1)
    expect all.secretary.send(Server.calendar.today()).time_left <= 1h

    // The new zone takes over at midnight UTC, and ends day 2 ten hours later.
    wait(1h)
    expect binding_today(all) == (day(2), 0)
    wait(10h)
    expect binding_today(all) == (day(3), 0)
  })
}

test "a new time zone doesn't change the day on which something was entered" {
  play(() => {
    all = found_consortium()
    wait(2h)
    term = all.ashby.propose("Long loans")
    all.ashby.ratify(term, day(1))
    wait(48h)
    move_to(all, "Pacific/Kiritimati")
    wait(48h)
    kill()
    start([])
    entries = all.secretary.send(Server.record.of_term(term))
    expect entries.map(it => it.entered_on) == [day(1), day(1)]
    expect all.secretary.send(Server.lookup.between(none, none, day(1)))?.findings.size == 1
  })
}

test "a time zone has to exist" {
  play(() => {
    moving = Server.calendar.set_time_zone(Edit.of("UTC", "Narnia"))
    expect found_consortium().secretary.send(moving) fails e
      and e.message == "Choose a time zone from the list."
  })
}
