import test_tabs { css }
import server/scenarios { wait }
import ../share/ledger { day }
import ./fixtures { found_consortium }
import ./main { play }

with scenarios, test_tabs

// A scene starts just after 09:00 UTC, when it's still the day before in Honolulu.

test "the secretary chooses the time zone, and the date turns at midnight there" {
  play(() => {
    secretary = found_consortium().secretary
    tab = secretary.open_tab("/settings")
    tab.type("Time zone", "honol")
    tab.click("Pacific/Honolulu")
    tab.click("Save")
    expect secretary.send(Server.calendar.today()).date == day(0)
    expect tab.has_text(css("form"), "It's now Sunday, February 28, 2027")

    // A screen that's left open follows the date.
    wait(1h)
    expect tab.has_text(css("form"), "It's now Monday, March 1, 2027")
  })
}

test "once there are terms, a new time zone can't turn the date back" {
  play(() => {
    all = found_consortium()
    _ = all.ashby.propose("Long loans")
    moving = Server.calendar.set_time_zone(Edit.of("UTC", "Pacific/Honolulu"))
    expect all.secretary.send(moving) fails e
      and e.message.starts_with("It's still yesterday there")
    wait(1h)
    expect all.secretary.send(moving) == "Pacific/Honolulu"
  })
}

test "a time zone has to exist" {
  play(() => {
    moving = Server.calendar.set_time_zone(Edit.of("UTC", "Narnia"))
    expect found_consortium().secretary.send(moving) fails e
      and e.message == "Choose a time zone from the list."
  })
}
