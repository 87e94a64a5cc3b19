import ./fixtures { day }

// These include the two ends of the date line, and zones whose clocks change at midnight.
table Place  | zone_name: Str {
  utc        | "UTC"
  kiritimati | "Pacific/Kiritimati"
  pago_pago  | "Pacific/Pago_Pago"
  honolulu   | "Pacific/Honolulu"
  kathmandu  | "Asia/Kathmandu"
  havana     | "America/Havana"
  santiago   | "America/Santiago"
}

type Quarters = Int where 0 <= it <= 100

// Each move waits some quarters of an hour, and then tries a zone. Havana's clocks change on day
// 14, and Santiago's on day 35.
test "however the zone is changed, today lasts as long as was said, and the date never goes back" (
  first: Place,
  moves: [(Quarters, Place); 6],
) {
  var db = State { time_zone: first.zone_name }, now = day(each(1, 13, 34)).start_of_day()
  wording = Wording { title: "Long loans", text: "Some words." }
  db.terms.insert(1, Term {
    wording,
    library_id: "ashby",
    proposed: Signature { user_id: "ann", at: now },
  })

  var seen = List<(Moment, Date)>()
  for (quarters, place) in moves {
    now += 15m * quarters
    (today, tonight) = (db.date_at(now), db.day_ends(now))
    seen.push((now, today))
    if not db.would_reopen_a_day(place.zone_name, now) { db.move_to_zone(place.zone_name, now) }

    ends = db.day_ends(now)
    expect tonight <= ends and db.date_at(ends - 1ms) == today and today < db.date_at(ends)
    expect db.is_by_end_of(today, ends - 1ms) and not db.is_by_end_of(today, ends)
    expect seen.all(((moment, date)) => db.date_at(moment) == date and date <= today)
  }
}

// The proofs take the date from the zone's data, so they wouldn't notice a clock that's put back
// across midnight.
test "in no time zone does the date go back, up to 2100" {
  last = (Date.of(2100, 1, 1) else never).start_of_day()
  for name in tzdata.names() {
    (place, since) = (tzdata.load(name) else never, day(1).start_of_day())
    var at = since
    while place.next_change(at) is some(change) and change < last {
      expect place.to_local(change - 1ms).date <= place.to_local(change).date
      at = change
    }
  }
}
