// Which day a moment falls on, on the consortium's calendar. A new time zone only takes over when
// today ends, so it can't cut today short, or move an entry to another day.
part of state

// A time zone that the calendar went by before a moment, which may be later today.
pub data EarlierZone { name: Text, until: Moment }

pub fn State.date_at(self, moment: Moment) -> Date {
  date_in(@zone_at(moment), moment) else panic("only a known zone is saved")
}

fn State.zone_at(self, moment: Moment) -> Text {
  @earlier_zones.first_where(earlier => moment < earlier.until)?.name else @time_zone
}

// Whether a moment came before a day ended.
fn State.is_by_end_of(self, day: Date, moment: Moment) -> Bool {
  // No zone is a whole day from UTC, so only a moment near that day needs its zone to be loaded.
  if moment < day.start_of_day() { return true }
  if moment >= day.start_of_day() + 48h { return false }
  date_in(@zone_at(moment), moment) is some(date) and date <= day
}

// The first moment of tomorrow.
pub fn State.day_ends(self, now: Moment) -> Moment {
  claim now < result

  tomorrow = @date_at(now).plus_days(1) else panic("the year isn't 9999")
  midnight =
    tzdata.load(@time_zone)?.start_of_day(tomorrow) else panic("only a known zone is saved")
  ends = max(midnight, @earlier_zones.last()?.until else midnight)
  if ends <= now { panic("no zone's date goes back") }
  ends
}

// Until there's a term, no saved date depends on the zone, so the new zone takes over at once.
pub fn State.move_to_zone(edit self, name: Str, now: Moment) {
  if @terms.size() > 0 and name != @time_zone {
    @earlier_zones.push(EarlierZone { name: @time_zone, until: @day_ends(now) })
  }

  @time_zone = name
}

// Whether it's still yesterday in that zone, once there's a term that this would matter to.
pub fn State.would_reopen_a_day(self, zone_name: Str, now: Moment) -> Bool {
  @terms.size() > 0 and date_in(zone_name, now) is some(there) and there < @date_at(now)
}

// Returns none if there's no such zone.
fn date_in(zone_name: Str, moment: Moment) -> Date? {
  date = try tzdata.load(zone_name)?.to_local(moment).date
  if moment + 24h < date.start_of_day() { panic("no zone is a whole day ahead of UTC") }
  date
}
