// Lays dates out along a timeline, as percentages of its width.
import time { Date }
import ../../share/periods { Period }

// Both ends are the first of a month.
pub data Axis { starts: Date, ends: Date }

// A date that's mistyped as centuries away would otherwise squeeze everything else to a sliver.
const most_months_ahead = 36

const most_ticks = 6

// Covers today and the given days, with a month to spare for what runs on.
pub fn covering(days: [Date], today: Date) -> Axis {
  first = min(days.min() else today, today)
  last = min(max(days.max() else today, today), months_after(today, most_months_ahead))
  Axis { starts: first.with_day(1), ends: months_after(last.with_day(1), 2) }
}

fn months_after(day: Date, months: Int) -> Date { day.plus_months(months) else day }

// A day beyond either end is put at that end.
pub fn Axis.position(self, day: Date) -> F64 {
  length = max(1, @ends.day_number() - @starts.day_number())
  offset = Int(day.day_number() - @starts.day_number()).clamp(0, length)
  F64(offset) * 100.0 / F64(length)
}

// Where a period's bar begins, and how wide it is.
pub fn Axis.place(self, period: Period) -> (F64, F64) {
  left = @position(period.starts)
  (left, @position(period.ends else @ends) - left)
}

pub fn Axis.ticks(self) -> List<Date> {
  months = @starts.months_until(@ends)
  var ticks = List<Date>()
  for month in 0..months by max(1, months.ceil_div(most_ticks)) {
    ticks.push(months_after(@starts, month))
  }

  ticks
}
