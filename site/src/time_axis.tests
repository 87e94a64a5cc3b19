fn date(text: Str) -> Date { Date.parse(text) else panic("not a date") }

test "an axis covers whole months, from the first day to a month past the last" {
  axis = covering([date("2027-05-20"), date("2027-03-09")], date("2027-04-02"))
  expect axis == Axis { starts: date("2027-03-01"), ends: date("2027-07-01") }
  expect axis.ticks().map(it => it.month) == [3, 4, 5, 6]
  expect axis.place(Period { starts: date("2027-05-01") }) == (50.0, 50.0)
}

test "a date in the far future doesn't stretch the axis" {
  axis = covering([date("9999-12-31")], date("2027-03-15"))
  expect axis == Axis { starts: date("2027-03-01"), ends: date("2030-05-01") }
  expect axis.ticks().size == 6
  expect axis.place(Period { starts: date("9999-12-31") }) == (100.0, 0.0)
}
