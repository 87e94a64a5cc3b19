// src/previews.tests has what the dialogs say of these.
import ./ledger { day, sample_ledger }

test "a change that both brings a start forward and calls off a stop is given as the first" {
  before = sample_ledger()
  var after = copy before
  after.set_ratified("d", day(15), true)
  expect of(before, after, day(1), false) == [:calls_off_stop(day(20))]
  after.set_ratified("d", day(7), true)
  expect of(before, after, day(1), false) == [:starts(day(7))]
}
