// Day 1 is March 1, 2027.
pub fn day(nth: Int) -> Date {
  (Date.of(2027, 2, 28) else never).plus_days(nth) else panic("out of range")
}

// Three are needed. A, B and C ratify from days 1, 5 and 10, and C withdraws from day 20.
pub fn sample_ledger() -> Ledger {
  var ledger = Ledger {}
  ledger.set_required(day(1), 3)
  ledger.set_ratified("c", day(10), true)
  ledger.set_ratified("a", day(1), true)
  ledger.set_ratified("b", day(5), true)
  ledger.set_ratified("c", day(20), false)
  ledger
}

test "a term binds from the day that its number is met, until the day that it isn't" {
  ledger = sample_ledger()
  expect [5, 9, 10, 19, 20].map(n => ledger.qualifies("a", "b", day(n)))
    == [false, false, true, true, false]
}

test "a term in force doesn't bind a library that hasn't ratified it" {
  ledger = sample_ledger()
  expect ledger.is_in_force(day(10))
  expect not ledger.qualifies("a", "d", day(10)) and not ledger.qualifies("d", "a", day(10))
}

test "a term binds nobody until it has a number" {
  var ledger = Ledger {}
  for library in ["a", "b"] { ledger.set_ratified(library, day(1), true) }
  expect not ledger.qualifies("a", "b", day(3))
  ledger.set_required(day(3), 2)
  expect ledger.qualifies("a", "b", day(3)) and not ledger.qualifies("a", "b", day(2))
}

test "a library counts once, however often it ratifies" {
  var ledger = sample_ledger()
  ledger.set_ratified("a", day(2), true)
  expect ledger.count(day(5)) == 2
}

test "a new number replaces one that was scheduled for later" {
  var ledger = sample_ledger()
  ledger.set_required(day(30), 5)
  ledger.set_required(day(25), 2)
  expect [24, 25, 30].map(n => ledger.required.on(day(n)) else 0) == [3, 2, 2]
  expect ledger.required.changes_after(day(1)) == [(day(25), 2)]
}
