import time

test "an entry from before directors were numbered shows no number" {
  entered_at = time.parse("2027-03-01T09:00:00Z") else never
  entry = Entry {
    event: :proposed("Ashby"),
    note: "",
    entered_by: "Ann",
    director_number: none,
    entered_at,
    entered_on: time.date(entered_at),
  }

  expect signer(entry) == "Ann"
  expect signer(Entry { ..entry, director_number: 1 }) == "Ann, Ashby's director no. 1,"
}
