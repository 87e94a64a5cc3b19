// Data from before people could change their names has signatures with no name.

test "an older entry keeps the name that its signer had before their first change" {
  var db = State {}
  db.names.insert("bo", "Bo")
  older = Signature { user_id: "bo", at: Moment.epoch() }
  expect db.signer_name(older) == "Bo"
  db.set_own_name("bo", "Bo Lindqvist")
  db.set_own_name("bo", "Bo Berg")
  expect db.signer_name(older) == "Bo"
}
