// Data from before there were histories has directors, but no line that appointed them.
import ./fixtures { day }

test "a director from before there were histories is no. 1, and stays so" {
  var db = State {}
  post = Post { library_id: "brill", is_director: true }
  db.libraries.insert("brill", Library { name: "Brill" })
  db.names.insert("bo", "Bo")
  db.posts.insert("bo", post)
  signed = Signature { user_id: "secretary", at: day(1).start_of_day() }

  db.rename_library("brill", "Elm", signed)
  expect db.director_number("brill", "bo") == 1
  db.record_access("bo", true, signed)
  db.set_person("bo", "Bo", none, signed)
  db.set_person("di", "Di", post, signed)
  db.set_person("di", none, none, signed)
  db.set_person("bo", "Bo", post, signed)

  (bo, di) = (
    Director { user_id: "bo", name: "Bo", number: 1 },
    Director { user_id: "di", name: "Di", number: 2 },
  )
  expect db.history.all().values().map(line => line.event)
    == [:renamed("Elm"), :disabled(bo), :removed(bo), :appointed(di), :removed(di), :appointed(bo)]
}
