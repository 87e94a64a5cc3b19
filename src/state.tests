// These tests break each rule in `State.rules` on purpose. The mutations never do, so nothing else
// would notice if a rule were weakened or removed.

fn sample_state() -> State {
  var sample = State {}
  sample.libraries.insert("ashby", Library { name: "Ashby" })
  sample
}

// Returns whether the rules let `user_id` make this edit to the sample.
fn is_allowed(user_id: Str, make_edit: fn(edit State)) -> Bool {
  before = sample_state()
  rank = if user_id == "secretary" { secretary_rank } else { 0 }
  var after = copy before, tx = saved_state.fake_tx(user_id, Moment.epoch(), rank)
  make_edit(edit after)
  saved_state.run_rules(before, after, edit tx)
  tx.broken_rule is none
}

test "only the secretary sets someone else's name" {
  expect is_allowed(each("ann", "secretary"), db => db.names.put("ann", "Ann"))
  expect not is_allowed("bo", db => db.names.put("ann", "Ann"))
}

test "only the secretary adds or renames a library, and none is removed" {
  id = each("ashby", "new")
  expect is_allowed("secretary", db => db.libraries.put(id, Library { name: "Elm" }))
  expect not is_allowed("ann", db => db.libraries.put(id, Library { name: "Elm" }))
  expect not is_allowed("secretary", db => db.libraries.remove("ashby"))
}

test "only the secretary gives out positions, and never to themselves" {
  post = Post { library_id: "ashby", is_director: true }
  expect is_allowed("secretary", db => db.posts.put("cy", post))
  expect not is_allowed(each("ann", "cy"), db => db.posts.put("cy", post))
  expect not is_allowed("secretary", db => db.posts.put("secretary", post))
}
