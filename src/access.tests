import calls { Edit }
import server/access_test { Customer }
import server/scenarios { anonymous, TestClient }
import server/two_worlds
import ./fixtures { add_member, basis, day, invited, Member, play, signed_in, worded }
import ./libraries
import ./lookup
import ./numbers
import ./people
import ./proposals
import ./roles { Position, Role }

// Everyone in the consortium works on the same data, so this is about roles. It finds each export
// by itself, and fails if someone can use one that their role shouldn't.
test "each role is refused what isn't for it" with scenarios {
  set_time_limit(5m)
  access_test.run(play, set_up_users, [:shared("/*")])
}

// This plays a scene twice, changing only a secret, and fails if any route then sends an outsider
// something different.
test "only the secretary can tell what someone's email address is" with scenarios {
  set_time_limit(5m)
  role = each(Role.staff, :director)
  two_worlds.run(play, worlds => {
    (secretary, (bo, _)) = (signed_in("secretary"), invited("bo"))
    ashby = secretary.send(Server.libraries.add("Ashby"))
    position = Position { role, library_id: ashby }
    _ = bo.send(Server.libraries.history(ashby))
    _ = worlds.secretly_either(
      owner: secretary,
      outsiders: [bo, anonymous()],
      () => secretary.post_call(Server.people.invite("Ann", "ann@example.com", position)),
      () => secretary.post_call(Server.people.invite("Ann", "amy@example.com", position)),
    )
  })
}

// What a role may use is listed after `except`, so that a route that's added later is refused too.
const not_for_visitors = """
  /_calls/* except /_calls/account/sign_in /_calls/reset/* /_calls/session /_calls/sign_out
  """

const not_for_staff = """
  {not_for_visitors} /_calls/account/* /_calls/libraries/list /_calls/libraries/history
  /_calls/terms/* /_calls/calendar/today /_calls/lookup/* /_calls/overview/* /_calls/record/*
  /_calls/upcoming/*
  """

const for_directors = "/_calls/proposals/* /_calls/decisions/*"

// This is called twice, on one server.
fn set_up_users(name: Str) -> Customer {
  secretary = signed_in("secretary")
  library = add_member(secretary, "{name} library", name)
  (clerk, _) = invited("clerk-{name}", :staff, library.id)
  (leaver, leaver_id) = invited("left-{name}", :staff, library.id)
  secretary.send(Server.people.set_disabled(leaver_id, true))
  use_each_route(secretary, library, name)
  Customer {
    people: [copy library.director, copy clerk],
    staff: [copy secretary],
    staff_only: [
      "/_calls/people/*", "/_calls/libraries/add", "/_calls/libraries/rename", "/_calls/numbers/*",
    ],
    refused: [
      (leaver, not_for_visitors),
      (clerk, not_for_staff),
      (library.director, "{not_for_staff} {for_directors}"),
      (secretary, for_directors),
    ],
  }
}

// The test can't guess a term's number, so it copies these requests.
fn use_each_route(secretary: TestClient, library: Member, name: Str) {
  (director, term) = (library.director, library.propose("{name} term"))
  secretary.send(Server.numbers.set(basis(secretary, term), 2, day(5)))
  library.ratify(term, day(5))
  library.withdraw(term, day(9))
  library.take_back(term)
  _ = library.propose_replacement(term, "{name} replacement")
  _ = director.send(Server.lookup.between(library.id, none, day(5)))

  draft = library.propose("{name} draft")
  _ = director.send(Server.proposals.reword(draft, Edit.of(worded("{name} draft"), worded(name))))
  library.retract(draft)
}
