import server/access_test { Customer }
import server/scenarios { anonymous }
import server/two_worlds
import ./account { signed_in }
import ./main { play }
import ./people { invited }
import ./roles { Position }

// Everyone in the consortium works on the same data, so this is about roles. It finds each export
// by itself, and fails if someone can use one that their role shouldn't.
test "each role is refused what isn't for it" with scenarios {
  set_time_limit(5m)
  access_test.run(play, set_up_users, [:shared("/*")])
}

// This plays a scene twice, changing only a secret, and fails if any route then sends an outsider
// something different.
test "only the secretary can tell what someone's email address is" with scenarios {
  set_time_limit(5m)
  two_worlds.run(play, worlds => {
    (secretary, (bo, _)) = (signed_in("secretary"), invited("bo"))
    _ = worlds.secretly_either(
      owner: secretary,
      outsiders: [bo, anonymous()],
      () => secretary.post_call(Server.people.invite("Ann", "ann@example.com", Position {
        role: :staff,
      })),
      () => secretary.post_call(Server.people.invite("Ann", "amy@example.com", Position {
        role: :staff,
      })),
    )
  })
}

// What a role may use is listed after `except`, so that a route that's added later is refused too.
const not_for_visitors = """
  /_calls/* except /_calls/account/sign_in /_calls/reset/* /_calls/session /_calls/sign_out
  """

const not_for_staff = """
  {not_for_visitors} /_calls/account/* /_calls/libraries/list
  """

// This is called twice, on one server.
fn set_up_users(name: Str) -> Customer {
  (secretary, (clerk, _), (leaver, leaver_id)) =
    (signed_in("secretary"), invited(name), invited("left-{name}"))
  secretary.send(Server.people.set_disabled(leaver_id, true))
  Customer {
    people: [copy clerk],
    staff: [secretary],
    staff_only: ["/_calls/people/*", "/_calls/libraries/add", "/_calls/libraries/rename"],
    refused: [(leaver, not_for_visitors), (clerk, not_for_staff)],
  }
}
