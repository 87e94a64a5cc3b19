import server/scenarios { TestClient, anonymous, checkpoint }
import ./account { mailed_code, signed_in }
import ./main { play }
import ./people
import ./reset

// Returns someone whom the secretary has invited, and their account's id.
pub fn invited(name: Str) -> (TestClient, Text) {
  (secretary, since) = (signed_in("secretary"), checkpoint())
  secretary.send(Server.people.invite(name, "{name}@example.com"))
  anonymous().send(Server.reset.set_password(mailed_code(name, since), "a-password"))
  (signed_in(name), person(secretary, name).id)
}

fn person(secretary: TestClient, name: Str) -> Person {
  everyone = secretary.send(Server.people.list())
  copy (everyone.first_where(it => it.email == "{name}@example.com") else panic("not listed"))
}

test "the secretary can disable someone else, but not themselves" with scenarios {
  play(() => {
    ((ann, ann_id), secretary) = (invited("ann"), signed_in("secretary"))
    secretary.send(Server.people.set_disabled(ann_id, true))
    expect ann.send(Server.account.me()) fails e and e.kind is :signed_out
    own_id = person(secretary, "secretary").id
    expect secretary.send(Server.people.set_disabled(own_id, true)) fails e and e.kind is :forbidden
  })
}
