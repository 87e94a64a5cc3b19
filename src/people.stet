// What the secretary does to other people's accounts. Nobody can change their own, so a secretary
// is always left, and can't make their own account a director's.
//
// Nothing here sets a password or an address, since whoever can do that can sign in as a director.
// People choose their own passwords, by a link that's mailed to them.
import calls { Edit }
import server/backend { After, Staff, Tx }
import server/members
import server/password_reset
import ../share/legible { set_apart }
import ./access
import ./account_mail
import ./hidden_characters
import ./libraries
import ./roles { Position, secretary_rank }
import ./state { database, Name, Post, State }

// If the role went to whoever joined first, a stranger could take over a new server. If no
// secretary can sign in, a new ADMIN_EMAIL adds another, who can then disable the old ones.
pub fn add_first_secretary() {
  members.add_admin_from_env_with(
    "ADMIN_EMAIL",
    "ADMIN_PASSWORD",
    database,
    secretary_rank,
    (draft, admin) => { draft.state.names.insert(admin.id, "Secretary") },
  )
}

pub type AccountStatus = active | invited | disabled

pub data Person {
  key id: Text,
  name: Text,
  email: Text,
  position: Position,
  status: AccountStatus,
  is_me: Bool,
}

export query list(secretary: Staff) -> List<Person> {
  db = database.state()
  database.members().list().items.map(member => Person {
    id: member.id,
    // The accounts are read after `db`, so one may have been invited in between.
    name: db.names.get(member.id) else "",
    email: member.name,
    position: access.position_of(db, member.id, member.role),
    status: if member.disabled { :disabled } else if member.invited { :invited } else { :active },
    is_me: member.id == secretary.id,
  })
}

// Adds a member, and mails them a link. Until they've used it, inviting them again sends a new one.
// Checking the mail settings needs a port, which a transaction can't use. So this returns `After`,
// and Invitation's `save` is the transaction.
export mutation invite(
  _: Staff,
  name: Name,
  email: Text,
  position: Position,
) -> After<Invitation, ()> {
  account_mail.check_can_send()
  After(Invitation { name, email, position })
}

data Invitation { name: Name, email: Text, position: Position }

Invitation is backend.Change {
  fn save(self, secretary: Staff, edit db: State, edit tx: Tx) {
    member = password_reset.invite(edit tx, @email, members.as_staff(secretary), database)
    appoint(secretary, edit db, edit tx, member.id, @name, @position)
  }
}

export mutation set_position(
  secretary: Staff,
  edit db: State,
  edit tx: Tx,
  id: Text,
  change: Edit<Position>,
) -> Position {
  member = tx.members.get(id) else fail calls.not_found("That person's invitation was canceled.")
  position = change.over(access.position_of(db, id, member.role))
  appoint(secretary, edit db, edit tx, id, db.names.get(id), position)
  access.position_of(db, id, position.role.rank())
}

fn appoint(
  secretary: Staff,
  edit db: State,
  edit tx: Tx,
  id: Str,
  name: Name?,
  position: Position,
) {
  check_is_someone_else(tx, id)
  if name is some(it) { hidden_characters.refuse_if_new(db, :person(id), it) }
  members.set_role(edit tx, id, position.role.rank(), members.as_staff(secretary), database)
  post = post_for(position)
  if post is some(wanted) {
    if wanted.is_director and db.library_directed_by(id) != wanted.library_id {
      check_is_enabled(tx, id)
    }

    check_is_open(db, id, wanted)
  }

  db.set_person(id, name, post, db.signature(tx))
}

fn check_is_enabled(tx: Tx, id: Str) {
  if tx.members.get(id)?.disabled == true {
    fail calls.invalid(
      "Their account is disabled, so they can't be made a director. Enable it first."
    )
  }
}

fn check_is_open(db: State, id: Str, post: Post) {
  library = libraries.find(db, post.library_id)
  if db.posts.has_conflict(id, post) {
    fail calls.invalid(
      "{set_apart(library.name)} already has a director. Change their position first."
    )
  }
}

fn post_for(position: Position) -> Post? {
  match (position.role, position.library_id) {
    (:director, none) => fail calls.invalid("Choose the library that they direct.")
    (:secretary, _) | (:staff, none) => none
    (role, some(library_id)) => Post { library_id, is_director: role is :director }
  }
}

fn check_is_someone_else(tx: Tx, id: Str) {
  if id == tx.user_id { fail calls.forbidden("You can't change your own position.") }
}

// Removes someone who hasn't accepted, which ends their link and frees their address.
export mutation cancel_invitation(secretary: Staff, edit db: State, edit tx: Tx, id: Text) {
  check_is_someone_else(tx, id)
  members.withdraw_invitation(edit tx, id, members.as_staff(secretary), database)
  db.set_person(id, none, none, db.signature(tx))
}

// For someone who has left. They're signed out and can't sign in, and what they recorded stays.
export mutation set_disabled(
  secretary: Staff,
  edit db: State,
  edit tx: Tx,
  id: Text,
  is_disabled: Bool,
) {
  was_disabled = tx.members.get(id)?.disabled
  if is_disabled {
    members.disable(edit tx, id, members.as_staff(secretary), database)
  } else {
    members.enable(edit tx, id, members.as_staff(secretary), database)
  }

  if was_disabled != is_disabled { db.record_access(id, is_disabled, db.signature(tx)) }
}
