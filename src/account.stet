// Signing in, and a user's own account. Nobody joins by themselves: the secretary invites them.
import server/backend { Password, Session, Tx, User }
import ../share/legible { is_legible }
import ./access
import ./hidden_characters
import ./roles { Position }
import ./state { database, Name, State }

pub data Me { name: Text, position: Position }

pub fn has_accepted(tx: Tx, user_id: Str) -> Bool { tx.members.get(user_id)?.invited == false }

export query me(user: User, db: State) -> Me {
  Me { name: db.name_of_person(user.id), position: access.position_of(db, user.id, user.role) }
}

// Nobody else can change this, so it takes no `Edit`, which would refuse a name that's already
// saved if it came from a second tab.
export mutation set_name(edit db: State, edit tx: Tx, name: Name) {
  claim (fails or db.names.row(tx.user_id) == name)
    and db.names.differs_only_at(old db.names, tx.user_id)
  claim fails == (old db.names.row(tx.user_id) != name and not is_legible(name))
  claim identical(db, State { ..old db, names: db.names, original_names: db.original_names })

  // The account itself isn't touched, so nor is their rank or the way that they sign in.
  claim identical(tx, old tx)

  hidden_characters.refuse_if_new(db, :person(tx.user_id), name)
  db.set_own_name(tx.user_id, name)
}

export mutation sign_in(edit session: Session, email: Text, password: Password) by anyone {
  safe to repeat

  backend.sign_in(edit session, email, password, database)
}

export mutation change_password(
  edit session: Session,
  user: User,
  old_password: Password,
  new_password: Password,
) {
  backend.change_password(edit session, user, old_password, new_password, database, (_, _) => {})
}
