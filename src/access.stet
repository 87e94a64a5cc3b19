// Who may do what. Everyone who is signed in may read everything but email addresses, and an export
// that takes `Staff` is the secretary's. The other tests of who someone is are here.
import ./roles { Position, secretary_rank }
import ./state { State }

pub fn position_of(db: State, user_id: Str, rank: Int) -> Position {
  if rank >= secretary_rank { return Position { role: :secretary } }
  post = db.posts.get(user_id) else return Position { role: :staff }
  Position { role: if post.is_director { :director } else { :staff }, library_id: post.library_id }
}
