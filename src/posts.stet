// Where each person works, and which library they direct, if any.
part of state

pub fn State.library_directed_by(self, user_id: Str) -> Text? {
  // The rules and the mutations both call this, so only this claim would notice a mistake in it.
  claim every library_id: Text {
    (result == library_id) == (@posts.get(user_id) == Post { library_id, is_director: true })
  }

  if @posts.get(user_id) is some(post) and post.is_director { post.library_id } else { none }
}

// Saves someone's name and post, or removes them, and tells each library that gains or loses a
// director by it.
pub fn State.set_person(edit self, user_id: Str, name: Name?, post: Post?, signed: Signature) {
  was = @library_directed_by(user_id)
  now: Text? = if post is some(it) and it.is_director { it.library_id } else { none }
  if was != now and was is some(left) {
    @add_line(left, :removed(@director(left, user_id)), signed)
  }

  if name is some(it) { @names.put(user_id, it) } else { @names.remove(user_id) }
  if post is some(it) { @posts.put(user_id, it) } else { @posts.remove(user_id) }
  if was != now and now is some(joined) {
    // The line that the other library has just gained doesn't change the numbers here.
    prove every id: Text, director_number: Int {
      has_directed(@history, joined, id, director_number)
        == has_directed(old @history, joined, id, director_number)
    }

    // Nor does it change where the next line goes.
    prove every place: Int {
      (@history.row((joined, place)) is none) == (old @history.row((joined, place)) is none)
    }

    proof next_line_stays(old self, self, joined)
    @add_line(joined, :appointed(@director(joined, user_id)), signed)
  }
}
