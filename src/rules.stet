// The rules that every change has to follow, whichever mutation or job made it. If one is broken,
// nothing is saved. Each `proved require` has `stet prove` show that no change can break that rule.
part of state

pub State is saved_state.Stored {
  keeps_members = true
  keeps_jobs = true
  staff_role = secretary_rank

  fn rules(before: State, after: State, edit tx: saved_state.Tx) {
    // A new table won't compile until it's listed here.
    State { time_zone, names, posts, libraries, terms } = after
    is_secretary = tx.role >= secretary_rank
    own_library = before.library_directed_by(tx.user_id)

    kept_calendar = tx.keeps_rule(
      "only the secretary sets the time zone, and once there are terms the date never goes back",
      time_zone == before.time_zone
        or (is_secretary
          and (before.terms.size() == 0 or after.date_at(tx.now) >= before.date_at(tx.now))),
    )
    proved require kept_calendar

    only_own_name = names.all_changes(before.names, (member_id, _, _) => member_id == tx.user_id)
    tx.guard_rule("only the secretary sets someone else's name", only_own_name or is_secretary)

    kept_posts = tx.keeps_rule(
      "only the secretary gives out positions, and never to themselves",
      posts.all_changes(before.posts, (user_id, _, _) => is_secretary and user_id != tx.user_id),
    )
    proved require kept_posts

    kept_libraries = tx.keeps_rule(
      "only the secretary adds or renames a library, and none is removed",
      libraries.all_changes(before.libraries, (_, _, row) => is_secretary and row is not none),
    )
    proved require kept_libraries

    kept_proposers = tx.keeps_rule(
      "a director proposes and amends only their own library's terms, and none is removed",
      terms.all_old_rows(before.terms, term => own_library == term.library_id)
        and terms.all_changes(
          before.terms,
          (_, _, row) => row is some(term) and own_library == term.library_id,
        ),
    )
    proved require kept_proposers
  }
}
