// The kinds of people. Only the secretary differs by the account's rank. Directors and staff are
// told apart by `State.posts`, which also says which library they belong to.

pub table Role | title: Str {
  staff        | "Staff"
  director     | "Director"
  secretary    | "Secretary"
}

// An account's rank is `user.role` in an export and `tx.role` in the rules. Stet's `Staff`
// parameter admits only this rank, so here it means the secretary, and not a library's staff.
pub const secretary_rank = 5

pub fn Role.rank(self) -> Int {
  if self is :secretary { secretary_rank } else { 0 }
}

// A director has a library, a secretary has none, and staff without one work for the consortium.
pub data Position { role: Role, library_id: Text? = none }
