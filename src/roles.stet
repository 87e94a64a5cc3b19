// An account's rank, which is `user.role` in an export and `tx.role` in the rules. Stet's `Staff`
// parameter admits only this rank, so here it means the secretary, and not a library's staff.
pub const secretary_rank = 5

// Directors and staff.
pub const member_rank = 0
