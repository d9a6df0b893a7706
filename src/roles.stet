// Each account has one role, which is saved as its rank (`user.role`). A higher role doesn't
// include a lower one, since a manager can't rate lenses, so access.stet says what each may do.

pub type Role = operator | technician | manager

// The gap is for roles that are added later, since a saved rank can't change its meaning.
pub table Role.rank(self) -> Int {
  :operator   => 0
  :technician => 1
  :manager    => 5
}

pub fn with_rank(rank: Int) -> Role {
  Role.all.first_where(role => role.rank() == rank) else :operator
}
