// Each account has one role, which is saved as its rank (`user.role`). An export that takes `Staff`
// in place of `User` refuses anyone whose rank is below a clerk's. Rank is only for managing
// accounts, and gives an admin no right to see absences. What each role may do is in access.stet.

pub type Role = employee | clerk | admin

// Accounts are saved with these, so none can change its meaning.
pub table Role.rank(self) -> Int {
  :employee => 0
  :clerk    => 1
  :admin    => 5
}

// The claims about who may see and decide are worded with ranks, so only these would notice a
// mistake in them. A new account has rank 0.
claim every a: Role {
  every b: Role { a == b or a.rank() != b.rank() }
}

claim 0 == Role.employee.rank() and 0 < Role.clerk.rank() < Role.admin.rank()

pub fn with_rank(rank: Int) -> Role {
  Role.all.filter(role => role.rank() <= rank).max_by(role => role.rank()) else :employee
}
