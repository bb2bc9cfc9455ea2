// Each account has one role, which is saved as its rank (`user.role`). An export that takes `Staff`
// in place of `User` is only for regional managers. Managing a branch isn't a role, since it's
// about one branch, so State has a table for that.

pub type Role = member | regional_manager

// The gap is for roles that are added later, since a saved rank can't change its meaning.
pub table Role.rank(self) -> Int {
  :member           => 0
  :regional_manager => 5
}

pub fn with_rank(rank: Int) -> Role {
  if rank >= Role.regional_manager.rank() { :regional_manager } else { :member }
}
