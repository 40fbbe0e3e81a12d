// Each account has one role, which is saved as its rank (`user.role`). An export that takes `Staff`
// in place of `User` refuses anyone whose rank is below an adviser's.
import calls

pub type Role = student | adviser | admin

// Ranks are saved, so these numbers mustn't change.
pub table Role.rank(self) -> Int {
  :student => 0
  :adviser => 1
  :admin   => 5
}

pub fn with_rank(rank: Int) -> Role {
  Role.all.filter(role => role.rank() <= rank).max_by(role => role.rank()) else :student
}

// An admin is an adviser too.
pub fn is_adviser(rank: Int) -> Bool { rank >= Role.adviser.rank() }

pub fn check_at_least(rank: Int, least: Role) {
  if rank < least.rank() { fail calls.forbidden("You aren't allowed to do that.") }
}
