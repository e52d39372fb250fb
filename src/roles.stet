// Each account has one role, which is saved as its rank (`user.role`). An export that takes `Staff`
// in place of `User` refuses anyone below a lead.
import calls

// Whoever joins by themselves is waiting, until a lead lets them in.
pub type Role = waiting | crew | lead | admin

// The gap is for roles that are added later, since a saved rank can't change its meaning.
pub table Role.rank(self) -> Int {
  :waiting => 0
  :crew    => 1
  :lead    => 2
  :admin   => 5
}

// Every claim about who may do what rests on this order, and a new account's rank is 0.
claim 0 == Role.waiting.rank() < Role.crew.rank() < Role.lead.rank() < Role.admin.rank()

pub fn with_rank(rank: Int) -> Role {
  Role.all.filter(role => role.rank() <= rank).max_by(role => role.rank()) else :waiting
}

pub fn check_at_least(rank: Int, least: Role) {
  if rank < least.rank() { fail calls.forbidden("You aren't allowed to do that.") }
}
