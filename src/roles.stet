// An account's role says whether it may look after other accounts, at /people. It gives no access
// to a hearing, where a person has a `Capacity` instead.
import calls

pub type Role = member | staff | admin

// A role is saved as its rank, so these numbers can't change.
pub table Role.rank(self) -> Int {
  :member => 0
  :staff  => 1
  :admin  => 5
}

pub fn with_rank(rank: Int) -> Role {
  Role.all.filter(role => role.rank() <= rank).max_by(role => role.rank()) else :member
}

pub fn check_at_least(rank: Int, least: Role) {
  if rank < least.rank() { fail calls.forbidden("You aren't allowed to do that.") }
}
