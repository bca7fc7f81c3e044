// Each account has one role, which is saved as its rank (`user.role`). An export that takes `Staff`
// in place of `User` is only for facilitators.

// Everyone who joins by themselves waits for a facilitator to let them in.
pub type Role = waiting | speaker | committee | facilitator

// The gap is for roles that are added later, since a saved rank can't change its meaning.
pub table Role.rank(self) -> Int {
  :waiting     => 0
  :speaker     => 1
  :committee   => 2
  :facilitator => 5
}

// Claims name roles by their ranks, so this keeps a slip in the table from loosening them all. A
// new account's rank is 0.
claim Role.waiting.rank() == 0
claim every i in 1..Role.all.size { Role.all[i - 1].rank() < Role.all[i].rank() }

pub fn with_rank(rank: Int) -> Role {
  Role.all.filter(role => role.rank() <= rank).max_by(role => role.rank()) else :waiting
}
