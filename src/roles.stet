// Each account has one role, which is saved as its rank (`user.role`). An export that takes `Staff`
// in place of `User` refuses anyone whose rank is below a coach's.

pub type Role = member | coach | head_coach

// The gap is for roles that are added later, since a saved rank can't change its meaning.
pub table Role.rank(self) -> Int {
  :member     => 0
  :coach      => 1
  :head_coach => 5
}

// Whoever joins has rank 0. The claims about coaches go by these ranks, so they'd all still hold if
// that were enough to be one.
claim 0 == Role.member.rank() and 0 < Role.coach.rank() < Role.head_coach.rank()

pub fn with_rank(rank: Int) -> Role {
  Role.all.filter(role => role.rank() <= rank).max_by(role => role.rank()) else :member
}
