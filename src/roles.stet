// Each account has one role, which is saved as its rank (`user.role`). An export that takes `Staff`
// in place of `User` refuses everyone but the secretariat.

pub type Role = member | facilitator | secretariat

// The gap is for roles that are added later, since a saved rank can't change its meaning.
pub table Role.rank(self) -> Int {
  :member      => 0
  :facilitator => 1
  :secretariat => 5
}

pub fn with_rank(rank: Int) -> Role {
  if rank >= Role.secretariat.rank() { return :secretariat }
  if rank >= Role.facilitator.rank() { :facilitator } else { :member }
}

claim every role: Role { with_rank(role.rank()) == role }
