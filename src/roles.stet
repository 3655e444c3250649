// Each account has one role, which is saved as its rank (`user.role`). An export that takes `Staff`
// in place of `User` refuses everyone but a master.

pub type Role = customer | apprentice | master

// The gap is for roles that are added later, since a saved rank can't change its meaning.
pub table Role.rank(self) -> Int {
  :customer   => 0
  :apprentice => 1
  :master     => 5
}

pub fn with_rank(rank: Int) -> Role {
  claim (result is :master) == (rank >= Role.master.rank())
  claim (result is :customer) == (rank < Role.apprentice.rank())

  if rank >= Role.master.rank() { return :master }
  if rank >= Role.apprentice.rank() { :apprentice } else { :customer }
}
