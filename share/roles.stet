// Each account has one role, which is saved as its rank (`user.role`). The gaps are for roles that
// are added later, since a saved rank can't change its meaning.
pub table Role | rank: Int | label: Str {
  adviser      | 0         | "Adviser"
  committee    | 2         | "Committee member"
  chair        | 5         | "Chair"
}

pub fn with_rank(rank: Int) -> Role {
  // These ranks are in saved accounts, so they're written out here and not read from the table.
  claim (result == :chair) == (rank >= 5)
  claim (result == :adviser) == (rank < 2)
  claim every role: Role {
    if rank == role.rank { result == role }
  }

  if rank >= Role.chair.rank { return :chair }
  if rank >= Role.committee.rank { :committee } else { :adviser }
}

expect Role.all.all(role => with_rank(role.rank) == role)
