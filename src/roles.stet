// What each account is for.
import json { Json }

// `rank` is the role as server/members stores it, so it mustn't change.
pub table Role   | rank: Int {
  operator       | 0
  engineer       | 1
  chief_engineer | 2
  admin          | 3
}

pub Role is Json

pub fn Role.of_rank(rank: Int) -> Role {
  Role.all.first_where(role => role.rank == rank) else panic("every account has one of these roles")
}

pub fn is_engineer(rank: Int) -> Bool {
  rank == Role.engineer.rank or rank == Role.chief_engineer.rank
}
