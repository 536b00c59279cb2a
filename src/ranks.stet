// The ranks of accounts. Each may do all that the lower ones may.

// The server library keeps a rank as an account's `role`. An owner's is `owner_rank` or more, since
// each is made with a higher one than the last.
pub const administrator_rank = 1
pub const owner_rank = 2

pub table Rank  | number: Int {
  lead          | 0
  administrator | administrator_rank
  owner         | owner_rank
}

pub fn rank_of(role: Int) -> Rank {
  Rank.all.last_where(rank => rank.number <= role) else panic("a role is 0 or more")
}
