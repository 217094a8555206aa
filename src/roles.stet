// What each account is for.

// `rank` is the role as server/members stores it, so it mustn't change.
pub table Role   | rank: Int {
  operator       | 0
  engineer       | 1
  chief_engineer | 2
  admin          | 3
}
