// Each account has one role, which is saved as its rank. A higher rank doesn't include a lower one:
// src/access.stet says what each may do.

pub table Role | label: Str  | duty: Str {
  viewer       | "Viewer"    | "Sees the board and the reports"
  loader       | "Loader"    | "Marks trucks leaving the face"
  crusher      | "Crusher"   | "Marks trucks arriving at the crusher"
  stockpile    | "Stockpile" | "Marks trucks arriving at the stockpile"
  foreman      | "Foreman"   | "Settles queries, and runs the shifts, the fleet and the crew"
}

// The gap is for stations that are added later, since a saved rank can't change its meaning.
pub table Role.rank(self) -> Int {
  :viewer    => 0
  :loader    => 1
  :crusher   => 2
  :stockpile => 3
  :foreman   => 10
}

pub table with_rank(rank: Int) -> Role {
  1    => :loader
  2    => :crusher
  3    => :stockpile
  10.. => :foreman
  else => :viewer
}

// Nobody is taken for someone at another station.
claim every role: Role { with_rank(role.rank()) == role }
