// How far apart two times are.

// Whether they're less than `gap` apart, whichever is first.
pub fn are_within(gap: Duration, one: Moment, other: Moment) -> Bool {
  one - other < gap and other - one < gap
}

// Whole minutes, and never fewer than none, even if the server's clock has been set back.
pub fn minutes_between(from: Moment, to: Moment) -> Int {
  claim result >= 0
  claim if to < from {
    result == 0
  } else {
    result * 60_000 <= (to - from).ms() < (result + 1) * 60_000
  }

  max(0, (to - from) / 1m)
}
