// Which of the wheel's buckets holds a deadline, and when the wheel reaches that bucket.
//
// Read a tick as six digits in base 64. The wheel has a level for each digit, and a level has a
// bucket for each value of its digit, which it reuses on every turn. A deadline goes by the highest
// digit in which it differs from the present tick. So its bucket doesn't depend on when it was set,
// and timers with the same deadline always share one. Choosing the level by the length of the delay
// would split them up, and lose the order that they were set in.

import ./ticks { Tick }

const digit_bits = 6
const per_level = 1 << digit_bits

// The top digit of a 32-bit tick is at most 3. The bucket after that holds the deadlines that are
// beyond the counter's wrap.
const next_lap = 5 * per_level + 4

pub const count = next_lap + 1

// Buckets are numbered level by level. Of two that hold deadlines, the lower is reached first.
pub type Bucket = Int where 0 <= it < count

// Whether the bucket covers a single tick. A coarser one is spread over finer ones when it opens.
pub fn is_finest(bucket: Bucket) -> Bool { bucket < per_level }

pub fn holding(due: Tick, now: Tick) -> Bucket {
  if due < now { return next_lap }

  level = (((due ^ now) | 1).bit_width() - 1) / digit_bits
  digit = (Int(due) >> (level * digit_bits)) % per_level
  level * per_level + digit
}

// Returns the number of ticks until the first that the bucket covers. That's negative if the
// level has passed the bucket on this turn, in which case it holds nothing.
pub fn opens_in(bucket: Bucket, now: Tick) -> Int {
  shift = bucket / per_level * digit_bits
  into_turn = Int(now) & ((per_level << shift) - 1)
  ((bucket % per_level) << shift) - into_turn
}
