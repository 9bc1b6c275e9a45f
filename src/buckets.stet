// Which of the wheel's buckets holds a deadline, and when the wheel reaches that bucket.
//
// Read a tick as six digits in base 64. The wheel has a level for each digit, and a level has a
// bucket for each value of its digit, which it reuses on every turn. A deadline goes by the highest
// digit in which it differs from the present tick. So its bucket doesn't depend on when it was set,
// and timers with the same deadline always share one. Choosing the level by the length of the delay
// would split them up, and lose the order that they were set in.

import ./ticks { Tick, ticks_per_lap }

const digit_bits = 6
const per_level = 1 << digit_bits

// The top digit of a 32-bit tick is at most 3. The bucket after that holds the deadlines that are
// beyond the counter's wrap, by however many laps.
pub const next_lap = 5 * per_level + 4

pub const count = next_lap + 1

// Buckets are numbered level by level. Of two that hold deadlines, the lower is reached first.
pub type Bucket = Int where 0 <= it < count

// Whether the bucket covers a single tick. A coarser one is spread over finer ones when it opens.
pub fn is_finest(bucket: Bucket) -> Bool { bucket < per_level }

pub fn holding(due: Tick, now: Tick) -> Bucket {
  claim result == plain_holding(due, now)

  if due < now { return next_lap }

  level = (((due ^ now) | 1).bit_width() - 1) / digit_bits

  // The level is the lowest above which the two ticks have the same digits.
  prove (level <= 0) == (due / (1 << 6) == now / (1 << 6))
  prove (level <= 1) == (due / (1 << 12) == now / (1 << 12))
  prove (level <= 2) == (due / (1 << 18) == now / (1 << 18))
  prove (level <= 3) == (due / (1 << 24) == now / (1 << 24))
  prove (level <= 4) == (due / (1 << 30) == now / (1 << 30))

  digit = (Int(due) >> (level * digit_bits)) % per_level
  level * per_level + digit
}

// Returns the number of ticks until the first that the bucket covers. That's negative if the
// level has passed the bucket on this turn, in which case it holds nothing.
pub fn opens_in(bucket: Bucket, now: Tick) -> Int {
  claim result == plain_opens_in(bucket, now)

  shift = bucket / per_level * digit_bits
  into_turn = Int(now) & ((per_level << shift) - 1)
  ((bucket % per_level) << shift) - into_turn
}

// The number of ticks from now until the counter next shows `due`.
pub spec fn ticks_until(due: Tick, now: Tick) -> Int {
  if due >= now { due - now } else { Int(due) + ticks_per_lap - now }
}

// The same as `holding`, in plain arithmetic and a level at a time.
pub spec fn plain_holding(due: Int, now: Int) -> Int {
  opaque
  if due < now { return next_lap }
  if due / (1 << 6) == now / (1 << 6) { return due % 64 }
  if due / (1 << 12) == now / (1 << 12) { return 64 + due / (1 << 6) % 64 }
  if due / (1 << 18) == now / (1 << 18) { return 128 + due / (1 << 12) % 64 }
  if due / (1 << 24) == now / (1 << 24) { return 192 + due / (1 << 18) % 64 }
  if due / (1 << 30) == now / (1 << 30) { return 256 + due / (1 << 24) % 64 }
  320 + due / (1 << 30)
}

pub spec fn plain_opens_in(bucket: Int, now: Int) -> Int {
  opaque
  if bucket < 64 { return bucket - now % (1 << 6) }
  if bucket < 128 { return (bucket - 64) * (1 << 6) - now % (1 << 12) }
  if bucket < 192 { return (bucket - 128) * (1 << 12) - now % (1 << 18) }
  if bucket < 256 { return (bucket - 192) * (1 << 18) - now % (1 << 24) }
  if bucket < 320 { return (bucket - 256) * (1 << 24) - now % (1 << 30) }
  (bucket - 320) * (1 << 30) - now
}

// These six facts are all that the wheel's proofs need to know about the arithmetic.

pub proof fn next_lap_is_last(due: Tick, now: Tick) {
  about plain_holding(due, now)
  claim if due >= now { plain_holding(due, now) < next_lap }
}

pub proof fn next_lap_opens_at_the_wrap(bucket: Bucket, now: Tick) {
  about plain_opens_in(bucket, now)
  claim if bucket == next_lap { plain_opens_in(bucket, now) == ticks_per_lap - Int(now) }
}

pub proof fn opens_in_time(due: Tick, now: Tick) {
  about plain_holding(due, now)
  spec bucket = plain_holding(due, now)
  claim 0 <= plain_opens_in(bucket, now) <= ticks_until(due, now)
  claim if bucket < per_level { plain_opens_in(bucket, now) == ticks_until(due, now) }
}

pub proof fn lower_is_sooner(due: Tick, other: Tick, now: Tick) {
  about plain_holding(due, now), plain_holding(other, now)

  require plain_holding(due, now) < plain_holding(other, now)

  claim ticks_until(due, now) < plain_opens_in(plain_holding(other, now), now)
}

pub proof fn stays_until_it_opens(due: Tick, now: Tick, later: Tick) {
  about plain_holding(due, now), plain_holding(due, later)
  spec bucket = plain_holding(due, now)

  require ticks_until(later, now) < plain_opens_in(bucket, now)
    or (bucket < per_level and later == due)

  claim plain_holding(due, later) == bucket
}

pub proof fn moves_down_when_it_opens(due: Tick, now: Tick, later: Tick) {
  about plain_holding(due, now), plain_holding(due, later)
  spec bucket = plain_holding(due, now)

  require bucket >= per_level and ticks_until(later, now) == plain_opens_in(bucket, now)

  claim plain_holding(due, later) < bucket
}
