// The proof that a move of the counter has only so many firings, whatever the timers do to one
// another. Each firing lowers `most_firings_by`, and its operations can't raise that. It serves
// Pair.catch_up, in compare/moves.stet.

import ./buckets { ticks_until }
import ./ticks { Tick, TimerId }
import ./wheel { Wheel }

// How many of the timers in 0..limit have yet to fire on the tick that's being served.
pub spec fn due_below(wheel: Wheel, limit: Size) -> Int {
  claim 0 <= result <= limit

  if limit == 0 { 0 } else { due_below(wheel, limit - 1) + Int(wheel.is_due(limit - 1)) }
}

// Counts the timers that are due on the tick being served, and every timer on each later tick.
pub spec fn most_firings_by(wheel: Wheel, now: Tick) -> Int {
  due_below(wheel, wheel.timer_count()) + ticks_until(now, wheel.serving) * wheel.timer_count()
}

// If no timer has become due, there are no more than before.
pub proof fn no_more_are_due(before: Wheel, after: Wheel, limit: Size) {
  require every timer in 0..limit {
    if after.is_due(timer) { before.is_due(timer) }
  }

  claim due_below(after, limit) <= due_below(before, limit)

  if limit > 0 { no_more_are_due(before, after, limit - 1) }
}

// And there are fewer if one no longer is.
proof fn fewer_are_due(before: Wheel, after: Wheel, gone: TimerId, limit: Size) {
  require every timer in 0..limit {
    if after.is_due(timer) { before.is_due(timer) }
  }

  require before.is_due(gone) and not after.is_due(gone)

  claim due_below(after, limit) + Int(gone < limit) <= due_below(before, limit)

  if limit > 0 { fewer_are_due(before, after, gone, limit - 1) }
}

// After a firing, either time has passed or its tick has fewer timers left to fire.
pub proof fn fewer_firings_are_left(before: Wheel, after: Wheel, gone: TimerId, now: Tick) {
  require after.timer_count() == before.timer_count() and gone < before.timer_count()
  require not after.is_due(gone)
  require if after.serving == before.serving {
    before.is_due(gone) and every timer in 0..before.timer_count() {
      if after.is_due(timer) { before.is_due(timer) }
    }
  } else {
    ticks_until(now, after.serving) < ticks_until(now, before.serving)
  }

  claim most_firings_by(after, now) < most_firings_by(before, now)

  if after.serving == before.serving {
    fewer_are_due(before, after, gone, before.timer_count())
  } else {
    not_all_are_due(after, gone, after.timer_count())
  }
}

proof fn not_all_are_due(wheel: Wheel, idle: TimerId, limit: Size) {
  require idle < limit and not wheel.is_due(idle)

  claim due_below(wheel, limit) < limit

  if idle < limit - 1 { not_all_are_due(wheel, idle, limit - 1) }
}
