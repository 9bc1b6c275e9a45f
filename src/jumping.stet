// The proof that a jump gives the same firings as ticking. The command doesn't call any of this.
//
// Take two wheels that are alike, and let one jump while the other ticks. They give the same next
// firing, and are alike afterward. Starting, postponing or canceling the same timer keeps them
// alike too. So the same goes for every later firing, whatever is attached to them.

import ./buckets { ticks_until }
import ./ticks { Firing, Span, Tick, TimerId }
import ./wheel { Wheel }

// Whether two wheels are on the same tick, with the same timers set in the same order.
pub spec fn are_alike(a: Wheel, b: Wheel) -> Bool {
  a.serving == b.serving
    and a.timer_count() == b.timer_count()
    and every timer in 0..a.timer_count() {
      a.is_pending(timer) == b.is_pending(timer)
        and if a.is_pending(timer) {
          a.wait(timer) == b.wait(timer) and a.period(timer) == b.period(timer)
        }
    }
    and every x in 0..a.timer_count() {
      every y in 0..a.timer_count() {
        if a.is_pending(x) and a.is_pending(y) {
          (a.turn(x) < a.turn(y)) == (b.turn(x) < b.turn(y))
        }
      }
    }
}

// Shows the wheel each reading up to `now` in turn, until a timer fires.
fn tick_to_next_firing(edit wheel: Wheel, now: Tick) -> Firing? {
  claim wheel.has_answered(old wheel, now, result)
  claim terminates

  var reading = wheel.serving
  loop {
    invariant wheel.follows(old wheel, exception: none)
    invariant ticks_until(wheel.serving, old wheel.serving)
      <= ticks_until(reading, old wheel.serving)
    invariant ticks_until(reading, old wheel.serving) <= ticks_until(now, old wheel.serving)
    decreases ticks_until(now, reading)

    firing = wheel.next_firing(reading)
    if firing is not none or reading == now { return firing }
    reading +%= 1
  }
}

pub fn jump_and_tick(edit jumping: Wheel, edit ticking: Wheel, now: Tick) -> (Firing?, Firing?) {
  proved require are_alike(jumping, ticking)

  claim result.0 == result.1
  claim are_alike(jumping, ticking)
  claim jumping.has_answered(old jumping, now, result.0)
  claim terminates

  (jumping.next_firing(now), tick_to_next_firing(edit ticking, now))
}

pub fn start_on_both(edit a: Wheel, edit b: Wheel, timer: TimerId, delay: Span, period: Span?) {
  proved require are_alike(a, b) and timer < a.timer_count()

  claim are_alike(a, b) and a.has_just_set(timer, delay, period)

  a.start(timer, delay, period)
  b.start(timer, delay, period)
}

pub fn postpone_on_both(edit a: Wheel, edit b: Wheel, timer: TimerId, delay: Span) {
  proved require are_alike(a, b) and timer < a.timer_count()

  claim are_alike(a, b) and a.has_postponed(old a, timer, delay)

  a.postpone(timer, delay)
  b.postpone(timer, delay)
}

pub fn cancel_on_both(edit a: Wheel, edit b: Wheel, timer: TimerId) {
  proved require are_alike(a, b) and timer < a.timer_count()

  claim are_alike(a, b) and not a.is_pending(timer)

  a.cancel(timer)
  b.cancel(timer)
}
