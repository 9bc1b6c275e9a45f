// Gives a script's operations to the list and the wheel alike.

import ./firing_bound { due_below, no_more_are_due }
import ./legacy { Legacy, TimerList }
import ./script { Operation }
import ./wheel { Wheel }

pub fn perform(operation: Operation, edit list: TimerList, edit wheel: Wheel) {
  proved require operation.timer() < wheel.timer_count()

  claim match operation {
    :start(timer, delay) =>
      wheel.has_just_set(timer, delay, none) and Legacy.start(_, timer, delay, none) called
    :repeat(timer, period) =>
      wheel.has_just_set(timer, period, period) and Legacy.start(_, timer, period, period) called
    :postpone(timer, delay) =>
      wheel.has_postponed(old wheel, timer, delay) and Legacy.postpone(_, timer, delay) called
    :cancel(timer) => not wheel.is_pending(timer) and Legacy.cancel(_, timer) called
  }

  claim Legacy.start.calls.size + Legacy.postpone.calls.size + Legacy.cancel.calls.size == 1
  claim wheel.serving == old wheel.serving
    and wheel.follows(old wheel, exception: operation.timer())

  match operation {
    :start(timer, delay) => {
      list.start(timer, delay, none)
      wheel.start(timer, delay, none)
    }
    :repeat(timer, period) => {
      list.start(timer, period, period)
      wheel.start(timer, period, period)
    }
    :postpone(timer, delay) => {
      list.postpone(timer, delay)
      wheel.postpone(timer, delay)
    }
    :cancel(timer) => {
      list.cancel(timer)
      wheel.cancel(timer)
    }
  }
}

pub fn perform_all(operations: [Operation], edit list: TimerList, edit wheel: Wheel) {
  proved require every operation in operations { operation.timer() < wheel.timer_count() }

  claim wheel.timer_count() == (old wheel).timer_count() and wheel.serving == old wheel.serving

  // No delay is 0, so an operation can't add to the timers that are due on this tick.
  claim every timer in 0..wheel.timer_count() {
    if wheel.is_due(timer) { (old wheel).is_due(timer) }
  }

  claim due_below(wheel, wheel.timer_count()) <= due_below(old wheel, wheel.timer_count()) by {
    no_more_are_due(old wheel, wheel, wheel.timer_count())
  }

  claim before perform(operation, _, _) { operations.get(perform.calls.size) == operation }
  claim perform.calls.size == operations.size

  for operation in operations { perform(operation, edit list, edit wheel) }
}
