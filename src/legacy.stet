// The older C module in legacy/: a wrapping tick counter, and a sorted list of timers that reads
// it. legacy.c answers the port.

import tasks
import ./ticks { Firing, PendingTimer, Span, Tick, TimerId }

pub foreign type Counter
pub foreign type TimerList

pub port Legacy {
  Counter.starting_at(reading: Tick) -> Counter

  // Returns the new reading. Take all of a list's firings before moving its counter again.
  Counter.advance(edit self, ticks: Span) -> Tick

  // Makes a list for the timers in 0..timer_count, none of which is pending.
  TimerList.open(counter: Counter, timer_count: Size) -> TimerList

  // Sets a timer, in place of any earlier setting.
  TimerList.start(edit self, timer: TimerId, delay: Span, period: Span?)

  // Sets a timer again for a later deadline, if it's pending.
  TimerList.postpone(edit self, timer: TimerId, delay: Span)

  TimerList.cancel(edit self, timer: TimerId)

  // Fires one timer, or returns none once the list has caught up with the counter.
  TimerList.next_firing(edit self) -> Firing?

  // In the order that they'd fire. If broken links go round in a circle, this stops at one more
  // than there are timers.
  TimerList.pending(self) readonly -> List<PendingTimer>

  TimerList.steps(self) readonly -> Size

  // Dropping a handle frees it too, but then a crash would go unnoticed.
  TimerList.close_list(take self)
  Counter.close_counter(take self)
}

pub fn reject_reading() -> never { panic("the C counter moved by the wrong number of ticks") }

// Whether a panic is the C module's fault. A call that crashed panics in std/foreign, and one whose
// answer is rejected panics in this file.
pub fn caused(stop: tasks.StopDetails) -> Bool {
  stop.file.starts_with("std/foreign") or stop.file.ends_with("legacy.stet")
}
