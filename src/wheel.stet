// The hierarchical timing wheel. It has the same operations as the old list, and no clock of its
// own: it's given the readings of the old module's counter.

import ./buckets { Bucket }
import ./queues { Queues }
import ./ticks { Firing, Span, Tick, TimerId }

type Setting { due: Tick, period: Span? }

pub type Wheel {
  // Delays count from this tick, which trails the counter after a jump.
  pub readonly serving: Tick,
  pub readonly steps: Int,  // One for each link, unlink and search for the next bucket.
  settings: List<Setting>,  // A timer's setting only counts while it's in a queue.
  queues: Queues,
}

// Makes a wheel for the timers in 0..timer_count, none of which is pending.
pub fn Wheel.new(now: Tick, timer_count: Size) -> Wheel {
  Wheel {
    serving: now,
    steps: 0,
    settings: List.filled(timer_count, Setting { due: now, period: none }),
    queues: Queues.new(timer_count),
  }
}

// Sets a timer, in place of any earlier setting.
pub fn Wheel.start(edit self, timer: TimerId, delay: Span, period: Span?) {
  @cancel(timer)
  due = @serving +% delay
  @settings[timer] = Setting { due, period }
  @queues.push(buckets.holding(due, @serving), timer)
  @steps += 1
}

pub fn Wheel.cancel(edit self, timer: TimerId) {
  if @queues.bucket_of(timer) is none { return }
  @queues.remove(timer)
  @steps += 1
}

// Fires one timer, or returns none once the wheel has caught up with the counter's reading, `now`.
// Timers leave one at a time, so the caller can still cancel another that's due on the same tick.
pub fn Wheel.next_firing(edit self, now: Tick) -> Firing? {
  while @queues.lowest_occupied() is some(bucket) {
    @steps += 1
    wait = buckets.opens_in(bucket, @serving)
    if wait > now -% @serving { break }

    if buckets.is_finest(bucket) {
      @serving +%= u32(wait)
      return @fire_first(bucket)
    }

    @cascade(bucket)
  }

  @serving = now
  none
}

fn Wheel.fire_first(edit self, bucket: Bucket) -> Firing {
  timer = @queues.first(bucket) else panic("an occupied bucket has a timer")
  if @settings[timer].period is some(period) {
    @start(timer, period, period)
  } else {
    @cancel(timer)
  }

  Firing { timer, tick: @serving }
}

// Moves on to where the lowest occupied bucket opens, and spreads its timers over finer buckets.
// Those are all empty, so each ends up in the order that its timers were set.
fn Wheel.cascade(edit self, bucket: Bucket) {
  @serving +%= u32(buckets.opens_in(bucket, @serving))
  while @queues.first(bucket) is some(timer) {
    @queues.remove(timer)
    @queues.push(buckets.holding(@settings[timer].due, @serving), timer)
    @steps += 2
  }
}
