// The hierarchical timing wheel. It has the same operations as the old list, and no clock of its
// own: it's given the readings of the old module's counter.

import ./buckets { Bucket, ticks_until }
import ./order { Order }
import ./queues { Queues }
import ./ticks { Firing, PendingTimer, Span, Tick, TimerId, ticks_per_lap }

// The timer is due when the counter shows `due`, on the lap that's `laps_ahead` of the present one.
type Setting { laps_ahead: Int = 0, due: Tick, period: Span? }

spec fn Setting.wait(self, now: Tick) -> Int { @laps_ahead * ticks_per_lap + @due - now }

// If this lap has passed the reading `due`, the counter is one lap ahead when it next shows that.
fn Setting.whole_laps(self, now: Tick) -> Int { @laps_ahead - Int(@due < now) }

spec fn Setting.plain_bucket(self, now: Tick) -> Int {
  if @laps_ahead > 0 { buckets.next_lap } else { buckets.plain_holding(@due, now) }
}

fn Setting.bucket(self, now: Tick) -> Bucket {
  claim result == @plain_bucket(now)

  if @laps_ahead > 0 { buckets.next_lap } else { buckets.holding(@due, now) }
}

// A coarse bucket that opened, how many timers it held, and the wheel's steps once it was spread.
pub data Cascade { tick: Tick, timers: Int, total_steps: Int }

pub type Wheel {
  // Delays count from this tick, which trails the counter after a jump.
  pub readonly serving: Tick,
  pub readonly steps: Int,  // One for each link, unlink and search for the next bucket.
  pub readonly cascades: List<Cascade>,  // Those of the latest call of `next_firing`, in order.
  settings: List<Setting>,  // A timer's setting only counts while it's in a queue.
  queues: Queues,
  starts: ProofOnly<Order>,
}
  claim @queues.timer_count() == @settings.size and @starts.turns.size == @settings.size
  claim are_in_their_buckets(@queues, @settings, @serving)
  claim are_in_start_order(@queues, @starts)

  // So no amount of postponing can overflow a count of laps before the count of steps.
  claim every timer in 0..@settings.size { 0 <= @settings[timer].laps_ahead <= @steps }

spec fn are_in_their_buckets(queues: Queues, settings: [Setting], now: Tick) -> Bool {
  require queues.timer_count() == settings.size

  every timer in 0..settings.size {
    if queues.bucket_of(timer) is some(bucket) {
      bucket == settings[timer].plain_bucket(now) and settings[timer].wait(now) >= 0
    }
  }
}

spec fn are_in_start_order(queues: Queues, starts: Order) -> Bool {
  require queues.timer_count() == starts.turns.size

  every a in 0..queues.timer_count() {
    every b in 0..queues.timer_count() {
      if queues.bucket_of(a) is not none
          and queues.bucket_of(a) == queues.bucket_of(b)
          and queues.turn(a) < queues.turn(b) {
        starts.turns[a] < starts.turns[b]
      }
    }
  }
}

pub spec fn Wheel.timer_count(self) -> Int { @settings.size }

pub spec fn Wheel.is_pending(self, timer: TimerId) -> Bool {
  timer < @timer_count() and @queues.bucket_of(timer) is not none
}

// How many more ticks have to pass before the timer is due.
pub spec fn Wheel.wait(self, timer: TimerId) -> Int {
  require timer < @timer_count()

  @settings[timer].wait(@serving)
}

pub spec fn Wheel.period(self, timer: TimerId) -> Span? {
  require timer < @timer_count()

  @settings[timer].period
}

// A timer that was set later has a higher turn.
pub spec fn Wheel.turn(self, timer: TimerId) -> Int {
  require timer < @timer_count()

  @starts.turns[timer]
}

// Whether the timer was set just now, after every other.
pub spec fn Wheel.has_just_set(self, timer: TimerId, delay: Int, period: Span?) -> Bool {
  @is_pending(timer)
    and @wait(timer) == delay
    and @period(timer) == period
    and every other in 0..@timer_count() { other == timer or @turn(other) < @turn(timer) }
}

// Whether the timer, if it was pending, was set just now for a deadline that's `delay` ticks later.
pub spec fn Wheel.has_postponed(self, before: Wheel, timer: TimerId, delay: Span) -> Bool {
  if before.is_pending(timer) {
    @has_just_set(timer, before.wait(timer) + delay, before.period(timer))
  } else {
    not @is_pending(timer)
  }
}

// Whether all that has happened to the timers, with at most one exception, is that time has passed.
pub spec fn Wheel.follows(self, before: Wheel, exception: TimerId?) -> Bool {
  @timer_count() == before.timer_count() and every timer in 0..@timer_count() {
    if exception != timer {
      @is_pending(timer) == before.is_pending(timer)
        and if @is_pending(timer) {
          @wait(timer) == before.wait(timer) - ticks_until(@serving, before.serving)
            and @period(timer) == before.period(timer)
            and @turn(timer) == before.turn(timer)
        }
    }
  }
}

// Whether one timer is due before the other, or on the same tick having been set first.
pub spec fn Wheel.is_ahead(self, timer: TimerId, other: TimerId) -> Bool {
  @is_pending(timer)
    and @is_pending(other)
    and (@wait(timer) < @wait(other)
      or (@wait(timer) == @wait(other) and @turn(timer) < @turn(other)))
}

// Whether the timer is the earliest that's pending, and the first that was set for its tick.
pub spec fn Wheel.is_next(self, timer: TimerId) -> Bool {
  @is_pending(timer) and every other in 0..@timer_count() {
    if other != timer and @is_pending(other) { @is_ahead(timer, other) }
  }
}

// Whether the timer, having fired, is set again if it repeats and is otherwise no longer pending.
pub spec fn Wheel.has_fired(self, before: Wheel, timer: TimerId) -> Bool {
  before.is_pending(timer)
    and if before.period(timer) is some(period) {
      @has_just_set(timer, period, period)
    } else {
      not @is_pending(timer)
    }
}

// What `next_firing` has to do, given the counter's reading.
pub spec fn Wheel.has_answered(self, before: Wheel, now: Tick, answer: Firing?) -> Bool {
  @follows(before, exception: answer?.timer)
    and if answer is some(firing) {
      // The timer that fires is the next in order, and exactly its wait has passed.
      before.is_next(firing.timer)
        and firing.tick == @serving
        and before.wait(firing.timer) == ticks_until(firing.tick, before.serving)
        and before.wait(firing.timer) <= ticks_until(now, before.serving)
        and @has_fired(before, firing.timer)
    } else {
      // No timer that's due is left behind.
      @serving == now and every timer in 0..@timer_count() {
        if @is_pending(timer) { @wait(timer) > 0 }
      }
    }
}

pub spec fn Wheel.is_due(self, timer: TimerId) -> Bool { @is_pending(timer) and @wait(timer) == 0 }

// Makes a wheel for the timers in 0..timer_count, none of which is pending.
pub fn Wheel.new(now: Tick, timer_count: Size) -> Wheel {
  claim result.serving == now and result.timer_count() == timer_count
  claim every timer in 0..timer_count { not result.is_pending(timer) }
  claim never panics
  claim terminates

  Wheel {
    serving: now,
    steps: 0,
    cascades: [],
    settings: List.filled(timer_count, Setting { due: now, period: none }),
    queues: Queues.new(timer_count),
    starts: proof_only(order.initial(timer_count)),
  }
}

// Sets a timer, in place of any earlier setting.
pub fn Wheel.start(edit self, timer: TimerId, delay: Span, period: Span?) {
  proved require timer < @timer_count()

  claim @has_just_set(timer, delay, period)
  claim @serving == old @serving and @follows(old self, exception: timer)
  claim never panics except [too_many_steps]
  claim terminates

  @set_from(timer, Setting { due: @serving, period }, delay)
}

// Sets a timer again for a later deadline, if it's pending.
pub fn Wheel.postpone(edit self, timer: TimerId, delay: Span) {
  proved require timer < @timer_count()

  claim @has_postponed(old self, timer, delay)
  claim @serving == old @serving and @follows(old self, exception: timer)
  claim @steps == old @steps + if (old self).is_pending(timer) { 2 } else { 0 }
  claim never panics except [too_many_steps]
  claim terminates

  // No timer is brought back, lost, made earlier or given another period.
  claim every id in 0..@timer_count() {
    @is_pending(id) == (old self).is_pending(id)
      and if @is_pending(id) {
        @wait(id) >= (old self).wait(id) and @period(id) == (old self).period(id)
      }
  }

  if @queues.bucket_of(timer) is not none { @set_from(timer, @settings[timer], delay) }
}

// Gives a timer the setting that's `delay` ticks later than `from`.
fn Wheel.set_from(edit self, timer: TimerId, from: Setting, delay: Span) {
  proved require timer < @timer_count()
  proved require 0 <= from.laps_ahead <= @steps and from.wait(@serving) >= 0

  claim @has_just_set(timer, from.wait(@serving) + delay, from.period)
  claim @serving == old @serving and @follows(old self, exception: timer)

  @cancel(timer)
  add_steps(edit @steps, 1)
  due = from.due +% delay
  has_wrapped = due < from.due
  @settings[timer] = Setting { ..from, laps_ahead: from.laps_ahead + Int(has_wrapped), due }
  @queues.push(@settings[timer].bucket(@serving), timer)
  @starts = proof_only(@starts.with_last(timer))
}

pub fn Wheel.cancel(edit self, timer: TimerId) {
  proved require timer < @timer_count()

  claim not @is_pending(timer)
  claim @serving == old @serving and @follows(old self, exception: timer)
  claim never panics except [too_many_steps]
  claim terminates

  if @queues.bucket_of(timer) is none { return }
  @queues.remove(timer)
  add_steps(edit @steps, 1)
}

// Lists the pending timers in the order they're due, and ties in the order they were set.
pub fn Wheel.pending(self) -> List<PendingTimer> {
  claim every entry in result {
    @is_pending(entry.timer)
      and ticks_until(entry.due, @serving) + entry.whole_laps * ticks_per_lap == @wait(entry.timer)
      and entry.period == @period(entry.timer)
  }

  claim every timer in 0..@timer_count() {
    if @is_pending(timer) {
      any entry in result { entry.timer == timer }
    }
  }

  claim every j in 0..result.size {
    every i in 0..j { @is_ahead(result[i].timer, result[j].timer) }
  }

  claim never panics
  claim terminates

  var timers = List<TimerId>()
  for bucket in 0..buckets.count {
    invariant every timer in timers {
      timer < @timer_count() and @queues.bucket_of(timer) is some(lower) and lower < bucket
    }

    invariant every timer in 0..@timer_count() {
      if @queues.bucket_of(timer) is some(lower) and lower < bucket { timers.has(timer) }
    }

    invariant every j in 0..timers.size {
      every i in 0..j {
        if @wait(timers[i]) == @wait(timers[j]) { @turn(timers[i]) < @turn(timers[j]) }
      }
    }

    timers.append(@queues.timers_in(bucket))
  }

  // A coarse bucket mixes deadlines. Ties share a bucket, and the sort keeps their order.
  timers.sort_by(timer => (@settings[timer].laps_ahead, @settings[timer].due))
  timers.map(timer => PendingTimer {
    timer,
    due: @settings[timer].due,
    whole_laps: @settings[timer].whole_laps(@serving),
    period: @settings[timer].period,
  })
}

// Fires one timer, or returns none once the wheel has caught up with the counter's reading, `now`.
// Timers leave one at a time, so the caller can still cancel another that's due on the same tick.
pub fn Wheel.next_firing(edit self, now: Tick) -> Firing? {
  claim @has_answered(old self, now, result)
  claim never panics except [too_many_steps]
  claim terminates

  // Whatever the order, a timer that's canceled or still has time to wait doesn't fire.
  claim if result is some(firing) {
    (old self).is_pending(firing.timer) and (old self).wait(firing.timer) <= now -% old @serving
  }

  @cascades.clear()
  while @queues.lowest_occupied() is some(bucket) {
    invariant @follows(old self, exception: none)
    invariant ticks_until(@serving, old @serving) <= ticks_until(now, old @serving)
    decreases ticks_until(now, @serving)

    add_steps(edit @steps, 1)
    wait = buckets.opens_in(bucket, @serving)
    if wait > now -% @serving { break }

    if buckets.is_finest(bucket) {
      @serving +%= u32(wait)
      return @fire_first(bucket)
    }

    @cascade(bucket)
  }

  // The rest of the way, no timer's bucket opens, so each stays where it is.
  prove every timer in 0..@timer_count() {
    if @queues.bucket_of(timer) is some(bucket) {
      ticks_until(now, @serving) < buckets.plain_opens_in(bucket, @serving)
    }
  }

  @serving = now
  none
}

fn Wheel.fire_first(edit self, bucket: Bucket) -> Firing {
  claim (old @queues).first(bucket) == result.timer and result.tick == @serving
  claim @has_fired(old self, result.timer)
  claim @serving == old @serving and @follows(old self, exception: result.timer)

  timer = @queues.first(bucket) else panic("an occupied bucket has a timer")
  if @settings[timer].period is some(period) {
    @start(timer, period, period)
  } else {
    @cancel(timer)
  }

  Firing { timer, tick: @serving }
}

// Moves on to where the lowest occupied bucket opens, and spreads its timers over finer buckets.
// Those are all empty, so each ends up in the order that its timers were set. At a wrap, the timers
// that have to wait for another go round to the back of the same bucket, in order too.
fn Wheel.cascade(edit self, bucket: Bucket) {
  proved require @queues.lowest_occupied() == bucket and not buckets.is_finest(bucket)

  // From a reading of 0, the next lap's bucket is a whole lap away, which no one move can reach.
  proved require buckets.plain_opens_in(bucket, @serving) < ticks_per_lap

  claim ticks_until(@serving, old @serving) == buckets.plain_opens_in(bucket, old @serving)
  claim @follows(old self, exception: none)
  claim never panics except [too_many_steps]
  claim terminates

  @serving +%= u32(buckets.opens_in(bucket, @serving))
  last = @queues.last(bucket)
  var timers = 0

  // The bucket's timers that had this turn or a later one have yet to move.
  spec var next_turn = @queues.turn(@queues.first(bucket) else 0)
  while @queues.first(bucket) is some(timer) {
    invariant @queues.timer_count() == @settings.size
    invariant every id in 0..@settings.size {
      0 <= @settings[id].laps_ahead <= @steps and @settings[id].period == (old @settings)[id].period
    }

    invariant every id in 0..@settings.size {
      if (old @queues).bucket_of(id) == bucket and (old @queues).turn(id) < next_turn {
        @queues.bucket_of(id) == @settings[id].plain_bucket(@serving)
          and @settings[id].wait(@serving) >= 0
          and @settings[id].wait(@serving)
            == (old self).wait(id) - ticks_until(@serving, old @serving)
      } else {
        @queues.bucket_of(id) == (old @queues).bucket_of(id)
          and @queues.turn(id) == (old @queues).turn(id)
          and @settings[id] == (old @settings)[id]
      }
    }

    // Those that have moved are in the order they were in, and behind those that haven't.
    invariant every moved in 0..@settings.size {
      every other in 0..@settings.size {
        if (old @queues).bucket_of(moved) == bucket
            and (old @queues).bucket_of(other) == bucket
            and (old @queues).turn(moved) < next_turn
            and not ((old @queues).turn(moved) <= (old @queues).turn(other) < next_turn) {
          @queues.turn(other) < @queues.turn(moved)
        }
      }
    }

    invariant last is some(id) and (old @queues).turn(id) >= next_turn
    decreases (old @queues).turn(last else 0) - next_turn

    spec next_turn = @queues.turn(timer) + 1
    @queues.remove(timer)
    if bucket == buckets.next_lap { @settings[timer].laps_ahead -= 1 }
    @queues.push(@settings[timer].bucket(@serving), timer)
    add_steps(edit @steps, 2)
    timers += 1
    if timer == last { break }
  }

  @cascades.push(Cascade { tick: @serving, timers, total_steps: @steps })
}

fn add_steps(edit steps: Int, count: Size) {
  steps = steps.checked_add(count) else too_many_steps()
}

// This is the wheel's only panic. At a step a nanosecond, it's 292 years away.
fn too_many_steps() -> never { panic("the wheel has taken 2^63 steps") }
