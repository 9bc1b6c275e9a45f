// A queue of timers for each bucket. They're doubly linked, so every operation takes constant time.

import ./buckets { Bucket }
import ./occupancy { Occupancy }
import ./order { Order }
import ./ticks { TimerId }

type Links { bucket: Bucket? = none, previous: TimerId? = none, next: TimerId? = none }

pub type Queues {
  links: List<Links>,
  firsts: [TimerId?; buckets.count] = [none; buckets.count],
  lasts: [TimerId?; buckets.count] = [none; buckets.count],
  occupied: Occupancy = Occupancy.new(),
  pushes: ProofOnly<Order>,
}
  claim @pushes.turns.size == @links.size

  // A queue's two ends are in it, and every link is matched by one that leads back.
  claim every bucket: Bucket {
    if @firsts[bucket] is some(first) {
      first < @links.size and @links[first].bucket == bucket and @links[first].previous is none
    }
  }
  claim every bucket: Bucket {
    if @lasts[bucket] is some(last) {
      last < @links.size and @links[last].bucket == bucket and @links[last].next is none
    }
  }
  claim every timer in 0..@links.size {
    if @links[timer].bucket is some(bucket) {
      if @links[timer].previous is some(ahead) {
        ahead < @links.size and @links[ahead].bucket == bucket and @links[ahead].next == timer
      } else {
        @firsts[bucket] == timer
      }
    }
  }
  claim every timer in 0..@links.size {
    if @links[timer].bucket is some(bucket) {
      if @links[timer].next is some(behind) {
        behind < @links.size
          and @links[behind].bucket == bucket
          and @links[behind].previous == timer
          and @pushes.turns[timer] < @pushes.turns[behind]
      } else {
        @lasts[bucket] == timer
      }
    }
  }

  // The links follow the order of the pushes, and skip no timer.
  claim every timer in 0..@links.size {
    if @links[timer].bucket is some(bucket) {
      @firsts[bucket] is some(first)
        and first < @links.size
        and (first == timer or @pushes.turns[first] < @pushes.turns[timer])
    }
  }
  claim every a in 0..@links.size {
    every b in 0..@links.size {
      if a != b
          and @links[a].bucket is not none
          and @links[a].bucket == @links[b].bucket
          and @pushes.turns[a] <= @pushes.turns[b] {
        @links[a].next is some(behind)
          and behind < @links.size
          and (behind == b or @pushes.turns[behind] < @pushes.turns[b])
      }
    }
  }
  claim every bucket: Bucket { (@firsts[bucket] is none) == (@lasts[bucket] is none) }
  claim every bucket: Bucket { @occupied.has(bucket) == (@firsts[bucket] is not none) }

pub fn Queues.new(timer_count: Size) -> Queues {
  claim result.timer_count() == timer_count
  claim every timer in 0..timer_count { result.bucket_of(timer) is none }

  Queues {
    links: List.filled(timer_count, Links {}),
    pushes: proof_only(order.initial(timer_count)),
  }
}

pub fn Queues.timer_count(self) -> Size { @links.size }

pub fn Queues.bucket_of(self, timer: TimerId) -> Bucket? { @links[timer].bucket }

// A timer that was pushed later has a higher turn.
pub spec fn Queues.turn(self, timer: TimerId) -> Int {
  require timer < @timer_count()

  @pushes.turns[timer]
}

pub fn Queues.first(self, bucket: Bucket) -> TimerId? {
  claim if result is some(first) { first < @timer_count() and @bucket_of(first) == bucket }
  claim every timer in 0..@timer_count() {
    if @bucket_of(timer) == bucket {
      result is some(first) and (first == timer or @turn(first) < @turn(timer))
    }
  }

  @firsts[bucket]
}

pub fn Queues.last(self, bucket: Bucket) -> TimerId? {
  claim if result is some(last) { last < @timer_count() and @bucket_of(last) == bucket }
  claim every timer in 0..@timer_count() {
    if @bucket_of(timer) == bucket {
      result is some(last) and (last == timer or @turn(timer) < @turn(last))
    }
  }

  @lasts[bucket]
}

// The bucket's timers, from first to last.
pub fn Queues.timers_in(self, bucket: Bucket) -> List<TimerId> {
  claim every timer in result { timer < @timer_count() and @bucket_of(timer) == bucket }
  claim every timer in 0..@timer_count() {
    if @bucket_of(timer) == bucket { result.has(timer) }
  }

  claim every j in 0..result.size {
    every i in 0..j { @turn(result[i]) < @turn(result[j]) }
  }

  claim terminates

  var timers = List<TimerId>(), next = @firsts[bucket]
  while next is some(timer) {
    invariant if next is some(id) { id < @timer_count() and @bucket_of(id) == bucket }
    invariant every seen in timers {
      seen < @timer_count()
        and @bucket_of(seen) == bucket
        and if next is some(id) { @turn(seen) < @turn(id) }
    }

    invariant every other in 0..@timer_count() {
      if @bucket_of(other) == bucket {
        timers.has(other) or (next is some(id) and (id == other or @turn(id) < @turn(other)))
      }
    }

    decreases if next is some(id) { @pushes.next_turn - @turn(id) } else { 0 }

    timers.push(timer)
    next = @links[timer].next
  }

  timers
}

pub fn Queues.lowest_occupied(self) -> Bucket? {
  claim if result is some(lowest) { @first(lowest) is not none }
  claim every timer in 0..@timer_count() {
    if @bucket_of(timer) is some(bucket) { result is some(lowest) and lowest <= bucket }
  }

  @occupied.lowest()
}

pub fn Queues.push(edit self, bucket: Bucket, timer: TimerId) {
  require timer < @timer_count() and @bucket_of(timer) is none

  claim @timer_count() == old @timer_count() and @bucket_of(timer) == bucket
  claim every other in 0..@timer_count() {
    if other != timer {
      @bucket_of(other) == (old self).bucket_of(other)
        and @turn(other) == (old self).turn(other)
        and @turn(other) < @turn(timer)
    }
  }

  previous = @lasts[bucket]
  @links[timer] = Links { bucket, previous }
  @lasts[bucket] = timer
  @pushes = proof_only(@pushes.with_last(timer))
  if previous is some(ahead) {
    @links[ahead].next = timer
  } else {
    @firsts[bucket] = timer
    @occupied.add(bucket)
  }
}

pub fn Queues.remove(edit self, timer: TimerId) {
  claim @timer_count() == old @timer_count() and @bucket_of(timer) is none
  claim every other in 0..@timer_count() {
    if other != timer {
      @bucket_of(other) == (old self).bucket_of(other) and @turn(other) == (old self).turn(other)
    }
  }

  bucket = @links[timer].bucket else panic("only a queued timer is removed")
  previous = @links[timer].previous
  next = @links[timer].next
  @links[timer] = Links {}
  if previous is some(ahead) { @links[ahead].next = next } else { @firsts[bucket] = next }
  if next is some(behind) { @links[behind].previous = previous } else { @lasts[bucket] = previous }
  if previous is none and next is none { @occupied.remove(bucket) }
}
