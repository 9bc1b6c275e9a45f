// A queue of timers for each bucket. They're doubly linked, so every operation takes constant time.

import ./buckets { Bucket }
import ./occupancy { Occupancy }
import ./ticks { TimerId }

type Links { bucket: Bucket? = none, previous: TimerId? = none, next: TimerId? = none }

pub type Queues {
  links: List<Links>,
  firsts: [TimerId?; buckets.count] = [none; buckets.count],
  lasts: [TimerId?; buckets.count] = [none; buckets.count],
  occupied: Occupancy = Occupancy.new(),
}

pub fn Queues.new(timer_count: Size) -> Queues {
  Queues { links: List.filled(timer_count, Links {}) }
}

pub fn Queues.bucket_of(self, timer: TimerId) -> Bucket? { @links[timer].bucket }

pub fn Queues.first(self, bucket: Bucket) -> TimerId? { @firsts[bucket] }

pub fn Queues.lowest_occupied(self) -> Bucket? { @occupied.lowest() }

pub fn Queues.push(edit self, bucket: Bucket, timer: TimerId) {
  require @bucket_of(timer) is none

  previous = @lasts[bucket]
  @links[timer] = Links { bucket, previous }
  @lasts[bucket] = timer
  if previous is some(ahead) {
    @links[ahead].next = timer
  } else {
    @firsts[bucket] = timer
    @occupied.add(bucket)
  }
}

pub fn Queues.remove(edit self, timer: TimerId) {
  bucket = @links[timer].bucket else panic("only a queued timer is removed")
  previous = @links[timer].previous
  next = @links[timer].next
  @links[timer] = Links {}
  if previous is some(ahead) { @links[ahead].next = next } else { @firsts[bucket] = next }
  if next is some(behind) { @links[behind].previous = previous } else { @lasts[bucket] = previous }
  if previous is none and next is none { @occupied.remove(bucket) }
}
