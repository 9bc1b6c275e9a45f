// With few timers and buckets, the steps often meet in one queue.
type FewTimers = Int where 0 <= it < 6
type FewBuckets = Int where 62 <= it <= 64

test "the queues agree with one plain list" (steps: List<(FewTimers, FewBuckets)>) {
  var queues = Queues.new(6), model = List<(TimerId, Bucket)>()
  for (timer, bucket) in steps {
    if model.find_where(entry => entry.0 == timer) is some(at) {
      expect queues.bucket_of(timer) == model[at].1
      queues.remove(timer)
      model.remove(at)
    } else {
      expect queues.bucket_of(timer) is none
      queues.push(bucket, timer)
      model.push((timer, bucket))
    }

    expect queues.lowest_occupied() == model.map(entry => entry.1).min()
    expect queues.first(bucket)
      == model.first_where(entry => entry.1 == bucket).map(entry => entry.0)
  }

  for (timer, bucket) in model {
    expect queues.first(bucket) == timer
    queues.remove(timer)
  }

  expect queues.lowest_occupied() is none
}
