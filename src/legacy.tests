// These tests call the real C code.
import ./ticks { max_span }

fn firings(edit list: TimerList) -> List<(Int, Int)> {
  var fired = List<(Int, Int)>()
  while list.next_firing() is some(firing) { fired.push((firing.timer, firing.tick)) }
  fired
}

test "the counter wraps" {
  var counter = Counter.starting_at(0xffff_fffe)
  expect counter.advance(1) == 0xffff_ffff
  expect counter.advance(1) == 0
  expect counter.advance(max_span) == max_span
}

test "timers fire by deadline across a wrap, and ties in the order they were set" {
  var counter = Counter.starting_at(0xffff_fffe), list = TimerList.open(counter, 4)
  list.start(3, 5, none)
  list.start(2, 1, none)
  list.start(1, 5, none)
  list.start(0, 6, none)
  expect firings(edit list) == []

  _ = counter.advance(5)
  expect firings(edit list) == [(2, 0xffff_ffff), (3, 3), (1, 3)]
}

test "a timer that's canceled or restarted doesn't fire at its old deadline" {
  var counter = Counter.starting_at(0), list = TimerList.open(counter, 3)
  for timer in 0..3 { list.start(timer, 5, none) }
  _ = counter.advance(10)
  expect list.next_firing() == Firing { timer: 0, tick: 5 }

  // The delay counts from the firing, and not from where the counter has jumped to.
  list.start(2, 3, none)
  list.cancel(1)
  list.cancel(1)
  expect firings(edit list) == [(2, 8)]
}

test "a repeating timer misses no period in a jump" {
  var counter = Counter.starting_at(0), list = TimerList.open(counter, 1)
  list.start(0, 1, 3)
  _ = counter.advance(9)
  expect firings(edit list) == [(0, 1), (0, 4), (0, 7)]
}

test "the longest delay isn't taken for a deadline in the past" {
  var counter = Counter.starting_at(7), list = TimerList.open(counter, 1)
  list.start(0, max_span, none)
  expect firings(edit list) == []
  _ = counter.advance(max_span - 1)
  expect firings(edit list) == []
  _ = counter.advance(1)
  expect firings(edit list) == [(0, max_span + 7)]
}

test "two deadlines that are the longest delay apart keep their order" {
  start: Tick = each(0, 0x7fff_fffb, 0x8000_0000, 0xffff_fffb, 0xffff_ffff)
  var counter = Counter.starting_at(start), list = TimerList.open(counter, 3)
  list.start(0, 5, none)
  list.start(1, 5, none)
  due = counter.advance(5)
  expect list.next_firing() == Firing { timer: 0, tick: due }

  // A deadline is only this far from another while that one is due and has yet to fire.
  list.start(2, max_span, none)
  expect firings(edit list) == [(1, due)]
  _ = counter.advance(max_span - 1)
  expect firings(edit list) == []
  _ = counter.advance(1)
  expect firings(edit list) == [(2, due +% max_span)]
}

test "each start walks past the earlier deadlines" {
  counter = Counter.starting_at(0)
  var list = TimerList.open(counter, 4)
  for timer in 0..4 { list.start(timer, 10, none) }
  expect list.steps() == 4 + (0 + 1 + 2 + 3)
}

test "a restart takes an unlink and a link, and canceling an idle timer takes no step" {
  counter = Counter.starting_at(0)
  var list = TimerList.open(counter, 2)
  list.start(0, 5, none)
  list.start(0, 9, none)
  expect list.steps() == 3
  list.cancel(1)
  expect list.steps() == 3
  list.cancel(0)
  expect list.steps() == 4
}

test "pending timers are listed in the order they'd fire, without a step" {
  counter = Counter.starting_at(0xffff_fffe)
  var list = TimerList.open(counter, 4)
  expect list.pending() == []

  list.start(3, 5, none)
  list.start(1, 5, 30)
  list.start(2, 1, none)
  steps = list.steps()
  expect list.pending() == [
    PendingTimer { timer: 2, due: 0xffff_ffff, period: none },
    PendingTimer { timer: 3, due: 3, period: none },
    PendingTimer { timer: 1, due: 3, period: 30 },
  ]
  expect list.steps() == steps
}

test "a postponed timer keeps its period, and goes behind those with its new deadline" {
  var counter = Counter.starting_at(0xffff_fffe), list = TimerList.open(counter, 2)
  list.start(0, 1, 4)
  list.start(1, 6, none)
  list.postpone(0, 2)
  list.postpone(0, 3)
  _ = counter.advance(10)
  expect firings(edit list) == [(1, 4), (0, 4), (0, 8)]
}

test "postponing takes a restart's steps, and does nothing to an idle timer" {
  counter = Counter.starting_at(0)
  var list = TimerList.open(counter, 2)
  list.start(0, 5, none)
  list.postpone(0, 4)
  expect list.steps() == 3
  list.cancel(0)
  list.postpone(each(0, 1), 4)
  expect list.steps() == 4 and list.pending() == []
}

test "a timer that's postponed by laps isn't early, and holds up no other" {
  start: Tick = each(0, 0x8000_0000, 0xffff_ffff)
  times = each(1..=5)
  var counter = Counter.starting_at(start), list = TimerList.open(counter, 2)
  list.start(0, 5, none)
  for _ in 0..times { list.postpone(0, max_span) }
  for _ in 0..times {
    list.start(1, max_span, none)
    now = counter.advance(max_span)
    expect firings(edit list) == [(1, now)]
  }

  _ = counter.advance(4)
  expect firings(edit list) == []
  due = counter.advance(1)
  expect firings(edit list) == [(0, due)]
}

test "pending timers with the same reading are told apart by their laps" {
  counter = Counter.starting_at(0xffff_fffe)
  var list = TimerList.open(counter, 2)
  list.start(0, 5, none)
  for _ in 0..8 { list.postpone(0, 1 << 30) }
  list.start(1, 5, none)
  expect list.pending() == [
    PendingTimer { timer: 1, due: 3, period: none },
    PendingTimer { timer: 0, due: 3, whole_laps: 2, period: none },
  ]
}
