import random
import ./models/plain_list { PlainList }
import ./ticks { max_span }

fn firings(edit wheel: Wheel, now: Tick) -> List<(Int, Int)> {
  var fired = List<(Int, Int)>()
  while wheel.next_firing(now) is some(firing) { fired.push((firing.timer, firing.tick)) }
  fired
}

test "a timer fires on its tick and not before, from every level and across a wrap" {
  start: Tick = each(0, 63, 0x3fff_ffff, 0x8000_0000, 0xffff_ffc0, 0xffff_ffff)
  delay: Span = each(1, 63, 64, 65, 4095, 4096, 1 << 18, 1 << 24, 1 << 30, max_span)
  var wheel = Wheel.new(start, 1)
  wheel.start(0, delay, none)
  expect firings(edit wheel, start +% (delay - 1)) == []
  expect firings(edit wheel, start +% delay) == [(0, start +% delay)]
  expect firings(edit wheel, start +% delay +% max_span) == []
}

test "a timer that was set from far away fires before one set later for the same tick" {
  var wheel = Wheel.new(0, 3)
  wheel.start(2, 5000, none)
  expect firings(edit wheel, 4000) == []
  wheel.start(1, 1000, none)
  expect firings(edit wheel, 4999) == []
  wheel.start(0, 1, none)
  expect firings(edit wheel, 5000) == [(2, 5000), (1, 5000), (0, 5000)]
}

test "a firing can cancel or restart another timer that's due on the same tick" {
  var wheel = Wheel.new(0, 4)
  for timer in 0..4 { wheel.start(timer, 100, none) }
  expect wheel.next_firing(200) == Firing { timer: 0, tick: 100 }
  wheel.cancel(1)
  wheel.start(2, 7, none)
  expect firings(edit wheel, 200) == [(3, 100), (2, 107)]
}

test "a repeating timer is set again as it fires" {
  var wheel = Wheel.new(0, 2)
  wheel.start(0, 5, 5)
  wheel.start(1, 10, none)
  expect firings(edit wheel, 16) == [(0, 5), (1, 10), (0, 10), (0, 15)]
}

test "the longest jump takes only a few steps" {
  var wheel = Wheel.new(0, 1)
  wheel.start(0, max_span, none)
  expect firings(edit wheel, max_span) == [(0, max_span)]

  // One link, five cascades of a search, an unlink and a link, and then a search and an unlink.
  expect wheel.steps == 1 + 5 * 3 + 2
}

test "the cascades on the way to an answer are listed, until the next is asked for" {
  var wheel = Wheel.new(0xffff_fff0, 3)
  wheel.start(0, 16 + 70, none)
  wheel.start(1, 16 + 71, none)
  wheel.start(2, 16 + 200, none)
  expect wheel.next_firing(199) == Firing { timer: 0, tick: 70 }
  expect wheel.cascades == [
    Cascade { tick: 0, timers: 3, total_steps: 3 + 7 },
    Cascade { tick: 64, timers: 2, total_steps: 3 + 7 + 5 },
  ]

  expect wheel.next_firing(199) == Firing { timer: 1, tick: 71 }
  expect wheel.cascades == []
  expect wheel.next_firing(199) is none
  expect wheel.cascades == [Cascade { tick: 192, timers: 1, total_steps: wheel.steps - 1 }]
}

test "a restart takes an unlink and a link, and canceling an idle timer takes no step" {
  var wheel = Wheel.new(0, 2)
  wheel.start(0, 5, none)
  wheel.start(0, 9, none)
  expect wheel.steps == 3
  wheel.cancel(1)
  expect wheel.steps == 3
  wheel.cancel(0)
  expect wheel.steps == 4
}

test "postponing takes a restart's steps, and does nothing to an idle timer" {
  var wheel = Wheel.new(0, 2)
  wheel.start(0, 5, none)
  wheel.postpone(0, 4)
  expect wheel.steps == 3
  wheel.cancel(0)
  wheel.postpone(each(0, 1), 4)
  expect wheel.steps == 4 and wheel.pending() == []
}

test "timers that are postponed by laps are cascaded at each wrap, and keep their order" {
  var wheel = Wheel.new(0, 3)
  for (timer, laps) in [(2, 2), (1, 1), (0, 2)] {
    wheel.start(timer, 5, none)
    for _ in 0..4 * laps { wheel.postpone(timer, 1 << 30) }
  }

  expect firings(edit wheel, 0xffff_ffff) == []
  expect wheel.next_firing(9) == Firing { timer: 1, tick: 5 }
  expect wheel.cascades.map(cascade => cascade.timers) == [3]
  expect firings(edit wheel, 0xffff_ffff) == []
  expect wheel.next_firing(9) == Firing { timer: 2, tick: 5 }
  expect wheel.cascades.map(cascade => cascade.timers) == [2]
  expect firings(edit wheel, 9) == [(0, 5)]
}

// Spans of every scale, which are often next to a power of two.
fn any_span(edit rng: random.Rng) -> Span {
  scale = 1 << rng.below(32)
  span = if rng.chance(0.5) { scale + rng.below(3) - 1 } else { rng.below(scale) }
  u32(span.clamp(1, max_span))
}

test "the wheel agrees with a plain list" (start: Tick, seed: u32) {
  var rng = random.new(seed), wheel = Wheel.new(start, 12)
  var model = PlainList { serving: start }, now = Int(start)
  for _ in 0..500 {
    timer = rng.below(12)
    match rng.below(10) {
      0 => {
        wheel.cancel(timer)
        model.cancel(timer)
      }
      1..=3 => {
        // Aim for another timer's tick as often as not, since ties are rare by chance.
        tie = rng.choice(model.pending.filter_map(entry => Span.of(entry.due - model.serving)))
        delay: Span = if tie is some(span) and rng.chance(0.5) { span } else { any_span(edit rng) }
        period: Span? = if rng.chance(0.1) { any_span(edit rng) } else { none }
        wheel.start(timer, delay, period)
        model.start(timer, delay, period)
      }
      4 | 5 => for _ in 0..=rng.below(6) {
        delay: Span = if rng.chance(0.5) { max_span } else { any_span(edit rng) }
        wheel.postpone(timer, delay)
        model.postpone(timer, delay)
      }
      else => {
        if model.serving == now { now += any_span(edit rng) }
        expect wheel.next_firing(u32.wrap(now)) == model.next_firing(now)
      }
    }

    expect wheel.pending() == model.listing()
  }
}
