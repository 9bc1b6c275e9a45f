// Runs a script on the old list and the wheel side by side, until they first disagree.

import ./legacy { Counter, TimerList }
import ./script { Command, Line, Operation, Script }
import ./ticks { Firing, Span, Tick, TimerId }
import ./wheel { Wheel }

// A tick, as the number since the script began and as the counter showed it.
pub data Instant { elapsed: Int, reading: Tick }

// What each side fired next on one tick. None means that it fired nothing more on that tick.
data Difference { tick: Tick, list: Firing?, wheel: Firing? }

pub data Mismatch { line_number: Int, at: Instant, list: Firing?, wheel: Firing? }

// The counts stop at the mismatch, if there is one.
pub data Outcome {
  ticks: Int,
  firings: Int,
  list_steps: Int,
  wheel_steps: Int,
  mismatch: Mismatch?,
}

// One move of the counter, which covers the `span` ticks up to and including `end`.
type Move { end: Tick, span: Span }

type Pair {
  counter: Counter,
  list: TimerList,
  wheel: Wheel,
  attached: List<List<Operation>>,  // What each timer's firing does.
  now: Instant,
  firings: Int = 0,
}

// Calls `on_firing` with each firing that the two agree on.
pub fn run<E>(script: Script, on_firing: fn(Instant, TimerId) fails E) -> Outcome {
  var pair = Pair.new(script.first_reading, script.names.size)
  pair.run(script.lines, on_firing)
}

fn Pair.new(reading: Tick, timer_count: Size) -> Pair {
  counter = Counter.starting_at(reading)
  list = TimerList.open(counter, timer_count)
  Pair {
    counter,
    list,
    wheel: Wheel.new(reading, timer_count),
    attached: List.filled(timer_count, List<Operation>()),
    now: Instant { elapsed: 0, reading },
  }
}

fn Pair.run<E>(edit self, lines: [Line], on_firing: fn(Instant, TimerId) fails E) -> Outcome {
  for line in lines {
    @obey(line.command, on_firing) catch Difference(difference) {
      return @outcome(Mismatch {
        line_number: line.number,
        at: @instant_of(difference.tick),
        list: difference.list,
        wheel: difference.wheel,
      })
    }
  }

  @outcome(none)
}

fn Pair.obey<E>(edit self, command: Command, on_firing: fn(Instant, TimerId) fails E) {
  match command {
    :perform(operation) => perform(operation, edit @list, edit @wheel)
    :attach(timer, operation) => @attached[timer].push(operation)
    :tick(count) => for _ in 0..count { @advance(1, on_firing) }
    :jump(count) => {
      // The counter can't show a move of half a lap or more, so a longer jump takes several.
      var left = count
      while left > 0 {
        hop = min(left, ticks.max_span)
        @advance(u32(hop), on_firing)
        left -= hop
      }
    }
  }
}

fn perform(operation: Operation, edit list: TimerList, edit wheel: Wheel) {
  match operation {
    :start(timer, delay) => {
      list.start(timer, delay, none)
      wheel.start(timer, delay, none)
    }
    :repeat(timer, period) => {
      list.start(timer, period, period)
      wheel.start(timer, period, period)
    }
    :cancel(timer) => {
      list.cancel(timer)
      wheel.cancel(timer)
    }
  }
}

// Moves the counter, and has both sides catch up with it. Fails at their first Difference.
fn Pair.advance<E>(edit self, span: Span, on_firing: fn(Instant, TimerId) fails E) {
  @now = Instant { elapsed: @now.elapsed + span, reading: @counter.advance(span) }
  move = Move { end: @now.reading, span }
  while agreed(@list.next_firing(), @wheel.next_firing(move.end), move) is some(firing) {
    @firings += 1
    on_firing(@instant_of(firing.tick), firing.timer)
    for operation in @attached[firing.timer] { perform(operation, edit @list, edit @wheel) }
  }
}

// Returns the answer that both sides gave, or fails with the earliest tick on which they differ.
fn agreed(list: Firing?, wheel: Firing?, move: Move) -> Firing? {
  claim succeeds == (list == wheel)
  claim if succeeds { result == list }

  if list == wheel { return list }

  // A faulty side may fire a timer whose own tick is outside the move. It still fired during it.
  named = [list, wheel].filter_map(firing => firing?.tick).filter(tick => move.covers(tick))
  tick = named.max_by(tick => move.end -% tick) else move.end
  fail Difference { tick, list: move.fired_by(tick, list), wheel: move.fired_by(tick, wheel) }
}

fn Move.covers(self, tick: Tick) -> Bool { @end -% tick < @span }

// Leaves out a firing that belongs to a later tick of the move.
fn Move.fired_by(self, tick: Tick, answer: Firing?) -> Firing? {
  if answer is some(firing) and @covers(firing.tick) and firing.tick != tick {
    none
  } else {
    answer
  }
}

// The tick has to be one of the latest move's.
fn Pair.instant_of(self, tick: Tick) -> Instant {
  Instant { elapsed: @now.elapsed - Int(@now.reading -% tick), reading: tick }
}

fn Pair.outcome(self, mismatch: Mismatch?) -> Outcome {
  Outcome {
    ticks: mismatch?.at.elapsed else @now.elapsed,
    firings: @firings,
    list_steps: @list.steps(),
    wheel_steps: @wheel.steps,
    mismatch,
  }
}
