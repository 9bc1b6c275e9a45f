// Runs a script on the old list and the wheel side by side, until they first disagree.

part compare/lines, compare/moves, compare/measuring

import ./differences { Difference, Move, agreed, compare_pending }
import ./firing_bound { fewer_firings_are_left, most_firings_by }
import ./ledger { Ledger }
import ./legacy { Counter, Legacy, TimerList }
import ./meter { Meter }
import ./operations { perform, perform_all }
import ./progress { Progress }
import ./results { Mismatch, Outcome, Verdict }
import ./script { Budget, Command, Line, Operation, Script, have_timers_below }
import ./ticks { Firing, Instant, Span, Tick, TimerId, ticks_per_lap }
import ./wheel { Wheel }

type Pair {
  counter: Counter,
  list: TimerList,
  wheel: Wheel,
  attached: List<List<Operation>>,  // What each timer's firing does.
  now: Instant,
  firings: Int = 0,
  meter: Meter? = none,
}
  claim @attached.size == @wheel.timer_count()
  claim every operations in @attached {
    every operation in operations { operation.timer() < @attached.size }
  }

// Calls `on_firing` with each firing that the two agree on. If `max_worst` isn't 0, it finds that
// many of each side's worst ticks.
pub fn run<E>(
  script: Script,
  max_worst: Size = 0,
  on_firing: fn(Instant, TimerId) fails E,
) -> Outcome {
  proved require have_timers_below(script.lines, script.names.size)

  claim if succeeds {
    (result.verdict is not :firings_differ(_)) == (agreed never failed)
  }

  claim if succeeds and agreed never failed {
    (result.verdict is :agree(_)) == (compare_pending returned :agree(_))
  }

  claim if succeeds {
    Pair.run.calls.size == 1
      and any Pair.run(_, lines, _) returned outcome { lines == script.lines and outcome == result }
  }

  claim if succeeds {
    if result.verdict is :agree(_)
        and (max_worst > 0 or any line in script.lines { line.command is :budget(_) }) {
      result.is_measured()
    } else {
      result.tallies is none
    }
  }

  // Timers are only set and canceled by the script's operations, and by their own firing.
  claim never uses Wheel.start except [perform, Wheel.next_firing]
  claim never uses Wheel.postpone except [perform]
  claim never uses Wheel.cancel except [perform, Wheel.next_firing]
  claim never uses Legacy.start except [perform]
  claim never uses Legacy.postpone except [perform]
  claim never uses Legacy.cancel except [perform]
  claim never uses perform except [Pair.obey]
  claim never uses perform_all except [Pair.catch_up]

  // Ticks are charged in one place.
  claim never uses Ledger.charge except [Pair.measure]

  // The counter can't move, and neither side can fire, without the answers being compared.
  claim never uses Legacy.advance except [Pair.advance]
  claim never uses Pair.catch_up except [Pair.advance]
  claim never uses Pair.next_firing except [Pair.catch_up]
  claim never uses Legacy.next_firing except [Pair.next_firing]
  claim never uses Wheel.next_firing except [Pair.next_firing]
  claim never uses agreed except [Pair.next_firing]

  var pair = Pair.new(script.first_reading, script.names.size)
  pair.meter = meter_for(script, max_worst, pair.now)
  outcome = pair.run(script.lines, on_firing)

  // Damage to C's memory may only show when it's freed, which has to be before any verdict.
  (take pair.list).close_list()
  (take pair.counter).close_counter()
  outcome
}

fn Pair.new(reading: Tick, timer_count: Size) -> Pair {
  counter = Counter.starting_at(reading)
  list = TimerList.open(counter, timer_count)
  Pair {
    counter,
    list,
    wheel: Wheel.new(reading, timer_count),
    attached: List.filled(timer_count, List<Operation>()),
    now: Instant { elapsed: 0, reading },
  }
}

fn Pair.run<E>(edit self, lines: [Line], on_firing: fn(Instant, TimerId) fails E) -> Outcome {
  proved require have_timers_below(lines, @attached.size)

  // The lines are obeyed once, and neither side is started afresh.
  claim before Pair.obey_all(_, given, _) { given == lines and Pair.obey_all never called }
  claim never uses Wheel.new
  claim never uses Legacy.open

  // A mismatch in the firings is the verdict.
  claim if succeeds {
    (result.verdict is not :firings_differ(_)) == (agreed never failed)
  }

  claim if succeeds {
    if result.verdict is :firings_differ(mismatch) {
      last Pair.obey_all returned found and found == mismatch
    } else {
      result.ticks == old @now.elapsed + lines.sum(line => line.command.ticks())
    }
  }

  // If they fired alike, the verdict is that of comparing what each has left after the last line.
  claim before Legacy.pending(_) { last Pair.obey_all returned none and agreed never failed }
  claim if succeeds and result.verdict is not :firings_differ(_) {
    last compare_pending(in_list, in_wheel, at) returned verdict
      and verdict == result.verdict
      and at == @now
      and (last Legacy.pending returned answer and answer == in_list)
      and in_wheel == @wheel.pending()
  }

  claim if succeeds and agreed never failed {
    (result.verdict is :agree(_)) == (compare_pending returned :agree(_))
  }

  // Only a line can set or fire a timer, or move the counter, so that comparison does none of them.
  claim never uses Pair.obey except [Pair.obey_all]
  claim never uses Pair.advance except [Pair.obey]

  claim if succeeds and (old self).is_charged() {
    if result.verdict is :agree(_) and old @meter is not none {
      result.is_measured()
    } else {
      result.tallies is none
    }
  }

  if @obey_all(lines, on_firing) is some(mismatch) { return @outcome(:firings_differ(mismatch)) }

  Progress.reach(:after_last_line)
  @outcome(compare_pending(@list.pending(), @wheel.pending(), @now))
}

fn Pair.outcome(self, verdict: Verdict) -> Outcome {
  Outcome {
    ticks: if verdict is :firings_differ(mismatch) { mismatch.at.elapsed } else { @now.elapsed },
    firings: @firings,
    list_steps: @list.steps(),
    wheel_steps: @wheel.steps,
    verdict,
    tallies: if verdict is :agree(_) { @meter?.tallies() } else { none },
  }
}
