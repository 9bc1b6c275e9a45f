// Runs a script on the old list and the wheel side by side, until they first disagree.

part compare/measuring, compare/moves

import ./differences { Difference, Move, agreed, compare_pending }
import ./ledger { Ledger }
import ./legacy { Counter, Legacy, TimerList }
import ./meter { Meter }
import ./operations { perform, perform_all }
import ./progress { Progress }
import ./results { Mismatch, Outcome, Verdict }
import ./script { Budget, Command, Line, Operation, Script, have_timers_below }
import ./ticks { Firing, Instant, Span, Tick, TimerId }
import ./wheel { Wheel }

type Pair {
  counter: Counter,
  list: TimerList,
  wheel: Wheel,
  attached: List<List<Operation>>,  // What each timer's firing does.
  now: Instant,
  firings: Int = 0,
  meter: Meter? = none,
}
  claim @attached.size == @wheel.timer_count()
  claim every operations in @attached {
    every operation in operations { operation.timer() < @attached.size }
  }

// Calls `on_firing` with each firing that the two agree on. If `max_worst` isn't 0, it finds that
// many of each side's worst ticks.
pub fn run<E>(
  script: Script,
  max_worst: Size = 0,
  on_firing: fn(Instant, TimerId) fails E,
) -> Outcome {
  proved require have_timers_below(script.lines, script.names.size)

  claim if succeeds {
    (result.verdict is not :firings_differ(_)) == (agreed never failed)
  }

  claim if succeeds and agreed never failed {
    (result.verdict is :agree(_)) == (compare_pending returned :agree(_))
  }

  claim if succeeds {
    Pair.run.calls.size == 1
      and any Pair.run(_, lines, _) returned outcome { lines == script.lines and outcome == result }
  }

  claim if succeeds {
    if result.verdict is :agree(_)
        and (max_worst > 0 or any line in script.lines { line.command is :budget(_) }) {
      result.is_measured()
    } else {
      result.tallies is none
    }
  }

  // Timers are only set and canceled by the script's operations, and by their own firing.
  claim never uses Wheel.start except [perform, Wheel.next_firing]
  claim never uses Wheel.postpone except [perform]
  claim never uses Wheel.cancel except [perform, Wheel.next_firing]
  claim never uses Legacy.start except [perform]
  claim never uses Legacy.postpone except [perform]
  claim never uses Legacy.cancel except [perform]
  claim never uses perform except [Pair.obey]
  claim never uses perform_all except [Pair.catch_up]

  // Ticks are charged in one place.
  claim never uses Ledger.charge except [Pair.measure]

  // The counter can't move, and neither side can fire, without the answers being compared.
  claim never uses Legacy.advance except [Pair.advance]
  claim never uses Pair.catch_up except [Pair.advance]
  claim never uses Pair.next_firing except [Pair.catch_up]
  claim never uses Legacy.next_firing except [Pair.next_firing]
  claim never uses Wheel.next_firing except [Pair.next_firing]
  claim never uses agreed except [Pair.next_firing]

  var pair = Pair.new(script.first_reading, script.names.size)
  pair.meter = meter_for(script, max_worst, pair.now)
  outcome = pair.run(script.lines, on_firing)

  // Damage to C's memory may only show when it's freed, which has to be before any verdict.
  (take pair.list).close_list()
  (take pair.counter).close_counter()
  outcome
}

fn Pair.new(reading: Tick, timer_count: Size) -> Pair {
  counter = Counter.starting_at(reading)
  list = TimerList.open(counter, timer_count)
  Pair {
    counter,
    list,
    wheel: Wheel.new(reading, timer_count),
    attached: List.filled(timer_count, List<Operation>()),
    now: Instant { elapsed: 0, reading },
  }
}

fn Pair.run<E>(edit self, lines: [Line], on_firing: fn(Instant, TimerId) fails E) -> Outcome {
  proved require have_timers_below(lines, @attached.size)

  // The lines are obeyed in order, and only a mismatch leaves any out.
  claim before Pair.obey(_, command, _) { lines.get(Pair.obey.calls.size)?.command == command }
  claim if succeeds and result.verdict is not :firings_differ(_) {
    Pair.obey.calls.size == lines.size
      and result.ticks == old @now.elapsed + lines.sum(line => line.command.ticks())
  }

  // Neither side is started afresh, and nothing that's attached is lost between two lines.
  claim never uses Wheel.new
  claim never uses Legacy.open
  claim before Pair.obey(pair, _, _) {
    Pair.obey never called
      or (last Pair.obey(earlier, _, _) returned _ and earlier.attached == pair.attached)
  }

  // The run goes no further than the first difference, and that's the one which it reports.
  claim before Legacy.advance(_, _) { agreed never failed }
  claim before Legacy.next_firing(_) { agreed never failed }
  claim if succeeds {
    (result.verdict is not :firings_differ(_)) == (agreed never failed)
  }

  claim if succeeds and result.verdict is :firings_differ(mismatch) {
    mismatch.line_number == lines[Pair.obey.calls.size - 1].number and was_found(Difference {
      tick: mismatch.at.reading,
      list: mismatch.list,
      wheel: mismatch.wheel,
    })
  }

  // If they fired alike, the verdict is that of comparing what each has left after the last line.
  claim before Legacy.pending(_) { Pair.obey.calls.size == lines.size and agreed never failed }
  claim if succeeds and result.verdict is not :firings_differ(_) {
    last compare_pending(in_list, in_wheel, at) returned verdict
      and verdict == result.verdict
      and at == @now
      and (last Legacy.pending returned answer and answer == in_list)
      and in_wheel == @wheel.pending()
  }

  claim if succeeds and agreed never failed {
    (result.verdict is :agree(_)) == (compare_pending returned :agree(_))
  }

  // Only a line can set or fire a timer, or move the counter, so that comparison does none of them.
  claim never uses Pair.advance except [Pair.obey]

  claim if succeeds and (old self).is_charged() {
    if result.verdict is :agree(_) and old @meter is not none {
      result.is_measured()
    } else {
      result.tallies is none
    }
  }

  // Each line is noted before it's obeyed, in case the C module fails.
  claim before Pair.obey(_, _, _) {
    last Progress.reach(place) returned _
      and place is :during_line(number)
      and lines.get(Pair.obey.calls.size)?.number == number
  }

  for done, line in lines {
    invariant Pair.obey.calls.size == done and agreed never failed

    invariant (@meter is none) == (old @meter is none)
    invariant if (old self).is_charged() { @is_charged() }

    // Time passes by just what the lines so far have asked for.
    invariant @now.elapsed == old @now.elapsed + lines[..done].sum(each => each.command.ticks())

    Progress.reach(:during_line(line.number))
    @measure(:line_began(line.number))
    @obey(line.command, on_firing) catch Difference(difference) {
      return @outcome(:firings_differ(Mismatch {
        line_number: line.number,
        at: @now.back_to(difference.tick),
        list: difference.list,
        wheel: difference.wheel,
      }))
    }
  }

  Progress.reach(:after_last_line)
  @outcome(compare_pending(@list.pending(), @wheel.pending(), @now))
}

fn Pair.obey<E>(edit self, command: Command, on_firing: fn(Instant, TimerId) fails E) {
  proved require command.has_timers_below(@attached.size)

  claim if succeeds { @now.elapsed == old @now.elapsed + command.ticks() }
  claim if succeeds { ticks_moved(Legacy.advance.calls) == command.ticks() }
  claim before Pair.advance(_, span, _) {
    command is :jump(_) or (command is :tick(_) and span == 1)
  }

  claim if command is :perform(operation) { perform.calls.size == 1 and perform(operation) called }
  claim if command is :attach(_, _) { perform never called }
  claim before perform(_, _, _) { command is :perform(_) or last agreed returned some(_) }
  claim @attached
    == if command is :attach(timer, operation) {
      (old @attached).with_item_at(timer, (old @attached)[timer] + [operation])
    } else {
      old @attached
    }

  // No step is left for a later line's tick, and only a `budget` line changes the budget.
  claim if succeeds and (old self).is_charged() { @is_charged() }
  claim (@meter is none) == (old @meter is none)
  claim if @meter is some(meter) {
    meter.budget == if command is :budget(budget) { budget } else { (old @meter)?.budget }
  }

  // It passes on any difference that's found.
  claim if fails Difference(difference) { was_found(difference) } else { agreed never failed }

  match command {
    :perform(operation) => {
      perform(operation, edit @list, edit @wheel)
      @measure(:line_performed)
    }
    :attach(timer, operation) => @attached[timer].push(operation)
    :budget(budget) => @measure(:budget_set(budget))
    :tick(count) => for done in 0..count {
      invariant agreed never failed and ticks_moved(Legacy.advance.calls) == done

      @advance(1, on_firing)
    }
    :jump(count) => {
      // The counter can't show a move of half a lap or more, so a longer jump takes several.
      var left = count
      while left > 0 {
        invariant agreed never failed and ticks_moved(Legacy.advance.calls) == count - left

        hop = min(left, ticks.max_span)
        @advance(u32(hop), on_firing)
        left -= hop
      }
    }
  }
}

fn Pair.outcome(self, verdict: Verdict) -> Outcome {
  Outcome {
    ticks: if verdict is :firings_differ(mismatch) { mismatch.at.elapsed } else { @now.elapsed },
    firings: @firings,
    list_steps: @list.steps(),
    wheel_steps: @wheel.steps,
    verdict,
    tallies: if verdict is :agree(_) { @meter?.tallies() } else { none },
  }
}
