// Runs a script on the old list and the wheel side by side, until they first disagree.

part measuring

import ./differences { Difference, Move, agreed, compare_pending }
import ./ledger { Ledger }
import ./legacy { Counter, Legacy, TimerList }
import ./meter { Meter }
import ./operations { perform, perform_all }
import ./progress { Progress }
import ./results { Mismatch, Outcome, Verdict }
import ./script { Budget, Command, Line, Operation, Script, have_timers_below }
import ./ticks { Instant, Span, Tick, TimerId }
import ./wheel { Wheel }

type Pair {
  counter: Counter,
  list: TimerList,
  wheel: Wheel,
  attached: List<List<Operation>>,  // What each timer's firing does.
  now: Instant,
  firings: Int = 0,
  meter: Meter? = none,
}
  claim @attached.size == @wheel.timer_count()
  claim every operations in @attached {
    every operation in operations { operation.timer() < @attached.size }
  }

// Calls `on_firing` with each firing that the two agree on. If `max_worst` isn't 0, it finds that
// many of each side's worst ticks.
pub fn run<E>(
  script: Script,
  max_worst: Size = 0,
  on_firing: fn(Instant, TimerId) fails E,
) -> Outcome {
  proved require have_timers_below(script.lines, script.names.size)

  claim if succeeds {
    (result.verdict is not :firings_differ(_)) == (agreed never failed)
  }

  claim if succeeds and agreed never failed {
    (result.verdict is :agree(_)) == (compare_pending returned :agree(_))
  }

  claim if succeeds {
    Pair.run.calls.size == 1
      and any Pair.run(_, lines, _) returned outcome { lines == script.lines and outcome == result }
  }

  claim if succeeds {
    if result.verdict is :agree(_)
        and (max_worst > 0 or any line in script.lines { line.command is :budget(_) }) {
      result.is_measured()
    } else {
      result.tallies is none
    }
  }

  // Timers are only set and canceled by the script's operations, and by their own firing.
  claim never uses Wheel.start except [perform, Wheel.next_firing]
  claim never uses Wheel.postpone except [perform]
  claim never uses Wheel.cancel except [perform, Wheel.next_firing]
  claim never uses Legacy.start except [perform]
  claim never uses Legacy.postpone except [perform]
  claim never uses Legacy.cancel except [perform]
  claim never uses perform except [Pair.obey]
  claim never uses perform_all except [Pair.advance]

  // Ticks are charged in one place.
  claim never uses Ledger.charge except [Pair.measure]

  // The counter can't move, and neither side can fire, without the answers being compared.
  claim never uses Legacy.advance except [Pair.advance]
  claim never uses Legacy.next_firing except [Pair.advance]
  claim never uses Wheel.next_firing except [Pair.advance]

  var pair = Pair.new(script.first_reading, script.names.size)
  pair.meter = meter_for(script, max_worst, pair.now)
  outcome = pair.run(script.lines, on_firing)

  // Damage to C's memory may only show when it's freed, which has to be before any verdict.
  (take pair.list).close_list()
  (take pair.counter).close_counter()
  outcome
}

fn Pair.new(reading: Tick, timer_count: Size) -> Pair {
  counter = Counter.starting_at(reading)
  list = TimerList.open(counter, timer_count)
  Pair {
    counter,
    list,
    wheel: Wheel.new(reading, timer_count),
    attached: List.filled(timer_count, List<Operation>()),
    now: Instant { elapsed: 0, reading },
  }
}

fn Pair.run<E>(edit self, lines: [Line], on_firing: fn(Instant, TimerId) fails E) -> Outcome {
  proved require have_timers_below(lines, @attached.size)

  // The lines are obeyed in order, and only a mismatch leaves any out.
  claim before Pair.obey(_, command, _) { lines.get(Pair.obey.calls.size)?.command == command }
  claim if succeeds and result.verdict is not :firings_differ(_) {
    Pair.obey.calls.size == lines.size
      and result.ticks == old @now.elapsed + lines.sum(line => line.command.ticks())
  }

  // Neither side is started afresh, and nothing that's attached is lost between two lines.
  claim never uses Wheel.new
  claim never uses Legacy.open
  claim before Pair.obey(pair, _, _) {
    Pair.obey never called
      or (last Pair.obey(earlier, _, _) returned _ and earlier.attached == pair.attached)
  }

  // The run goes no further than the first difference, and that's the one which it reports.
  claim before Legacy.advance(_, _) { agreed never failed }
  claim before Legacy.next_firing(_) { agreed never failed }
  claim if succeeds {
    (result.verdict is not :firings_differ(_)) == (agreed never failed)
  }

  claim if succeeds and result.verdict is :firings_differ(mismatch) {
    mismatch.line_number == lines[Pair.obey.calls.size - 1].number
      and any agreed failed difference {
        difference.tick == mismatch.at.reading
          and difference.list == mismatch.list
          and difference.wheel == mismatch.wheel
      }
  }

  // If they fired alike, the verdict is that of comparing what each has left after the last line.
  claim before Legacy.pending(_) { Pair.obey.calls.size == lines.size and agreed never failed }
  claim if succeeds and result.verdict is not :firings_differ(_) {
    last compare_pending(in_list, in_wheel, at) returned verdict
      and verdict == result.verdict
      and at == @now
      and (last Legacy.pending returned answer and answer == in_list)
      and in_wheel == @wheel.pending()
  }

  claim if succeeds and agreed never failed {
    (result.verdict is :agree(_)) == (compare_pending returned :agree(_))
  }

  // Only a line can set or fire a timer, or move the counter, so that comparison does none of them.
  claim never uses Pair.advance except [Pair.obey]

  claim if succeeds and (old self).is_charged() {
    if result.verdict is :agree(_) and old @meter is not none {
      result.is_measured()
    } else {
      result.tallies is none
    }
  }

  // Each line is noted before it's obeyed, in case the C module fails.
  claim before Pair.obey(_, _, _) {
    last Progress.reach(place) returned _
      and place is :during_line(number)
      and lines.get(Pair.obey.calls.size)?.number == number
  }

  for done, line in lines {
    invariant Pair.obey.calls.size == done and agreed never failed

    invariant (@meter is none) == (old @meter is none)
    invariant if (old self).is_charged() { @is_charged() }

    // Time passes by just what the lines so far have asked for.
    invariant @now.elapsed == old @now.elapsed + lines[..done].sum(each => each.command.ticks())

    Progress.reach(:during_line(line.number))
    @measure(:line_began(line.number))
    @obey(line.command, on_firing) catch Difference(difference) {
      return @outcome(:firings_differ(Mismatch {
        line_number: line.number,
        at: @now.back_to(difference.tick),
        list: difference.list,
        wheel: difference.wheel,
      }))
    }
  }

  Progress.reach(:after_last_line)
  @outcome(compare_pending(@list.pending(), @wheel.pending(), @now))
}

fn Pair.obey<E>(edit self, command: Command, on_firing: fn(Instant, TimerId) fails E) {
  proved require command.has_timers_below(@attached.size)

  claim if succeeds { @now.elapsed == old @now.elapsed + command.ticks() }
  claim if succeeds { ticks_moved(Legacy.advance.calls) == command.ticks() }
  claim before Pair.advance(_, span, _) {
    command is :jump(_) or (command is :tick(_) and span == 1)
  }

  claim if command is :perform(operation) { perform.calls.size == 1 and perform(operation) called }
  claim if command is :attach(_, _) { perform never called }
  claim before perform(_, _, _) { command is :perform(_) or last agreed returned some(_) }
  claim @attached
    == if command is :attach(timer, operation) {
      (old @attached).with_item_at(timer, (old @attached)[timer] + [operation])
    } else {
      old @attached
    }

  // No step is left for a later line's tick, and only a `budget` line changes the budget.
  claim if succeeds and (old self).is_charged() { @is_charged() }
  claim (@meter is none) == (old @meter is none)
  claim if @meter is some(meter) {
    meter.budget == if command is :budget(budget) { budget } else { (old @meter)?.budget }
  }

  // It stops at the first difference, and passes that on.
  claim before Legacy.advance(_, _) { agreed never failed }
  claim before Legacy.next_firing(_) { agreed never failed }
  claim if fails Difference(passed_on) {
    any agreed failed difference { difference == passed_on }
  } else {
    agreed never failed
  }

  match command {
    :perform(operation) => {
      perform(operation, edit @list, edit @wheel)
      @measure(:line_performed)
    }
    :attach(timer, operation) => @attached[timer].push(operation)
    :budget(budget) => @measure(:budget_set(budget))
    :tick(count) => for done in 0..count {
      invariant agreed never failed and ticks_moved(Legacy.advance.calls) == done

      @advance(1, on_firing)
    }
    :jump(count) => {
      // The counter can't show a move of half a lap or more, so a longer jump takes several.
      var left = count
      while left > 0 {
        invariant agreed never failed and ticks_moved(Legacy.advance.calls) == count - left

        hop = min(left, ticks.max_span)
        @advance(u32(hop), on_firing)
        left -= hop
      }
    }
  }
}

spec fn ticks_moved(calls: [CallOf<Legacy.advance>]) -> Int { calls.sum(call => call.args.ticks) }

// Moves the counter, and has both sides catch up with it. Fails at their first Difference.
fn Pair.advance<E>(edit self, span: Span, on_firing: fn(Instant, TimerId) fails E) {
  claim @now.elapsed == old @now.elapsed + span and @attached == old @attached
  claim Legacy.advance.calls.size == 1 and ticks_moved(Legacy.advance.calls) == span

  // The wheel's time is the script's, whatever the C counter answers.
  claim @now.reading == old @now.reading +% span
  claim before Wheel.next_firing(_, now) { now == old @now.reading +% span }

  // Every answer of each side's is compared with the other's, until neither has any left.
  claim before Wheel.next_firing(_, now) { last Legacy.advance returned reading and reading == now }
  claim before agreed(list, wheel, move) {
    Legacy.next_firing.calls.size == agreed.calls.size + 1
      and Wheel.next_firing.calls.size == agreed.calls.size + 1
      and (last Legacy.next_firing returned answer and answer == list)
      and (last Wheel.next_firing returned other and other == wheel)
      and (last Legacy.advance returned reading and move == Move { end: reading, span })
  }

  claim if succeeds { last agreed returned none and @wheel.serving == @now.reading }

  // Whatever the timers do to one another, a move has only so many firings: no more than one for
  // each timer on each reading of the counter.
  claim before Legacy.next_firing(_) { agreed.calls.size <= (1 << 32) * (old @attached).size }

  // Each firing's own operations are performed, once, before either side is asked for another.
  claim before perform_all(operations, _, _) {
    last agreed returned some(firing) and (old @attached).get(firing.timer) == operations
  }

  claim before Legacy.next_firing(_) { perform_all.calls.size == agreed.calls.size }

  // Each tick of the move is charged under the budget that was in force as it began.
  claim before Ledger.charge(_, _, budget, _) { budget == (old @meter)?.budget }
  claim (@meter is none) == (old @meter is none) and @meter?.budget == (old @meter)?.budget
  claim if succeeds { @is_charged() }

  // No other operation is performed.
  claim never uses perform except [perform_all]
  claim before perform(_, _, _) { last agreed returned some(_) }

  // It stops at the first difference, and passes that on.
  claim before Legacy.advance(_, _) { agreed never failed }
  claim before Legacy.next_firing(_) { agreed never failed }
  claim if fails Difference(passed_on) {
    any agreed failed difference { difference == passed_on }
  } else {
    agreed never failed
  }

  // Both sides go by the counter, so comparing them can't show a fault in it.
  reading = @counter.advance(span)
  if reading != @now.reading +% span { legacy.reject_reading() }

  @now = Instant { elapsed: @now.elapsed + span, reading }
  move = Move { end: @now.reading, span }
  loop {
    // Each pass asks each side once. The prover doesn't find this by itself.
    invariant Legacy.next_firing.calls.size == agreed.calls.size
      and Wheel.next_firing.calls.size == agreed.calls.size

    invariant agreed.calls.size + @wheel.most_firings_by(move.end) <= (1 << 32) * @attached.size

    spec before = @wheel
    firing = agreed(@list.next_firing(), @wheel.next_firing(move.end), move) else break
    @firings += 1
    on_firing(@now.back_to(firing.tick), firing.timer)
    perform_all(@attached[firing.timer], edit @list, edit @wheel)
    proof wheel.fewer_firings_are_left(before, @wheel, firing.timer, move.end)
    @measure(:timer_fired(firing.tick))
  }

  @measure(:move_ended)
}

fn Pair.outcome(self, verdict: Verdict) -> Outcome {
  Outcome {
    ticks: if verdict is :firings_differ(mismatch) { mismatch.at.elapsed } else { @now.elapsed },
    firings: @firings,
    list_steps: @list.steps(),
    wheel_steps: @wheel.steps,
    verdict,
    tallies: if verdict is :agree(_) { @meter?.tallies() } else { none },
  }
}
