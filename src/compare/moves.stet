// One move of the counter, and the firings that it brings.

part of compare

spec fn ticks_moved(calls: [CallOf<Legacy.advance>]) -> Int { calls.sum(call => call.args.ticks) }

// Whether comparing two answers has shown this difference.
spec fn was_found(difference: Difference) -> Bool {
  any agreed failed found { found == difference }
}

// Moves the counter, and has both sides catch up with it. Fails at their first Difference.
fn Pair.advance<E>(edit self, span: Span, on_firing: fn(Instant, TimerId) fails E) {
  claim @now.elapsed == old @now.elapsed + span and @attached == old @attached
  claim Legacy.advance.calls.size == 1 and ticks_moved(Legacy.advance.calls) == span

  // The wheel's time is the script's, whatever the C counter answers.
  claim @now.reading == old @now.reading +% span
  claim before Pair.next_firing(_, move) {
    move == Move { end: old @now.reading +% span, span }
      and (last Legacy.advance returned reading and reading == move.end)
  }

  // Both sides catch up once, until neither has any firing left or they differ.
  claim Pair.catch_up.calls.size == 1
  claim if succeeds { last agreed returned none and @wheel.serving == @now.reading }
  claim if fails Difference(difference) { was_found(difference) } else { agreed never failed }

  // No operation is performed but a firing's.
  claim never uses perform except [perform_all]
  claim before perform(_, _, _) { last agreed returned some(_) }

  // Each tick of the move is charged under the budget that was in force as it began.
  claim before Ledger.charge(_, _, budget, _) { budget == (old @meter)?.budget }
  claim (@meter is none) == (old @meter is none) and @meter?.budget == (old @meter)?.budget
  claim if succeeds { @is_charged() }

  // Both sides go by the counter, so comparing them can't show a fault in it.
  reading = @counter.advance(span)
  if reading != @now.reading +% span { legacy.reject_reading() }

  @now = Instant { elapsed: @now.elapsed + span, reading }
  @catch_up(Move { end: reading, span }, on_firing)
}

// Takes the move's firings one at a time, and performs what's attached to each.
fn Pair.catch_up<E>(edit self, move: Move, on_firing: fn(Instant, TimerId) fails E) {
  claim @now == old @now and @attached == old @attached

  // Whatever the timers do to one another, a move has only so many firings.
  claim before Legacy.next_firing(_) { agreed.calls.size <= ticks_per_lap * (old @attached).size }

  // Each firing's own operations are performed, once, before either side is asked for another.
  claim before Legacy.next_firing(_) { perform_all.calls.size == agreed.calls.size }
  claim before perform_all(operations, _, _) {
    last agreed returned some(firing) and (old @attached).get(firing.timer) == operations
  }

  loop {
    invariant agreed.calls.size + most_firings_by(@wheel, move.end)
      <= ticks_per_lap * @attached.size

    firing = @next_firing(move) else break
    @firings += 1
    on_firing(@now.back_to(firing.tick), firing.timer)
    perform_all(@attached[firing.timer], edit @list, edit @wheel)
    @measure(:timer_fired(firing.tick))
  }

  @measure(:move_ended)
}

// Asks each side once, and compares their answers.
fn Pair.next_firing(edit self, move: Move) -> Firing? {
  claim Legacy.next_firing.calls.size == 1 and Wheel.next_firing.calls.size == 1
  claim agreed.calls.size == 1
  claim before Wheel.next_firing(_, now) { now == move.end }
  claim before agreed(list, wheel, compared) {
    compared == move
      and (last Legacy.next_firing returned answer and answer == list)
      and (last Wheel.next_firing returned other and other == wheel)
  }

  // The wheel can't go on firing forever.
  claim if succeeds and result is not none {
    most_firings_by(@wheel, move.end) < most_firings_by(old @wheel, move.end)
  } by {
    if result is some(firing) {
      fewer_firings_are_left(old @wheel, @wheel, firing.timer, move.end)
    }
  }

  agreed(@list.next_firing(), @wheel.next_firing(move.end), move)
}
