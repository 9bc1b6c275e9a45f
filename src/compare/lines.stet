// Obeys a script's lines, on both sides.

part of compare

// Returns the first mismatch in the firings, if there is one.
fn Pair.obey_all<E>(
  edit self,
  lines: [Line],
  on_firing: fn(Instant, TimerId) fails E,
) -> Mismatch? {
  proved require have_timers_below(lines, @attached.size)

  // The lines are obeyed in order, and only a mismatch leaves any out.
  claim before Pair.obey(_, command, _) { lines.get(Pair.obey.calls.size)?.command == command }
  claim if succeeds and result is none {
    Pair.obey.calls.size == lines.size
      and @now.elapsed == old @now.elapsed + lines.sum(line => line.command.ticks())
  }

  // Nothing that's attached is lost between two lines.
  claim before Pair.obey(pair, _, _) {
    Pair.obey never called
      or (last Pair.obey(earlier, _, _) returned _ and earlier.attached == pair.attached)
  }

  // The run goes no further than the first difference, and that's the one which it reports.
  claim before Legacy.advance(_, _) { agreed never failed }
  claim before Legacy.next_firing(_) { agreed never failed }
  claim if succeeds { (result is none) == (agreed never failed) }
  claim if succeeds and result is some(mismatch) {
    mismatch.line_number == lines[Pair.obey.calls.size - 1].number and was_found(Difference {
      tick: mismatch.at.reading,
      list: mismatch.list,
      wheel: mismatch.wheel,
    })
  }

  claim (@meter is none) == (old @meter is none)
  claim if succeeds and result is none and (old self).is_charged() { @is_charged() }

  // Each line is noted before it's obeyed, in case the C module fails.
  claim before Pair.obey(_, _, _) {
    last Progress.reach(place) returned _
      and place is :during_line(number)
      and lines.get(Pair.obey.calls.size)?.number == number
  }

  for done, line in lines {
    invariant Pair.obey.calls.size == done and agreed never failed

    invariant (@meter is none) == (old @meter is none)
    invariant if (old self).is_charged() { @is_charged() }

    // Time passes by just what the lines so far have asked for.
    invariant @now.elapsed == old @now.elapsed + lines[..done].sum(each => each.command.ticks())

    Progress.reach(:during_line(line.number))
    @measure(:line_began(line.number))
    @obey(line.command, on_firing) catch Difference(difference) {
      return Mismatch {
        line_number: line.number,
        at: @now.back_to(difference.tick),
        list: difference.list,
        wheel: difference.wheel,
      }
    }
  }

  none
}

fn Pair.obey<E>(edit self, command: Command, on_firing: fn(Instant, TimerId) fails E) {
  proved require command.has_timers_below(@attached.size)

  claim if succeeds { @now.elapsed == old @now.elapsed + command.ticks() }
  claim if succeeds { ticks_moved(Legacy.advance.calls) == command.ticks() }
  claim before Pair.advance(_, span, _) {
    command is :jump(_) or (command is :tick(_) and span == 1)
  }

  claim if command is :perform(operation) { perform.calls.size == 1 and perform(operation) called }
  claim if command is :attach(_, _) { perform never called }
  claim before perform(_, _, _) { command is :perform(_) or last agreed returned some(_) }
  claim @attached
    == if command is :attach(timer, operation) {
      (old @attached).with_item_at(timer, (old @attached)[timer] + [operation])
    } else {
      old @attached
    }

  // No step is left for a later line's tick, and only a `budget` line changes the budget.
  claim if succeeds and (old self).is_charged() { @is_charged() }
  claim (@meter is none) == (old @meter is none)
  claim if @meter is some(meter) {
    meter.budget == if command is :budget(budget) { budget } else { (old @meter)?.budget }
  }

  // It passes on any difference that's found.
  claim if fails Difference(difference) { was_found(difference) } else { agreed never failed }

  match command {
    :perform(operation) => {
      perform(operation, edit @list, edit @wheel)
      @measure(:line_performed)
    }
    :attach(timer, operation) => @attached[timer].push(operation)
    :budget(budget) => @measure(:budget_set(budget))
    :tick(count) => for done in 0..count {
      invariant agreed never failed and ticks_moved(Legacy.advance.calls) == done

      @advance(1, on_firing)
    }
    :jump(count) => {
      // The counter can't show a move of half a lap or more, so a longer jump takes several.
      var left = count
      while left > 0 {
        invariant agreed never failed and ticks_moved(Legacy.advance.calls) == count - left

        hop = min(left, ticks.max_span)
        @advance(u32(hop), on_firing)
        left -= hop
      }
    }
  }
}
