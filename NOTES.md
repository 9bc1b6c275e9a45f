# Notes

## Open questions about the spec
None.

## Rules that must always hold
1. No timer fires early, and none is late or lost, even when the counter wraps.
2. No timer fires after it has been canceled, even by another timer that's due on the same tick.
3. Timers that are due on the same tick fire in the order they were set.
4. Jumping the clock forward gives the same firings as advancing it one tick at a time.
5. The command says that the list and the wheel agree only if they fired the same timers on the same
   ticks in the same order, and are left with the same timers, deadlines and periods, in the same
   order. Otherwise it reports the first difference.
6. The wheel never panics or hangs, which would lose every timer.
7. Comparing what's pending, or giving a warning, never changes a firing or the counts of firings,
   ticks and steps.
8. Every step belongs to exactly one tick, so each side's ticks add up to its total.
9. A run never exits with 0 if the wheel went over budget on any tick, even within a jump or on the
   last tick.
10. Measuring ticks never changes a firing, the verdict on agreement, or the totals.
11. A `postpone` never brings back a timer that isn't pending.
12. A `postpone` never changes a period, or another timer's deadline.
13. A line never acts on a timer other than the one that it names.
14. Every `budget STEPS` line either is in force on some tick of the script or gets a warning.
15. Stopping a run never loses a firing that was traced over a second before, unless its reader is
    behind.

## Other rules
- The C counter is the only clock. The wheel is given its readings, and copes with the wrap as the
  list does.
- A delay of 0 is refused, since a timer that restarted itself that way would stop the clock.
- A restarted timer was "set" at its latest start. A repeating timer is set again as it fires, so on
  its next tick it follows the timers that were set before that firing.
- The whole script is read before any of it runs, so one with a mistake prints no firings.
- A timer's attached operations run in the order they were attached, and before the next timer
  fires. They stay attached when it's canceled or restarted.
- A repeating timer is set again before its attached operations run, so they can cancel, restart or
  postpone it. One that fires once is no longer pending by then, so postponing it does nothing.
- Postponements add up without limit, so a deadline can be any number of laps of the counter away,
  or beyond the last tick that a script can reach.
- Pending deadlines that are whole laps apart are a mismatch, though the counter reads the same at
  both. The report gives the laps, counted from when the counter next shows that reading.
- A repeating timer fires once for each period that a jump covers.
- A jump of more than 2,147,483,647 ticks is made in several moves, since the counter can't show it
  in one. A script can run for at most 2^63 - 1 ticks in all.
- Timers that are still pending when the script ends are compared, but never fire. The list's are
  taken in the order it would fire them, so a list that's out of order is a mismatch.
- A name that no `start` or `repeat` sets gets one warning, with its first line, in the order the
  names first appear. A refused script gets only its error.
- If the C module crashes or its counter moves wrongly, the run names its place in the script, keeps
  the firings that it has traced, and gives no verdict.
- The C module is set up "before the first line", even if that's a `counter`. Its steps are read and
  it's closed "after the last line", or after a mismatch in a firing, during that mismatch's line.
  With `--worst` or a `budget`, its steps are also read during each line, so a count that's below 0
  is a failure of the C module there.
- `tick 0` and `jump 0` reach no new tick, so they don't bring a new budget into force.
- A script whose only budget is `budget none`, or comes after the last tick, still gets the line of
  ticks over budget.
- The warnings of budgets that judge no tick are in line order, and `budget none` never gets one.
  They go by the script alone, so a run that's cut short, as by a mismatch, has the same ones.
- At the counter's wrap, the timers that were waiting for it are cascaded, however soon they're due.
  One that's due after a later wrap is cascaded at each wrap on the way, for the usual two steps.
- A run with neither `--worst` nor a `budget` measures no ticks. With them, a jump still skips idle
  ticks, and memory doesn't grow with the number of ticks.
- Names are compared byte for byte, so `a` and `A` are different timers.
- If the list fires a timer that isn't in the script, that's reported as a mismatch.
- Lines end with LF or CR LF. Any other line break is refused, even in a comment.
- A script may begin with a byte order mark, and a comment may follow that at once.
- A `#` within a word is reported ahead of any other mistake in its line but a wrong line break.
- A script is UTF-8. A name can't have `#`, a character that's unsafe to print, or one that can't be
  seen, such as a no-break space, a zero-width joiner or an emoji's variation selector. Every
  format character counts as unseen, even one that's drawn, such as the Arabic number sign.
