# Notes

## Open questions about the spec
None.

## Rules that must always hold
1. No timer fires early, and none is late or lost, even when the counter wraps.
2. No timer fires after it has been canceled, even by another timer that's due on the same tick.
3. Timers that are due on the same tick fire in the order they were set.
4. Jumping the clock forward gives the same firings as advancing it one tick at a time.
5. A `postpone` never brings back a timer that isn't pending, and never changes a period or another
   timer's deadline.
6. A line never acts on a timer other than the one that it names.
7. The wheel never panics or hangs, which would lose every timer.
8. The command says that the list and the wheel agree only if they fired the same timers on the same
   ticks in the same order, and are left with the same timers, deadlines and periods, in the same
   order. Otherwise it reports the first difference.
9. Comparing what's pending, giving a warning and measuring ticks never change a firing, or the
   counts of firings, ticks and steps. Measuring never changes the verdict on agreement either.
10. Every step belongs to exactly one tick, so each side's ticks add up to its total.
11. A run never exits with 0 if the wheel went over budget on any tick, even within a jump or on the
    last tick.
12. Every `budget STEPS` line either is in force on some tick of the script or gets a warning.
13. Stopping a run never loses a firing that was traced over a second before, unless its reader is
    behind.

## Other rules

### Reading a script
- The whole script is read before any of it runs, so one with a mistake gets only its error, with no
  warnings or firings.
- A script is UTF-8. It may begin with a byte order mark, and a comment may follow that at once.
- Lines end with LF or CR LF. Any other line break is refused, even in a comment.
- A `#` within a word is reported ahead of any other mistake in its line but a wrong line break.
- Names are compared byte for byte, so `a` and `A` are different timers.
- A name can't have a character that's unsafe to print, or an emoji's variation selector. Every
  format character counts as invisible, even one that's drawn, such as the Arabic number sign.
- A script can run for at most 2^63 - 1 ticks, though a deadline can be postponed beyond that.

### Timers
- For ties, a timer was set at its latest start. A repeating timer is set again as it fires, before
  its attached operations run, so they can cancel, restart or postpone it. One that fires once is no
  longer pending by then.
- A timer's operations stay attached when it's canceled or restarted.

### Mismatches and failures
- The list's pending timers are taken in the order it would fire them, so a list that's out of order
  is a mismatch. So are deadlines that are whole laps apart, though the counter reads the same.
- If the list fires a timer that isn't in the script, that's a mismatch.
- The C module is set up "before the first line", even if that's a `counter`. Its steps are read and
  it's closed "after the last line", or after a mismatch in a firing, during that mismatch's line.
  With `--worst` or a `budget`, its steps are also read during each line, so a count that's below 0
  is a failure of the C module there.

### Measuring
- `tick 0` and `jump 0` reach no new tick, so they don't bring a new budget into force.
- Any `budget` line brings the report of ticks over budget, even `budget none` or one that judges no
  tick.
- At the counter's wrap, the timers that were waiting for it are cascaded, however soon they're due.
  One that's due after a later wrap is cascaded at each wrap on the way, for the usual two steps.
- Measuring spends no time on a jump's idle ticks, and its memory doesn't grow with the number of
  ticks.

### Warnings
- A name that nothing starts gets one warning, with its first line. Those are in the order the names
  first appear, and the warnings about budgets are in line order.
- Warnings go by the script alone, so a run that's cut short, as by a mismatch, has the same ones.
