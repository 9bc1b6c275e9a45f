# Notes

## Open questions about the spec
- **How wide is the counter?** It's taken to be 32 bits. The old module compares two ticks by their
  signed difference, so a delay or a period is at most 2,147,483,647 ticks, just under half a lap.
- **What does "keep the counter" mean?** The C counter stays the only clock. The wheel is given its
  32-bit readings, and has to cope with the wrap as the list does.
- **May a delay be 0?** No, it's refused. The current tick has been served already, and a timer that
  restarted itself with no delay would never let the clock move.
- **When was a restarted or repeating timer "set"?** At its latest start. A repeating timer is set
  again as it fires, so on its next tick it follows the timers that were set before that firing.
- **What is "work"?** Steps, as README.md defines them, and not time, which would mostly measure
  the calls into C.
- **Should timers that are still pending at the end be compared?** They aren't, so a list that has
  lost one, or has it late, still agrees. The run could go on until each had fired once.
- **Should a name that's never started be refused?** It isn't, since a recorded script may cancel
  such a timer. So a misspelled `cancel` or `on` does nothing, without a warning.
- **Are long runs fast enough?** Every tick calls into the C module's sandbox, so a day of ticks at
  1,000 a second takes about 6 minutes, and the longest `jump` about 5 hours. Making the module
  `trusted` cuts that day to 22 seconds, but a bug in the C could then damage the wheel.
- **Should a list that crashes or hangs be reported as a mismatch?** It isn't. A crash ends the run
  without naming the script's line, and a hang has no time limit.

## Rules that must always hold
1. No timer fires early, and none is late or lost, even when the counter wraps.
2. No timer fires after it has been canceled, even by another timer that's due on the same tick.
3. Timers that are due on the same tick fire in the order they were set.
4. Jumping the clock forward gives the same firings as advancing it one tick at a time.
5. The command says that the list and the wheel agree only if they fired the same timers on the same
   ticks in the same order. Otherwise it reports the first difference.
6. The wheel never panics or hangs, which would lose every timer.

## Other rules
- The whole script is read before any of it runs, so one with a mistake prints no firings.
- A timer's attached operations run in the order they were attached, and before the next timer
  fires. They stay attached when it's canceled or restarted.
- A repeating timer is set again before its attached operations run, so they can cancel or restart it.
- A repeating timer fires once for each period that a jump covers.
- A jump of more than 2,147,483,647 ticks is made in several moves, since the counter can't show it
  in one. A script can run for at most 2^63 - 1 ticks in all.
- Timers that are still pending when the script ends never fire.
- Names are compared byte for byte, so `a` and `A` are different timers.
- If the list fires a timer that isn't in the script, that's reported as a mismatch.
- Lines end with LF or CR LF. Any other line break is refused, even in a comment.
- A script is UTF-8. A name can't have `#`, a character that's unsafe to print, or one that can't be
  seen, such as a no-break space, a zero-width joiner or an emoji's variation selector.
