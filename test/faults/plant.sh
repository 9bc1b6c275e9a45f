# Puts faults in the copy of the source that's in the working folder. Each is set off by a number
# of its own, so one build serves for them all.

# Adds standard input to a file, after the one line that has the given text.
insert_after() {
  [ "$(grep -cF -- "$2" "$1")" = 1 ] || { echo "expected one line with '$2' in $1"; exit 1; }
  line=$(grep -nF -- "$2" "$1" | cut -d: -f1)
  { head -n "$line" "$1"; cat; tail -n "+$((line + 1))" "$1"; } > edited
  mv edited "$1"
}

# Puts a statement first in each function of the glue whose name matches a pattern.
insert_on_entry() {
  sed -E "s/^static [^(]*$1[^{]*\{/& $2/" src/legacy.c > edited
  if cmp -s edited src/legacy.c; then echo "expected a function like $1"; exit 1; fi
  mv edited src/legacy.c
}

# These are delays. The list does this to a timer that's started or postponed by that many ticks.
lost=777
a_tick_late=701
a_lap_late=713
wrong_period=702
swapped_for_stray=703  # It links a copy, which isn't one of the script's timers.
put_first=706          # It goes ahead of the others, even those with the same deadline.
linked_to_itself=707
linked_to_null=708     # Nothing notices until the list is walked.
crash_on_set=704
negative_steps=705     # Nothing notices until the steps are read.

insert_after legacy/timer_list.c 'timer->period = period;' <<END
  static struct timer stray;
  if (delay == $lost) return;
  if (delay == $a_tick_late) timer->due++;
  if (delay == $a_lap_late) list->due_laps[timer - list->timers]++;
  if (delay == $wrong_period) timer->period = 0xffffffff;
  if (delay == $swapped_for_stray) { stray = *timer; timer = &stray; }
  if (delay == $crash_on_set) *(volatile int *)NULL = 1;
  if (delay == $negative_steps) list->steps = -9;
END
insert_after legacy/timer_list.c 'if (is_due_after(list, later, lap, timer->due)) break;' <<END
    if (delay == $put_first) break;
END
insert_after legacy/timer_list.c 'timer->previous->next = later->previous = timer;' <<END
  if (delay == $linked_to_itself) timer->next = timer;
  if (delay == $linked_to_null) timer->next = NULL;
END

# This delay makes the wheel panic.
wheel_panics=712
insert_after src/wheel.stet 'due = from.due +% delay' <<END
  if delay == $wheel_panics { panic("a fault in the wheel") }
END

# A jump of this many ticks moves the counter one too far.
overshoot=710
insert_after legacy/ticks.c 'counter->now += ticks;' <<END
  if (ticks == $overshoot) counter->now++;
END

# The C module crashes if the counter has the first of these readings when the list is made, or the
# second when the counter is freed. That stands for damage to memory that only shows at the end.
crash_on_open=709
crash_on_free=711
insert_after legacy/timer_list.c 'list->counter = counter;' <<END
  if (counter->now == $crash_on_open) *(volatile int *)NULL = 1;
END
insert_on_entry legacy_free_Counter "if (self->counter.now == $crash_on_free) abort();"

# If the counter starts at this reading plus N, the Nth call into C after that hangs for a minute.
# First it says how many firings the list has given.
hang_base=8000
insert_after src/legacy.c '#include "stet.h"' <<'END'
#include <stdio.h>
#include <unistd.h>
static long calls_left, firings;
static void count_call(void) {
  if (--calls_left != 0) return;
  fprintf(stderr, "hung after firings: %ld\n", firings);
  sleep(60);
}
END
insert_after src/legacy.c 'self->counter.now = reading;' <<END
  calls_left = (long)reading - $hang_base;
END
insert_after src/legacy.c 'if (!fired) return' <<'END'
  firings++;
END
insert_on_entry 'legacy_(Counter|TimerList)_' 'count_call();'
