#!/bin/sh
# Builds a copy of the program with faults put in its source, and checks how each is reported.
# Each fault has its own number that sets it off, so one build serves for them all.
set -eu

project=$(dirname "$0")/..
cp -R "$project/package.stet" "$project/legacy" "$project/src" .

# Adds standard input to a file, after the one line that has the given text.
insert_after() {
  [ "$(grep -cF -- "$2" "$1")" = 1 ] || { echo "expected one line with '$2' in $1"; exit 1; }
  line=$(grep -nF -- "$2" "$1" | cut -d: -f1)
  { head -n "$line" "$1"; cat; tail -n "+$((line + 1))" "$1"; } > edited
  mv edited "$1"
}

insert_after legacy/timer_list.c 'timer->period = period;' <<'END'
  static struct timer stray;
  if (delay == 777) return;
  if (delay == 701) timer->due++;
  if (delay == 702) timer->period = 0xffffffff;
  if (delay == 703) { stray = *timer; timer = &stray; }
  if (delay == 704) *(volatile int *)NULL = 1;
  if (delay == 705) list->steps = -9;
  if (delay == 713) list->due_laps[timer - list->timers]++;
END
insert_after legacy/timer_list.c 'if (is_due_after(list, later, lap, timer->due)) break;' <<'END'
    if (delay == 706) break;
END
insert_after legacy/timer_list.c 'timer->previous->next = later->previous = timer;' <<'END'
  if (delay == 707) timer->next = timer;
  if (delay == 708) timer->next = NULL;
END
insert_after legacy/timer_list.c 'list->counter = counter;' <<'END'
  if (counter->now == 709) *(volatile int *)NULL = 1;
END
insert_after legacy/ticks.c 'counter->now += ticks;' <<'END'
  if (ticks == 710) counter->now++;
END
insert_after src/legacy.c '#include "timer_list.h"' <<'END'
#define free(self) (sizeof *(self) == sizeof(tick_t) && *(tick_t *)(self) == 711 ? abort() : free(self))
END

# If the counter starts at 8000 + N, the Nth call into C after that says so, and hangs for a minute.
insert_after src/legacy.c '#include "stet.h"' <<'END'
#include <stdio.h>
#include <unistd.h>
static long calls_left, firings;
static void count_call(void) {
  if (--calls_left != 0) return;
  fprintf(stderr, "hung after firings: %ld\n", firings);
  sleep(60);
}
END
insert_after src/legacy.c 'self->counter.now = reading;' <<'END'
  calls_left = (long)reading - 8000;
END
insert_after src/legacy.c 'if (!fired) return' <<'END'
  firings++;
END
sed -E 's/^static .*legacy_(Counter|TimerList)_[^{]*\{/& count_call();/' src/legacy.c > edited
mv edited src/legacy.c

insert_after src/wheel.stet 'due = from.due +% delay' <<'END'
  if delay == 712 { panic("a fault in the wheel") }
END
stet build --dev -o faulty

# Runs a script whose lines are separated by semicolons, and checks its exit code. An option may
# follow the script.
run() {
  script=$2
  code=0
  echo "$script" | tr ';' '\n' | ./faulty --trace ${3:-} > out 2> err || code=$?
  [ "$code" = "$1" ] || { echo "$script: expected exit code $1, but got $code"; cat err; exit 1; }
}

# Takes a script that ends on tick 10, and then what the list and the wheel are said to have.
expect_pending() {
  run 1 "$1"
  sed '$s/^Steps of work: .*/Steps/' out > report
  diff - report <<END
The first mismatch is in the timers left pending at tick 10 (counter 10):
  the list has $2
  the wheel has $3
They agreed on 0 firings before that.
Steps
END
}

# Lost, late, a lap late, with the wrong period, unknown, out of order, and linked in a circle.
expect_pending 'start a 777; tick 10' 'no more' 'a, due at counter 777'
expect_pending 'start a 701; tick 10' 'a, due at counter 702' 'a, due at counter 701'
expect_pending 'start a 713; tick 10' 'a, due at counter 713 plus 1 lap' 'a, due at counter 713'
expect_pending 'repeat a 702; tick 10' \
  'a, due at counter 702, with period 4294967295' 'a, due at counter 702, with period 702'
expect_pending 'start a 703; tick 10' \
  "a timer that isn't in the script, due at counter 703" 'a, due at counter 703'
expect_pending 'start a 706; start b 706; tick 10' 'b, due at counter 706' 'a, due at counter 706'
expect_pending 'start a 707; tick 10' 'a, due at counter 707' 'no more'

# Each side postpones from its own deadline, so that can't hide a fault.
expect_pending 'start a 777; postpone a 3; tick 10' 'no more' 'a, due at counter 780'
expect_pending 'start a 701; postpone a 3; tick 10' 'a, due at counter 705' 'a, due at counter 704'
expect_pending 'start a 3; postpone a 701; tick 10' 'a, due at counter 705' 'a, due at counter 704'

run 1 'start a 703; jump 703'
grep -qx "  the list fired a timer that isn't in the script" out

# Takes a script, the place that has to be named, and all of standard output.
expect_failure() {
  run 101 "$1"
  grep -qx "understudy: the C module failed $2" err || { echo "$1: not $2"; cat err; exit 1; }
  [ "$(cat out)" = "$3" ] || { echo "$1: expected '$3', but got: $(cat out)"; exit 1; }
}

fired='tick 1 (counter 1): b'
expect_failure 'counter 709; tick' 'before the first line' ''
expect_failure 'start a 704; tick 10' 'during line 1' ''
expect_failure 'start a 1; postpone a 704; tick 10' 'during line 2' ''
expect_failure '# A comment; start b 1; on b start a 704;; jump 9; tick' 'during line 5' "$fired"
expect_failure 'start b 1; tick; jump 710' 'during line 3' "$fired"
expect_failure 'start b 1; tick; start a 705' 'after the last line' "$fired"
expect_failure 'start b 1; tick; start a 708' 'after the last line' "$fired"
expect_failure 'start b 1; jump 711' 'after the last line' "$fired"
expect_failure 'start a 701; jump 711; tick' 'during line 2' ''

# A trace that's longer than any buffer is still whole.
run 101 'repeat b 1; jump 20000; start a 704'
[ "$(wc -l < out)" -eq 20000 ]

# This run makes every kind of call into C. Whichever one hangs, all the firings before it are in a
# file or a pipe a second later, and stopping the run then adds nothing.
busy='budget 99; repeat a 1; start b 9; on a postpone b 1; tick; jump 2; cancel b'
call_count=26
run 0 "counter $((8000 + call_count + 1)); $busy"
if grep 'hung after' err; then echo "the run makes over $call_count calls"; exit 1; fi

expect_trace_at_hang() (
  mkdir "$1-$2"
  cd "$1-$2"
  echo "counter $((8000 + $2)); $busy" | tr ';' '\n' > script
  if [ "$1" = pipe ]; then
    mkfifo output
    cat output > out &
  else
    ln -s out output
  fi

  : > err
  ../faulty --trace script > output 2> err &
  program=$!
  for _ in $(seq 150); do grep -q 'hung after' err && break; sleep 0.2; done
  sleep 1
  cp out before_stop
  kill "$program"
  wait

  firings=$(sed -n 's/.*hung after firings: //p' err)
  [ -n "$firings" ] || { echo "call $2 didn't hang: $(cat err)"; exit 1; }
  for tick in $(seq "$firings"); do
    echo "tick $tick (counter $((8000 + $2 + tick))): a"
  done > expected
  diff expected before_stop && diff expected out || { echo "in a $1, at call $2"; exit 1; }
)

for kind in file pipe; do
  checks=
  for call in $(seq "$call_count"); do
    expect_trace_at_hang "$kind" "$call" > "$kind-$call.log" 2>&1 &
    checks="$checks $!"
  done

  has_failed=false
  for check in $checks; do wait "$check" || has_failed=true; done
  if $has_failed; then cat "$kind"-*.log; exit 1; fi
done

# Takes an exit code, and a script's last lines. Before those, the wheel goes over budget. The run
# has to end just as it does when nothing is measured.
expect_no_measures() {
  run "$1" "# No budget; start c 1; tick; $2"
  mv out unmeasured
  run "$1" "budget 1; start c 1; tick; $2" --worst=3
  diff unmeasured out
}

run 4 'budget 1; start c 1; tick'
expect_no_measures 1 'start a 701; jump 800'
expect_no_measures 1 'start a 777; tick 10'
expect_no_measures 101 'start a 704'
expect_no_measures 101 'start a 705'
expect_no_measures 101 'start a 708'
expect_no_measures 101 'jump 710'
expect_no_measures 101 'tick; jump 709'  # The counter is freed at 711.

# The C module isn't blamed for the wheel's fault.
run 101 'start a 712'
if grep 'the C module failed' err; then exit 1; fi
