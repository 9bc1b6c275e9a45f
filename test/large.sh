#!/bin/sh
# Runs the built program, $PROGRAM, on large scripts.
set -eu

# With thousands of timeouts pending, the wheel has to save over 99% of the list's work.
sh "$(dirname "$0")/../examples/server.sh" 2000 10000 | "$PROGRAM" > out
cat out
grep -q '^The list and the wheel agree on .* in 70,000 ticks\.$' out
grep -q '(99\.[0-9]%)\.$' out

# Deadlines that fall as they're set cost the list no walk, so it can hold this many. They lie on
# both sides of the wrap, and have to fire in the reverse of the order they were set.
awk 'BEGIN {
  print "counter 4000000000"
  for (i = 200000; i > 0; i--) print "start " i, i * 10000
  print "jump 2147483647"
}' | "$PROGRAM" --trace > out
awk '/^tick/ { n++; if ($2 != n * 10000 || $5 != n) exit 1 } END { if (n != 200000) exit 1 }' out

# A long run of single ticks, across the wrap, goes on to its very last tick.
printf 'counter 4294900000\nrepeat a 100000\nstart b 300001\ntick 300000\n' | "$PROGRAM" > out
grep -qx 'The list and the wheel agree on 3 firings in 300,000 ticks\.' out

# However many names are never started, each gets its one warning, in order. A development
# build's runtime may add a note of its own, about a long task.
awk 'BEGIN { for (i = 0; i < 100000; i++) print "cancel t" (1 + i % 50000) }' | "$PROGRAM" > out 2> err
grep '^understudy' err > warnings
awk '$0 != "understudy: line " NR ": warning: nothing starts t" NR { exit 1 }' warnings
[ "$(wc -l < warnings)" -eq 50000 ]

# A great many timers can be left pending, on both sides of the wrap.
awk 'BEGIN {
  print "counter 4000000000"
  for (i = 200000; i > 0; i--) print "repeat " i, i * 10000
}' | "$PROGRAM" > out
grep -qx 'They also agree on 200,000 pending timers\.' out

# A server opens 4,000 connections, one a tick. The wheel saves work, but has the worse tick.
code=0
awk 'BEGIN {
  print "budget 5000"
  for (i = 0; i < 4000; i++) print "repeat " i " 30000\ntick"
  print "tick 100000"
}' | "$PROGRAM" --worst 1000 > out || code=$?
[ "$code" = 4 ]
grep -q '(99\.6%)\.$' out
grep -A1 "^The list's worst" out | grep -q ': 4,003 steps,'
grep -A1 "^The wheel's worst" out | grep -q ': 7,781 steps,'
[ "$(grep -c '^  tick' out)" -eq 2000 ]

# Each of 100,000 firings postpones two timers by the most that it can, to 50,000 laps away.
"$PROGRAM" --trace > out <<'END'
counter 4294967290
start a 5
start b 5
repeat block 1
start last 100001
on block postpone b 2147483647
on block postpone a 2147483647
on last cancel block
jump 300000000000000
END
tail -n 4 out | head -n 3 > ending
diff - ending <<'END'
tick 214748364700005 (counter 4294867295): b
tick 214748364700005 (counter 4294867295): a
The list and the wheel agree on 100,003 firings in 300,000,000,000,000 ticks.
END
