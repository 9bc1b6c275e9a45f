# A failure of the C module names its place in the script, keeps the trace and gets no verdict.

# Takes a script, the place that has to be named, and all of standard output.
expect_failure() {
  expect_exit 101 run_faulty "$1"
  grep -qx "understudy: the C module failed $2" err || { echo "$1: not $2"; cat err; exit 1; }
  [ "$(cat out)" = "$3" ] || { echo "$1: expected '$3', but got: $(cat out)"; exit 1; }
}

fired='tick 1 (counter 1): b'
expect_failure "counter $crash_on_open; tick" 'before the first line' ''
expect_failure "start a $crash_on_set; tick 10" 'during line 1' ''
expect_failure "start a 1; postpone a $crash_on_set; tick 10" 'during line 2' ''
expect_failure "# A comment; start b 1; on b start a $crash_on_set;; jump 9; tick" \
  'during line 5' "$fired"
expect_failure "start b 1; tick; jump $overshoot" 'during line 3' "$fired"
expect_failure "start b 1; tick; start a $negative_steps" 'after the last line' "$fired"
expect_failure "start b 1; tick; start a $linked_to_null" 'after the last line' "$fired"
expect_failure "start b 1; jump $crash_on_free" 'after the last line' "$fired"

# A mismatch ends the run in its own line, so that's where the counter is freed.
expect_failure "start a $a_tick_late; jump $crash_on_free; tick" 'during line 2' ''

# A trace that's longer than any buffer is still whole.
expect_exit 101 run_faulty "repeat b 1; jump 20000; start a $crash_on_set"
[ "$(wc -l < out)" -eq 20000 ]

# The C module isn't blamed for the wheel's fault.
expect_exit 101 run_faulty "start a $wheel_panics"
if grep 'the C module failed' err; then exit 1; fi
