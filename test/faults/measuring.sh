# A run that has a mismatch or a failure ends just as it does when nothing is measured.

# Takes an exit code, and a script's last lines. Before those, the wheel goes over budget.
expect_no_measures() {
  expect_exit "$1" run_faulty "# No budget; start c 1; tick; $2"
  mv out unmeasured
  expect_exit "$1" run_faulty "budget 1; start c 1; tick; $2" --worst=3
  diff unmeasured out
}

expect_exit 4 run_faulty 'budget 1; start c 1; tick'
expect_no_measures 1 "start a $a_tick_late; jump 800"
expect_no_measures 1 "start a $lost; tick 10"
expect_no_measures 101 "start a $crash_on_set"
expect_no_measures 101 "start a $negative_steps"
expect_no_measures 101 "start a $linked_to_null"
expect_no_measures 101 "jump $overshoot"
expect_no_measures 101 "tick; jump $((crash_on_free - 2))"  # Two ticks come before the jump.
