# A list that goes wrong without crashing is reported as a mismatch.

# Takes a script that ends on tick 10, and then what the list and the wheel are said to have.
expect_pending() {
  expect_exit 1 run_faulty "$1"
  sed '$s/^Steps of work: .*/Steps/' out > report
  diff - report <<END
The first mismatch is in the timers left pending at tick 10 (counter 10):
  the list has $2
  the wheel has $3
They agreed on 0 firings before that.
Steps
END
}

due='due at counter'
expect_pending "start a $lost; tick 10" 'no more' "a, $due $lost"
expect_pending "start a $a_tick_late; tick 10" "a, $due $((a_tick_late + 1))" "a, $due $a_tick_late"
expect_pending "start a $a_lap_late; tick 10" "a, $due $a_lap_late plus 1 lap" "a, $due $a_lap_late"
expect_pending "repeat a $wrong_period; tick 10" \
  "a, $due $wrong_period, with period 4294967295" "a, $due $wrong_period, with period $wrong_period"
expect_pending "start a $swapped_for_stray; tick 10" \
  "a timer that isn't in the script, $due $swapped_for_stray" "a, $due $swapped_for_stray"
expect_pending "start a $put_first; start b $put_first; tick 10" \
  "b, $due $put_first" "a, $due $put_first"
expect_pending "start a $linked_to_itself; tick 10" "a, $due $linked_to_itself" 'no more'

# Each side postpones from its own deadline, so that can't hide a fault.
expect_pending "start a $lost; postpone a 3; tick 10" 'no more' "a, $due $((lost + 3))"
expect_pending "start a $a_tick_late; postpone a 3; tick 10" \
  "a, $due $((a_tick_late + 4))" "a, $due $((a_tick_late + 3))"
expect_pending "start a 3; postpone a $a_tick_late; tick 10" \
  "a, $due $((a_tick_late + 4))" "a, $due $((a_tick_late + 3))"

expect_exit 1 run_faulty "start a $swapped_for_stray; jump $swapped_for_stray"
grep -qx "  the list fired a timer that isn't in the script" out
