// The report of `--worst`, and which tick each step belongs to.
import server/scenarios { CommandResult }
import ../main { run_script }

test "each side's worst ticks are shown, and ties earliest first" with scenarios {
  lines = "start a 100; start b 101; start c 102; tick 110"
  expect run_script("--worst 2", lines) == CommandResult {
    stdout: """
      The list and the wheel agree on 3 firings in 110 ticks.
      Steps of work: list 113, wheel 117, saved none.
      The list's worst ticks:
        tick 0 (counter 0): 6 steps, 0 firings
        tick 100 (counter 100): 3 steps, 1 firing
      The wheel's worst ticks:
        tick 64 (counter 64): 8 steps, 0 firings, 3 timers cascaded
        tick 0 (counter 0): 3 steps, 0 firings, 0 timers cascaded

      """,
  }
}

test "a firing's tick has its attached operations, even within a jump" with scenarios {
  lines = "counter 4294967290; start reply 6; repeat beat 4; start idle 500; "
    + "on reply start idle 70; on reply cancel beat; jump 100"
  expect run_script("--trace --worst 3", lines) == CommandResult {
    stdout: """
      tick 4 (counter 4294967294): beat
      tick 6 (counter 0): reply
      tick 76 (counter 70): idle
      The list and the wheel agree on 3 firings in 100 ticks.
      Steps of work: list 19, wheel 23, saved none.
      The list's worst ticks:
        tick 0 (counter 4294967290): 6 steps, 0 firings
        tick 6 (counter 0): 6 steps, 1 firing
        tick 4 (counter 4294967294): 5 steps, 1 firing
      The wheel's worst ticks:
        tick 6 (counter 0): 12 steps, 1 firing, 3 timers cascaded
        tick 0 (counter 4294967290): 3 steps, 0 firings, 0 timers cascaded
        tick 4 (counter 4294967294): 3 steps, 1 firing, 0 timers cascaded

      """,
  }
}

test "each cascade of a long jump has its own tick" with scenarios {
  lines = "repeat far 2147483647; jump 4294967300"
  expect run_script("--worst 1000", lines) == CommandResult {
    stdout: """
      The list and the wheel agree on 2 firings in 4,294,967,300 ticks.
      They also agree on 1 pending timer.
      Steps of work: list 10, wheel 43, saved none.
      The list's worst ticks:
        tick 2147483647 (counter 2147483647): 4 steps, 1 firing
        tick 4294967294 (counter 4294967294): 4 steps, 1 firing
        tick 0 (counter 0): 1 step, 0 firings
        tick 4294967300 (counter 4): 1 step, 0 firings
      The wheel's worst ticks:
        tick 2147483647 (counter 2147483647): 4 steps, 1 firing, 0 timers cascaded
        tick 4294967294 (counter 4294967294): 4 steps, 1 firing, 0 timers cascaded
        tick 1073741824 (counter 1073741824): 3 steps, 0 firings, 1 timer cascaded
        tick 2130706432 (counter 2130706432): 3 steps, 0 firings, 1 timer cascaded
        tick 2147221504 (counter 2147221504): 3 steps, 0 firings, 1 timer cascaded
        tick 2147479552 (counter 2147479552): 3 steps, 0 firings, 1 timer cascaded
        tick 2147483584 (counter 2147483584): 3 steps, 0 firings, 1 timer cascaded
        tick 3221225472 (counter 3221225472): 3 steps, 0 firings, 1 timer cascaded
        tick 4278190080 (counter 4278190080): 3 steps, 0 firings, 1 timer cascaded
        tick 4294705152 (counter 4294705152): 3 steps, 0 firings, 1 timer cascaded
        tick 4294963200 (counter 4294963200): 3 steps, 0 firings, 1 timer cascaded
        tick 4294967232 (counter 4294967232): 3 steps, 0 firings, 1 timer cascaded
        tick 4294967296 (counter 0): 3 steps, 0 firings, 1 timer cascaded
        tick 0 (counter 0): 1 step, 0 firings, 0 timers cascaded
        tick 4294967300 (counter 4): 1 step, 0 firings, 0 timers cascaded

      """,
  }
}

test "a side that took no step has no worst tick" with scenarios {
  expect run_script("--worst 1", "tick 5").stdout.lines()[2..]
    == ["The list's worst ticks:", "  none", "The wheel's worst ticks:", "  none"]
}

test "a measured jump still skips idle ticks" with scenarios {
  lines = "budget 1; cancel gone; tick 5; jump 1000000000000"
  expect run_script("--worst 1", lines) == CommandResult {
    stdout: """
      The list and the wheel agree on 0 firings in 1,000,000,000,005 ticks.
      Steps of work: list 0, wheel 0, saved none.
      The list's worst ticks:
        none
      The wheel's worst ticks:
        none
      Ticks over budget: list 0, wheel 0.

      """,
    stderr: "understudy: line 2: warning: nothing starts gone\n",
  }
}
