// What `postpone` does, on a line and in an `on`.
import server/scenarios { CommandResult }
import ../main { run_script }

test "postponements add up" with scenarios {
  lines = "start upload 100; tick 40; postpone upload 50; postpone upload 25; jump 200"
  expect run_script("--trace", lines) == CommandResult {
    stdout: """
      tick 175 (counter 175): upload
      The list and the wheel agree on 1 firing in 240 ticks.
      Steps of work: list 47, wheel 50, saved none.

      """,
  }
}

test "a postponed timer keeps its period, across the wrap" with scenarios {
  lines = "counter 4294967276; repeat beat 10; tick 12; postpone beat 5; jump 35"
  expect run_script("--trace", lines) == CommandResult {
    stdout: """
      tick 10 (counter 4294967286): beat
      tick 25 (counter 5): beat
      tick 35 (counter 15): beat
      tick 45 (counter 25): beat
      The list and the wheel agree on 4 firings in 47 ticks.
      They also agree on 1 pending timer.
      Steps of work: list 28, wheel 31, saved none.

      """,
  }
}

test "for ties, a timer was set when it was last postponed" with scenarios {
  lines = "start a 10; start b 30; postpone a 20; start c 30; jump 30"
  expect run_script("--trace", lines) == CommandResult {
    stdout: """
      tick 30 (counter 30): b
      tick 30 (counter 30): a
      tick 30 (counter 30): c
      The list and the wheel agree on 3 firings in 30 ticks.
      Steps of work: list 15, wheel 11, saved 4 (26.6%).

      """,
  }
}

test "a firing can postpone a timer, and itself if it repeats" with scenarios {
  lines = "start block 20; start upload 20; repeat poll 15; on block postpone upload 7; "
    + "on block postpone block 3; on poll postpone poll 5; jump 60"
  expect run_script("--trace", lines) == CommandResult {
    stdout: """
      tick 15 (counter 15): poll
      tick 20 (counter 20): block
      tick 27 (counter 27): upload
      tick 35 (counter 35): poll
      tick 55 (counter 55): poll
      The list and the wheel agree on 5 firings in 60 ticks.
      They also agree on 1 pending timer.
      Steps of work: list 32, wheel 25, saved 7 (21.8%).

      """,
  }
}

test "postponing brings back no timer, and starts no name" with scenarios {
  lines = "start a 5; start b 50; cancel b; tick 10; "
    + "postpone a 10; postpone b 10; postpone uplaod 10; jump 100"
  expect run_script("--trace", lines) == CommandResult {
    stdout: """
      tick 5 (counter 5): a
      The list and the wheel agree on 1 firing in 110 ticks.
      Steps of work: list 10, wheel 9, saved 1 (10.0%).

      """,
    stderr: "understudy: line 7: warning: nothing starts uplaod\n",
  }
}

test "a postponement's steps belong to the tick that the clock has reached" with scenarios {
  lines = "budget 4; start a 20; start b 30; tick; postpone a 15; postpone b 10; jump 5"
  expect run_script("--worst 2", lines) == CommandResult {
    exit_code: 4,
    stdout: """
      The list and the wheel agree on 0 firings in 6 ticks.
      They also agree on 2 pending timers.
      Steps of work: list 11, wheel 8, saved 3 (27.2%).
      The list's worst ticks:
        tick 1 (counter 1): 7 steps, 0 firings
        tick 0 (counter 0): 3 steps, 0 firings
      The wheel's worst ticks:
        tick 1 (counter 1): 5 steps, 0 firings, 0 timers cascaded
        tick 0 (counter 0): 2 steps, 0 firings, 0 timers cascaded
      Ticks over budget: list 1, wheel 1.
      The wheel was first over at tick 1 (counter 1), during line 6: 5 steps against 4.

      """,
  }
}

test "a timer that's postponed by a whole lap waits for it, and keeps its place in a tie"
    with scenarios {
  lines = "counter 4294967290; start a 10; postpone a 2147483647; postpone a 2147483647; "
    + "postpone a 2; start b 10; jump 4294967300; start c 6; jump 6"
  expect run_script("--trace --worst 2", lines) == CommandResult {
    stdout: """
      tick 10 (counter 4): b
      tick 4294967306 (counter 4): a
      tick 4294967306 (counter 4): c
      The list and the wheel agree on 3 firings in 4,294,967,306 ticks.
      Steps of work: list 20, wheel 28, saved none.
      The list's worst ticks:
        tick 0 (counter 4294967290): 9 steps, 0 firings
        tick 4294967306 (counter 4): 4 steps, 2 firings
      The wheel's worst ticks:
        tick 0 (counter 4294967290): 8 steps, 0 firings, 0 timers cascaded
        tick 6 (counter 0): 5 steps, 0 firings, 2 timers cascaded

      """,
  }
}
