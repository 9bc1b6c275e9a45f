// Which budget judges a tick, and what the command says of the ticks that go over.
import server/scenarios { CommandResult }
import ../main { run_script }

test "a wheel that goes over budget exits with 4" with scenarios {
  lines = "budget 5; start a 100; start b 101; start c 102; tick 110"
  expect run_script("", lines) == CommandResult {
    exit_code: 4,
    stdout: """
      The list and the wheel agree on 3 firings in 110 ticks.
      Steps of work: list 113, wheel 117, saved none.
      Ticks over budget: list 0, wheel 1.
      The wheel was first over at tick 64 (counter 64), during line 5: 8 steps against 5.

      """,
  }
}

test "the list going over budget doesn't change the exit code" with scenarios {
  lines = "start a 10; start b 20; budget 3; tick; start c 30; start d 40; jump 50"
  expect run_script("", lines) == CommandResult {
    stdout: """
      The list and the wheel agree on 4 firings in 51 ticks.
      Steps of work: list 19, wheel 13, saved 6 (31.5%).
      Ticks over budget: list 1, wheel 0.

      """,
  }
}

test "a tick is judged by the budget in force when the clock reached it" with scenarios {
  lines = "budget 2; start a 70; jump 5; budget none; start b 70; start c 70; start d 70; "
    + "jump 59; budget 1; cancel d; jump 6"
  expect run_script("--worst 1", lines) == CommandResult {
    exit_code: 4,
    stdout: """
      The list and the wheel agree on 1 firing in 70 ticks.
      They also agree on 2 pending timers.
      Steps of work: list 16, wheel 19, saved none.
      The list's worst ticks:
        tick 5 (counter 5): 10 steps, 0 firings
      The wheel's worst ticks:
        tick 64 (counter 64): 11 steps, 0 firings, 4 timers cascaded
      Ticks over budget: list 2, wheel 2.
      The wheel was first over at tick 5 (counter 5), during line 6: 4 steps against 2.

      """,
  }
}

test "the last tick is judged, even if it was idle when the clock reached it" with scenarios {
  ran = run_script("", "budget 1; jump 9; budget none; start a 1; start b 1; start c 1")
  expect ran.exit_code == 4
  expect ran.stdout.lines().last()
    == "The wheel was first over at tick 9 (counter 9), during line 5: 3 steps against 1."
}

test "a budget that no tick is judged by is still reported on" with scenarios {
  for opening in ["budget 1", "budget none; tick", "tick; budget 1; tick 0; jump 0"] {
    ran = run_script("", "{opening}; start a 1; start b 1")
    expect ran.exit_code == 0
    expect ran.stdout.lines().last() == "Ticks over budget: list 0, wheel 0."
  }
}

// Ticking also gives tick 5 the search that finds nothing more to fire.
test "a budget that a jump meets can be missed by ticking" with scenarios {
  expect run_script("", "budget 2; start a 5; start b 50; jump 10") == CommandResult {
    stdout: """
      The list and the wheel agree on 1 firing in 10 ticks.
      They also agree on 1 pending timer.
      Steps of work: list 6, wheel 5, saved 1 (16.6%).
      Ticks over budget: list 0, wheel 0.

      """,
  }

  expect run_script("", "budget 2; start a 5; start b 50; tick 10") == CommandResult {
    exit_code: 4,
    stdout: """
      The list and the wheel agree on 1 firing in 10 ticks.
      They also agree on 1 pending timer.
      Steps of work: list 15, wheel 14, saved 1 (6.6%).
      Ticks over budget: list 1, wheel 1.
      The wheel was first over at tick 5 (counter 5), during line 4: 3 steps against 2.

      """,
  }
}
