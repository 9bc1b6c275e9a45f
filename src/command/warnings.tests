// The warnings about names and budgets, and their order.
import server/scenarios { CommandResult }
import ../legacy { Legacy }
import ../main { run_script }
import ../ticks { Firing }

test "a misspelled name gets a warning, and the run goes on" with scenarios {
  expect run_script("--trace", "start idle 5; cancel idel; tick 9") == CommandResult {
    stdout: """
      tick 5 (counter 5): idle
      The list and the wheel agree on 1 firing in 9 ticks.
      Steps of work: list 7, wheel 7, saved none.

      """,
    stderr: "understudy: line 2: warning: nothing starts idel\n",
  }

  expect run_script("", "on \"é\" cancel a\\b; cancel a\\b").stderr.lines() == [
    `understudy: line 1: warning: nothing starts "é"`,
    `understudy: line 1: warning: nothing starts a\b`,
  ]
}

test "a name that's misspelled twice gets one warning, and leaves a timer pending" with scenarios {
  lines = "# One name is misspelled twice.; start reply 3; on replay cancel deadline; "
    + "cancel replay; start deadline 20; jump 4"
  expect run_script("--trace", lines) == CommandResult {
    stdout: """
      tick 3 (counter 3): reply
      The list and the wheel agree on 1 firing in 4 ticks.
      They also agree on 1 pending timer.
      Steps of work: list 6, wheel 5, saved 1 (16.6%).

      """,
    stderr: "understudy: line 3: warning: nothing starts replay\n",
  }
}

test "a refused script gets only its error" with scenarios {
  expect run_script("", "cancel idel; start idle 0") == CommandResult {
    exit_code: 2,
    stderr: "understudy: line 2: expected start NAME DELAY, with a delay from 1 to 2147483647\n",
  }
}

test "a budget that judges no tick gets a warning, and the run goes on" with scenarios {
  expect run_script("", "start a 1; start b 1; tick 5; budget 1") == CommandResult {
    stdout: """
      The list and the wheel agree on 2 firings in 5 ticks.
      Steps of work: list 7, wheel 6, saved 1 (14.2%).
      Ticks over budget: list 0, wheel 0.

      """,
    stderr: "understudy: line 4: warning: this budget judges no tick\n",
  }

  lines = "start a 3; start b 3; budget 100; tick 0; jump 0; budget 2; jump 5; budget none"
  expect run_script("", lines) == CommandResult {
    exit_code: 4,
    stdout: """
      The list and the wheel agree on 2 firings in 5 ticks.
      Steps of work: list 7, wheel 6, saved 1 (14.2%).
      Ticks over budget: list 1, wheel 1.
      The wheel was first over at tick 3 (counter 3), during line 7: 4 steps against 2.

      """,
    stderr: "understudy: line 3: warning: this budget judges no tick\n",
  }
}

test "warnings of budgets follow those of names, and a refused script gets none" with scenarios {
  lines = "budget 1; budget 1; # A comment; cancel idel; budget none"
  expect run_script("", lines).stderr.lines() == [
    "understudy: line 4: warning: nothing starts idel",
    "understudy: line 1: warning: this budget judges no tick",
    "understudy: line 2: warning: this budget judges no tick",
  ]

  expect run_script("", "{lines}; cancel")
    == CommandResult { exit_code: 2, stderr: "understudy: line 6: expected cancel NAME\n" }
}

test "a budget's warning comes before the run, so a mismatch doesn't change it" with scenarios {
  Legacy.next_firing.answer_next(Firing { timer: 0, tick: 1 })

  ran = run_script("", "start a 5; tick; budget 9; tick; budget 9")
  expect ran.exit_code == 1
  expect ran.stderr == "understudy: line 5: warning: this budget judges no tick\n"
}
