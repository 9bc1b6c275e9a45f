// These tests run the real main and the real C code, on a simulated machine.
import sim
import server/scenarios { CommandResult, run_command }
import ./legacy { Legacy }
import ./ticks { Firing }

const tie = "counter 4294967295\nstart a 2\nstart b 2\ntick 3\n"

fn with_tool(scene: fn()) {
  scenarios.run(main, autostart: false, files: [("tie", tie)], scene)
}

test "a script is read from a file or from standard input" with scenarios {
  // Each side links and unlinks two timers, and looks for a due one three times. The list also
  // compares b with a. The wheel cascades both at the wrap, after one more search.
  summary = "The list and the wheel agree on 2 firings in 3 ticks.\n"
    + "Steps of work: list 8, wheel 12, saved none.\n"
  with_tool(() => {
    expect run_command("tie") == CommandResult { stdout: summary }
    expect run_command("", input: tie) == CommandResult { stdout: summary }
    expect run_command("--trace -", input: tie)
      == CommandResult { stdout: "tick 2 (counter 1): a\ntick 2 (counter 1): b\n{summary}" }
  })
}

test "an empty script has nothing to disagree on" with scenarios {
  with_tool(() => {
    expect run_command("", input: "").stdout == """
      The list and the wheel agree on 0 firings in 0 ticks.
      Steps of work: list 0, wheel 0, saved none.

      """
  })
}

test "a mismatch is reported, with exit code 1" with scenarios {
  answers: List<Firing?> = [none, Firing { timer: 0, tick: 1 }, none]
  for answer in answers { Legacy.next_firing.answer_next(answer) }

  with_tool(() => {
    ran = run_command("--trace tie")
    expect ran.exit_code == 1
    expect ran.stdout.lines()[..5] == [
      "tick 2 (counter 1): a",
      "The first mismatch is at tick 2 (counter 1), during line 4:",
      "  the list had nothing to fire",
      "  the wheel fired b",
      "They agreed on 1 firing before that.",
    ]
  })
}

test "a script that's wrong or missing is refused before any of it runs" with scenarios {
  with_tool(() => {
    expect run_command("--trace", input: "{tie}cancel\n")
      == CommandResult { exit_code: 2, stderr: "understudy: line 5: expected cancel NAME\n" }
    expect run_command("x")
      == CommandResult { exit_code: 2, stderr: "understudy: \"x\": no such file or folder\n" }
  })
}

test "a list that fires a timer which doesn't exist is a mismatch like any other" with scenarios {
  Legacy.next_firing.answer_next(Firing { timer: 2, tick: 0 })

  with_tool(() => {
    ran = run_command("tie")
    expect ran.exit_code == 1
    expect ran.stdout.lines()[..4] == [
      "The first mismatch is at tick 1 (counter 0), during line 4:",
      "  the list fired a timer that isn't in the script",
      "  the wheel had nothing to fire",
      "They agreed on 0 firings before that.",
    ]
  })
}

test "a script whose lines end in CR alone isn't passed as one long comment" with scenarios {
  with_tool(() => {
    expect run_command("", input: "# A tie\rstart a 2\rstart b 2\rtick 3\r") == CommandResult {
      exit_code: 2,
      stderr: "understudy: line 1: a line has to end with LF or CR LF\n",
    }
  })
}

test "a misspelled name gets a warning, and the run goes on" with scenarios {
  with_tool(() => {
    expect run_command("--trace", input: "start idle 5\ncancel idel\ntick 9\n") == CommandResult {
      stdout: """
        tick 5 (counter 5): idle
        The list and the wheel agree on 1 firing in 9 ticks.
        Steps of work: list 7, wheel 7, saved none.

        """,
      stderr: "understudy: line 2: warning: nothing starts idel\n",
    }

    expect run_command("", input: "on \"é\" cancel a\\b\ncancel a\\b").stderr.lines() == [
      `understudy: line 1: warning: nothing starts "é"`,
      `understudy: line 1: warning: nothing starts a\b`,
    ]
  })
}

test "a refused script gets only its error" with scenarios {
  with_tool(() => {
    expect run_command("", input: "cancel idel\nstart idle 0\n") == CommandResult {
      exit_code: 2,
      stderr: "understudy: line 2: expected start NAME DELAY, with a delay from 1 to 2147483647\n",
    }
  })
}

fn traced(lines: Str) -> CommandResult { run_command("--trace", input: lines.replace("; ", "\n")) }

test "the timers left pending are counted, if there are any" with scenarios {
  with_tool(() => {
    expect traced("start a 777; tick 10") == CommandResult {
      stdout: """
        The list and the wheel agree on 0 firings in 10 ticks.
        They also agree on 1 pending timer.
        Steps of work: list 11, wheel 11, saved none.

        """,
    }

    expect traced("start a 5; start a 9; repeat b 9; on a cancel b; tick 9") == CommandResult {
      stdout: """
        tick 9 (counter 9): a
        The list and the wheel agree on 1 firing in 9 ticks.
        Steps of work: list 16, wheel 15, saved 1 (6.2%).

        """,
    }

    expect traced("cancel late; on late start next 2; start late 1; repeat beat 1")
      == CommandResult {
        stdout: """
          The list and the wheel agree on 0 firings in 0 ticks.
          They also agree on 2 pending timers.
          Steps of work: list 3, wheel 2, saved 1 (33.3%).

          """,
      }
  })
}

test "comparing what's pending fires nothing and counts no steps" with scenarios {
  lines = "counter 4294967290; repeat beat 4; start idle 12; start gone 50; start far 2147483647; "
    + "on idle start extra 1; on idle cancel beat; cancel gone; jump 9"
  with_tool(() => {
    expect traced(lines) == CommandResult {
      stdout: """
        tick 4 (counter 4294967294): beat
        tick 8 (counter 2): beat
        The list and the wheel agree on 2 firings in 9 ticks.
        They also agree on 3 pending timers.
        Steps of work: list 21, wheel 19, saved 2 (9.5%).

        """,
    }
  })
}

test "a name that's misspelled twice gets one warning, and leaves a timer pending" with scenarios {
  lines = "# One name is misspelled twice.; start reply 3; on replay cancel deadline; "
    + "cancel replay; start deadline 20; jump 4"
  with_tool(() => {
    expect traced(lines) == CommandResult {
      stdout: """
        tick 3 (counter 3): reply
        The list and the wheel agree on 1 firing in 4 ticks.
        They also agree on 1 pending timer.
        Steps of work: list 6, wheel 5, saved 1 (16.6%).

        """,
      stderr: "understudy: line 3: warning: nothing starts replay\n",
    }
  })
}

test "a list that has lost a pending timer is a mismatch, with exit code 1" with scenarios {
  Legacy.pending.answer_next([])

  with_tool(() => {
    expect traced("start a 777; tick 10") == CommandResult {
      exit_code: 1,
      stdout: """
        The first mismatch is in the timers left pending at tick 10 (counter 10):
          the list has no more
          the wheel has a, due at counter 777
        They agreed on 0 firings before that.
        Steps of work: list 11, wheel 11, saved none.

        """,
    }
  })
}

test "a counter that goes wrong names its line, keeps the trace and gets no verdict"
    with scenarios {
  readings: List<u32> = [1, 9]
  for reading in readings { Legacy.advance.answer_next(reading) }
  Legacy.next_firing.answer_next(Firing { timer: 0, tick: 1 })  // The real counter hasn't moved.
  sim.allow_panics(1)

  with_tool(() => {
    ran = traced("start a 1; tick; # A comment; jump 5; tick")
    expect ran.exit_code == 101 and ran.stdout == "tick 1 (counter 1): a\n"
    expect ran.stderr.lines().has("understudy: the C module failed during line 4")
  })
}
