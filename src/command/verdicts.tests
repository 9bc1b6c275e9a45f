// What the command says when the two sides agree, when they differ and when the C module fails.
import sim
import server/scenarios { CommandResult }
import ../legacy { Legacy }
import ../main { run_script, tie }
import ../ticks { Firing }

test "an empty script has nothing to disagree on" with scenarios {
  expect run_script("", "").stdout == """
    The list and the wheel agree on 0 firings in 0 ticks.
    Steps of work: list 0, wheel 0, saved none.

    """
}

test "operations stay attached to a timer that's canceled and started again" with scenarios {
  lines = "repeat a 2; tick 2; on a start b 1; on a cancel b; on a start c 1; on a cancel a; "
    + "jump 8; start a 1; jump 5"
  expect run_script("--trace -", lines) == CommandResult {
    stdout: """
      tick 2 (counter 2): a
      tick 4 (counter 4): a
      tick 5 (counter 5): c
      tick 11 (counter 11): a
      tick 12 (counter 12): c
      The list and the wheel agree on 5 firings in 15 ticks.
      Steps of work: list 25, wheel 23, saved 2 (8.0%).

      """,
  }
}

test "the timers left pending are counted, if there are any" with scenarios {
  expect run_script("--trace", "start a 777; tick 10") == CommandResult {
    stdout: """
      The list and the wheel agree on 0 firings in 10 ticks.
      They also agree on 1 pending timer.
      Steps of work: list 11, wheel 11, saved none.

      """,
  }

  expect run_script("--trace", "start a 5; start a 9; repeat b 9; on a cancel b; tick 9")
    == CommandResult {
      stdout: """
        tick 9 (counter 9): a
        The list and the wheel agree on 1 firing in 9 ticks.
        Steps of work: list 16, wheel 15, saved 1 (6.2%).

        """,
    }

  expect run_script("--trace", "cancel late; on late start next 2; start late 1; repeat beat 1")
    == CommandResult {
      stdout: """
        The list and the wheel agree on 0 firings in 0 ticks.
        They also agree on 2 pending timers.
        Steps of work: list 3, wheel 2, saved 1 (33.3%).

        """,
    }
}

test "comparing what's pending fires nothing and counts no steps" with scenarios {
  lines = "counter 4294967290; repeat beat 4; start idle 12; start gone 50; start far 2147483647; "
    + "on idle start extra 1; on idle cancel beat; cancel gone; jump 9"
  expect run_script("--trace", lines) == CommandResult {
    stdout: """
      tick 4 (counter 4294967294): beat
      tick 8 (counter 2): beat
      The list and the wheel agree on 2 firings in 9 ticks.
      They also agree on 3 pending timers.
      Steps of work: list 21, wheel 19, saved 2 (9.5%).

      """,
  }
}

test "a mismatch is reported, with exit code 1" with scenarios {
  answers: List<Firing?> = [none, Firing { timer: 0, tick: 1 }, none]
  for answer in answers { Legacy.next_firing.answer_next(answer) }

  ran = run_script("--trace", tie)
  expect ran.exit_code == 1
  expect ran.stdout.lines()[..5] == [
    "tick 2 (counter 1): a",
    "The first mismatch is at tick 2 (counter 1), during line 4:",
    "  the list had nothing to fire",
    "  the wheel fired b",
    "They agreed on 1 firing before that.",
  ]
}

test "a list that fires a timer which doesn't exist is a mismatch like any other" with scenarios {
  Legacy.next_firing.answer_next(Firing { timer: 2, tick: 0 })

  ran = run_script("", tie)
  expect ran.exit_code == 1
  expect ran.stdout.lines()[..4] == [
    "The first mismatch is at tick 1 (counter 0), during line 4:",
    "  the list fired a timer that isn't in the script",
    "  the wheel had nothing to fire",
    "They agreed on 0 firings before that.",
  ]
}

test "a list that has lost a pending timer is a mismatch, with exit code 1" with scenarios {
  Legacy.pending.answer_next([])

  expect run_script("--trace", "start a 777; tick 10") == CommandResult {
    exit_code: 1,
    stdout: """
      The first mismatch is in the timers left pending at tick 10 (counter 10):
        the list has no more
        the wheel has a, due at counter 777
      They agreed on 0 firings before that.
      Steps of work: list 11, wheel 11, saved none.

      """,
  }
}

test "a counter that goes wrong names its line, keeps the trace and gets no verdict"
    with scenarios {
  readings: List<u32> = [1, 9]
  for reading in readings { Legacy.advance.answer_next(reading) }
  Legacy.next_firing.answer_next(Firing { timer: 0, tick: 1 })  // The real counter hasn't moved.
  sim.allow_panics(1)

  ran = run_script("--trace", "start a 1; tick; # A comment; jump 5; tick")
  expect ran.exit_code == 101 and ran.stdout == "tick 1 (counter 1): a\n"
  expect ran.stderr.lines().has("understudy: the C module failed during line 4")
}
