// These tests run the real main and the real C code, on a simulated machine.
import sim
import server/scenarios { CommandResult, run_command }
import ./legacy { Legacy }
import ./script_text { with_line_breaks }
import ./ticks { Firing }

// Runs the command on a new machine, with the script as its standard input.
pub fn run_script(arguments: Str, lines: Str, files: [(Str, [u8])] = []) -> CommandResult {
  var ran = CommandResult {}
  scenarios.run(main, autostart: false, files: files, () => {
    ran = run_command(arguments, input: with_line_breaks(lines))
  })

  ran
}

const tie = "counter 4294967295\nstart a 2\nstart b 2\ntick 3\n"

test "a script is read from a file or from standard input" with scenarios {
  // Each side links and unlinks two timers, and looks for a due one three times. The list also
  // compares b with a. The wheel cascades both at the wrap, after one more search.
  summary = "The list and the wheel agree on 2 firings in 3 ticks.\n"
    + "Steps of work: list 8, wheel 12, saved none.\n"
  expect run_script("tie", "", files: [("tie", tie)]) == CommandResult { stdout: summary }
  expect run_script("", tie) == CommandResult { stdout: summary }
  expect run_script("--trace -", tie)
    == CommandResult { stdout: "tick 2 (counter 1): a\ntick 2 (counter 1): b\n{summary}" }
}

test "an empty script has nothing to disagree on" with scenarios {
  expect run_script("", "").stdout == """
    The list and the wheel agree on 0 firings in 0 ticks.
    Steps of work: list 0, wheel 0, saved none.

    """
}

test "a mismatch is reported, with exit code 1" with scenarios {
  answers: List<Firing?> = [none, Firing { timer: 0, tick: 1 }, none]
  for answer in answers { Legacy.next_firing.answer_next(answer) }

  ran = run_script("--trace", tie)
  expect ran.exit_code == 1
  expect ran.stdout.lines()[..5] == [
    "tick 2 (counter 1): a",
    "The first mismatch is at tick 2 (counter 1), during line 4:",
    "  the list had nothing to fire",
    "  the wheel fired b",
    "They agreed on 1 firing before that.",
  ]
}

test "a script that's wrong or missing is refused before any of it runs" with scenarios {
  expect run_script("--trace", "{tie}cancel\n")
    == CommandResult { exit_code: 2, stderr: "understudy: line 5: expected cancel NAME\n" }
  expect run_script("x", "")
    == CommandResult { exit_code: 2, stderr: "understudy: \"x\": no such file or folder\n" }
}

test "a list that fires a timer which doesn't exist is a mismatch like any other" with scenarios {
  Legacy.next_firing.answer_next(Firing { timer: 2, tick: 0 })

  ran = run_script("", tie)
  expect ran.exit_code == 1
  expect ran.stdout.lines()[..4] == [
    "The first mismatch is at tick 1 (counter 0), during line 4:",
    "  the list fired a timer that isn't in the script",
    "  the wheel had nothing to fire",
    "They agreed on 0 firings before that.",
  ]
}

test "a script whose lines end in CR alone isn't passed as one long comment" with scenarios {
  expect run_script("", "# A tie\rstart a 2\rstart b 2\rtick 3\r") == CommandResult {
    exit_code: 2,
    stderr: "understudy: line 1: a line has to end with LF or CR LF\n",
  }
}

test "a misspelled name gets a warning, and the run goes on" with scenarios {
  expect run_script("--trace", "start idle 5; cancel idel; tick 9") == CommandResult {
    stdout: """
      tick 5 (counter 5): idle
      The list and the wheel agree on 1 firing in 9 ticks.
      Steps of work: list 7, wheel 7, saved none.

      """,
    stderr: "understudy: line 2: warning: nothing starts idel\n",
  }

  expect run_script("", "on \"é\" cancel a\\b; cancel a\\b").stderr.lines() == [
    `understudy: line 1: warning: nothing starts "é"`,
    `understudy: line 1: warning: nothing starts a\b`,
  ]
}

test "a refused script gets only its error" with scenarios {
  expect run_script("", "cancel idel; start idle 0") == CommandResult {
    exit_code: 2,
    stderr: "understudy: line 2: expected start NAME DELAY, with a delay from 1 to 2147483647\n",
  }
}

test "the timers left pending are counted, if there are any" with scenarios {
  expect run_script("--trace", "start a 777; tick 10") == CommandResult {
    stdout: """
      The list and the wheel agree on 0 firings in 10 ticks.
      They also agree on 1 pending timer.
      Steps of work: list 11, wheel 11, saved none.

      """,
  }

  expect run_script("--trace", "start a 5; start a 9; repeat b 9; on a cancel b; tick 9")
    == CommandResult {
      stdout: """
        tick 9 (counter 9): a
        The list and the wheel agree on 1 firing in 9 ticks.
        Steps of work: list 16, wheel 15, saved 1 (6.2%).

        """,
    }

  expect run_script("--trace", "cancel late; on late start next 2; start late 1; repeat beat 1")
    == CommandResult {
      stdout: """
        The list and the wheel agree on 0 firings in 0 ticks.
        They also agree on 2 pending timers.
        Steps of work: list 3, wheel 2, saved 1 (33.3%).

        """,
    }
}

test "comparing what's pending fires nothing and counts no steps" with scenarios {
  lines = "counter 4294967290; repeat beat 4; start idle 12; start gone 50; start far 2147483647; "
    + "on idle start extra 1; on idle cancel beat; cancel gone; jump 9"
  expect run_script("--trace", lines) == CommandResult {
    stdout: """
      tick 4 (counter 4294967294): beat
      tick 8 (counter 2): beat
      The list and the wheel agree on 2 firings in 9 ticks.
      They also agree on 3 pending timers.
      Steps of work: list 21, wheel 19, saved 2 (9.5%).

      """,
  }
}

test "a name that's misspelled twice gets one warning, and leaves a timer pending" with scenarios {
  lines = "# One name is misspelled twice.; start reply 3; on replay cancel deadline; "
    + "cancel replay; start deadline 20; jump 4"
  expect run_script("--trace", lines) == CommandResult {
    stdout: """
      tick 3 (counter 3): reply
      The list and the wheel agree on 1 firing in 4 ticks.
      They also agree on 1 pending timer.
      Steps of work: list 6, wheel 5, saved 1 (16.6%).

      """,
    stderr: "understudy: line 3: warning: nothing starts replay\n",
  }
}

test "a list that has lost a pending timer is a mismatch, with exit code 1" with scenarios {
  Legacy.pending.answer_next([])

  expect run_script("--trace", "start a 777; tick 10") == CommandResult {
    exit_code: 1,
    stdout: """
      The first mismatch is in the timers left pending at tick 10 (counter 10):
        the list has no more
        the wheel has a, due at counter 777
      They agreed on 0 firings before that.
      Steps of work: list 11, wheel 11, saved none.

      """,
  }
}

test "a counter that goes wrong names its line, keeps the trace and gets no verdict"
    with scenarios {
  readings: List<u32> = [1, 9]
  for reading in readings { Legacy.advance.answer_next(reading) }
  Legacy.next_firing.answer_next(Firing { timer: 0, tick: 1 })  // The real counter hasn't moved.
  sim.allow_panics(1)

  ran = run_script("--trace", "start a 1; tick; # A comment; jump 5; tick")
  expect ran.exit_code == 101 and ran.stdout == "tick 1 (counter 1): a\n"
  expect ran.stderr.lines().has("understudy: the C module failed during line 4")
}

test "each side's worst ticks are shown, and ties earliest first" with scenarios {
  lines = "start a 100; start b 101; start c 102; tick 110"
  expect run_script("--worst 2", lines) == CommandResult {
    stdout: """
      The list and the wheel agree on 3 firings in 110 ticks.
      Steps of work: list 113, wheel 117, saved none.
      The list's worst ticks:
        tick 0 (counter 0): 6 steps, 0 firings
        tick 100 (counter 100): 3 steps, 1 firing
      The wheel's worst ticks:
        tick 64 (counter 64): 8 steps, 0 firings, 3 timers cascaded
        tick 0 (counter 0): 3 steps, 0 firings, 0 timers cascaded

      """,
  }
}

test "a firing's tick has its attached operations, even within a jump" with scenarios {
  lines = "counter 4294967290; start reply 6; repeat beat 4; start idle 500; "
    + "on reply start idle 70; on reply cancel beat; jump 100"
  expect run_script("--trace --worst 3", lines) == CommandResult {
    stdout: """
      tick 4 (counter 4294967294): beat
      tick 6 (counter 0): reply
      tick 76 (counter 70): idle
      The list and the wheel agree on 3 firings in 100 ticks.
      Steps of work: list 19, wheel 23, saved none.
      The list's worst ticks:
        tick 0 (counter 4294967290): 6 steps, 0 firings
        tick 6 (counter 0): 6 steps, 1 firing
        tick 4 (counter 4294967294): 5 steps, 1 firing
      The wheel's worst ticks:
        tick 6 (counter 0): 12 steps, 1 firing, 3 timers cascaded
        tick 0 (counter 4294967290): 3 steps, 0 firings, 0 timers cascaded
        tick 4 (counter 4294967294): 3 steps, 1 firing, 0 timers cascaded

      """,
  }
}

test "each cascade of a long jump has its own tick" with scenarios {
  lines = "repeat far 2147483647; jump 4294967300"
  expect run_script("--worst 1000", lines) == CommandResult {
    stdout: """
      The list and the wheel agree on 2 firings in 4,294,967,300 ticks.
      They also agree on 1 pending timer.
      Steps of work: list 10, wheel 43, saved none.
      The list's worst ticks:
        tick 2147483647 (counter 2147483647): 4 steps, 1 firing
        tick 4294967294 (counter 4294967294): 4 steps, 1 firing
        tick 0 (counter 0): 1 step, 0 firings
        tick 4294967300 (counter 4): 1 step, 0 firings
      The wheel's worst ticks:
        tick 2147483647 (counter 2147483647): 4 steps, 1 firing, 0 timers cascaded
        tick 4294967294 (counter 4294967294): 4 steps, 1 firing, 0 timers cascaded
        tick 1073741824 (counter 1073741824): 3 steps, 0 firings, 1 timer cascaded
        tick 2130706432 (counter 2130706432): 3 steps, 0 firings, 1 timer cascaded
        tick 2147221504 (counter 2147221504): 3 steps, 0 firings, 1 timer cascaded
        tick 2147479552 (counter 2147479552): 3 steps, 0 firings, 1 timer cascaded
        tick 2147483584 (counter 2147483584): 3 steps, 0 firings, 1 timer cascaded
        tick 3221225472 (counter 3221225472): 3 steps, 0 firings, 1 timer cascaded
        tick 4278190080 (counter 4278190080): 3 steps, 0 firings, 1 timer cascaded
        tick 4294705152 (counter 4294705152): 3 steps, 0 firings, 1 timer cascaded
        tick 4294963200 (counter 4294963200): 3 steps, 0 firings, 1 timer cascaded
        tick 4294967232 (counter 4294967232): 3 steps, 0 firings, 1 timer cascaded
        tick 4294967296 (counter 0): 3 steps, 0 firings, 1 timer cascaded
        tick 0 (counter 0): 1 step, 0 firings, 0 timers cascaded
        tick 4294967300 (counter 4): 1 step, 0 firings, 0 timers cascaded

      """,
  }
}

test "a side that took no step has no worst tick" with scenarios {
  expect run_script("--worst 1", "tick 5").stdout.lines()[2..]
    == ["The list's worst ticks:", "  none", "The wheel's worst ticks:", "  none"]
}

test "the number of worst ticks is from 1 to 1,000" with scenarios {
  for count in ["0", "1001", "-1", "few", ""] {
    ran = run_script("--worst {count}", "tick")
    expect ran.exit_code == 2 and ran.stdout == "" and ran.stderr.contains("--worst")
  }
}

test "a wheel that goes over budget exits with 4" with scenarios {
  lines = "budget 5; start a 100; start b 101; start c 102; tick 110"
  expect run_script("", lines) == CommandResult {
    exit_code: 4,
    stdout: """
      The list and the wheel agree on 3 firings in 110 ticks.
      Steps of work: list 113, wheel 117, saved none.
      Ticks over budget: list 0, wheel 1.
      The wheel was first over at tick 64 (counter 64), during line 5: 8 steps against 5.

      """,
  }
}

test "the list going over budget doesn't change the exit code" with scenarios {
  lines = "start a 10; start b 20; budget 3; tick; start c 30; start d 40; jump 50"
  expect run_script("", lines) == CommandResult {
    stdout: """
      The list and the wheel agree on 4 firings in 51 ticks.
      Steps of work: list 19, wheel 13, saved 6 (31.5%).
      Ticks over budget: list 1, wheel 0.

      """,
  }
}

test "a tick is judged by the budget in force when the clock reached it" with scenarios {
  lines = "budget 2; start a 70; jump 5; budget none; start b 70; start c 70; start d 70; "
    + "jump 59; budget 1; cancel d; jump 6"
  expect run_script("--worst 1", lines) == CommandResult {
    exit_code: 4,
    stdout: """
      The list and the wheel agree on 1 firing in 70 ticks.
      They also agree on 2 pending timers.
      Steps of work: list 16, wheel 19, saved none.
      The list's worst ticks:
        tick 5 (counter 5): 10 steps, 0 firings
      The wheel's worst ticks:
        tick 64 (counter 64): 11 steps, 0 firings, 4 timers cascaded
      Ticks over budget: list 2, wheel 2.
      The wheel was first over at tick 5 (counter 5), during line 6: 4 steps against 2.

      """,
  }
}

test "a measured jump still skips idle ticks" with scenarios {
  lines = "budget 1; cancel gone; tick 5; jump 1000000000000"
  expect run_script("--worst 1", lines) == CommandResult {
    stdout: """
      The list and the wheel agree on 0 firings in 1,000,000,000,005 ticks.
      Steps of work: list 0, wheel 0, saved none.
      The list's worst ticks:
        none
      The wheel's worst ticks:
        none
      Ticks over budget: list 0, wheel 0.

      """,
    stderr: "understudy: line 2: warning: nothing starts gone\n",
  }
}

test "a budget of 0 is refused" with scenarios {
  expect run_script("--worst 1", "budget 5; start a 5; budget 0; tick 9") == CommandResult {
    exit_code: 2,
    stderr: "understudy: line 3: expected budget STEPS, from 1 to 2147483647, or budget none\n",
  }
}

test "the last tick is judged, even if it was idle when the clock reached it" with scenarios {
  ran = run_script("", "budget 1; jump 9; budget none; start a 1; start b 1; start c 1")
  expect ran.exit_code == 4
  expect ran.stdout.lines().last()
    == "The wheel was first over at tick 9 (counter 9), during line 5: 3 steps against 1."
}

test "a budget that no tick is judged by is still reported on" with scenarios {
  for opening in ["budget 1", "budget none; tick", "tick; budget 1; tick 0; jump 0"] {
    ran = run_script("", "{opening}; start a 1; start b 1")
    expect ran.exit_code == 0
    expect ran.stdout.lines().last() == "Ticks over budget: list 0, wheel 0."
  }
}

test "postponements add up" with scenarios {
  lines = "start upload 100; tick 40; postpone upload 50; postpone upload 25; jump 200"
  expect run_script("--trace", lines) == CommandResult {
    stdout: """
      tick 175 (counter 175): upload
      The list and the wheel agree on 1 firing in 240 ticks.
      Steps of work: list 47, wheel 50, saved none.

      """,
  }
}

test "a postponed timer keeps its period, across the wrap" with scenarios {
  lines = "counter 4294967276; repeat beat 10; tick 12; postpone beat 5; jump 35"
  expect run_script("--trace", lines) == CommandResult {
    stdout: """
      tick 10 (counter 4294967286): beat
      tick 25 (counter 5): beat
      tick 35 (counter 15): beat
      tick 45 (counter 25): beat
      The list and the wheel agree on 4 firings in 47 ticks.
      They also agree on 1 pending timer.
      Steps of work: list 28, wheel 31, saved none.

      """,
  }
}

test "for ties, a timer was set when it was last postponed" with scenarios {
  lines = "start a 10; start b 30; postpone a 20; start c 30; jump 30"
  expect run_script("--trace", lines) == CommandResult {
    stdout: """
      tick 30 (counter 30): b
      tick 30 (counter 30): a
      tick 30 (counter 30): c
      The list and the wheel agree on 3 firings in 30 ticks.
      Steps of work: list 15, wheel 11, saved 4 (26.6%).

      """,
  }
}

test "a firing can postpone a timer, and itself if it repeats" with scenarios {
  lines = "start block 20; start upload 20; repeat poll 15; on block postpone upload 7; "
    + "on block postpone block 3; on poll postpone poll 5; jump 60"
  expect run_script("--trace", lines) == CommandResult {
    stdout: """
      tick 15 (counter 15): poll
      tick 20 (counter 20): block
      tick 27 (counter 27): upload
      tick 35 (counter 35): poll
      tick 55 (counter 55): poll
      The list and the wheel agree on 5 firings in 60 ticks.
      They also agree on 1 pending timer.
      Steps of work: list 32, wheel 25, saved 7 (21.8%).

      """,
  }
}

test "postponing brings back no timer, and starts no name" with scenarios {
  lines = "start a 5; start b 50; cancel b; tick 10; "
    + "postpone a 10; postpone b 10; postpone uplaod 10; jump 100"
  expect run_script("--trace", lines) == CommandResult {
    stdout: """
      tick 5 (counter 5): a
      The list and the wheel agree on 1 firing in 110 ticks.
      Steps of work: list 10, wheel 9, saved 1 (10.0%).

      """,
    stderr: "understudy: line 7: warning: nothing starts uplaod\n",
  }
}

test "a postponement's steps belong to the tick that the clock has reached" with scenarios {
  lines = "budget 4; start a 20; start b 30; tick; postpone a 15; postpone b 10; jump 5"
  expect run_script("--worst 2", lines) == CommandResult {
    exit_code: 4,
    stdout: """
      The list and the wheel agree on 0 firings in 6 ticks.
      They also agree on 2 pending timers.
      Steps of work: list 11, wheel 8, saved 3 (27.2%).
      The list's worst ticks:
        tick 1 (counter 1): 7 steps, 0 firings
        tick 0 (counter 0): 3 steps, 0 firings
      The wheel's worst ticks:
        tick 1 (counter 1): 5 steps, 0 firings, 0 timers cascaded
        tick 0 (counter 0): 2 steps, 0 firings, 0 timers cascaded
      Ticks over budget: list 1, wheel 1.
      The wheel was first over at tick 1 (counter 1), during line 6: 5 steps against 4.

      """,
  }
}

test "a postponement of no ticks is refused" with scenarios {
  refusal = CommandResult {
    exit_code: 2,
    stderr: "understudy: line 3: expected postpone NAME TICKS, with ticks from 1 to 2147483647\n",
  }

  expect run_script("--trace", "start a 5; tick 5; postpone a 0") == refusal
  expect run_script("", "start a 5; postpone a 1; on a postpone a") == refusal
}

test "the messages that say what a line may be have postpone" with scenarios {
  for line in ["delay a 1", "on a delay a 1"] {
    expect run_script("--trace", line).stderr.contains("postpone")
  }
}

test "a # within a word is refused, and doesn't cut a name short" with scenarios {
  message = "a # can't be part of a word, so put a space before a comment"
  for line in ["cancel conn#2", "cancel b# note", "tick 10#0", "on a start b 3# retry"] {
    expect run_script("--trace", "start conn 5; {line}; tick 5")
      == CommandResult { exit_code: 2, stderr: "understudy: line 2: {message}\n" }
  }

  expect run_script("--trace", "start a 5; budget 9; on a start b 3# retry")
    == CommandResult { exit_code: 2, stderr: "understudy: line 3: {message}\n" }
}

test "a comment can start a line or follow a space or a tab, and can hold a #" with scenarios {
  lines = "#conn#1 \u{2800}\u{fff9}; start \u{2801} 5 #was conn#2; start b 7\t# \u{13430}; "
    + "cancel b #; tick 9"
  expected = CommandResult {
    stdout: """
      tick 5 (counter 5): \u{2801}
      The list and the wheel agree on 1 firing in 9 ticks.
      Steps of work: list 10, wheel 9, saved 1 (10.0%).

      """,
  }

  expect run_script("--trace", lines) == expected
  expect run_script("--trace", "\u{feff}{lines}") == expected
}

test "a budget that judges no tick gets a warning, and the run goes on" with scenarios {
  expect run_script("", "start a 1; start b 1; tick 5; budget 1") == CommandResult {
    stdout: """
      The list and the wheel agree on 2 firings in 5 ticks.
      Steps of work: list 7, wheel 6, saved 1 (14.2%).
      Ticks over budget: list 0, wheel 0.

      """,
    stderr: "understudy: line 4: warning: this budget judges no tick\n",
  }

  lines = "start a 3; start b 3; budget 100; tick 0; jump 0; budget 2; jump 5; budget none"
  expect run_script("", lines) == CommandResult {
    exit_code: 4,
    stdout: """
      The list and the wheel agree on 2 firings in 5 ticks.
      Steps of work: list 7, wheel 6, saved 1 (14.2%).
      Ticks over budget: list 1, wheel 1.
      The wheel was first over at tick 3 (counter 3), during line 7: 4 steps against 2.

      """,
    stderr: "understudy: line 3: warning: this budget judges no tick\n",
  }
}

test "warnings of budgets follow those of names, and a refused script gets none" with scenarios {
  lines = "budget 1; budget 1; # A comment; cancel idel; budget none"
  expect run_script("", lines).stderr.lines() == [
    "understudy: line 4: warning: nothing starts idel",
    "understudy: line 1: warning: this budget judges no tick",
    "understudy: line 2: warning: this budget judges no tick",
  ]

  expect run_script("", "{lines}; cancel")
    == CommandResult { exit_code: 2, stderr: "understudy: line 6: expected cancel NAME\n" }
}

test "a budget's warning comes before the run, so a mismatch doesn't change it" with scenarios {
  Legacy.next_firing.answer_next(Firing { timer: 0, tick: 1 })

  ran = run_script("", "start a 5; tick; budget 9; tick; budget 9")
  expect ran.exit_code == 1
  expect ran.stderr == "understudy: line 5: warning: this budget judges no tick\n"
}

table SampleLine | text: Str          | ticks: Int {
  tight_budget   | "budget 1"         | 0
  loose_budget   | "budget 9"         | 0
  no_budget      | "budget none"      | 0
  tick           | "tick"             | 1
  jump           | "jump 3"           | 3
  empty_tick     | "tick 0"           | 0
  empty_jump     | "jump 0"           | 0
  start          | "start a 1"        | 0
  attach         | "on a start a 2"   | 0
  comment        | "# budget 1, tick" | 0
}

type SampleLines = List<SampleLine> where it.size <= 16

test "each budget is in force on some tick or gets a warning, and never both" (lines: SampleLines)
    with scenarios {
  var in_force: Int? = none, judges = List<Int?>()  // The line whose budget each tick has.
  for index, line in lines {
    if line.text.starts_with("budget") { in_force = index + 1 }
    for _ in 0..line.ticks { judges.push(in_force) }
  }

  var expected = ""
  for index, line in lines {
    if line is :tight_budget | :loose_budget and not judges.has(index + 1) {
      expected.add("understudy: line {index + 1}: warning: this budget judges no tick\n")
    }
  }

  expect run_script("", lines.map(line => line.text).join("; ")).stderr == expected
}

test "a name with a format character or a blank Braille cell is refused" with scenarios {
  message = "a name can't have a control character, an invisible one or a special space"
  for (lines, line_number) in [
    ("start a 5; start a\u{fff9} 9; cancel a; tick 9", 2),
    ("start a 5; tick; on a cancel a\u{2800}; tick 9", 3),
    ("repeat a 5; on \u{13430}a cancel a; jump 9", 2),
  ] {
    expect run_script("--trace", lines)
      == CommandResult { exit_code: 2, stderr: "understudy: line {line_number}: {message}\n" }
  }
}
