// The scripts and options that the command refuses, with exit code 2.
import server/scenarios { CommandResult }
import ../main { run_script, tie }

test "a script that's wrong or missing is refused before any of it runs" with scenarios {
  expect run_script("--trace", "{tie}cancel\n")
    == CommandResult { exit_code: 2, stderr: "understudy: line 5: expected cancel NAME\n" }
  expect run_script("x", "")
    == CommandResult { exit_code: 2, stderr: "understudy: \"x\": no such file or folder\n" }
}

test "a script whose lines end in CR alone isn't passed as one long comment" with scenarios {
  expect run_script("", "# A tie\rstart a 2\rstart b 2\rtick 3\r") == CommandResult {
    exit_code: 2,
    stderr: "understudy: line 1: a line has to end with LF or CR LF\n",
  }
}

test "a # within a word is refused, and doesn't cut a name short" with scenarios {
  message = "a # can't be part of a word, so put a space before a comment"
  for line in ["cancel conn#2", "cancel b# note", "tick 10#0", "on a start b 3# retry"] {
    expect run_script("--trace", "start conn 5; {line}; tick 5")
      == CommandResult { exit_code: 2, stderr: "understudy: line 2: {message}\n" }
  }

  expect run_script("--trace", "start a 5; budget 9; on a start b 3# retry")
    == CommandResult { exit_code: 2, stderr: "understudy: line 3: {message}\n" }
}

test "a name with a format character or a blank Braille cell is refused" with scenarios {
  message = "a name can't have a control character, an invisible one or a special space"
  for (lines, line_number) in [
    ("start a 5; start a\u{fff9} 9; cancel a; tick 9", 2),
    ("start a 5; tick; on a cancel a\u{2800}; tick 9", 3),
    ("repeat a 5; on \u{13430}a cancel a; jump 9", 2),
  ] {
    expect run_script("--trace", lines)
      == CommandResult { exit_code: 2, stderr: "understudy: line {line_number}: {message}\n" }
  }
}

test "a counter that isn't the first command is refused" with scenarios {
  expect run_script("", "budget none; counter 5; tick") == CommandResult {
    exit_code: 2,
    stderr: "understudy: line 2: counter has to be the first command\n",
  }
}

test "a script of too many ticks is refused at the line that takes it over" with scenarios {
  lines = "start a 1; jump 9223372036854775807; # One more; tick"
  expect run_script("--trace", lines) == CommandResult {
    exit_code: 2,
    stderr: "understudy: line 4: the script runs for more than 9223372036854775807 ticks\n",
  }
}

test "a budget of 0 is refused" with scenarios {
  expect run_script("--worst 1", "budget 5; start a 5; budget 0; tick 9") == CommandResult {
    exit_code: 2,
    stderr: "understudy: line 3: expected budget STEPS, from 1 to 2147483647, or budget none\n",
  }
}

test "a postponement of no ticks is refused" with scenarios {
  refusal = CommandResult {
    exit_code: 2,
    stderr: "understudy: line 3: expected postpone NAME TICKS, with ticks from 1 to 2147483647\n",
  }

  expect run_script("--trace", "start a 5; tick 5; postpone a 0") == refusal
  expect run_script("", "start a 5; postpone a 1; on a postpone a") == refusal
}

test "the messages that say what a line may be have postpone" with scenarios {
  for line in ["delay a 1", "on a delay a 1"] {
    expect run_script("--trace", line).stderr.contains("postpone")
  }
}

test "the number of worst ticks is from 1 to 1,000" with scenarios {
  for count in ["0", "1001", "-1", "few", ""] {
    ran = run_script("--worst {count}", "tick")
    expect ran.exit_code == 2 and ran.stdout == "" and ran.stderr.contains("--worst")
  }
}
