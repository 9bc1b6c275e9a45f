// These tests run the real main and the real C code, on a simulated machine. Those here are of
// reading a script, and each other subject has a file in command/.
import server/scenarios { CommandResult, run_command }
import ./script_text { with_line_breaks }

// Runs the command on a new machine, with the script as its standard input.
pub fn run_script(arguments: Str, lines: Str, files: [(Str, [u8])] = []) -> CommandResult {
  var ran = CommandResult {}
  scenarios.run(main, autostart: false, files: files, () => {
    ran = run_command(arguments, input: with_line_breaks(lines))
  })

  ran
}

// Two timers that are due on the same tick, just after the wrap.
pub const tie = "counter 4294967295\nstart a 2\nstart b 2\ntick 3\n"

test "a script is read from a file or from standard input" with scenarios {
  // Each side links and unlinks two timers, and looks for a due one three times. The list also
  // compares b with a. The wheel cascades both at the wrap, after one more search.
  summary = "The list and the wheel agree on 2 firings in 3 ticks.\n"
    + "Steps of work: list 8, wheel 12, saved none.\n"
  expect run_script("tie", "", files: [("tie", tie)]) == CommandResult { stdout: summary }
  expect run_script("", tie) == CommandResult { stdout: summary }
  expect run_script("--trace -", tie)
    == CommandResult { stdout: "tick 2 (counter 1): a\ntick 2 (counter 1): b\n{summary}" }
}

test "a comment can start a line or follow a space or a tab, and can hold a #" with scenarios {
  lines = "#conn#1 \u{2800}\u{fff9}; start \u{2801} 5 #was conn#2; start b 7\t# \u{13430}; "
    + "cancel b #; tick 9"
  expected = CommandResult {
    stdout: """
      tick 5 (counter 5): \u{2801}
      The list and the wheel agree on 1 firing in 9 ticks.
      Steps of work: list 10, wheel 9, saved 1 (10.0%).

      """,
  }

  expect run_script("--trace", lines) == expected
  expect run_script("--trace", "\u{feff}{lines}") == expected
}

test "a script can have a byte order mark, CR LF, tabs and a command's word as a name"
    with scenarios {
  text = "\u{feff}counter 4294967295\r\n\r\n\tstart a 2\r\nstart\tA 2 # Not a\r\n"
    + "start tick 1\r\ntick 2"
  expect run_script("-t runs/tie.timers", "", files: [("runs/tie.timers", text)]) == CommandResult {
    stdout: """
      tick 1 (counter 0): tick
      tick 2 (counter 1): a
      tick 2 (counter 1): A
      The list and the wheel agree on 3 firings in 2 ticks.
      Steps of work: list 12, wheel 17, saved none.

      """,
  }
}
