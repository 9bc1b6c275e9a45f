// Writes the text of scripts, for tests.
import ./script { Command, Operation }
import ./ticks { Tick }

// Tests write a short script on one line, with "; " for each line break.
pub fn with_line_breaks(lines: Str) -> Text { lines.replace("; ", "\n") }

fn operation_text(operation: Operation) -> Text {
  match operation {
    :start(timer, delay) => "start {timer} {delay}"
    :repeat(timer, period) => "repeat {timer} {period}"
    :postpone(timer, delay) => "postpone {timer} {delay}"
    :cancel(timer) => "cancel {timer}"
  }
}

// Writes a script in which each timer's name is its number.
pub fn text_of(first_reading: Tick, commands: [Command]) -> Text {
  lines = commands.map(command => match command {
    :perform(operation) => operation_text(operation)
    :attach(timer, operation) => "on {timer} {operation_text(operation)}"
    :tick(count) => "tick {count}"
    :jump(count) => "jump {count}"
    :budget(some(steps)) => "budget {steps}"
    :budget(none) => "budget none"
  })

  "counter {first_reading}\n{lines.join("\n")}"
}
