// Finds the timers that a script names but never sets, which may be misspellings.

import ./script { Command, Line }
import ./ticks { TimerId }

pub data Mention { timer: TimerId, line_number: Int }

// Returns the first mention of each timer that no `start` or `repeat` sets, in the script's order.
pub fn find(lines: [Line]) -> List<Mention> {
  var accounted_for = Set.of(lines.filter_map(line => started_by(line.command)))
  var found = List<Mention>()
  for line in lines {
    for timer in named_by(line.command) {
      if accounted_for.add(timer) { found.push(Mention { timer, line_number: line.number }) }
    }
  }

  found
}

// An attached operation counts, even if it never runs.
fn started_by(command: Command) -> TimerId? {
  (:perform(operation) | :attach(_, operation)) = command else return none
  match operation {
    :start(timer, _) | :repeat(timer, _) => timer
    :postpone(_, _) | :cancel(_) => none
  }
}

fn named_by(command: Command) -> List<TimerId> {
  match command {
    :perform(operation) => [operation.timer()]
    :attach(timer, operation) => [timer, operation.timer()]
    :tick(_) | :jump(_) | :budget(_) => []
  }
}
