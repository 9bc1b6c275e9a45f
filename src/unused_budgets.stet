// Finds the budgets that judge no tick, which would otherwise look as if they'd been met.

import ./script { Line }

// Returns the number of each `budget STEPS` line that's never in force, in the script's order.
pub fn find(lines: [Line]) -> List<Int> {
  claim every at, line in lines {
    if line.command is :budget(some(_)) {
      is_in_force_on_a_tick(lines, at) or result.has(line.number)
    }
  }

  claim every number in result {
    any at, line in lines {
      line.number == number
        and line.command is :budget(some(_))
        and not is_in_force_on_a_tick(lines, at)
    }
  }

  var found = List<Int>()
  for at, line in lines {
    if line.command is :budget(some(_)) and not moves_before_next_budget(lines[at + 1..]) {
      found.push(line.number)
    }
  }

  found
}

// Whether the line at this position is the latest `budget` when some line moves the clock.
spec fn is_in_force_on_a_tick(lines: [Line], at: Int) -> Bool {
  any later in at + 1..lines.size {
    lines[later].command.ticks() > 0
      and every between in at + 1..later { lines[between].command is not :budget(_) }
  }
}

fn moves_before_next_budget(lines: [Line]) -> Bool {
  for line in lines {
    match line.command {
      :tick(count) | :jump(count) => if count > 0 { return true }
      :budget(_) => return false
      :perform(_) | :attach(_, _) => {}
    }
  }

  false
}
