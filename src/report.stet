// Puts a comparison's results into words.

import ./ledger { TickCost }
import ./meter { Tallies }
import ./progress { Place }
import ./results { Mismatch, Outcome, PendingMismatch }
import ./ticks { Firing, Instant, PendingTimer, Tick, TimerId }

pub fn firing_line(at: Instant, name: Str) -> Text { "{when(at)}: {name}\n" }

pub fn summary(outcome: Outcome, names: [Text]) -> Text {
  firings = outcome.firings.with_noun("firing", "firings")
  so_far = "They agreed on {firings} before that."
  verdict = match outcome.verdict {
    :agree(pending_count) => agreement_lines(firings, outcome.ticks, pending_count)
    :firings_differ(mismatch) => "{mismatch_lines(mismatch, names)}\n{so_far}"
    :pending_differ(mismatch) => "{pending_mismatch_lines(mismatch, names)}\n{so_far}"
  }

  "{verdict}\n{work_line(outcome.list_steps, outcome.wheel_steps)}\n"
}

pub fn worst_ticks(tallies: Tallies) -> Text {
  list = tallies.list.worst.map(tick => cost_text(tick))
  wheel = tallies.wheel.worst.map(tick => {
    "{cost_text(tick)}, {tick.cascaded.with_noun("timer", "timers")} cascaded"
  })

  "The list's worst ticks:\n{indented(list)}The wheel's worst ticks:\n{indented(wheel)}"
}

pub fn over_budget(tallies: Tallies) -> Text {
  list = tallies.list.over_count.with_commas()
  counts = "Ticks over budget: list {list}, wheel {tallies.wheel.over_count.with_commas()}.\n"
  first = tallies.wheel.first_over else return counts
  budget = first.budget else panic("a tick that's over budget has one")
  place = "{when(first.at)}, during line {first.line_number}"
  excess = "{first.steps.with_noun("step", "steps")} against {budget.with_commas()}"
  "{counts}The wheel was first over at {place}: {excess}.\n"
}

pub fn place_text(place: Place) -> Text {
  match place {
    :before_first_line => "before the first line"
    :during_line(number) => "during line {number}"
    :after_last_line => "after the last line"
  }
}

fn when(at: Instant) -> Text { "tick {at.elapsed} (counter {at.reading})" }

fn cost_text(tick: TickCost) -> Text {
  steps = tick.steps.with_noun("step", "steps")
  "{when(tick.at)}: {steps}, {tick.firings.with_noun("firing", "firings")}"
}

fn indented(lines: [Text]) -> Text {
  if lines.is_empty() { "  none\n" } else { lines.map(line => "  {line}\n").join("") }
}

fn agreement_lines(firings: Str, elapsed: Int, pending_count: Size) -> Text {
  fired = "The list and the wheel agree on {firings} in {elapsed.with_noun("tick", "ticks")}."
  if pending_count == 0 { return fired }
  "{fired}\nThey also agree on {pending_count.with_noun("pending timer", "pending timers")}."
}

fn mismatch_lines(mismatch: Mismatch, names: [Text]) -> Text {
  """
    The first mismatch is at {when(mismatch.at)}, during line {mismatch.line_number}:
      the list {action(mismatch.list, mismatch.at, names)}
      the wheel {action(mismatch.wheel, mismatch.at, names)}
    """
}

fn action(answer: Firing?, at: Instant, names: [Text]) -> Text {
  firing = answer else return "had nothing to fire"
  fired = "fired {name_of(firing.timer, names)}"
  if firing.tick == at.reading {
    fired
  } else {
    "{fired}, which it had due at counter {firing.tick}"
  }
}

fn pending_mismatch_lines(mismatch: PendingMismatch, names: [Text]) -> Text {
  """
    The first mismatch is in the timers left pending at {when(mismatch.at)}:
      the list {holding(mismatch.list, names)}
      the wheel {holding(mismatch.wheel, names)}
    """
}

fn holding(next: PendingTimer?, names: [Text]) -> Text {
  pending = next else return "has no more"
  deadline = deadline_text(pending.due, pending.whole_laps)
  held = "has {name_of(pending.timer, names)}, due at {deadline}"
  if pending.period is some(period) { "{held}, with period {period}" } else { held }
}

fn deadline_text(due: Tick, laps: Int) -> Text {
  if laps == 0 { "counter {due}" } else { "counter {due} plus {laps.with_noun("lap", "laps")}" }
}

// Nothing has checked the number of a timer that only the list has.
fn name_of(timer: TimerId, names: [Text]) -> Text {
  names.get(timer) else "a timer that isn't in the script"
}

fn work_line(list_steps: Int, wheel_steps: Int) -> Text {
  saved = list_steps - wheel_steps
  verdict = if saved > 0 {
    // This rounds down, so that the wheel is never said to have saved all of the work.
    tenths = Int(i128(saved) * 1000 / list_steps)
    "saved {saved.with_commas()} ({tenths / 10}.{tenths % 10}%)"
  } else {
    "saved none"
  }

  "Steps of work: list {list_steps.with_commas()}, wheel {wheel_steps.with_commas()}, {verdict}."
}
