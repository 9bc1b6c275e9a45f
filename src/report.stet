// Puts a comparison's results into words.

import ./compare { Instant, Mismatch, Outcome }
import ./ticks { Firing }

pub fn firing_line(at: Instant, name: Str) -> Text { "{when(at)}: {name}\n" }

pub fn summary(outcome: Outcome, names: [Text]) -> Text {
  firings = outcome.firings.with_noun("firing", "firings")
  verdict = if outcome.mismatch is some(mismatch) {
    "{mismatch_lines(mismatch, names)}\nThey agreed on {firings} before that."
  } else {
    "The list and the wheel agree on {firings} in {outcome.ticks.with_noun("tick", "ticks")}."
  }

  "{verdict}\n{work_line(outcome.list_steps, outcome.wheel_steps)}\n"
}

fn when(at: Instant) -> Text { "tick {at.elapsed} (counter {at.reading})" }

fn mismatch_lines(mismatch: Mismatch, names: [Text]) -> Text {
  """
    The first mismatch is at {when(mismatch.at)}, during line {mismatch.line_number}:
      the list {action(mismatch.list, mismatch.at, names)}
      the wheel {action(mismatch.wheel, mismatch.at, names)}
    """
}

fn action(answer: Firing?, at: Instant, names: [Text]) -> Text {
  firing = answer else return "had nothing to fire"

  // Nothing has checked the number of a timer that only the list fired.
  name = names.get(firing.timer) else "a timer that isn't in the script"
  fired = "fired {name}"
  if firing.tick == at.reading {
    fired
  } else {
    "{fired}, which it had due at counter {firing.tick}"
  }
}

fn work_line(list_steps: Int, wheel_steps: Int) -> Text {
  saved = list_steps - wheel_steps
  verdict = if saved > 0 {
    // This rounds down, so that the wheel is never said to have saved all of the work.
    tenths = Int(i128(saved) * 1000 / list_steps)
    "saved {saved.with_commas()} ({tenths / 10}.{tenths % 10}%)"
  } else {
    "saved none"
  }

  "Steps of work: list {list_steps.with_commas()}, wheel {wheel_steps.with_commas()}, {verdict}."
}
