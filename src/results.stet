// What a comparison of the list and the wheel finds.

import ./meter { Tallies }
import ./ticks { Firing, Instant, PendingTimer }

// The first firing that differs. None means that a side fired nothing more on that tick.
pub data Mismatch { line_number: Int, at: Instant, list: Firing?, wheel: Firing? }

// The first pair that differs among the timers left at the end. None means that a side has no more.
pub data PendingMismatch { at: Instant, list: PendingTimer?, wheel: PendingTimer? }

pub type Verdict =
  | agree(pending_count: Size)
  | firings_differ(Mismatch)
  | pending_differ(PendingMismatch)

// The counts stop at the mismatch, if there is one.
pub data Outcome {
  ticks: Int,
  firings: Int,
  list_steps: Int,
  wheel_steps: Int,
  verdict: Verdict,
  tallies: Tallies? = none,  // Only if the ticks were measured, and the two sides agree.
}

// Whether the ticks were measured, and the wheel's add up to its total.
pub spec fn Outcome.is_measured(self) -> Bool {
  @tallies is some(tallies) and tallies.wheel.total_steps() == @wheel_steps
}

// Whether none of the wheel's ticks that were measured is over its budget.
pub spec fn Outcome.keeps_to_budget(self) -> Bool {
  opaque
  if @tallies is some(tallies) {
    every tick in tallies.wheel.ticks { tick.keeps_to_budget() }
  }
}
