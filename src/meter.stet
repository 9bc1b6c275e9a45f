// Measures the ticks of a run. It's only told the two sides' counts, so it can't change either.

import ./ledger { Ledger, Tally, Work }
import ./script { Budget }
import ./ticks { Instant }
import ./wheel { Cascade }

pub type Meter {
  pub readonly list: Ledger,
  pub readonly wheel: Ledger,
  pub budget: Budget? = none,  // For the ticks that the clock has yet to reach.
  pub line_number: Int = 0,    // Of the line that's being obeyed.
}

pub data Tallies { list: Tally, wheel: Tally }

pub fn Meter.new(start: Instant, max_worst: Size) -> Meter {
  Meter { list: Ledger.new(start, max_worst), wheel: Ledger.new(start, max_worst) }
}

// Gives a tick all the steps that each side has taken since it was last charged.
pub fn Meter.charge(edit self, at: Instant, list_steps: Int, wheel_steps: Int, firings: Int = 0) {
  @list.charge(Work { at, total_steps: list_steps, firings }, @budget, @line_number)
  @wheel.charge(Work { at, total_steps: wheel_steps, firings }, @budget, @line_number)
}

// The cascades have to be in the move that ended at `now`.
pub fn Meter.charge_cascades(edit self, cascades: [Cascade], now: Instant) {
  for cascade in cascades {
    at = now.back_to(cascade.tick)
    work = Work { at, total_steps: cascade.total_steps, cascaded: cascade.timers }
    @wheel.charge(work, @budget, @line_number)
  }
}

pub fn Meter.tallies(self) -> Tallies { Tallies { list: @list.tally(), wheel: @wheel.tally() } }
