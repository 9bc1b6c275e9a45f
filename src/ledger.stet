// One side's steps, tick by tick. Only what the report needs is kept of a tick that has passed.

import ./script { Budget }
import ./ticks { Instant }

pub data TickCost {
  at: Instant,
  budget: Budget? = none,  // The one that was in force when the clock reached it.
  steps: Int = 0,
  firings: Int = 0,
  cascaded: Int = 0,
  line_number: Int = 0,  // If it's over budget, the line during which it went over.
}

fn TickCost.is_over_budget(self) -> Bool { @budget is some(most) and @steps > most }

// What's kept of a series of ticks.
pub type Tally {
  pub readonly max_worst: Size,
  pub readonly worst: List<TickCost> = [],  // Most steps first, and ties earliest first.
  pub readonly over_count: Int = 0,
  pub readonly first_over: TickCost? = none,
}

fn Tally.add(edit self, tick: TickCost) {
  rank = @worst.partition_point(earlier => earlier.steps >= tick.steps)
  if tick.steps > 0 and rank < @max_worst {
    @worst.insert(rank, tick)
    @worst.truncate(@max_worst)
  }

  if tick.is_over_budget() {
    @over_count += 1
    if @first_over is none { @first_over = tick }
  }
}

pub type Ledger {
  passed: Tally,
  latest: TickCost,  // Later lines may still add to it.
  total_steps: Int = 0,
}

pub fn Ledger.new(start: Instant, max_worst: Size) -> Ledger {
  Ledger { passed: Tally { max_worst }, latest: TickCost { at: start } }
}

// What a side has just done on one tick, and its count of steps since the script began.
pub data Work { at: Instant, total_steps: Int, firings: Int = 0, cascaded: Int = 0 }

// Gives the work's tick all the steps since the last charge. A tick keeps the budget of its first
// charge, so charge it as soon as the clock stops there, even if it has taken no step.
pub fn Ledger.charge(edit self, work: Work, budget: Budget?, line_number: Int) {
  require work.at.elapsed >= @latest.at.elapsed

  if work.at.elapsed > @latest.at.elapsed {
    @passed.add(@latest)
    @latest = TickCost { at: work.at, budget }
  }

  if not @latest.is_over_budget() { @latest.line_number = line_number }
  @latest.steps += work.total_steps - @total_steps
  @latest.firings += work.firings
  @latest.cascaded += work.cascaded
  @total_steps = work.total_steps
}

// Covers every tick so far, including the latest.
pub fn Ledger.tally(self) -> Tally {
  var tally = @passed
  tally.add(@latest)
  tally
}
