// One side's steps, tick by tick. Only what the report needs is kept of a tick that has passed.

import ./script { Budget }
import ./ticks { Instant }

pub data TickCost {
  at: Instant,
  budget: Budget? = none,  // The one that was in force when the clock reached it.
  steps: Int = 0,
  firings: Int = 0,
  cascaded: Int = 0,
  line_number: Int = 0,  // If it's over budget, the line during which it went over.
}

fn TickCost.is_over_budget(self) -> Bool { @budget is some(most) and @steps > most }

pub spec fn TickCost.keeps_to_budget(self) -> Bool {
  if @budget is some(most) { @steps <= most }
}

spec fn TickCost.is_worse_than(self, other: TickCost) -> Bool {
  @steps > other.steps or (@steps == other.steps and @at.elapsed < other.at.elapsed)
}

// What's kept of a series of ticks.
pub type Tally {
  pub readonly max_worst: Size,
  pub readonly worst: List<TickCost> = [],  // Most steps first, and ties earliest first.
  pub readonly over_count: Int = 0,
  pub readonly first_over: TickCost? = none,
  pub readonly ticks: ProofOnly<List<TickCost>> = proof_only([]),
}
  // No tick is counted twice.
  claim every j in 0..@ticks.size {
    every i in 0..j { @ticks[i].at.elapsed < @ticks[j].at.elapsed }
  }

  claim @over_count == @ticks.count(tick => not tick.keeps_to_budget())
  claim @first_over == @ticks.filter(tick => not tick.keeps_to_budget()).first()

  // The worst ticks are real and in order, and a busy tick is only left out for worse ones.
  claim @worst.size <= @max_worst
  claim every kept in @worst { kept.steps > 0 and @ticks.has(kept) }
  claim every j in 0..@worst.size {
    every i in 0..j { @worst[i].is_worse_than(@worst[j]) }
  }
  claim every tick in @ticks {
    if tick.steps > 0 and not @worst.has(tick) {
      @worst.size == @max_worst and every kept in @worst { kept.is_worse_than(tick) }
    }
  }

pub spec fn Tally.total_steps(self) -> Int { @ticks.sum(tick => tick.steps) }

fn Tally.add(edit self, tick: TickCost) {
  proved require every earlier in @ticks { earlier.at.elapsed < tick.at.elapsed }

  claim @ticks == old @ticks + [tick] and @max_worst == old @max_worst

  @ticks = proof_only(@ticks + [tick])
  rank = @worst.partition_point(earlier => earlier.steps >= tick.steps)
  if tick.steps > 0 and rank < @max_worst {
    @worst.insert(rank, tick)
    @worst.truncate(@max_worst)
  }

  if tick.is_over_budget() {
    @over_count += 1
    if @first_over is none { @first_over = tick }
  }
}

pub type Ledger {
  passed: Tally,
  pub readonly latest: TickCost,  // Later lines may still add to it.
  pub readonly total_steps: Int = 0,
}
  claim @total_steps == @passed.total_steps() + @latest.steps
  claim every tick in @passed.ticks { tick.at.elapsed < @latest.at.elapsed }

pub fn Ledger.new(start: Instant, max_worst: Size) -> Ledger {
  Ledger { passed: Tally { max_worst }, latest: TickCost { at: start } }
}

// What a side has just done on one tick, and its count of steps since the script began.
pub data Work { at: Instant, total_steps: Int, firings: Int = 0, cascaded: Int = 0 }

// Gives the work's tick all the steps since the last charge. A tick keeps the budget of its first
// charge, so charge it as soon as the clock stops there, even if it has taken no step.
pub fn Ledger.charge(edit self, work: Work, budget: Budget?, line_number: Int) {
  require work.at.elapsed >= @latest.at.elapsed

  claim @total_steps == work.total_steps and @latest.at.elapsed == work.at.elapsed
  claim if work.at.elapsed == old @latest.at.elapsed {
    @passed.ticks == old @passed.ticks and @latest.budget == old @latest.budget
  } else {
    @passed.ticks == old @passed.ticks + [old @latest] and @latest.budget == budget
  }

  if work.at.elapsed > @latest.at.elapsed {
    @passed.add(@latest)
    @latest = TickCost { at: work.at, budget }
  }

  if not @latest.is_over_budget() { @latest.line_number = line_number }
  @latest.steps += work.total_steps - @total_steps
  @latest.firings += work.firings
  @latest.cascaded += work.cascaded
  @total_steps = work.total_steps
}

// Covers every tick so far, including the latest.
pub fn Ledger.tally(self) -> Tally {
  claim result.ticks == @passed.ticks + [@latest] and result.total_steps() == @total_steps

  var tally = @passed
  tally.add(@latest)
  tally
}
