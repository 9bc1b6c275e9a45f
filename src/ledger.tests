fn instant(elapsed: Int) -> Instant { Instant { elapsed, reading: u32.wrap(elapsed) } }

test "a tick gathers all of its work, and the latest tick counts too" {
  var ledger = Ledger.new(instant(0), 9)
  ledger.charge(Work { at: instant(0), total_steps: 2 }, none, 1)
  ledger.charge(Work { at: instant(64), total_steps: 7, cascaded: 2 }, none, 1)
  ledger.charge(Work { at: instant(64), total_steps: 9, firings: 1 }, none, 1)
  ledger.charge(Work { at: instant(64), total_steps: 11, firings: 1 }, none, 1)
  expect ledger.tally().worst == [
    TickCost { at: instant(64), steps: 9, firings: 2, cascaded: 2, line_number: 1 },
    TickCost { at: instant(0), steps: 2, line_number: 1 },
  ]
}

test "a tick keeps its first budget, and the line that took it over" {
  var ledger = Ledger.new(instant(0), 0)
  ledger.charge(Work { at: instant(0), total_steps: 10 }, 3, 1)
  ledger.charge(Work { at: instant(1), total_steps: 13 }, 3, 2)
  expect ledger.tally().over_count == 0

  ledger.charge(Work { at: instant(1), total_steps: 14 }, none, 3)
  ledger.charge(Work { at: instant(1), total_steps: 15 }, 99, 4)
  first = TickCost { at: instant(1), budget: 3, steps: 5, line_number: 3 }
  expect ledger.tally().over_count == 1 and ledger.tally().first_over == first

  ledger.charge(Work { at: instant(2), total_steps: 115 }, 99, 5)
  expect ledger.tally().over_count == 2 and ledger.tally().first_over == first
}

// So few that ties and idle ticks are common.
type Few = Int where 0 <= it <= 4

test "the worst ticks are the first in a stable sort" (costs: List<Few>, max_worst: Few) {
  var ledger = Ledger.new(instant(0), max_worst), busy = List<(Int, Int)>()
  for tick, steps in costs {
    ledger.charge(Work { at: instant(tick), total_steps: costs[..tick + 1].sum() }, none, 1)
    if steps > 0 { busy.push((tick, steps)) }
  }

  expect ledger.tally().worst.map(tick => (tick.at.elapsed, tick.steps))
    == busy.sorted_by(((_, steps)) => -steps).first_items(max_worst)
}
