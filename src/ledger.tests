fn instant(elapsed: Int) -> Instant { Instant { elapsed, reading: u32.wrap(elapsed) } }

test "a tick gathers all of its work, and the latest tick counts too" {
  var ledger = Ledger.new(instant(0), 9)
  ledger.charge(Work { at: instant(0), total_steps: 2 })
  ledger.charge(Work { at: instant(64), total_steps: 7, cascaded: 2 })
  ledger.charge(Work { at: instant(64), total_steps: 9, firings: 1 })
  ledger.charge(Work { at: instant(64), total_steps: 11, firings: 1 })
  expect ledger.tally().worst == [
    TickCost { at: instant(64), steps: 9, firings: 2, cascaded: 2 },
    TickCost { at: instant(0), steps: 2 },
  ]
}

// So few that ties and idle ticks are common.
type Few = Int where 0 <= it <= 4

test "the worst ticks are the first in a stable sort" (costs: List<Few>, max_worst: Few) {
  var ledger = Ledger.new(instant(0), max_worst), busy = List<(Int, Int)>()
  for tick, steps in costs {
    ledger.charge(Work { at: instant(tick), total_steps: costs[..tick + 1].sum() })
    if steps > 0 { busy.push((tick, steps)) }
  }

  expect ledger.tally().worst.map(tick => (tick.at.elapsed, tick.steps))
    == busy.sorted_by(((_, steps)) => -steps).first_items(max_worst)
}
