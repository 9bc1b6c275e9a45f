// A Tally has no `==`, since only proofs keep its ticks.
pub fn without_tallies(outcome: Outcome) -> (Int, Int, Int, Int, Verdict) {
  (outcome.ticks, outcome.firings, outcome.list_steps, outcome.wheel_steps, outcome.verdict)
}
