import ./meter { Meter }
import ./wheel { Cascade }

test work_line {
  0, 0         => "Steps of work: list 0, wheel 0, saved none."
  3, 9         => "Steps of work: list 3, wheel 9, saved none."
  3, 1         => "Steps of work: list 3, wheel 1, saved 2 (66.6%)."
  1_000_000, 2 => "Steps of work: list 1,000,000, wheel 2, saved 999,998 (99.9%)."
}

test deadline_text {
  7, 0    => "counter 7"
  7, 1    => "counter 7 plus 1 lap"
  7, 2000 => "counter 7 plus 2,000 laps"
  7, -2   => "counter 7 plus -2 laps"
}

expect action(Firing { timer: 0, tick: 40 }, Instant { elapsed: 1, reading: 7 }, ["reply"])
  == "fired reply, which it had due at counter 40"

test "a mismatch says which side fired which timer, and both clocks" {
  mismatch = Mismatch {
    line_number: 12,
    at: Instant { elapsed: 9_000_000_000, reading: 40 },
    list: Firing { timer: 1, tick: 40 },
    wheel: Firing { timer: 0, tick: 40 },
  }

  outcome = Outcome {
    ticks: 9_000_000_000,
    firings: 2,
    list_steps: 8,
    wheel_steps: 6,
    verdict: :firings_differ(mismatch),
  }

  expect summary(outcome, ["reply", "resend"]) == """
    The first mismatch is at tick 9000000000 (counter 40), during line 12:
      the list fired resend
      the wheel fired reply
    They agreed on 2 firings before that.
    Steps of work: list 8, wheel 6, saved 2 (25.0%).

    """
}

expect agreement_lines("0 firings", 1, 5000).lines()[1]
  == "They also agree on 5,000 pending timers."

test "a mismatch in what's pending says what each side has, and both clocks" {
  mismatch = PendingMismatch {
    at: Instant { elapsed: 9_000_000_000, reading: 40 },
    list: PendingTimer { timer: 1, due: 7777, period: none },
    wheel: PendingTimer { timer: 0, due: 777, period: 3000 },
  }

  expect pending_mismatch_lines(mismatch, ["a"]) == """
    The first mismatch is in the timers left pending at tick 9000000000 (counter 40):
      the list has a timer that isn't in the script, due at counter 7777
      the wheel has a, due at counter 777, with period 3000
    """
}

test "large counts and budgets have commas, but ticks and lines don't" {
  at = Instant { elapsed: 4096, reading: 5000 }
  var meter = Meter.new(Instant { elapsed: 0, reading: 904 }, 1)
  meter.budget = 1000
  meter.line_number = 8002
  meter.charge_cascades([Cascade { tick: 5000, timers: 3000, total_steps: 6001 }], at)
  meter.charge(at, 1, 8001, firings: 1000)
  expect worst_ticks(meter.tallies()) + over_budget(meter.tallies()) == """
    The list's worst ticks:
      tick 4096 (counter 5000): 1 step, 1,000 firings
    The wheel's worst ticks:
      tick 4096 (counter 5000): 8,001 steps, 1,000 firings, 3,000 timers cascaded
    Ticks over budget: list 0, wheel 1.
    The wheel was first over at tick 4096 (counter 5000), during line 8002: 8,001 steps against 1,000.

    """
}
