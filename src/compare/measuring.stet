// When a run's ticks are measured, and which tick is charged for each step.

part of compare

// Measuring takes extra calls into C, so it's only done on request.
fn meter_for(script: Script, max_worst: Size, start: Instant) -> Meter? {
  if max_worst > 0 or script.has_budget_line() { Meter.new(start, max_worst) } else { none }
}

// What a run tells its meter of.
type Event =
  | line_began(Int)
  | budget_set(Budget?)
  | line_performed     // A `start`, `repeat`, `postpone` or `cancel` line.
  | timer_fired(Tick)  // Its attached operations have been performed too.
  | move_ended         // Neither side has anything more to fire.

// Each charge gives one tick all the steps since the charge before. The wheel's cascades on the way
// to a firing or to a move's end have ticks of their own, so they're charged first.
fn Pair.measure(edit self, event: Event) {
  claim identical(@wheel, old @wheel) and @firings == old @firings and @now == old @now
  claim never uses Legacy except [Legacy.steps]

  // Only a `budget` line changes the budget.
  claim (@meter is none) == (old @meter is none)
  claim if @meter is some(meter) {
    meter.budget == if event is :budget_set(budget) { budget } else { (old @meter)?.budget }
  }

  // No step is left over once a line's operation or a move is done.
  claim if event is :line_performed | :move_ended { @is_charged() }
  claim if event is :line_began(_) | :budget_set(_) { @is_charged() == (old self).is_charged() }

  edit meter = @meter else return
  match event {
    :line_began(number) => meter.line_number = number
    :budget_set(budget) => meter.budget = budget
    :line_performed => meter.charge(@now, @list.steps(), @wheel.steps)
    :timer_fired(tick) => {
      meter.charge_cascades(@wheel.cascades, @now)
      meter.charge(@now.back_to(tick), @list.steps(), @wheel.steps, firings: 1)
    }
    :move_ended => {
      meter.charge_cascades(@wheel.cascades, @now)
      meter.charge(@now, @list.steps(), @wheel.steps)
    }
  }
}

// Whether any meter has reached the present tick, and has all of the wheel's steps.
spec fn Pair.is_charged(self) -> Bool {
  if @meter is some(meter) {
    meter.wheel.total_steps == @wheel.steps
      and meter.wheel.latest.at.elapsed == @now.elapsed
      and meter.list.latest.at.elapsed == @now.elapsed
  }
}
