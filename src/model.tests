// A plain model of a whole run, and scripts of every scale to try it on. Its time never wraps, and
// it passes straight from one deadline to the next, so a script can run for many laps.
import random
import ./results { Outcome, Verdict }
import ./script { Command, Operation }
import ./ticks { PendingTimer, Span, Tick, TimerId, max_span, ticks_per_lap }

pub data Pending { timer: TimerId, due: Int, period: Int? }

pub data Model {
  now: Int = 0,
  pending: List<Pending> = [],  // In the order they were set.
  attached: List<(TimerId, Operation)> = [],
  fired: List<(Int, TimerId)> = [],  // Each firing's tick and timer.
  max_firings: Int? = none,          // Nothing fires after this many.
  unheard: Int? = none,              // The firing at this position performs no operations.
}

pub fn after(commands: [Command]) -> Model {
  var model = Model {}
  for command in commands { model.obey(command) }
  model
}

pub fn Model.obey(edit self, command: Command) {
  match command {
    :perform(operation) => @perform(operation)
    :attach(timer, operation) => @attached.push((timer, operation))
    :budget(_) => {}
    :tick(count) | :jump(count) => {
      end = @now + count
      while @fire_next(end) {}
      @now = end
    }
  }
}

fn Model.perform(edit self, operation: Operation) {
  match operation {
    :start(timer, _) | :repeat(timer, _) | :cancel(timer) => @pending.retain(p => p.timer != timer)
    :postpone(_, _) => {}
  }

  match operation {
    :start(timer, delay) => @pending.push(Pending { timer, due: @now + delay, period: none })
    :repeat(timer, period) =>
      @pending.push(Pending { timer, due: @now + period, period: Int(period) })
    :postpone(timer, delay) => if @pending.find_where(p => p.timer == timer) is some(at) {
      entry = @pending.remove(at)
      @pending.push(Pending { ..entry, due: entry.due + delay })
    }
    :cancel(_) => {}
  }
}

// Returns false if nothing is due by `end`.
fn Model.fire_next(edit self, end: Int) -> Bool {
  due = @pending.map(entry => entry.due).min() else return false
  if due > end or @fired.size == @max_firings { return false }

  entry = @pending.remove(@pending.find_where(p => p.due == due) else panic("it was just seen"))
  @now = due
  @fired.push((due, entry.timer))
  if entry.period is some(period) { @pending.push(Pending { ..entry, due: due + period }) }
  if @fired.size - 1 == @unheard { return true }

  for (_, operation) in @attached.filter(((timer, _)) => timer == entry.timer) {
    @perform(operation)
  }

  true
}

// The pending timers in the order they're due, as the counter would show them.
pub fn Model.left_pending(self, first_reading: Tick) -> List<PendingTimer> {
  @pending.sorted_by(entry => entry.due).map(entry => PendingTimer {
    timer: entry.timer,
    due: u32.wrap(first_reading + entry.due),
    whole_laps: (entry.due - @now) / ticks_per_lap,
    period: entry.period.map(period => u32(period)),
  })
}

// A Tally has no `==`, since only proofs keep its ticks.
pub fn without_tallies(outcome: Outcome) -> (Int, Int, Int, Int, Verdict) {
  (outcome.ticks, outcome.firings, outcome.list_steps, outcome.wheel_steps, outcome.verdict)
}

pub const timer_count = 12

// A number of any scale from 1 to 2^max_bits, which is often next to a power of two.
fn any_length(edit rng: random.Rng, max_bits: Int) -> Int {
  scale = 1 << rng.below(max_bits + 1)
  max(1, if rng.chance(0.5) { scale + rng.between(-1, 1) } else { rng.below(scale) })
}

// Ties and the longest delay are rare by chance, so this aims for them.
pub fn Model.any_span(self, edit rng: random.Rng) -> Span {
  tie = rng.choice(@pending.filter_map(entry => Span.of(entry.due - @now)))
  match rng.below(6) {
    0 | 1 if tie is some(span) => span
    2 => u32(max_span - rng.below(2))
    3 => u32(rng.between(1, max_span))
    else => u32(min(any_length(edit rng, 31), max_span))
  }
}

fn Model.any_operation(self, edit rng: random.Rng) -> Operation {
  timer = rng.below(timer_count)
  match rng.below(5) {
    0 => :cancel(timer)
    1 => :repeat(timer, @any_span(edit rng))
    2 => :postpone(timer, @any_span(edit rng))
    else => :start(timer, @any_span(edit rng))
  }
}

// Postpones a timer until it ties with another, or is due on the same reading of a later lap.
fn Model.any_postponements(self, edit rng: random.Rng) -> List<Command> {
  (some(entry), some(other)) = (rng.choice(@pending), rng.choice(@pending)) else return []
  total = other.due + rng.below(3) * ticks_per_lap - entry.due
  var commands = List<Command>()
  for done in 0..total by max_span {
    commands.push(:perform(:postpone(entry.timer, u32(min(total - done, max_span)))))
  }

  commands
}

// Up to four laps, and often to within a tick of a deadline. A move that would fire more than a few
// timers is cut short, so that a short period doesn't make it take hours.
fn Model.any_move(self, edit rng: random.Rng) -> Command {
  var count = match rng.below(3) {
    0 if rng.choice(@pending) is some(entry) => entry.due - @now + rng.between(-1, 1)
    1 => rng.below(1 << 34)
    else => any_length(edit rng, 34)
  }

  var ahead = Model { ..self, fired: [] }
  while ahead.fire_next(@now + count) {
    if ahead.fired.size == 12 { count = ahead.now - @now }
  }

  if count <= 70 and rng.chance(0.7) { :tick(count) } else { :jump(count) }
}

// Returns at least `count` commands, which go on from where the model is.
pub fn Model.any_commands(self, edit rng: random.Rng, count: Size) -> List<Command> {
  var model = copy self, commands = List<Command>()
  for _ in 0..count {
    command: Command = match rng.below(6) {
      0 | 1 => model.any_move(edit rng)
      // Timer 0 gets half of these, so that one timer has many.
      2 => {
        timer = if rng.chance(0.5) { 0 } else { rng.below(timer_count) }
        :attach(timer, model.any_operation(edit rng))
      }
      else => :perform(model.any_operation(edit rng))
    }

    model.obey(command)
    commands.push(command)
    if rng.chance(0.1) {
      for postponement in model.any_postponements(edit rng) {
        model.obey(postponement)
        commands.push(postponement)
      }
    }
  }

  commands
}

fn operation_text(operation: Operation) -> Text {
  match operation {
    :start(timer, delay) => "start {timer} {delay}"
    :repeat(timer, period) => "repeat {timer} {period}"
    :postpone(timer, delay) => "postpone {timer} {delay}"
    :cancel(timer) => "cancel {timer}"
  }
}

// Writes a script in which each timer's name is its number.
pub fn script_text(first_reading: Tick, commands: [Command]) -> Text {
  lines = commands.map(command => match command {
    :perform(operation) => operation_text(operation)
    :attach(timer, operation) => "on {timer} {operation_text(operation)}"
    :tick(count) => "tick {count}"
    :jump(count) => "jump {count}"
    :budget(some(steps)) => "budget {steps}"
    :budget(none) => "budget none"
  })

  "counter {first_reading}\n{lines.join("\n")}"
}
