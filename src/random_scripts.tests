// Makes up scripts of every scale. It follows each in the long-run model, to aim for its deadlines.
import random
import ./models/long_run { LongRun }
import ./script { Command, Operation }
import ./ticks { Span, max_span, ticks_per_lap }

pub const timer_count = 12

// A number of any scale from 1 to 2^max_bits, which is often next to a power of two.
fn any_length(edit rng: random.Rng, max_bits: Int) -> Int {
  scale = 1 << rng.below(max_bits + 1)
  max(1, if rng.chance(0.5) { scale + rng.between(-1, 1) } else { rng.below(scale) })
}

// Ties and the longest delay are rare by chance, so this aims for them.
pub fn any_span(edit rng: random.Rng, model: LongRun) -> Span {
  tie = rng.choice(model.pending.filter_map(entry => Span.of(entry.due - model.now)))
  match rng.below(6) {
    0 | 1 if tie is some(span) => span
    2 => u32(max_span - rng.below(2))
    3 => u32(rng.between(1, max_span))
    else => u32(min(any_length(edit rng, 31), max_span))
  }
}

fn any_operation(edit rng: random.Rng, model: LongRun) -> Operation {
  timer = rng.below(timer_count)
  match rng.below(5) {
    0 => :cancel(timer)
    1 => :repeat(timer, any_span(edit rng, model))
    2 => :postpone(timer, any_span(edit rng, model))
    else => :start(timer, any_span(edit rng, model))
  }
}

// Postpones a timer until it ties with another, or is due on the same reading of a later lap.
fn any_postponements(edit rng: random.Rng, model: LongRun) -> List<Command> {
  (some(entry), some(other)) = (rng.choice(model.pending), rng.choice(model.pending)) else return []
  total = other.due + rng.below(3) * ticks_per_lap - entry.due
  var commands = List<Command>()
  for done in 0..total by max_span {
    commands.push(:perform(:postpone(entry.timer, u32(min(total - done, max_span)))))
  }

  commands
}

// Up to four laps, and often to within a tick of a deadline. A move that would fire more than a few
// timers is cut short, so that a short period doesn't make it take hours.
fn any_move(edit rng: random.Rng, model: LongRun) -> Command {
  var count = match rng.below(3) {
    0 if rng.choice(model.pending) is some(entry) => entry.due - model.now + rng.between(-1, 1)
    1 => rng.below(1 << 34)
    else => any_length(edit rng, 34)
  }

  var ahead = LongRun { ..model, fired: [] }
  while ahead.fire_next(model.now + count) {
    if ahead.fired.size == 12 { count = ahead.now - model.now }
  }

  if count <= 70 and rng.chance(0.7) { :tick(count) } else { :jump(count) }
}

// Returns at least `count` commands, which go on from where the model `from` is.
pub fn any_commands(
  edit rng: random.Rng,
  count: Size,
  from: LongRun = LongRun {},
) -> List<Command> {
  var model = copy from, commands = List<Command>()
  for _ in 0..count {
    command: Command = match rng.below(6) {
      0 | 1 => any_move(edit rng, model)
      // Timer 0 gets half of these, so that one timer has many.
      2 => {
        timer = if rng.chance(0.5) { 0 } else { rng.below(timer_count) }
        :attach(timer, any_operation(edit rng, model))
      }
      else => :perform(any_operation(edit rng, model))
    }

    model.obey(command)
    commands.push(command)
    if rng.chance(0.1) {
      for postponement in any_postponements(edit rng, model) {
        model.obey(postponement)
        commands.push(postponement)
      }
    }
  }

  commands
}
