// The terms that the old list and the new wheel share.

// A reading of the counter, which wraps to 0 after its largest value.
pub type Tick = u32

// A lap is one round of the counter, from 0 to its largest value.
pub const ticks_per_lap = 1 << 32

// A tick, as the number since the script began and as the counter showed it.
pub data Instant { elapsed: Int, reading: Tick }

// The latest instant, up to this one, at which the counter showed the reading.
pub fn Instant.back_to(self, reading: Tick) -> Instant {
  Instant { elapsed: @elapsed - Int(@reading -% reading), reading }
}

// The old module orders two ticks by their signed difference, which only works if they're less than
// half a lap of the counter apart. Once a timer has been postponed, it goes by their laps too.
pub const max_span = (1 << 31) - 1

// A number of ticks that the counter can measure: a delay, a period or one move of the clock.
pub type Span = u32 where 1 <= it <= max_span

// Timers are numbered from 0.
pub type TimerId = Size

pub data Firing { timer: TimerId, tick: Tick }

// A timer as either side lists it. Each keeps a deadline's lap in its own way, and converts that to
// `whole_laps`: how many laps it still has to wait once the counter next shows `due`. A faulty list
// may hold any numbers, so those can be negative, and the period isn't a Span.
pub data PendingTimer { timer: TimerId, due: Tick, whole_laps: Int = 0, period: u32? }
