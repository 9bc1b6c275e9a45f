// The record that every model keeps of a pending timer. It's all that they share: each has its own
// rules, so that one slip can't reach two of them.
import ../ticks { Span, TimerId }

// Its deadline is on a clock that never wraps.
pub data Pending { timer: TimerId, due: Int, period: Span? }
