// A model of the wheel alone, call by call. It's one unsorted list, and its time never wraps.
import ./pending { Pending }
import ../ticks { Firing, PendingTimer, Span, TimerId, ticks_per_lap }

pub data PlainList {
  serving: Int,
  pending: List<Pending> = [],  // In the order they were set.
}

pub fn PlainList.start(edit self, timer: TimerId, delay: Span, period: Span?) {
  @cancel(timer)
  @pending.push(Pending { timer, due: @serving + delay, period })
}

pub fn PlainList.postpone(edit self, timer: TimerId, delay: Span) {
  at = @pending.find_where(entry => entry.timer == timer) else return
  entry = @pending.remove(at)
  @pending.push(Pending { ..entry, due: entry.due + delay })
}

pub fn PlainList.cancel(edit self, timer: TimerId) {
  @pending.retain(entry => entry.timer != timer)
}

pub fn PlainList.next_firing(edit self, now: Int) -> Firing? {
  if @pending.find_min_by(entry => entry.due) is some(at) and @pending[at].due <= now {
    first = @pending.remove(at)
    @serving = first.due
    if first.period is some(period) { @pending.push(Pending { ..first, due: @serving + period }) }
    Firing { timer: first.timer, tick: u32.wrap(first.due) }
  } else {
    @serving = now
    none
  }
}

// The pending timers in the order they're due, as the counter would show them.
pub fn PlainList.listing(self) -> List<PendingTimer> {
  @pending.sorted_by(entry => entry.due).map(entry => PendingTimer {
    timer: entry.timer,
    due: u32.wrap(entry.due),
    whole_laps: (entry.due - @serving) / ticks_per_lap,
    period: entry.period,
  })
}
