// A model of a whole run in the spec's words, for short scripts. Time never wraps, it passes one
// tick at a time even in a jump, and the timers are kept in the order they were set.
import ./pending { Pending }
import ../script { Line, Operation }
import ../ticks { TimerId }

// Each firing's tick and timer.
pub fn firings(lines: [Line]) -> List<(Int, TimerId)> {
  var now = 0, pending = List<Pending>(), attached = List<(TimerId, Operation)>()
  var fired = List<(Int, TimerId)>()
  for line in lines {
    match line.command {
      :perform(operation) => perform(edit pending, operation, now)
      :attach(timer, operation) => attached.push((timer, operation))
      :budget(_) => {}
      :tick(count) | :jump(count) => for _ in 0..count {
        now += 1
        while pending.find_where(entry => entry.due == now) is some(at) {
          entry = pending.remove(at)
          fired.push((now, entry.timer))
          if entry.period is some(period) { pending.push(Pending { ..entry, due: now + period }) }
          for (timer, operation) in attached {
            if timer == entry.timer { perform(edit pending, operation, now) }
          }
        }
      }
    }
  }

  fired
}

fn perform(edit pending: List<Pending>, operation: Operation, now: Int) {
  match operation {
    :start(timer, _) | :repeat(timer, _) | :cancel(timer) => pending.retain(p => p.timer != timer)
    :postpone(_, _) => {}
  }

  match operation {
    :start(timer, delay) => pending.push(Pending { timer, due: now + delay, period: none })
    :repeat(timer, period) => pending.push(Pending { timer, due: now + period, period })
    :postpone(timer, delay) => if pending.find_where(p => p.timer == timer) is some(at) {
      entry = pending.remove(at)
      pending.push(Pending { ..entry, due: entry.due + delay })
    }
    :cancel(_) => {}
  }
}
