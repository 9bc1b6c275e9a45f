// A model of a whole run, for long scripts. Its time never wraps, and it passes straight from one
// deadline to the next, so a script can run for many laps.
import ./pending { Pending }
import ../script { Command, Operation }
import ../ticks { PendingTimer, Tick, TimerId, ticks_per_lap }

pub data LongRun {
  now: Int = 0,
  pending: List<Pending> = [],  // In the order they were set.
  attached: List<(TimerId, Operation)> = [],
  fired: List<(Int, TimerId)> = [],  // Each firing's tick and timer.
  max_firings: Int? = none,          // Nothing fires after this many.
  unheard: Int? = none,              // The firing at this position performs no operations.
}

pub fn after(commands: [Command]) -> LongRun {
  var model = LongRun {}
  for command in commands { model.obey(command) }
  model
}

pub fn LongRun.obey(edit self, command: Command) {
  match command {
    :perform(operation) => @perform(operation)
    :attach(timer, operation) => @attached.push((timer, operation))
    :budget(_) => {}
    :tick(count) | :jump(count) => {
      end = @now + count
      while @fire_next(end) {}
      @now = end
    }
  }
}

fn LongRun.perform(edit self, operation: Operation) {
  match operation {
    :start(timer, _) | :repeat(timer, _) | :cancel(timer) => @pending.retain(p => p.timer != timer)
    :postpone(_, _) => {}
  }

  match operation {
    :start(timer, delay) => @pending.push(Pending { timer, due: @now + delay, period: none })
    :repeat(timer, period) => @pending.push(Pending { timer, due: @now + period, period })
    :postpone(timer, delay) => if @pending.find_where(p => p.timer == timer) is some(at) {
      entry = @pending.remove(at)
      @pending.push(Pending { ..entry, due: entry.due + delay })
    }
    :cancel(_) => {}
  }
}

// Returns false if nothing is due by `end`.
pub fn LongRun.fire_next(edit self, end: Int) -> Bool {
  due = @pending.map(entry => entry.due).min() else return false
  if due > end or @fired.size == @max_firings { return false }

  entry = @pending.remove(@pending.find_where(p => p.due == due) else panic("it was just seen"))
  @now = due
  @fired.push((due, entry.timer))
  if entry.period is some(period) { @pending.push(Pending { ..entry, due: due + period }) }
  if @fired.size - 1 == @unheard { return true }

  for (_, operation) in @attached.filter(((timer, _)) => timer == entry.timer) {
    @perform(operation)
  }

  true
}

// The pending timers in the order they're due, as the counter would show them.
pub fn LongRun.left_pending(self, first_reading: Tick) -> List<PendingTimer> {
  @pending.sorted_by(entry => entry.due).map(entry => PendingTimer {
    timer: entry.timer,
    due: u32.wrap(first_reading + entry.due),
    whole_laps: (entry.due - @now) / ticks_per_lap,
    period: entry.period,
  })
}
