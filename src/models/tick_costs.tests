// A model of what each tick costs each side, and which budget it has. It has no buckets and no
// running totals, and its time never wraps.
import ./pending { Pending }
import ../script { Budget, Line, Operation, Script }
import ../ticks { TimerId, max_span, ticks_per_lap }

// Something that one side did.
pub data Entry { tick: Int, line_number: Int, steps: Int, firings: Int = 0, cascaded: Int = 0 }

pub data Costs {
  first_reading: Int,
  now: Int = 0,
  line_number: Int = 0,
  pending: List<Pending> = [],  // In the order they were set.
  attached: List<(TimerId, Operation)> = [],
  list: List<Entry> = [],
  wheel: List<Entry> = [],
}

pub fn costs_of(parsed: Script) -> Costs {
  var costs = Costs { first_reading: parsed.first_reading }
  for line in parsed.lines {
    costs.line_number = line.number
    match line.command {
      :perform(operation) => costs.perform(operation)
      :attach(timer, operation) => costs.attached.push((timer, operation))
      :budget(_) => {}
      :tick(count) => for _ in 0..count { costs.move_by(1) }
      :jump(count) => for done in 0..count by max_span {
        costs.move_by(min(count - done, max_span))
      }
    }
  }

  costs
}

fn Costs.spend(edit self, list: Int, wheel: Int, firings: Int = 0, cascaded: Int = 0) {
  entry = Entry { tick: @now, line_number: @line_number, steps: list, firings }
  @list.push(entry)
  @wheel.push(Entry { ..entry, steps: wheel, cascaded })
}

fn Costs.perform(edit self, operation: Operation) {
  earlier = @pending.find_where(p => p.timer == operation.timer()).map(at => @pending.remove(at))
  if earlier is not none { @spend(1, 1) }

  match operation {
    :start(timer, delay) => @link(Pending { timer, due: @now + delay, period: none })
    :repeat(timer, period) => @link(Pending { timer, due: @now + period, period })
    :postpone(_, delay) => if earlier is some(entry) {
      @link(Pending { ..entry, due: entry.due + delay })
    }
    :cancel(_) => {}
  }
}

fn Costs.link(edit self, added: Pending) {
  comparisons = min(@pending.count(entry => entry.due <= added.due) + 1, @pending.size)
  @spend(comparisons + 1, 1)
  @pending.push(added)
}

// When a deadline is next cascaded: at each wrap before it, and then at the start of its largest
// block of ticks that the clock has yet to enter.
fn Costs.next_cascade(self, due: Int) -> Int? {
  next_wrap = @now + ticks_per_lap - (@first_reading + @now) % ticks_per_lap
  if next_wrap <= due { return next_wrap }

  for bits in [30, 24, 18, 12, 6] {
    opening = due - (@first_reading + due) % (1 << bits)
    if opening > @now { return opening }
  }

  none
}

fn Costs.move_by(edit self, span: Int) {
  end = @now + span
  while @pending.map(p => @next_cascade(p.due) else p.due).min() is some(next) and next <= end {
    cascaded = @pending.count(p => @next_cascade(p.due) == next)
    @now = next
    if cascaded > 0 { @spend(0, 1 + 2 * cascaded, cascaded: cascaded) } else { @fire() }
  }

  @now = end
  if not @pending.is_empty() { @spend(1, 1) }
}

fn Costs.fire(edit self) {
  due = @pending.first_where(entry => entry.due == @now) else panic("a timer is due")
  @spend(1, 1, firings: 1)
  @perform(:cancel(due.timer))
  if due.period is some(period) { @perform(:repeat(due.timer, period)) }
  for (_, operation) in @attached.filter(((timer, _)) => timer == due.timer) { @perform(operation) }
}

pub fn budget_on_reaching(tick: Int, lines: [Line]) -> Budget? {
  var now = 0, budget: Budget? = none
  for line in lines {
    if now >= tick { break }
    if line.command is :budget(steps) { budget = steps }
    if line.command is :tick(count) | :jump(count) { now += count }
  }

  budget
}

// Takes all of one tick's entries.
pub fn line_that_went_over(entries: [Entry], lines: [Line]) -> Int? {
  budget = try budget_on_reaching(entries[0].tick, lines)
  for at, entry in entries {
    if entries[..at + 1].sum(done => done.steps) > budget { return entry.line_number }
  }

  none
}
