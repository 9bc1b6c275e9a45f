// These tests run the real C code.
import random
import runtime
import sim
import tasks
import ./legacy { Legacy }
import ./models/long_run { LongRun }
import ./models/pending { Pending }
import ./models/tick_by_tick
import ./random_scripts { any_commands, any_span, timer_count }
import ./results { Outcome, PendingMismatch, without_tallies }
import ./script_text { with_line_breaks }

// Returns each firing as its tick and its timer, having checked that the two sides agreed.
fn trace_of(parsed: Script) -> List<(Int, TimerId)> {
  var fired = List<(Int, TimerId)>()
  outcome = run(parsed, (at, timer) => {
    expect at.reading == u32.wrap(parsed.first_reading + at.elapsed)
    fired.push((at.elapsed, timer))
  })

  expect outcome.verdict is :agree(_) and outcome.firings == fired.size
  fired
}

fn firings_of(text: Str) -> Text {
  parsed = script.parse(with_line_breaks(text))
  trace_of(parsed).map(((tick, timer)) => "{parsed.names[timer]}@{tick}").join(" ")
}

test "timers cancel and restart one another, and themselves" {
  move = each("tick", "jump")
  expect firings_of("start a 5; start b 5; on a cancel b; {move} 9") == "a@5"
  expect firings_of("start a 5; start b 5; on b cancel a; {move} 9") == "a@5 b@5"
  expect firings_of("start a 5; start b 5; on a start b 2; {move} 9") == "a@5 b@7"
  expect firings_of("start a 5; start b 5; start a 5; {move} 9") == "b@5 a@5"
  expect firings_of("on a start b 1; on b start a 3; start a 1; {move} 6") == "a@1 b@2 a@5 b@6"
  expect firings_of("repeat a 2; on a cancel a; {move} 9") == "a@2"
  expect firings_of("repeat a 2; on a start a 3; {move} 9") == "a@2 a@5 a@8"
  expect firings_of("repeat a 2; {move} 3; start a 2; {move} 9") == "a@2 a@5"
}

test "a firing can postpone a timer that has yet to fire on its tick, but not one that has" {
  move = each("tick", "jump")
  expect firings_of("start a 5; start b 5; on a postpone b 2; {move} 9") == "a@5 b@7"
  expect firings_of("start a 5; start b 5; on b postpone a 2; {move} 9") == "a@5 b@5"
}

test "postponements add up to more than the counter can show" {
  far = "start a 2147483647" + "; postpone a 2147483647".repeat(4)
  expect firings_of("counter 4294967290; {far}; start b 9; jump 20000000000") == "b@9 a@10737418235"
}

test "attached operations run in order, from the line that attaches them" {
  expect firings_of("start a 1; on a start b 1; on a cancel b; tick 3") == "a@1"
  expect firings_of("start a 1; on a cancel b; on a start b 1; tick 3") == "a@1 b@2"
  expect firings_of("repeat a 2; tick 2; on a start b 1; tick 3") == "a@2 a@4 b@5"
}

test "setting the longest delay doesn't hold up a timer that's due on the same tick" {
  move = each("tick", "jump")
  expect firings_of("start a 5; start b 5; on a start c 2147483647; {move} 6; jump 2147483646")
    == "a@5 b@5 c@2147483652"
  expect firings_of("repeat a 2147483647; start b 2147483647; jump 2147483646; {move} 2")
    == "a@2147483647 b@2147483647"
}

test "a jump can go round the counter more than once" {
  expect firings_of("counter 4294967295; repeat a 2000000000; jump 9000000000")
    == "a@2000000000 a@4000000000 a@6000000000 a@8000000000"
}

test "a timer with the longest period goes on repeating" {
  expect firings_of("repeat a 2147483647; jump 8589934588")
    == "a@2147483647 a@4294967294 a@6442450941 a@8589934588"
}

test "a timer keeps every operation that's attached to it" {
  others = List.filled_by(300, number => "t{number}")
  attaching = others.map(name => "on a start {name} 1").join("; ")
  expect firings_of("{attaching}; start a 1; tick 2")
    == "a@1 " + others.map(name => "{name}@2").join(" ")
}

test "a long tick runs to its end, one tick at a time" {
  expect firings_of("repeat a 2500; start b 5001; tick 5000") == "a@2500 a@5000"
  expect Legacy.advance.calls.size == 5000
}

const names: List<Text> = ["a", "b", "c", "d", "e", "f"]

// Multiples of 16 make ties common, and reach the second level.
fn any_operation(edit rng: random.Rng) -> Operation {
  timer = rng.below(names.size)
  span = u32(if rng.chance(0.3) { 1 + rng.below(16) } else { 16 * (1 + rng.below(8)) })
  match rng.below(5) {
    0 => :cancel(timer)
    1 => :repeat(timer, span)
    2 => :postpone(timer, span)
    else => :start(timer, span)
  }
}

test "ticking and jumping both give the model's firings" (seed: u32, ticks_to_wrap: u8) {
  var rng = random.new(seed), ticking = List<Line>(), jumping = List<Line>()
  for number in 1..=30 {
    command: Command = match rng.below(5) {
      0 => :tick(16 * rng.below(6))
      1 => :attach(rng.below(names.size), any_operation(edit rng))
      else => :perform(any_operation(edit rng))
    }

    ticking.push(Line { number, command })
    jumping.push(Line {
      number,
      command: if command is :tick(count) { :jump(count) } else { command },
    })
  }

  first_reading = u32.max_value() - ticks_to_wrap
  expected = tick_by_tick.firings(ticking)
  expect long_run.after(ticking.map(line => line.command)).fired == expected
  expect trace_of(Script { first_reading, names, lines: ticking }) == expected
  expect trace_of(Script { first_reading, names, lines: jumping }) == expected
}

// A slip in the parser or the driver reaches both sides alike, so only a model can show it.
test "a script of any scale gives the model's firings" (first_reading: Tick, seed: u32) {
  var rng = random.new(seed), fired = List<(Int, u32, Text)>()
  commands = any_commands(edit rng, 100)
  parsed = script.parse(script_text.text_of(first_reading, commands))
  outcome = run(parsed, (at, timer) => fired.push((at.elapsed, at.reading, parsed.names[timer])))

  expected = long_run.after(commands)
  expect fired
    == expected.fired.map(((tick, timer)) => (tick, u32.wrap(first_reading + tick), "{timer}"))
  expect outcome.verdict == :agree(expected.pending.size)
  expect outcome.ticks == expected.now and outcome.firings == expected.fired.size
}

fn Outcome.mismatch(self) -> Mismatch? {
  if @verdict is :firings_differ(mismatch) { mismatch } else { none }
}

// Has the list give these answers first, where the wheel fires a and then b on the counter's
// tick 1.
fn mismatch_if_list_says(answers: [Firing?]) -> Mismatch? {
  for answer in answers { Legacy.next_firing.answer_next(answer) }
  parsed = script.parse("counter 4294967293\nstart a 4\nstart b 4\njump 10\njump 10")
  run(parsed, (_, _) => {}).mismatch()
}

test "the first mismatch is found, whichever way the list goes wrong" {
  a = Firing { timer: 0, tick: 1 }
  b = Firing { timer: 1, tick: 1 }
  due = Mismatch { line_number: 4, at: Instant { elapsed: 4, reading: 1 }, list: none, wheel: a }

  // Out of order, lost, late and fired twice.
  expect mismatch_if_list_says([b]) == Mismatch { ..due, list: b }
  expect mismatch_if_list_says([none]) == due
  expect mismatch_if_list_says([a, Firing { ..b, tick: 2 }]) == Mismatch { ..due, wheel: b }
  expect mismatch_if_list_says([a, b, b]) == Mismatch { ..due, list: b, wheel: none }

  // Early, on the other side of the wrap.
  early = Firing { ..a, tick: 0xffff_ffff }
  expect mismatch_if_list_says([early]) == Mismatch {
    ..due,
    at: Instant { elapsed: 2, reading: 0xffff_ffff },
    list: early,
    wheel: none,
  }
}

test "a firing whose deadline is outside the move is reported when it happened" {
  stray = Firing { timer: 0, tick: each(u32(90), 0, 0xffff_ff00) }
  Legacy.next_firing.answer_next(stray)
  expect run(script.parse("start a 90\ntick 100"), (_, _) => {}).mismatch()
    == Mismatch { line_number: 2, at: Instant { elapsed: 1, reading: 1 }, list: stray, wheel: none }

  Legacy.next_firing.answer_next(stray)
  expect run(script.parse("start a 90\nstart b 5\njump 10"), (_, _) => {}).mismatch() == Mismatch {
    line_number: 3,
    at: Instant { elapsed: 5, reading: 5 },
    list: stray,
    wheel: Firing { timer: 1, tick: 5 },
  }
}

fn numbered(commands: [Command]) -> List<Line> {
  List.filled_by(commands.size, at => Line { number: at + 1, command: commands[at] })
}

// What a run has to report, given each side's firings. This knows nothing of moves or of the wrap.
fn expected_mismatch(
  first_reading: Tick,
  lines: [Line],
  list: [(Int, TimerId)],
  wheel: [(Int, TimerId)],
) -> (Int, Mismatch?) {
  var same = 0
  while same < list.size and list[same] == wheel.get(same) { same += 1 }
  tick =
    [list.get(same), wheel.get(same)].filter_map(next => next?.0).min() else return (same, none)

  var ticks_run = 0, at = -1
  while ticks_run < tick {
    at += 1
    if lines[at].command is :tick(count) | :jump(count) { ticks_run += count }
  }

  reading = u32.wrap(first_reading + tick)
  mismatch = Mismatch {
    line_number: lines[at].number,
    at: Instant { elapsed: tick, reading },
    list: firing_on(tick, reading, list.get(same)),
    wheel: firing_on(tick, reading, wheel.get(same)),
  }

  (same, mismatch)
}

fn firing_on(tick: Int, reading: Tick, next: (Int, TimerId)?) -> Firing? {
  (due, timer) = try next
  if due == tick { Firing { timer, tick: reading } } else { none }
}

// What a run has to report if the two sides fired alike.
fn expected_ending(first_reading: Tick, list: LongRun, wheel: LongRun) -> Verdict {
  in_list = list.left_pending(first_reading)
  in_wheel = wheel.left_pending(first_reading)
  if in_list == in_wheel { return :agree(in_list.size) }

  var same = 0
  while in_list.get(same) == in_wheel.get(same) { same += 1 }
  at = Instant { elapsed: wheel.now, reading: u32.wrap(first_reading + wheel.now) }
  :pending_differ(PendingMismatch { at, list: in_list.get(same), wheel: in_wheel.get(same) })
}

type Side = list | wheel

// A setting that only one side has. With no delay, that side has lost the timer.
data Slip { timer: TimerId, delay: Span?, period: Span? }

// Has a timer fire early, late, out of order, never, unasked, or at the wrong period.
fn any_slip(edit rng: random.Rng, sound: LongRun) -> Slip {
  entry = rng.choice(sound.pending)
  if entry is some(pending) and rng.chance(0.8) {
    wait = pending.due - sound.now
    delay: Span? = if rng.chance(0.2) { none } else { Span.of(wait + rng.between(-1, 1)) }
    period: Span? = if rng.chance(0.5) { any_span(edit rng, sound) } else { none }
    Slip { timer: pending.timer, delay, period }
  } else {
    Slip { timer: rng.below(timer_count), delay: any_span(edit rng, sound), period: none }
  }
}

fn Pair.slip(edit self, side: Side, slip: Slip) {
  match (side, slip.delay) {
    (:list, some(delay)) => @list.start(slip.timer, delay, slip.period)
    (:list, none) => @list.cancel(slip.timer)
    (:wheel, some(delay)) => @wheel.start(slip.timer, delay, slip.period)
    (:wheel, none) => @wheel.cancel(slip.timer)
  }
}

fn with_slip(sound: LongRun, slip: Slip) -> LongRun {
  var pending = sound.pending.filter(entry => entry.timer != slip.timer)
  if slip.delay is some(delay) {
    pending.push(Pending { timer: slip.timer, due: sound.now + delay, period: slip.period })
  }

  LongRun { ..sound, pending }
}

test "a slip on either side is reported where it first shows" (
  first_reading: Tick,
  seed: u32,
  side: Side,
) {
  var rng = random.new(seed)
  opening = any_commands(edit rng, 30)
  var sound = long_run.after(opening)
  ending = any_commands(edit rng, 20, from: sound)
  slip = any_slip(edit rng, sound)

  // The moves are only known to be short for the sound side, so the other stops once it must
  // differ.
  var faulty = with_slip(sound, slip)
  for command in ending { sound.obey(command) }
  faulty.max_firings = sound.fired.size + 1
  for command in ending { faulty.obey(command) }

  lines = numbered(opening + ending)
  var pair = Pair.new(first_reading, timer_count), fired = List<(Int, TimerId)>()
  _ = pair.run(lines[..opening.size], (at, timer) => fired.push((at.elapsed, timer)))
  pair.slip(side, slip)
  outcome = pair.run(lines[opening.size..], (at, timer) => fired.push((at.elapsed, timer)))

  (same, mismatch) = match side {
    :list => expected_mismatch(first_reading, lines, faulty.fired, sound.fired)
    :wheel => expected_mismatch(first_reading, lines, sound.fired, faulty.fired)
  }

  expect outcome.mismatch() == mismatch
  expect fired == sound.fired[..same] and outcome.firings == same
  expect outcome.ticks == (mismatch?.at.elapsed else sound.now)
  if mismatch is none {
    expect outcome.verdict == match side {
      :list => expected_ending(first_reading, faulty, sound)
      :wheel => expected_ending(first_reading, sound, faulty)
    }
  }
}

test "a slip after the last move shows in the timers left pending" (
  first_reading: Tick,
  seed: u32,
  side: Side,
) {
  var rng = random.new(seed), pair = Pair.new(first_reading, timer_count)
  commands = any_commands(edit rng, 30)
  sound = long_run.after(commands)
  slip = any_slip(edit rng, sound)
  _ = pair.run(numbered(commands), (_, _) => {})
  pair.slip(side, slip)

  expected = pair.outcome(match side {
    :list => expected_ending(first_reading, with_slip(sound, slip), sound)
    :wheel => expected_ending(first_reading, sound, with_slip(sound, slip))
  })

  outcome = pair.run([], (_, _) => panic("comparing fires nothing"))
  expect without_tallies(outcome) == without_tallies(expected)
}

test "a fault of the wheel's is found in the second move of a jump" {
  parsed = script.parse("counter 7\nrepeat a 2000000000\njump 9000000000\njump 1")
  var pair = Pair.new(parsed.first_reading, 1)
  _ = pair.run(parsed.lines[..1], (_, _) => {})
  pair.wheel.start(0, 2_000_000_000, 1_999_999_999)

  outcome = pair.run(parsed.lines[1..], (_, _) => {})
  expect outcome.firings == 1 and outcome.ticks == 3_999_999_999
  expect outcome.mismatch() == Mismatch {
    line_number: 3,
    at: Instant { elapsed: 3_999_999_999, reading: 4_000_000_006 },
    list: none,
    wheel: Firing { timer: 0, tick: 4_000_000_006 },
  }
}

// The real list, except that it keeps quiet about one firing, which can be any number of laps in.
type ForgetfulList { firings_to_go: Int }

ForgetfulList is Legacy {
  forward starting_at, advance, open, start, postpone, cancel, pending, steps
  forward close_list, close_counter

  fn next_firing(edit self, edit list: TimerList) -> Firing? {
    firing = try list.next_firing()
    @firings_to_go -= 1
    if @firings_to_go == -1 { list.next_firing() } else { firing }
  }
}

fn check_losing_one(first_reading: Tick, commands: [Command], lost: Size) {
  lines = numbered(commands)
  wheel = long_run.after(commands).fired

  // The driver never hears of the lost firing, so what's attached to it can't change the next.
  var list = LongRun { unheard: lost, max_firings: lost + 2 }
  for command in commands { list.obey(command) }
  _ = list.fired.remove(lost)

  (same, mismatch) = expected_mismatch(first_reading, lines, list.fired, wheel)
  with Legacy = ForgetfulList { firings_to_go: lost } {
    var pair = Pair.new(first_reading, timer_count)
    outcome = pair.run(lines, (_, _) => {})
    expect outcome.mismatch() is not none and outcome.mismatch() == mismatch
    expect outcome.firings == same
  }
}

test "a lost firing is found in any move of a long jump, on its first tick or its last" {
  delay: Span = each(1, 1000, ticks.max_span)
  commands: List<Command> = [
    :tick(3),
    :attach(0, :repeat(0, ticks.max_span)),
    :perform(:start(0, delay)),
    :jump(5 * ticks.max_span),
    :jump(1),
  ]

  check_losing_one(0xffff_fff0, commands, lost: each(0..5))
}

test "a lost firing is found when it would have canceled the next" {
  commands: List<Command> = [
    :perform(:start(0, 5)),
    :perform(:start(1, 5)),
    :attach(0, :cancel(1)),
    :jump(9),
  ]
  check_losing_one(0, commands, lost: 0)
}

test "a lost firing is found anywhere in a script" (first_reading: Tick, seed: u32) {
  var rng = random.new(seed)
  commands = any_commands(edit rng, 40)
  firings = long_run.after(commands).fired.size
  if firings > 0 {
    check_losing_one(first_reading, commands, lost: rng.below(firings))
  }
}

test "a counter that moves too little or too far doesn't pass for agreement" {
  Legacy.advance.answer_next(each(u32(0), 5, 19, 21))
  sim.allow_panics(1)

  parsed = script.parse("start a 10\njump 20")
  expect tasks.isolated(() => run(parsed, (_, _) => {})) fails tasks.StopReport { .. }
  expect runtime.last_stop()?.message == "the C counter moved by the wrong number of ticks"
}
