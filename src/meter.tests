// Compares measured runs, on the real C code, with a plain model of what each tick costs.
import random
import ./compare
import ./models/tick_costs { Entry, budget_on_reaching, costs_of, line_that_went_over }
import ./random_scripts { any_commands }
import ./results { without_tallies }
import ./script { Command, Script }
import ./script_text
import ./ticks { Tick, TimerId }

fn check_tally(tally: Tally, entries: [Entry], parsed: Script, max_worst: Size) {
  var busy = List<(Instant, Int, Int, Int)>(), over = List<(Instant, Int, Int, Budget?)>()
  for tick, group in entries.group_by(entry => entry.tick) {
    at = Instant { elapsed: tick, reading: u32.wrap(parsed.first_reading + tick) }
    steps = group.sum(entry => entry.steps)
    if steps > 0 {
      busy.push((at, steps, group.sum(entry => entry.firings), group.sum(entry => entry.cascaded)))
    }

    if line_that_went_over(group, parsed.lines) is some(line_number) {
      over.push((at, steps, line_number, budget_on_reaching(tick, parsed.lines)))
    }
  }

  expect tally.worst.map(tick => (tick.at, tick.steps, tick.firings, tick.cascaded))
    == busy.sorted_by(((at, steps, _, _)) => (-steps, at.elapsed)).first_items(max_worst)
  expect tally.over_count == over.size
  expect tally.first_over.map(tick => (tick.at, tick.steps, tick.line_number, tick.budget))
    == over.first()
}

// Its budgets are near what a tick takes, so that some are met exactly.
fn any_script(first_reading: Tick, edit rng: random.Rng) -> Script {
  var commands = List<Command>()
  for command in any_commands(edit rng, 50) {
    if rng.chance(0.2) { commands.push(:budget(Budget.of(rng.below(10)))) }
    commands.push(command)
  }

  script.parse(script_text.text_of(first_reading, commands))
}

test "the worst ticks and those over budget are the model's" (first_reading: Tick, seed: u32) {
  var rng = random.new(seed)
  parsed = any_script(first_reading, edit rng)
  max_worst = 1 << rng.below(11)
  tallies = compare.run(parsed, max_worst, (_, _) => {}).tallies else panic("they should agree")

  costs = costs_of(parsed)
  check_tally(tallies.list, costs.list, parsed, max_worst)
  check_tally(tallies.wheel, costs.wheel, parsed, max_worst)
}

test "measuring changes nothing, and the ticks add up to the totals" (
  first_reading: Tick,
  seed: u32,
) {
  var rng = random.new(seed)
  parsed = any_script(first_reading, edit rng)
  bare = Script { ..parsed, lines: parsed.lines.filter(line => line.command is not :budget(_)) }

  var fired = List<(Instant, TimerId)>(), fired_when_bare = List<(Instant, TimerId)>()
  measured = compare.run(parsed, max_worst: 1_000_000, (at, timer) => fired.push((at, timer)))
  unmeasured = compare.run(bare, (at, timer) => fired_when_bare.push((at, timer)))
  expect fired == fired_when_bare and unmeasured.tallies is none
  expect without_tallies(measured) == without_tallies(unmeasured)

  tallies = measured.tallies else panic("they should agree")
  expect tallies.list.worst.sum(tick => tick.steps) == unmeasured.list_steps
  expect tallies.wheel.worst.sum(tick => tick.steps) == unmeasured.wheel_steps
}
