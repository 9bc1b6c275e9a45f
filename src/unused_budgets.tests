import server/scenarios
import ./main { run_script }

table SampleLine | text: Str          | ticks: Int {
  tight_budget   | "budget 1"         | 0
  loose_budget   | "budget 9"         | 0
  no_budget      | "budget none"      | 0
  tick           | "tick"             | 1
  jump           | "jump 3"           | 3
  empty_tick     | "tick 0"           | 0
  empty_jump     | "jump 0"           | 0
  start          | "start a 1"        | 0
  attach         | "on a start a 2"   | 0
  comment        | "# budget 1, tick" | 0
}

type SampleLines = List<SampleLine> where it.size <= 16

test "each budget is in force on some tick or gets a warning, and never both" (lines: SampleLines)
    with scenarios {
  var in_force: Int? = none, judges = List<Int?>()  // The line whose budget each tick has.
  for index, line in lines {
    if line.text.starts_with("budget") { in_force = index + 1 }
    for _ in 0..line.ticks { judges.push(in_force) }
  }

  var expected = ""
  for index, line in lines {
    if line is :tight_budget | :loose_budget and not judges.has(index + 1) {
      expected.add("understudy: line {index + 1}: warning: this budget judges no tick\n")
    }
  }

  expect run_script("", lines.map(line => line.text).join("; ")).stderr == expected
}
