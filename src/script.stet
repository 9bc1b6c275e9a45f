// Reads a script. README.md describes the language.

import unicode
import ./ticks { Span, Tick, TimerId }

// What a line or a firing can do to a timer.
pub type Operation =
  | start(TimerId, Span)
  | repeat(TimerId, Span)
  | postpone(TimerId, Span)
  | cancel(TimerId)

pub fn Operation.timer(self) -> TimerId {
  match self {
    :start(timer, _) | :repeat(timer, _) | :postpone(timer, _) | :cancel(timer) => timer
  }
}

pub type TickCount = Int where it >= 0

// The most steps that one tick may take.
pub type Budget = Int where 1 <= it <= 2_147_483_647

pub type Command =
  | perform(Operation)
  | attach(TimerId, Operation)
  | tick(TickCount)
  | jump(TickCount)
  | budget(Budget?)

pub spec fn Command.ticks(self) -> Int {
  if self is :tick(count) | :jump(count) { count } else { 0 }
}

pub spec fn Command.has_timers_below(self, count: Int) -> Bool {
  match self {
    :perform(operation) => operation.timer() < count
    :attach(timer, operation) => timer < count and operation.timer() < count
    :tick(_) | :jump(_) | :budget(_) => true
  }
}

pub data Line { number: Int, command: Command }

pub spec fn have_timers_below(lines: [Line], count: Int) -> Bool {
  every line in lines { line.command.has_timers_below(count) }
}

// A timer's id is its position in `names`.
pub data Script { first_reading: Tick, names: List<Text>, lines: List<Line> }

pub fn Script.has_budget_line(self) -> Bool { @lines.any(line => line.command is :budget(_)) }

pub table Problem | message: Str {
  unknown_command | "expected counter, start, repeat, postpone, cancel, on, tick, jump or budget"
  bad_counter     | "expected counter READING, from 0 to 4294967295"
  late_counter    | "counter has to be the first command"
  bad_start       | "expected start NAME DELAY, with a delay from 1 to 2147483647"
  bad_repeat      | "expected repeat NAME PERIOD, with a period from 1 to 2147483647"
  bad_postpone    | "expected postpone NAME TICKS, with ticks from 1 to 2147483647"
  bad_cancel      | "expected cancel NAME"
  bad_on          | "expected on NAME, and then a start, a repeat, a postpone or a cancel"
  bad_tick        | "expected tick, or tick COUNT"
  bad_jump        | "expected jump COUNT"
  bad_budget      | "expected budget STEPS, from 1 to 2147483647, or budget none"
  bad_name        | "a name can't have a control character, an invisible one or a special space"
  hash_in_word    | "a # can't be part of a word, so put a space before a comment"
  bad_line_ending | "a line has to end with LF or CR LF"
  too_long        | "the script runs for more than 9223372036854775807 ticks"
}

pub data Mistake { line_number: Int, problem: Problem }

type Parser {
  first_reading: Tick? = none,
  ids: Map<Text, TimerId> = Map(),
  lines: List<Line> = [],
  total_ticks: Int = 0,
}
  claim every _, id in @ids { id < @ids.size }
  claim have_timers_below(@lines, @ids.size)

pub fn parse(text: Str) -> Script {
  claim if succeeds { have_timers_below(result.lines, result.names.size) }

  var parser = Parser {}
  for index, line in text.trim_prefix("\u{feff}").lines() {
    parser.add_line(index + 1, words_of(line)) catch problem {
      fail Mistake { line_number: index + 1, problem }
    }
  }

  Script {
    first_reading: parser.first_reading else 0,
    names: parser.ids.keys(),
    lines: parser.lines,
  }
}

// Leaves out the comment, if there is one.
fn words_of(line: Str) -> List<Str> {
  // An editor may show what follows another kind of break as a line, which a comment would hide.
  if line.chars.any(char => is_line_break(char)) { fail Problem.bad_line_ending }

  (code, comment) = line.cut('#')
  if comment is not none and code.bytes.last() is some(before) and before is not ' ' | '\t' {
    fail Problem.hash_in_word
  }

  code.words().list()
}

fn is_line_break(char: Char) -> Bool {
  char is '\r' | '\u{b}' | '\u{c}' | '\u{85}' | '\u{2028}' | '\u{2029}'
}

fn Parser.add_line(edit self, number: Int, words: [Str]) {
  match words {
    [] => {}
    ["counter", ..] => {
      if @first_reading is not none or not @lines.is_empty() { fail Problem.late_counter }
      [_, digits] = words else fail Problem.bad_counter
      @first_reading = parse_reading(digits) else fail Problem.bad_counter
    }
    else => {
      command = @command(words)
      @lines.push(Line { number, command })
    }
  }
}

fn Parser.command(edit self, words: [Str]) -> Command {
  claim if succeeds { result.has_timers_below(@ids.size) }

  match words {
    ["tick"] => :tick(@tick_count("1", :bad_tick))
    ["tick", digits] => :tick(@tick_count(digits, :bad_tick))
    ["tick", ..] => fail Problem.bad_tick
    ["jump", digits] => :jump(@tick_count(digits, :bad_jump))
    ["jump", ..] => fail Problem.bad_jump
    ["budget", "none"] => :budget(none)
    ["budget", digits] if parse_budget(digits) is some(steps) => :budget(steps)
    ["budget", ..] => fail Problem.bad_budget
    ["on", name, ..] => :attach(@id(name), @operation(words[2..], :bad_on))
    ["on"] => fail Problem.bad_on
    else => :perform(@operation(words, :unknown_command))
  }
}

fn Parser.operation(edit self, words: [Str], if_unknown: Problem) -> Operation {
  match words {
    ["start", name, delay] if parse_span(delay) is some(span) => :start(@id(name), span)
    ["start", ..] => fail Problem.bad_start
    ["repeat", name, period] if parse_span(period) is some(span) => :repeat(@id(name), span)
    ["repeat", ..] => fail Problem.bad_repeat
    ["postpone", name, delay] if parse_span(delay) is some(span) => :postpone(@id(name), span)
    ["postpone", ..] => fail Problem.bad_postpone
    ["cancel", name] => :cancel(@id(name))
    ["cancel", ..] => fail Problem.bad_cancel
    else => fail if_unknown
  }
}

fn Parser.id(edit self, name: Str) -> TimerId {
  if not name.chars.all(char => can_be_in_name(char)) { fail Problem.bad_name }
  next_id = @ids.size
  @ids.get_or_insert(name, next_id)
}

// Names are printed in the report, so they mustn't be able to drive a terminal. And a character
// that can't be seen would make two timers of what looks like one name.
fn can_be_in_name(char: Char) -> Bool {
  not (char.is_unsafe_to_print() or char.is_space() or is_invisible(char))
}

const blank_braille_cell: Char = '\u{2800}'

fn is_invisible(char: Char) -> Bool {
  if char is ' '..='~' { return false }  // This saves most names the lookups.

  unicode.is_default_ignorable(char)
    or unicode.category(char) is :format
    or char == blank_braille_cell
}

// Adds the count to the script's total, which a run has to be able to count up to.
fn Parser.tick_count(edit self, digits: Str, if_malformed: Problem) -> TickCount {
  if not digits.bytes.all(byte => byte.is_digit()) { fail if_malformed }
  count = digits.to_int() else fail Problem.too_long
  @total_ticks = @total_ticks.checked_add(count) else fail Problem.too_long
  count
}

fn parse_reading(digits: Str) -> Tick? { u32.of(try digits.to_u64()) }

fn parse_span(digits: Str) -> Span? { Span.of(try digits.to_u64()) }

fn parse_budget(digits: Str) -> Budget? { Budget.of(try digits.to_u64()) }
