test "every command is read, past comments and blank lines" {
  script = parse("""
    # A comment
    counter 4294967295

    start b 2147483647  # Another
    \trepeat  a 1
    on a cancel c
    cancel b
    tick
    tick 0
    jump 5000000000
    budget 2147483647
    budget none
    postpone b 2147483647
    on c postpone a 1
    """)
  expect script.first_reading == 0xffff_ffff
  expect script.names == ["b", "a", "c"]
  expect script.lines == [
    Line { number: 4, command: :perform(:start(0, 2147483647)) },
    Line { number: 5, command: :perform(:repeat(1, 1)) },
    Line { number: 6, command: :attach(1, :cancel(2)) },
    Line { number: 7, command: :perform(:cancel(0)) },
    Line { number: 8, command: :tick(1) },
    Line { number: 9, command: :tick(0) },
    Line { number: 10, command: :jump(5_000_000_000) },
    Line { number: 11, command: :budget(2147483647) },
    Line { number: 12, command: :budget(none) },
    Line { number: 13, command: :perform(:postpone(0, 2147483647)) },
    Line { number: 14, command: :attach(2, :postpone(1, 1)) },
  ]
}

expect parse("") == Script { first_reading: 0, names: [], lines: [] }
expect parse("\u{feff}start café 1\r\n").names == ["café"]

fn problem_in(text: Str) -> Problem? {
  _ = parse(text) catch mistake { return mistake.problem }
  none
}

test problem_in {
  "stop a"                   => :unknown_command
  "counter"                  => :bad_counter
  "counter 4294967296"       => :bad_counter
  "counter 1\ncounter 1"     => :late_counter
  "tick\ncounter 1"          => :late_counter
  "start a"                  => :bad_start
  "start a 0"                => :bad_start
  "start a -1"               => :bad_start
  "start a 2147483648"       => :bad_start
  "start a 1 2"              => :bad_start
  "repeat a 0"               => :bad_repeat
  "postpone"                 => :bad_postpone
  "postpone a"               => :bad_postpone
  "postpone a 0"             => :bad_postpone
  "postpone a -1"            => :bad_postpone
  "postpone a 2147483648"    => :bad_postpone
  "postpone a 1 2"           => :bad_postpone
  "on a postpone a 0"        => :bad_postpone
  "cancel a b"               => :bad_cancel
  "on"                       => :bad_on
  "on a"                     => :bad_on
  "on a tick"                => :bad_on
  "on a on b cancel c"       => :bad_on
  "on a start a 0"           => :bad_start
  "tick -1"                  => :bad_tick
  "tick 1 2"                 => :bad_tick
  "jump"                     => :bad_jump
  "jump far"                 => :bad_jump
  "budget"                   => :bad_budget
  "budget 0"                 => :bad_budget
  "budget +1"                => :bad_budget
  "budget 1,000"             => :bad_budget
  "budget 2147483648"        => :bad_budget
  "budget 1 2"               => :bad_budget
  "budget none 2"            => :bad_budget
  "on a budget 1"            => :bad_on
  "budget none\ncounter 1"   => :late_counter
  "on budget start none 1"   => none
  "cancel a\u{1b}[2J"        => :bad_name
  "# a\rtick"                => :bad_line_ending
  "jump 9223372036854775807" => none
  "jump 9223372036854775808" => :too_long
}

expect parse("jump 9223372036854775807\n\ntick") fails Mistake {
  line_number: 3,
  problem: :too_long,
}

// Two names that shared a number would cancel each other, on both sides alike.
test "names that are nearly the same are different timers" {
  long = "connection/".repeat(100)
  names: List<Text> = [
    "a",
    "A",
    "aa",
    "1",
    "01",
    "tick",
    "\u{e9}",
    "e\u{301}",
    "{long}1",
    "{long}2",
  ]
  script = parse((names + names).map(name => "cancel {name}").join("\n"))
  expect script.names == names
  for at, line in script.lines { expect line.command == :perform(:cancel(at % names.size)) }
}

test "a name with a no-break space after it isn't taken for another timer" {
  expect parse("start a 1\ncancel a\u{a0} # Pasted from a web page\ntick") fails Mistake {
    line_number: 2,
    problem: :bad_name,
  }

  expect parse("start a 1\ncancel a\u{a0}# Pasted from a web page\ntick") fails Mistake {
    line_number: 2,
    problem: :hash_in_word,
  }
}

// Unicode 17's White_Space, Default_Ignorable_Code_Point and category Cf, and the blank Braille
// cell. The tab, LF and the space are left out.
const unseen_ranges: List<(Int, Int)> = [
  (0xb, 0xd),
  (0x85, 0x85),
  (0xa0, 0xa0),
  (0xad, 0xad),
  (0x34f, 0x34f),
  (0x600, 0x605),
  (0x61c, 0x61c),
  (0x6dd, 0x6dd),
  (0x70f, 0x70f),
  (0x890, 0x891),
  (0x8e2, 0x8e2),
  (0x115f, 0x1160),
  (0x1680, 0x1680),
  (0x17b4, 0x17b5),
  (0x180b, 0x180f),
  (0x2000, 0x200f),
  (0x2028, 0x202f),
  (0x205f, 0x206f),
  (0x2800, 0x2800),
  (0x3000, 0x3000),
  (0x3164, 0x3164),
  (0xfe00, 0xfe0f),
  (0xfeff, 0xfeff),
  (0xffa0, 0xffa0),
  (0xfff0, 0xfffb),
  (0x110bd, 0x110bd),
  (0x110cd, 0x110cd),
  (0x13430, 0x1343f),
  (0x1bca0, 0x1bca3),
  (0x1d173, 0x1d17a),
  (0xe0000, 0xe0fff),
]

fn expect_same_or_refused(text: Str, plain: Str) {
  script = parse(text) catch _ { return }
  expect script == parse(plain)
}

test "a character that can't be seen, put anywhere, is refused or changes nothing" {
  plain = "counter 7\nstart a 1\nrepeat b 2\non a cancel b # c\ncancel a\ntick 3\njump 4"
  (low, high) = each(unseen_ranges)
  for code in low..=high {
    unseen = Char.of(u32(code)) else panic("the ranges have no surrogates")
    for at in 0..=plain.size {
      expect_same_or_refused("{plain[..at]}{unseen}{plain[at..]}", plain)
    }
  }
}

test "a name can have every character but those that are unseen or unsafe to print" {
  // The controls and the space, and the code points that stand for bytes in a file's name.
  unsafe_ranges: List<(Int, Int)> = [(0, 0x20), (0x7f, 0x9f), (0x10fe80, 0x10feff)]
  var is_allowed = List.filled(0x110000, true)
  for (low, high) in unseen_ranges + unsafe_ranges {
    for code in low..=high { is_allowed[code] = false }
  }

  var misjudged = List<Text>()
  for code, expected in is_allowed {
    char = Char.of(u32(code)) else continue  // A surrogate can't be in UTF-8.
    if can_be_in_name(char) != expected { misjudged.push(code.hex(4)) }
  }

  expect misjudged.join(" ") == ""
}

test "a comment can have any unseen character but a line break" {
  (low, high) = each(unseen_ranges)
  for code in low..=high {
    unseen = Char.of(u32(code)) else panic("the ranges have no surrogates")
    if code is 0xb..=0xd | 0x85 | 0x2028 | 0x2029 { continue }
    expect parse("#{unseen}\ncancel a #{unseen}") == parse("\ncancel a")
  }
}

test "no way of ending a line hides the next one" {
  lines: List<Text> = ["# First", "start a 1 # Set it", "cancel a", " ", "#", "tick # Last"]
  ending = each("\r\n", "\r\r\n", "\r", "\u{b}", "\u{c}", "\u{85}", "\u{2028}", "\u{2029}")
  at = each(1..lines.size)
  plain = lines.join("\n")
  expect_same_or_refused(lines.join(ending), plain)
  expect_same_or_refused(lines[..at].join("\n") + ending + lines[at..].join("\n"), plain)
}

// What a reader takes a line's words to be: those before the first one that starts with a #.
fn shown_words(line: Str) -> List<Str> {
  words = line.split_in(ascii_set(" \t")).filter(word => not word.is_empty())
  copy words[..words.find_where(word => word.starts_with("#")) else words.size]
}

const every_kind_of_line: List<Text> = [
  "",
  "counter 15",
  "start ab 15",
  "repeat ab 15",
  "postpone ab 15",
  "cancel ab",
  "on ab start cd 15",
  "on ab cancel cd",
  "tick",
  "tick 15",
  "jump 15",
  "budget 15",
  "budget none",
]

test "whatever is typed into a line, it's refused or acts on just the timers that it names" {
  line = each(every_kind_of_line) + each("", " # ef")
  for at in 0..=line.size {
    for byte in u8(0)..128 {
      if byte == '\n' { continue }
      text = "{line[..at]}{Char(byte)}{line[at..]}"
      script = parse("{text}\n") catch _ { continue }
      named: List<Text> = match shown_words(text.trim_suffix("\r")) {
        ["on", name, _, other, ..] => [name, other]
        ["start" | "repeat" | "postpone" | "cancel", name, ..] => [name]
        else => []
      }

      expect script.names == named
    }
  }
}

test "a # is in a comment or is refused, and a comment changes nothing" {
  line = each(every_kind_of_line)
  for added in ["#", " #", "\t#", "# ", "##", " ##", "# #", " #a#", "a#"] {
    for at in 0..=line.size {
      text = "{line[..at]}{added}{line[at..]}"
      bare = shown_words(text).join(" ")
      if bare.has('#') {
        expect problem_in(text)?.message
          == "a # can't be part of a word, so put a space before a comment"
      } else {
        expect problem_in(text) == problem_in(bare)
        if problem_in(bare) is none { expect parse(text) == parse(bare) }
      }
    }
  }
}
