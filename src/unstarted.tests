import random
import ./random_scripts { any_commands }
import ./script_text { with_line_breaks }

fn unstarted_in(text: Str) -> Text {
  parsed = script.parse(with_line_breaks(text))
  find(parsed.lines).map(found => "{parsed.names[found.timer]}@{found.line_number}").join(" ")
}

test unstarted_in {
  ""                                        => ""
  "start idle 5; cancel idel; tick 9"       => "idel@2"
  "cancel a; start a 1"                     => ""
  "on a cancel a; repeat a 1"               => ""
  "on a start a 1"                          => ""
  "cancel b; on a start b 1"                => "a@2"
  "cancel b; on a repeat b 1"               => "a@2"
  "postpone a 1; on b postpone c 1"         => "a@1 b@2 c@2"
  "postpone a 1; start a 1"                 => ""
  "on a cancel a"                           => "a@1"
  "# z; on z cancel a; cancel a; cancel m"  => "z@2 a@2 m@4"
  "start a 1; cancel A # start A 1; jump 1" => "A@2"
}

// Goes by the words of a script that has no comments, and not by the parser.
fn expected_in(text: Str) -> Text {
  var names = List<Text>(), expected = List<Text>()
  for index, line in text.lines() {
    words = line.words().list()
    for at in 1..words.size {
      name = words[at]
      is_started = text.contains("start {name} ") or text.contains("repeat {name} ")
      if words[at - 1] is "on" | "postpone" | "cancel" and not is_started and not names.has(name) {
        names.push(name)
        expected.push("{name}@{index + 1}")
      }
    }
  }

  expected.join(" ")
}

test "each name that nothing starts is found once, where it first appears" (seed: u32) {
  var rng = random.new(seed)
  count = rng.below(40)
  text = script_text.text_of(0, any_commands(edit rng, count))
  expect unstarted_in(text) == expected_in(text)
}
