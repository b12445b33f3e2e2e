import ./fields { BadLine }

fn only_rule(text: Str) -> Rule {
  [rule] = read(text) else panic("that's one rule")
  rule
}

test "a rule has a limit, and may have a condition" {
  expect only_rule("brake = released while rate > 0.5 deg/s") == Rule {
    limit: Comparison { channel: "brake", operator: :equal, value: "released", number: none },
    condition: Comparison {
      channel: "rate",
      operator: :greater,
      value: "0.5",
      number: Number.read("0.5"),
      unit: "deg/s",
    },
  }
}

test "a rule is printed as it was written" {
  text = each(
    "a < -0.50",
    "a <= 007 N·m",
    "a > -0 # while b >= 1 #",
    "a != 1e3 while b = 1.",
    "while = while while while != while",
  )
  expect "{only_rule(text)}" == text
}

test "spacing, blank lines and comments are as in a log, and the last line needs no ending" {
  found = read("\u{feff}# Limits\r\n  a\t<=  1 deg \r\n\n \t\n  #b < 1\nc = on")
  expect found.map(rule => "{rule}") == ["a <= 1 deg", "c = on"]
  expect read(each("", "\n", "# a < 1")).is_empty()
}

test "a malformed rule is refused, with its line" {
  line = each(
    "a",
    "a <",
    "a<1",
    "a == 1",
    "a? < 1",
    "a < on",
    "a = on deg",
    "a = -on",
    "a = undefined(7)",
    "a < 1e3",
    "a < +1",
    "a < .5",
    "a < 1 deg # a remark",
    "a < 1 d\u{202e}eg",
    "a < 1 while",
    "a < 1 deg while b >",
    "a < 1 while b > on",
    "a < 1 while b > 2 while",
    "a < 1 while while b > 2",
    "a < 1 while b > 2 while c > 3",
    "# a comment\u{2028}a < 1",
  )
  expect read("a < 1\n\n# The next is wrong.\n{line}\nnonsense") fails BadLine { line: 4, .. }
}

test "a line that isn't UTF-8 is refused" {
  expect read(concat(["a < 1\na < 1 ", [u8(0xb0)], "C\n"])) fails BadLine { line: 2, .. }
}
