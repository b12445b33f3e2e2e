// The limits that a maneuver is checked against, and how they're read. README.md describes the
// format.
import ./exact { Number }
import ./fields { problem }

pub table Operator | symbol: Str {
  less             | "<"
  at_most          | "<="
  greater          | ">"
  at_least         | ">="
  equal            | "="
  unequal          | "!="
}

// A `value` such as 7 is both a number and a name, and the dictionary decides which is meant.
pub data Comparison {
  channel: Text,
  operator: Operator,
  value: Text,
  number: Number?,  // the value, if it's a number
  unit: Text = "",
}

// The limit applies while the condition is true, or always if there's none.
pub data Rule { limit: Comparison, condition: Comparison? = none }

pub Comparison is Shown {
  fn text(self) -> Text {
    words = "{@channel} {@operator.symbol} {@value}"
    if @unit.is_empty() { words } else { "{words} {@unit}" }
  }
}

pub Rule is Shown {
  fn text(self) -> Text {
    if @condition is some(condition) { "{@limit} while {condition}" } else { "{@limit}" }
  }
}

pub fn Rule.comparisons(self) -> List<Comparison> {
  if @condition is some(condition) { [@limit, condition] } else { [@limit] }
}

// This differs from reading a log in two ways. Several rules files are named one by one, and not
// joined, so only the first line may have a byte-order mark. And they're written by hand, so the
// last line needs no ending.
pub fn read(bytes: [u8]) -> List<Rule> {
  var rules = List<Rule>()
  for index, line in fields.without_mark(bytes).split('\n').list() {
    rule = read_line(fields.without_return(line)) catch e { fail e.at(index + 1) }

    if rule is some(found) { rules.push(found) }
  }

  rules
}

// A channel or a state may be named `while`, so that word only divides a rule after a whole
// comparison.
fn read_line(line: [u8]) -> Rule? {
  words = fields.read_words(line)
  match words {
    [] => none
    [_, _, _, "while", ..] => read_conditional(words[..3], words[4..])
    [_, _, _, _, "while", ..] => read_conditional(words[..4], words[5..])
    else => Rule { limit: read_comparison(words) }
  }
}

fn read_conditional(limit: [Str], condition: [Str]) -> Rule {
  Rule { limit: read_comparison(limit), condition: read_comparison(condition) }
}

fn read_comparison(words: [Str]) -> Comparison {
  unit = match words {
    [_, _, _] => ""
    [_, _, _, word] if word != "while" => fields.read_unit(word)
    else => fail problem("expected 'CHANNEL OP VALUE [UNIT]', and at most one more after 'while'")
  }

  (channel, symbol, value) = (fields.read_name(words[0]), words[1], words[2])
  operator = Operator.all.first_where(operator => operator.symbol == symbol)
    else fail problem("'{symbol}' isn't <, <=, >, >=, = or !=")

  number = Number.read(value)
  if number is none {
    if operator is not :equal | :unequal or not unit.is_empty() {
      fail problem("'{value}' isn't a decimal number, and a name needs = or != and no unit")
    }

    _ = fields.read_name(value)
  }

  Comparison { channel, operator, value, number, unit }
}
