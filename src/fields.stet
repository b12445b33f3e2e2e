// Reads one line of a log or a rules file, and the words within it. README.md describes the
// formats.
import ./dictionaries { Channel, Meaning, State }
import ./exact { Number }
import ./records { Value }
import ./times { Time }

// What's wrong with a line, in words for the operator.
pub data Problem { message: Text }

pub fn problem(message: Str) -> Problem { Problem { message } }

// A Problem and the number of its line. This is how reading a log or a rules file fails.
pub data BadLine { line: Int, message: Text }

pub fn Problem.at(self, line: Int) -> BadLine { BadLine { line, message: @message } }

// Removes one byte-order mark from the start, if there is one.
pub fn without_mark(bytes: [u8]) -> [u8] { bytes.strip_prefix("\u{feff}") else bytes }

// Removes what a CR LF ending leaves on a line that was cut at its LF.
pub fn without_return(line: [u8]) -> [u8] { line.strip_suffix("\r") else line }

// A blank line or a comment has no words.
pub fn read_words(line: [u8]) -> List<Str> {
  text = line.utf8() else fail problem("the line isn't UTF-8")

  // Most lines are plain ASCII, and testing their bytes is faster.
  if line.any(byte => byte < ' ' or byte > '~') and text.chars.any(char => is_forbidden(char)) {
    fail problem("the line has a control character")
  }

  words = text.words().list()
  if words.is_empty() or words[0].starts_with("#") { [] } else { words }
}

// The control characters but tab, and Unicode's line and paragraph separators. Several of them end
// a line in other programs, so one could hide a record inside a comment.
fn is_forbidden(char: Char) -> Bool {
  (char < ' ' and char != '\t') or char is '\u{7f}'..='\u{9f}' | '\u{2028}' | '\u{2029}'
}

const name_bytes =
  ascii_set_where(byte => byte is 'a'..='z' | 'A'..='Z' | '0'..='9' | '_' | '-' | '.')

// A name can't be mistaken for the marks that a table uses, such as ? and stale:.
pub fn read_name(word: Str) -> Text {
  if word.is_empty() or word.starts_with("-") or word.skip(0, name_bytes) < word.size {
    fail problem("'{word}' isn't a name: use letters, digits, _ and ., or - after the first")
  }

  word
}

pub fn read_pair(word: Str) -> (Str, Str) {
  (key, some(value)) = word.cut('=') else fail problem("expected NAME=VALUE, but found '{word}'")
  (key, value)
}

pub fn read_time(word: Str) -> Time {
  Time.read(word) else fail problem("'{word}' isn't a time such as 2027-01-07T10:00:00.250Z")
}

pub fn read_raw(word: Str) -> Int {
  word.to_int() else fail problem("'{word}' isn't a whole number that fits in 64 bits")
}

// Whether the word is RAW for a current value, RAW@LOST_AT for a stale one, or ? for an unknown
// one.
pub spec fn is_word_for(value: Value, word: [u8]) -> Bool {
  match value {
    :current(raw) => parsed_int(word) == raw
    :stale(raw, lost_at) => word.cut('@') is (number, some(stamp))
      and parsed_int(number) == raw
      and lost_at.is_written_as(stamp)
    :unknown => word == "?"
  }
}

// So what the writer writes can't be read as another value, and what's stale can't become current.
pub proof fn a_word_has_one_meaning(word: [u8], written: Value, found: Value) {
  require is_word_for(written, word), is_word_for(found, word)
  claim found == written
}

// Reads a value in a refresh that was made at `now`.
pub fn read_value(word: Str, now: Time) -> Value {
  claim if succeeds { is_word_for(result, word) }
  claim if succeeds and result is :stale(_, lost_at) { lost_at <= now }

  if word == "?" { return :unknown }
  (raw, some(stamp)) = word.cut('@') else return :current(read_raw(word))
  lost_at = read_time(stamp)
  if lost_at > now {
    fail problem("'{word}' is stale since a time that's later than its line")
  }

  :stale(read_raw(raw), lost_at)
}

fn read_number(word: Str) -> Number {
  Number.read(word) else fail problem("'{word}' isn't a decimal number such as -0.25")
}

pub fn read_unit(word: Str) -> Text {
  if word.chars.any(char => char.is_unsafe_to_print()) { fail problem("the unit can't be printed") }

  // A unit is free text, so it would swallow a setting that no plain space sets apart.
  if word.contains("scale=") or word.contains("offset=") {
    fail problem("the unit runs into a scale or an offset: put a plain space between them")
  }

  word
}

// Reads what follows a channel's name: scale=, offset= and unit=, or else RAW=STATE for each state.
pub fn read_channel(name: Str, settings: [Str]) -> Channel {
  var scale: Number? = none, offset: Number? = none, unit: Text? = none
  var states = Map<Int, State>()
  for setting in settings {
    (key, value) = read_pair(setting)
    match key {
      "scale" if scale is none => scale = read_number(value)
      "offset" if offset is none => offset = read_number(value)
      "unit" if unit is none => unit = read_unit(value)
      "scale" | "offset" | "unit" => fail problem("{key} is given twice")
      else => {
        raw = key.to_int()
          else fail problem("'{key}' isn't scale, offset, unit or a state's number")
        if states.has(raw) { fail problem("state {raw} is given twice") }
        states[raw] = State { raw, name: read_name(value), given_order: states.size }
      }
    }
  }

  if 0 < states.size < settings.size {
    fail problem("a channel with states can't have a scale, an offset or a unit")
  }

  meaning: Meaning = if states.is_empty() {
    :scaled(scale else Number.whole(1), offset else Number.whole(0), unit else "")
  } else {
    var sorted = states.values()
    sorted.sort_by(state => state.raw)
    :states(sorted)
  }

  Channel { name: read_name(name), meaning }
}
