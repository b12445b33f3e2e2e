// Damages one line of a generated log, which then has to be refused at that line.
import time
import ./model { stamp }
import ./reader
import ./sketches { Pick, Sketch, first_micro, last_micro, pick }

// `complaint` is part of the message, so a line isn't refused for some other reason.
pub table Damage      | complaint: Str {
  bad_byte            | "isn't UTF-8"
  control_character   | "control character"
  cut_short           | "no ending"
  lost_ending         | ""
  lost_space          | ""
  lost_first_word     | "isn't a time"
  bad_time            | "isn't a time"
  earlier_time        | "earlier than"
  lost_kind           | "after the time"
  misspelled_kind     | "after the time"
  extra_word          | "expected"
  unknown_dictionary  | "no dictionary named"
  unknown_channel     | "has no channel"
  repeated_word       | "given twice"
  bad_value           | "isn't a"
  stale_in_the_future | "later than its line"
  stray_change        | "no dictionary is in force"
  stray_channel       | "has to follow"
  redefinition        | "already defined"
  bad_name            | "isn't a name"
}

pub data Fault { line: Pick, place: Pick, variety: Pick }
pub data DamagedLog { bytes: List<u8>, line: Int }

// Each line has its ending. Returns none if the log has no line that can be damaged in this way.
pub fn damaged(lines: [Text], damage: Damage, fault: Fault) -> DamagedLog? {
  for tried in 0..lines.size {
    at = (fault.line + tried) % lines.size
    rest = spoiled(lines, at, damage, fault) else continue
    return DamagedLog { bytes: concat([lines[..at].join(""), rest]), line: at + 1 }
  }

  none
}

// Returns the log from this line on.
fn spoiled(lines: [Text], at: Size, damage: Damage, fault: Fault) -> List<u8>? {
  (line, after) = (lines[at], lines[at + 1..].join(""))
  words = line.words().map(word => "{word}")
  body = line.trim_suffix("\n").trim_suffix("\r")
  match damage {
    :bad_byte => {
      place = fault.place % line.size
      concat([
        line.bytes[..place],
        [pick([u8(0x80), 0xc3, 0xff], fault.variety)],
        line.bytes[place..],
        after,
      ])
    }
    :control_character => {
      start = body.first_bytes(fault.place % (body.size + 1))
      char =
        pick(["\u{0}", "\r ", "\u{c}", "\u{1f}", "\u{7f}", "\u{85}", "\u{2028}"], fault.variety)
      concat([start, char, line[start.size..], after])
    }
    :cut_short => if line.size > 1 {
      copy line.bytes[..1 + fault.place % (line.size - 1)]
    } else {
      none
    }

    // A record that's joined to a comment is part of the comment, and no reader could tell.
    :lost_ending => if time_of(line) is not none and not (try lines.get(at + 1)).is_blank() {
      concat([body, after])
    } else {
      none
    }

    // Two words run together, with nothing between them or with what only looks like a separator.
    :lost_space => if words.size > 1 and not words[0].starts_with("#") {
      split = 1 + fault.place % (words.size - 1)
      joint = pick(["", ",", ";", "\u{a0}", "\u{2009}", "\u{200b}", "\u{3000}"], fault.variety)
      concat([words[..split].join(" "), joint, words[split..].join(" "), "\n", after])
    } else {
      none
    }
    else => {
      edited = if time_of(line) is some(now) {
        try spoiled_record(words, now, lines[..at], damage, fault)
      } else {
        try spoiled_definition(words, lines[..at], damage, fault)
      }

      concat([edited.join(" "), "\n", after])
    }
  }
}

fn spoiled_record(
  take words: List<Text>,
  now: Int,
  above: [Text],
  damage: Damage,
  fault: Fault,
) -> List<Text>? {
  kind = copy words[1]
  assignments = List.filled_by(words.size, i => i).filter(i => words[i].has('='))
  target: Int? = if assignments.is_empty() { none } else { pick(assignments, fault.place) }
  previous = above.last_where(line => time_of(line) is not none)
  match damage {
    :lost_first_word => words.remove(0)
    :bad_time => {
      (text, second) = (stamp(now), stamp(now).first_bytes(19))
      wrong = [second, "{second}.0000001Z", "2016-12-31T23:59:60Z", "2027-02-29{text[10..]}"]
      words[0] = pick(wrong, fault.variety)
    }
    :earlier_time => {
      limit = try time_of(try previous)
      if limit == first_micro { return none }
      words[0] = stamp(limit - 1)
      words.retain(word => not word.has('@'))  // These could now be a second fault.
    }
    :lost_kind => words.remove(1)
    :misspelled_kind =>
      words[1] = pick([kind.upper_ascii(), "{kind}s", "{kind[1..]}"], fault.variety)
    :extra_word if words[1..] != ["refresh", "-"] =>
      words.push(pick(["x", "#", "loss"], fault.variety))
    :unknown_dictionary if kind is "refresh" | "switch" => words[2] = "undefined"
    :unknown_channel => {
      at = try target
      words[at] = "x{words[at]}"
    }
    :repeated_word => words.push(copy words[try target])
    :bad_value => {
      at = try target
      value = pick(["", "1.5", "1x", "??", "1@", "9223372036854775808"], fault.variety)
      words[at] = "{words[at].cut('=').0}={value}"
    }
    :stale_in_the_future if kind == "refresh" and now < last_micro => {
      at = try target
      words[at] = "{words[at].cut('=').0}=1@{stamp(now + 1)}"
    }
    :stray_change if not has_dictionary(above) => words = [words[0], "change", "a=1"]
    :stray_channel if time_of(try above.last()) is not none => words = ["channel", "late"]
    else => return none
  }

  words
}

fn spoiled_definition(
  take words: List<Text>,
  above: [Text],
  damage: Damage,
  fault: Fault,
) -> List<Text>? {
  kind = copy try words.first()
  if kind is not "dictionary" | "channel" { return none }
  match damage {
    :lost_first_word if words[1] != "channel" => words.remove(0)
    :extra_word => words.push("x")
    :repeated_word if words.size > 2 => words.push(pick(words[2..], fault.place))
    :bad_value if kind == "channel" => {
      setting = pick(["9=?", "9=", "scale=1e3", "scale=", "offset=.5", "offset=1,5"], fault.variety)
      words = [words[0], words[1], setting]
    }
    :bad_name => words[1] = pick(["?", "-", "stale:a", "a=1", "é"], fault.variety)
    :redefinition => {
      earlier = if kind == "channel" {
        try above.last()
      } else {
        try above.first_where(line => line.starts_with(kind))
      }

      if not earlier.starts_with(kind) { return none }
      words[1] = try earlier.words().get(1)

      // Two dictionaries may have the same channels, and a mere repeat is sound.
      if kind == "dictionary" { words.push("\nchannel added") }
    }
    else => return none
  }

  words
}

// Returns none if the line isn't a record.
fn time_of(line: Str) -> Int? {
  time.parse(try line.words().first()).map(moment => moment.micros())
}

fn has_dictionary(above: [Text]) -> Bool {
  for _, line in reverse above {
    if time_of(line) is none { continue }
    match line.words().list()[1..] {
      ["end"] | ["refresh", "-"] => return false
      ["refresh" | "switch", ..] => return true
      else => {}
    }
  }

  false
}

fn expect_refused(log: DamagedLog, damage: Damage) {
  _ = reader.read(log.bytes) catch e {
    expect (damage, e.line) == (damage, log.line)
    expect e.message.contains(damage.complaint)
    return
  }

  panic("{damage.name} was accepted at line {log.line}")
}

test "a damaged line is refused, with its number" (sketch: Sketch, fault: Fault) {
  lines = sketch.lines()
  for damage in Damage.all {
    if damaged(lines, damage, fault) is some(log) { expect_refused(log, damage) }
  }
}

const maneuver: Str = embed "../examples/maneuver.log"

test "every kind of damage can be done to the example, and is refused wherever it is" {
  lines = maneuver.lines().map(line => "{line}\n")
  damage = each(Damage.all)
  for line in 0..19 {
    log = damaged(lines, damage, Fault { line, place: line, variety: line })
      else panic("{damage.name} can't be done")
    expect_refused(log, damage)
  }
}
