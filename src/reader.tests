import ./model { Amount, Book, Channel }
import ./sketches { definition }

const header = "dictionary v1\nchannel a\nchannel b 0=off 1=on\n"
const t1 = "1970-01-01T00:00:00.000001Z"
const t2 = "1970-01-01T00:00:00.000002Z"
const differs_at = "dictionary v1 is already defined, and this definition differs at channel"

fn events(text: Str) -> List<Event> { read(text).records.map(record => record.event) }

// The lines start at line 4.
fn refusal(lines: Str) -> Text {
  _ = read("{header}{lines}\n") catch e { return "{e.line}: {e.message}" }
  "accepted"
}

test "each kind of record is read" {
  text = """
    {header}
    # A comment
    {t1} switch v1
    {t1} change b=1 a=-5
    {t2} loss
    {t2} refresh v1 b=1@{t1}
    {t2} refresh -
    {t2} end

    """
  log = read(text)
  :switch(dictionary) = log.records[0].event else panic("a switch comes first")
  expect dictionary.channels.map(channel => channel.show(1)) == ["1", "on"]
  expect log.records.map(record => Int(record.time)) == [1, 1, 1, 2, 2, 2, 2]

  refreshed = Snapshot { dictionary, values: [:unknown, :stale(1, 1)] }
  expected: List<Event> = [
    :change(1, 1),
    :change(0, -5),
    :loss,
    :refresh(refreshed),
    :refresh(Snapshot {}),
    :end,
  ]
  expect events(text)[1..] == expected
}

test "a byte-order mark, CR LF, tabs and indents make no difference" {
  expect events("\u{feff}dictionary v1\r\n  channel a\r\n{t1}\trefresh  v1 a=1 \r\n")
    == events("dictionary v1\nchannel a\n{t1} refresh v1 a=1\n")
  expect events("").is_empty()
}

test "each of the files that were joined may begin with a byte-order mark" {
  top = each("", "\r\n", "# pass 2\n", "{t2} loss\n")
  (first, second) = ("{header}{t1} switch v1\n", "{top}{header}{t2} change a=1\n")
  expect events("\u{feff}{first}\u{feff}{second}") == events("{first}{second}")
}

test "a log's text may have one byte-order mark, and each line one more" {
  mark = "\u{feff}"
  expect events(mark).is_empty()
  expect events("{mark}{mark}{t1} loss\n{mark}{t2} end\n") == [:loss, :end]
  expect read(mark.repeat(3) + "{t1} loss\n") fails BadLine { line: 1, .. }
  expect read("{t1} loss\n{mark}{mark}{t2} end\n") fails BadLine { line: 2, .. }
  expect read("{t1} loss\n{mark}") fails BadLine { line: 2, .. }
}

test "a file that was cut short is refused when another is joined to it" {
  top = each(header, "# pass 2\n{header}", "\u{feff}\n{header}")
  expect refusal("{t1} refresh v1 a=12{top}").starts_with("4: ")
}

test "a name is looked up in the dictionary that's in force" {
  text = "{header}{t1} switch v1\ndictionary v2\nchannel b\n{t1} change b=1\n{t2} refresh v2\n{t2} change b=1\n"
  expect events(text)[1] == :change(1, 1) and events(text)[3] == :change(0, 1)
}

test "a damaged record is refused, with its line" {
  expect refusal("{t2} loss\n{t1} loss") == "5: the time is earlier than the record before"
  expect refusal("noon loss") == "4: 'noon' isn't a time such as 2027-01-07T10:00:00.250Z"
  expect refusal("{t1} switch v2") == "4: no dictionary named 'v2' is defined above this line"
  expect refusal("{t1} refresh v1 c=1") == "4: dictionary v1 has no channel 'c'"
  expect refusal("{t1} refresh v1 a=1 a=2") == "4: a is given twice"
  expect refusal("{t1} switch v1\n{t1} change a=?")
    == "5: '?' isn't a whole number that fits in 64 bits"
  expect refusal("# note\r{t1} loss") == "4: the line has a control character"
  expect read([0xff, '\n']) fails BadLine { line: 1, message: "the line isn't UTF-8" }
}

test "nothing that an editor may show as a line break can hide a loss in a comment" {
  char = each("\u{b}", "\u{c}", "\u{7f}", "\u{80}", "\u{85}", "\u{9f}", "\u{2028}", "\u{2029}")
  expect refusal("# note{char}{t1} loss") == "4: the line has a control character"
}

test "a comment can be in any language" {
  expect refusal("# ~\u{a0}é … локоть 肘 \u{200f}מרפק") == "accepted"
}

test "a record of no known shape is refused" {
  shape = each("", "lost", "loss a", "change", "refresh", "refresh a=1", "switch v1 a=1", "end 1")
  expect refusal("{t1} {shape}").starts_with("4: expected 'change NAME=RAW...'")
}

test "a change needs a dictionary" {
  before = each("loss", "end", "refresh -")
  start = if before == "loss" { "loss" } else { "switch v1" }
  expect refusal("{t1} {start}\n{t1} {before}\n{t1} change a=1")
    == "6: no dictionary is in force: switch or refresh first"
}

test "a dictionary can't be changed once it's defined" {
  expect refusal("dictionary v1") == "4: {differs_at} a"
  expect refusal("channel a") == "4: channel a is already defined"
  expect refusal("{t1} switch v1\nchannel c") == "5: a channel has to follow its dictionary's line"
  expect refusal("dictionary") == "4: expected 'dictionary NAME'"
  expect refusal("channel") == "4: expected 'channel NAME'"
}

test "a repeated definition adds no record, and leaves the dictionary in force as it was" {
  start = "{header}dictionary v2\nchannel b\n{t1} switch v2\n"
  rest = "{t2} change b=1\n{t2} switch v1\n"
  expect events("{start}{header}{header}{rest}{header}") == events("{start}{rest}")
  expect refusal("{header}{t1} change a=1")
    == "7: no dictionary is in force: switch or refresh first"
}

test "a definition that differs is refused at its first line, whatever follows it" {
  (channels, name) = each(
    ("channel a scale=2\nchannel b 0=off 1=on", "a"),
    ("channel a\n# b is gone\n", "b"),
    ("channel a\nchannel b 0=off 1=on\nchannel c", "c"),
  )
  after = each("", "\n{header}", "\ndictionary v2", "\n{t1} loss", "\n{t1} refresh v1 c=1")
  expect refusal("{t1} switch v1\ndictionary v1\n{channels}{after}") == "5: {differs_at} {name}"
}

test "a second definition is accepted just if the model can't tell it from the first" {
  amounts: List<Amount?> = [none]
    + [(0, 0), (1, 0), (0, 1), (1, 1), (10, 1)].map(((units, places)) => some(Amount {
      units: i32(units),
      places,
    }))

  var meanings = List<model.Meaning>()
  for scale in amounts {
    for offset in amounts {
      for unit in ["", "mm"] { meanings.push(:scaled(scale, offset, unit)) }
    }
  }

  for (a, b) in [(0, 1), (1, 0), (0, 2)] {
    meanings.push(:states([(a, "off"), (b, "on")]))
    meanings.push(:states([(b, "on"), (a, "off")]))
    meanings.push(:states([(a, "off")]))
  }

  channels = meanings.map(meaning => Channel { name: "a", meaning })
  for first in channels {
    for second in channels {
      lines =
        [first, second].flat_map(channel => definition(Book { name: "v2", channels: [channel] }))
      expect (refusal(lines.join("")) == "accepted") == not first.differs_from(second)
    }
  }
}

test "a garbled line in a repeat is the one reported" {
  expect refusal("dictionary v1\nchannel a\nchanel b 0=off 1=on").starts_with("6: 'chanel' isn't")
  expect refusal("dictionary v1\nchannel a\nchannel a") == "6: channel a is already defined"
}

test "a last line that may have been cut short is refused" {
  expect read("{header}{t1} refresh v1 a=12") fails BadLine { line: 4, .. }
}
