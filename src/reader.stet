// Reads a whole log from its text. README.md describes the format.
import ./dictionaries { Dictionary }
import ./fields { BadLine, Problem, problem }
import ./records { Event, Log, Record, Snapshot, Value }
import ./times { Time }

// A dictionary, and the position of each of its channels by name.
type Definition { dictionary: Frozen<Dictionary>, positions: Map<Text, Size> = Map() }

// A definition whose channel lines are still being read, and the number of its `dictionary` line.
type Draft { definition: Definition, line: Int }

type Reader {
  log: Log = Log.new(),
  definitions: Map<Text, Frozen<Definition>> = Map(),
  draft: Draft? = none,
  in_force: Frozen<Definition>? = none,
}

// The last item is what follows the last line ending.
spec fn lines_of(bytes: [u8]) -> [[u8]] { (bytes.strip_prefix("\u{feff}") else bytes).parts('\n') }

spec fn text_of(line: [u8]) -> [u8] {
  unmarked = line.strip_prefix("\u{feff}") else line
  unmarked.strip_suffix("\r") else unmarked
}

spec fn begins_definition(line: [u8]) -> Bool {
  line.word_list().first() is some(first) and first == "dictionary"
}

// Whether the last `dictionary` line among the first `count` has this number.
spec fn is_latest_definition(lines: [[u8]], count: Int, number: Int) -> Bool {
  1 <= number <= count <= lines.size
    and begins_definition(text_of(lines[number - 1]))
    and every i in number..count { not begins_definition(text_of(lines[i])) }
}

pub fn read(bytes: [u8]) -> Log {
  // The lines are read in turn, and none is skipped.
  claim before Reader.add_line(_, _, line) {
    lines_of(bytes).get(Reader.add_line.calls.size) is some(next) and line == text_of(next)
  }

  claim if succeeds { lines_of(bytes)[Reader.add_line.calls.size..] == [[]] }

  // The first line that's refused, or that has no ending, ends the reading and is the one reported.
  // A definition can't be compared until it's over, so one that differs is reported at its start.
  claim before Reader.add_line(_, _, _) { Reader.add_line never failed }
  claim if succeeds { Reader.add_line never failed }
  claim if fails BadLine { line, .. } {
    (lines, tried) = (lines_of(bytes), Reader.add_line.calls.size)
    if Reader.finish_draft failed _ {
      if Reader.add_line failed _ {
        is_latest_definition(lines, tried - 1, line)
      } else {
        lines[tried..] == [[]] and is_latest_definition(lines, tried, line)
      }
    } else if Reader.add_line failed _ {
      line == tried
    } else {
      lines[tried..] != [[]] and line == lines.size
    }
  }

  // Each line loses a byte-order mark below, but the text's own has to go first. A file that holds
  // only a mark is an empty log, and not a line with no ending. And if another file is joined to
  // that one, the text starts with two.
  var reader = Reader {}, rest = fields.without_mark(bytes), number = 0
  while not rest.is_empty() {
    invariant number == Reader.add_line.calls.size and Reader.add_line never failed
    invariant 0 <= number < lines_of(bytes).size and lines_of(bytes)[number..] == rest.parts('\n')
    invariant if reader.draft is some(draft) {
      is_latest_definition(lines_of(bytes), number, draft.line)
    }

    number += 1

    // A line that was cut short could still be read, with 12 in place of 1234.
    (line, some(after)) = rest.cut('\n') else fail BadLine {
      line: number,
      message: "the line has no ending, so it may have been cut short",
    }

    // A file that was joined on may begin at any line, with a mark of its own.
    reader.add_line(number, fields.without_return(fields.without_mark(line)))
    rest = after
  }

  reader.finish_draft()
  take reader.log
}

fn Reader.add_line(edit self, number: Int, line: [u8]) {
  // A line that's accepted adds records, unless it's blank, a comment or part of a dictionary.
  claim (old @log.records).is_prefix_of(@log.records)
  claim if succeeds
      and line.word_list().first() is some(first)
      and not first.starts_with("#")
      and first != "dictionary"
      and first != "channel" {
    @log.records.size > old @log.records.size
      and @log.records.last() is some(added)
      and added.time.is_written_as(first)
      and (added.event is :loss) == (line.word_list()[1..] == ["loss"])
  }

  // No line of a definition adds a record or changes which dictionary is in force.
  claim if line.word_list().first() is some(first)
      and (first == "dictionary" or first == "channel") {
    @log.records == old @log.records and identical(@in_force, old @in_force)
  }

  // A name keeps its first definition.
  claim every name, first in old @definitions {
    @definitions.has(name) and identical(@definitions[name], first)
  }

  // Only a definition that differs is blamed on an earlier line.
  claim if fails BadLine { line: at, .. } {
    if Reader.finish_draft failed _ {
      old @draft is some(open) and at == open.line
    } else {
      at == number
    }
  }

  claim if succeeds and @draft is some(draft) {
    if begins_definition(line) {
      draft.line == number
    } else {
      old @draft is some(open) and draft.line == open.line
    }
  }

  {
    words = fields.read_words(line)
    match words {
      [] => {}
      ["dictionary", name] => {
        @finish_draft()
        @begin_draft(name, number)
      }
      ["dictionary", ..] => fail problem("expected 'dictionary NAME'")
      ["channel", name, ..] => @add_channel(name, words[2..])
      ["channel"] => fail problem("expected 'channel NAME'")
      else => {
        // The time comes first, so that a garbled channel line isn't taken for a missing one.
        time = fields.read_time(words[0])
        @finish_draft()
        @add_record(time, words[1..])
      }
    }
  } catch Problem(e) {
    fail e.at(number)
  }
}

fn Reader.begin_draft(edit self, name: Str, line: Int) {
  dictionary = Dictionary { name: fields.read_name(name), channels: [] }
  @draft = Draft { definition: Definition { dictionary: Frozen.of(dictionary) }, line }
}

fn Reader.add_channel(edit self, name: Str, settings: [Str]) {
  edit draft = @draft else fail problem("a channel has to follow its dictionary's line")
  edit definition = draft.definition
  if definition.positions.has(name) { fail problem("channel {name} is already defined") }

  channel = fields.read_channel(name, settings)
  definition.positions[name] = definition.dictionary.channels.size
  definition.dictionary.edit_value(dictionary => dictionary.channels.push(channel))
}

// A repeat is dropped, so all the records that name a dictionary share its first definition.
fn Reader.finish_draft(edit self) {
  claim if old @draft is some(given)
      and (old @definitions).get(given.definition.dictionary.name) is some(kept) {
    succeeds == (kept.dictionary.first_difference(given.definition.dictionary) is none)
  }

  Draft { definition, line } = @draft.take() else return
  name = copy definition.dictionary.name
  first = @definitions.get(name) else {
    @definitions[name] = Frozen.of(definition)
    return
  }

  if first.dictionary.first_difference(definition.dictionary) is some(channel) {
    fail BadLine {
      line,
      message: "dictionary {name} is already defined, and this definition differs at channel {channel}",
    }
  }
}

fn Reader.add_record(edit self, time: Time, words: [Str]) {
  claim (old @log.records).is_prefix_of(@log.records)
  claim if succeeds {
    @log.records.size > old @log.records.size
      and @log.records.last() is some(added)
      and added.time == time
      and (added.event is :loss) == (words == ["loss"])
  }

  match words {
    ["change", _, ..] => {
      definition = @in_force else fail problem("no dictionary is in force: switch or refresh first")
      for (channel, value) in definition.assignments(words[1..]) {
        add(edit @log, time, :change(channel, fields.read_raw(value)))
      }
    }
    ["refresh", "-"] => {
      @in_force = none
      add(edit @log, time, :refresh(Snapshot {}))
    }
    ["refresh", name, ..] if not name.has('=') => {
      definition = @put_in_force(name)
      add(edit @log, time, :refresh(definition.snapshot(time, words[2..])))
    }
    ["switch", name] => {
      definition = @put_in_force(name)
      add(edit @log, time, :switch(definition.dictionary))
    }
    ["loss"] => add(edit @log, time, :loss)
    ["end"] => {
      @in_force = none
      add(edit @log, time, :end)
    }
    else => fail problem(
      "expected 'change NAME=RAW...', 'refresh DICTIONARY NAME=RAW...', 'switch DICTIONARY', 'loss' or 'end' after the time"
    )
  }
}

fn add(edit log: Log, time: Time, take event: Event) {
  if not log.add(Record { time, event }) {
    fail problem("the time is earlier than the record before")
  }
}

fn Reader.put_in_force(edit self, name: Str) -> Frozen<Definition> {
  @in_force = @definitions.get(name)
  @in_force else fail problem("no dictionary named '{name}' is defined above this line")
}

// Reads NAME=VALUE words as each channel's position and the text of its value.
fn Definition.assignments(self, words: [Str]) -> List<(Size, Str)> {
  claim if succeeds { result.size == words.size }

  var seen = Set<Size>(), assignments = List<(Size, Str)>()
  for word in words {
    (name, value) = fields.read_pair(word)
    channel = @positions.get(name)
      else fail problem("dictionary {@dictionary.name} has no channel '{name}'")
    if seen.has(channel) { fail problem("{name} is given twice") }
    seen.add(channel)
    assignments.push((channel, value))
  }

  assignments
}

fn Definition.snapshot(self, time: Time, words: [Str]) -> Snapshot {
  var values = List.filled(@dictionary.channels.size, Value.unknown)
  for (channel, value) in @assignments(words) { values[channel] = fields.read_value(value, time) }
  Snapshot { dictionary: @dictionary, values }
}
