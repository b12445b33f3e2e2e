// Writes records as the text that the reader reads. Each dictionary is defined just before its
// first use, so the result needs no other file.
import ./dictionaries { Channel, Dictionary }
import ./fields { is_word_for }
import ./records { Record, Snapshot, Value }
import ./times { Time }

pub type Writer {
  defined: Set<Text> = Set(),
  in_force: Frozen<Dictionary>? = none,
  change_line: ChangeLine? = none,
}

// A line that's been begun but not ended, since more changes with its time may follow.
type ChangeLine { time: Time, channels: Set<Size> = Set() }

pub fn Writer.new() -> Writer { Writer {} }

pub fn write_all<E>(records: [Record], add: fn([u8]) fails E) {
  var writer = Writer.new()
  for record in records { add(writer.write(record)) }
  add(writer.finish())
}

// Returns the next piece of the text. Call `finish` after the last record.
pub fn Writer.write(edit self, record: Record) -> Text {
  time = record.time
  match record.event {
    :change(channel, raw) => @write_change(time, channel, raw)
    :refresh(snapshot) => @put_in_force(snapshot.dictionary) + refresh_line(time, snapshot)
    :loss => "{@finish()}{time} loss\n"
    :switch(dictionary) => "{@put_in_force(dictionary)}{time} switch {dictionary.name}\n"
    :end => "{@put_in_force(none)}{time} end\n"
  }
}

// Returns the ending of the line that's open, if there is one.
pub fn Writer.finish(edit self) -> Text {
  if @change_line.take() is none { "" } else { "\n" }
}

fn Writer.write_change(edit self, time: Time, channel: Size, raw: Int) -> Text {
  dictionary = @in_force else panic("a change follows a switch or a refresh")
  word = assignment(dictionary.channels[channel].name, :current(raw))
  if edit @change_line is some(line) and line.time == time and not line.channels.has(channel) {
    line.channels.add(channel)
    return word
  }

  ending = @finish()
  @change_line = ChangeLine { time, channels: Set.of([channel]) }
  "{ending}{time} change{word}"
}

// Returns what has to come before the line that names the dictionary.
fn Writer.put_in_force(edit self, dictionary: Frozen<Dictionary>?) -> Text {
  var text = @finish()
  @in_force = dictionary
  if dictionary is some(used) and not @defined.has(used.name) {
    @defined.add(used.name)
    text.add("dictionary {used.name}\n")
    for channel in used.channels { text.add("  channel {channel.name}{settings(channel)}\n") }
  }

  text
}

fn settings(channel: Channel) -> Text {
  match channel.meaning {
    :scaled(scale, offset, unit) => {
      var text = ""
      if scale.text() != "1" { text.add(" scale={scale}") }
      if offset.text() != "0" { text.add(" offset={offset}") }
      if not unit.is_empty() { text.add(" unit={unit}") }
      text
    }
    :states(states) => states
      .sorted_by(state => state.given_order)
      .map(state => " {state.raw}={state.name}")
      .join("")
  }
}

fn refresh_line(time: Time, snapshot: Snapshot) -> Text {
  dictionary = snapshot.dictionary else return "{time} refresh -\n"
  var line = "{time} refresh {dictionary.name}"
  for i, channel in dictionary.channels { line.add(assignment(channel.name, snapshot.values[i])) }
  line + "\n"
}

fn assignment(name: Str, value: Value) -> Text {
  claim result.starts_with(" " + name + "=") and is_word_for(value, result[name.size + 2..])

  match value {
    :current(raw) => " {name}={raw}"
    :stale(raw, lost_at) => " {name}={raw}@{lost_at}"
    :unknown => " {name}=?"
  }
}
