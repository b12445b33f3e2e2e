// Generated logs. A Sketch is a set of choices, and any of them makes a sound log, both as a Model
// and as text. Like the model, this calls none of the program's code.
import decimal
import ./model { Amount, Book, Channel, Entry, Line, Meaning, Model, stamp }

pub const first_micro = -62_167_219_200_000_000  // the start of the year 0
pub const last_micro = 253_402_300_799_999_999   // the end of the year 9999
pub type Micros = Int where first_micro <= it <= last_micro

// Small numbers make reports repeat and meet their states, and large ones reach the limits.
pub type SmallRaw = Int where -1 <= it <= 2
pub type Raw = small(SmallRaw) | large(Int)
pub type Gap = same_time | one_microsecond | two_seconds | short(u16) | long(u32)

// A choice among some items, which wraps around however few they are.
pub type Pick = Int where 0 <= it <= 59

pub fn pick<T: Copy>(items: [T], choice: Int) -> T { items[choice % items.size] }

// The format's own words are names too, and some names differ only in case or in length.
pub const names: List<Text> = ["a", "A", "a.1_x-", "channel", "7", "loss"]
const units: List<Text> = ["", "mm", "°C", "N·m/s²", "a=b", "#,\"@", "度"]
const zones: List<(Text, Int)> = [("Z", 0), ("+00:00", 0), ("+05:45", 345), ("-23:59", -1439)]

pub type MeaningSketch =
  | scaled(scale: Amount?, offset: Amount?, unit: Pick)
  | named(first: Raw, second: Raw, name: Pick)

// The dictionaries draw on the same names, so they share some, with other positions and meanings.
pub type Spare = Int where 0 <= it <= 4
pub data BookSketch { first_name: Pick, meanings: [MeaningSketch; 4], spare: Spare }

pub type EntrySketch = omitted | unknown | current(Raw) | stale(Raw, age: Gap)

pub type LineSketch =
  | change(Pick, Raw)
  | change_several(Pick, [Raw; 3])
  | refresh(Pick, first: Pick, [EntrySketch; 4])
  | empty_refresh
  | loss
  | switch(Pick)
  | end

// How a line is spelled, which doesn't change what it means. `repeat` may define a dictionary
// again, just above the line. sketch_variants.tests also borrows these numbers, to make other
// sketches.
pub data Layout { zone: Pick, spacing: Pick, remark: Pick, has_return: Bool, repeat: Pick }

pub data Step { gap: Gap, line: LineSketch, layout: Layout }
pub type Steps = List<Step> where it.size <= 28

pub data Sketch { start: Micros, books: [BookSketch; 3], defines_late: Bool, steps: Steps }

pub fn Raw.number(self) -> Int {
  match self {
    :small(number) => number
    :large(number) => number
  }
}

pub fn Gap.micros(self) -> Int {
  match self {
    :same_time => 0
    :one_microsecond => 1
    :two_seconds => 2_000_000
    :short(micros) => micros
    :long(millis) => Int(millis) * 1000
  }
}

fn MeaningSketch.meaning(self) -> Meaning {
  match self {
    :scaled(scale, offset, unit) => :scaled(scale, offset, pick(units, unit))
    :named(first, second, name) => {
      var states: List<(Int, Text)> = [(first.number(), pick(names, name))]
      if second.number() != first.number() { states.push((second.number(), pick(names, name + 1))) }
      :states(states)
    }
  }
}

pub fn Sketch.book(self, choice: Int) -> Book {
  (name, sketch) = (pick(names, choice % 3), pick(@books, choice))
  channels = List.filled_by(4 - sketch.spare, i => Channel {
    name: pick(names, sketch.first_name + i),
    meaning: sketch.meanings[i].meaning(),
  })

  Book { name, channels }
}

fn change(book: Book, first: Int, raws: [Raw]) -> Line {
  count = min(raws.size, book.channels.size)
  :change(List.filled_by(count, i => (pick(book.channels, first + i).name, raws[i].number())))
}

fn refresh(book: Book, first: Int, sketches: [EntrySketch], now: Int) -> Line {
  var entries = List<(Text, Entry)>()
  for i in 0..book.channels.size {
    entry: Entry = match sketches[i] {
      :omitted => continue
      :unknown => :unknown
      :current(raw) => :current(raw.number())
      :stale(raw, age) => :stale(raw.number(), max(now - age.micros(), first_micro))
    }

    entries.push((pick(book.channels, first + i).name, entry))
  }

  :refresh(book, entries)
}

// Has a line for each step. A change that has no channel to name becomes a switch.
pub fn Sketch.model(self) -> Model {
  var model = Model {}, now: Int = @start
  for step in @steps {
    now = min(now + step.gap.micros(), last_micro)
    in_force = model.book_at(now) else Book { name: "", channels: [] }
    line: Line = match step.line {
      :change(book, _) | :change_several(book, _) if in_force.channels.is_empty() =>
        :switch(@book(book))
      :change(channel, raw) => change(in_force, channel, [raw])
      :change_several(first, raws) => change(in_force, first, raws)
      :refresh(book, first, entries) => refresh(@book(book), first, entries, now)
      :empty_refresh => :empty_refresh
      :loss => :loss
      :switch(book) => :switch(@book(book))
      :end => :end
    }

    model.lines.push((now, line))
  }

  model
}

// Returns the log's lines, each with its ending.
pub fn Sketch.lines(self, has_repeats: Bool = true) -> List<Text> {
  var lines = List<Text>(), defined = Set<Text>()
  if not @defines_late {
    for i in 0..3 { define(@book(i), edit defined, edit lines) }
  }

  for i, (time, line) in @model().lines {
    if line.book() is some(book) { define(book, edit defined, edit lines) }

    layout = @steps[i].layout
    repeated = @book(layout.repeat)
    if has_repeats and layout.repeat % 4 == 1 and defined.has(repeated.name) {
      lines.append(definition(if layout.spacing % 2 == 0 { repeated } else { respelled(repeated) }))
    }

    remarks: List<Text> = ["", "", "", "\n", " \t\r\n", "#{stamp(time)} loss\n"]
    remark = pick(remarks, layout.remark)
    if not remark.is_empty() { lines.push(remark) }

    words: List<Text> = [zoned(time, layout.zone)] + words_of(line, layout.zone)
    (margin, between) = pick([("", " "), ("", "\t"), ("  ", "  ")], layout.spacing)
    ending = if layout.has_return { "\r\n" } else { "\n" }
    lines.push("{margin}{words.join(between)}{margin}{ending}")
  }

  lines
}

pub fn Sketch.text(self) -> Text { @lines().join("") }

fn define(book: Book, edit defined: Set<Text>, edit lines: List<Text>) {
  if defined.has(book.name) { return }
  defined.add(book.name)
  lines.append(definition(book))
}

pub fn definition(book: Book) -> List<Text> {
  channels = book.channels.map(channel => "channel {channel.name}{settings(channel.meaning)}\n")
  ["dictionary {book.name}\n"] + channels
}

// The same dictionary, with its defaults written out and its states in the other order.
fn respelled(take book: Book) -> Book {
  for edit channel in book.channels {
    channel.meaning = match channel.meaning {
      :scaled(scale, offset, unit) => :scaled(
        scale else Amount { units: 1, places: 0 },
        offset else Amount { units: 0, places: 0 },
        unit,
      )
      :states(states) => :states(states.reversed())
    }
  }

  book
}

fn settings(meaning: Meaning) -> Text {
  match meaning {
    :scaled(scale, offset, unit) => {
      var text = ""
      if not unit.is_empty() { text.add(" unit={unit}") }
      if scale is some(amount) {
        text.add(" scale={decimal.text(amount.units, amount.places)}")
      }

      if offset is some(amount) {
        text.add(" offset={decimal.text(amount.units, amount.places)}")
      }

      text
    }
    :states(states) => states.map(((raw, name)) => " {raw}={name}").join("")
  }
}

fn words_of(line: Line, zone: Int) -> List<Text> {
  match line {
    :change(raws) => ["change"] + raws.map(((name, raw)) => "{name}={raw}")
    :refresh(book, entries) => ["refresh", book.name] + entries.map(((name, entry)) => match entry {
      :unknown => "{name}=?"
      :current(raw) => "{name}={raw}"
      :stale(raw, lost_at) => "{name}={raw}@{zoned(lost_at, zone)}"
    })
    :empty_refresh => ["refresh", "-"]
    :loss => ["loss"]
    :switch(book) => ["switch", book.name]
    :end => ["end"]
  }
}

fn zoned(micros: Int, zone: Int) -> Text {
  (suffix, minutes) = pick(zones, zone)
  local = Micros.of(micros + minutes * 60_000_000) else return stamp(micros)
  stamp(local).replace("Z", suffix)
}

// The times at which a snapshot could go wrong, in order: each of these, a microsecond to either
// side of it, and the first and last times of all.
pub fn times_around(times: [Int]) -> List<Int> {
  var around: List<Int> = [first_micro, last_micro]
  for time in times {
    around.extend([max(time - 1, first_micro), time, min(time + 1, last_micro)])
  }

  around.sort()
  around.dedup()
  around
}
