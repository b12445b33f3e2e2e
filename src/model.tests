// A slow model of what a log means. It follows README.md, looks backward from each time where the
// program plays forward, and calls none of the program's code. Times are microseconds since 1970.
import decimal
import time

// These keep raw × scale + offset within an i128.
pub type Places = Int where 0 <= it <= 9
pub data Amount { units: i32, places: Places }

pub type Meaning = scaled(scale: Amount?, offset: Amount?, unit: Text) | states(List<(Int, Text)>)

pub data Channel { name: Text, meaning: Meaning }
pub data Book { name: Text, channels: List<Channel> }
pub type Entry = unknown | current(raw: Int) | stale(raw: Int, lost_at: Int)

pub type Line =
  | change(List<(Text, Int)>)
  | refresh(Book, List<(Text, Entry)>)
  | empty_refresh
  | loss
  | switch(Book)
  | end

pub data Model { lines: List<(Int, Line)> = [] }

pub fn stamp(micros: Int) -> Text {
  time.format(Moment.checked_from_micros(micros) else panic("that's a time"))
}

pub fn Amount.units_at(self, places: Int) -> i128 { i128(@units) * 10.pow(places - @places) }

pub fn Channel.shown(self, raw: Int) -> Text {
  match @meaning {
    :scaled(given_scale, given_offset, _) => {
      scale = given_scale else Amount { units: 1, places: 0 }
      offset = given_offset else Amount { units: 0, places: 0 }
      places = max(scale.places, offset.places)
      decimal.text(scale.units_at(places) * raw + offset.units_at(places), places)
    }
    :states(states) => {
      for (number, name) in states {
        if number == raw { return name }
      }

      "undefined({raw})"
    }
  }
}

pub fn Channel.unit(self) -> Text {
  if @meaning is :scaled(_, _, unit) { unit } else { "" }
}

// Whether a table could tell them apart. Two raw numbers settle a scale and an offset.
pub fn Channel.differs_from(self, other: Channel) -> Bool {
  var raws: List<Int> = [0, 1]
  for meaning in [@meaning, other.meaning] {
    if meaning is :states(states) { raws.append(states.map(state => state.0)) }
  }

  @heading() != other.heading() or raws.any(raw => @shown(raw) != other.shown(raw))
}

// The dictionary that the line names.
pub fn Line.book(self) -> Book? {
  if self is :refresh(book, _) | :switch(book) { book } else { none }
}

// The channels of every dictionary that a line names.
pub fn Model.channels_used(self) -> List<Channel> {
  @lines.filter_map(((_, line)) => line.book()).flat_map(book => book.channels)
}

pub fn Model.book_at(self, now: Int) -> Book? {
  for _, (time, line) in reverse @lines {
    if time > now { continue }
    match line {
      :refresh(book, _) | :switch(book) => return book
      :empty_refresh | :end => return none
      :change(_) | :loss => {}
    }
  }

  none
}

// Finds the channel's latest report, and the first loss that followed it.
pub fn Model.entry_at(self, now: Int, name: Str) -> Entry {
  var entry = Entry.unknown, lost_at: Int? = none
  for _, (time, line) in reverse @lines {
    if time > now { continue }
    match line {
      :loss => lost_at = time
      :change(raws) => if raws.first_where(each => each.0 == name) is some((_, raw)) {
        entry = :current(raw)
        break
      }
      :refresh(_, entries) => {
        if entries.first_where(each => each.0 == name) is some((_, given)) { entry = given }
        break
      }
      :switch(_) | :empty_refresh | :end => break
    }
  }

  if entry is :current(raw) and lost_at is some(time) { :stale(raw, time) } else { entry }
}

// The channels that a table shows. One that the dictionary lacks is never reported, so it's
// unknown.
fn Model.columns_at(self, now: Int, wanted: [Text]) -> List<Channel> {
  channels: List<Channel> = if @book_at(now) is some(book) { book.channels } else { [] }
  if wanted.is_empty() { return channels }
  wanted.map(name => {
    channels.first_where(channel => channel.name == name)
      else Channel { name, meaning: :states([]) }
  })
}

// The cells of the CSV table for these times.
pub fn Model.csv_rows(self, times: [Int], wanted: [Text] = []) -> List<List<Text>> {
  var rows: List<List<Text>> = [
    ["time", "dictionary", "channel", "unit", "status", "value", "last_value", "lost_at"],
  ]
  for now in times {
    start: List<Text> = [stamp(now), @book_at(now)?.name else ""]
    columns = @columns_at(now, wanted)
    if columns.is_empty() { rows.push(start + ["", "", "unknown", "", "", ""]) }
    for channel in columns {
      status: List<Text> = match @entry_at(now, channel.name) {
        :unknown => ["unknown", "", "", ""]
        :current(raw) => ["current", channel.shown(raw), "", ""]
        :stale(raw, lost_at) => ["stale", "", channel.shown(raw), stamp(lost_at)]
      }

      // Of the generated text, a spreadsheet would run only an @ that follows a comma and a quote.
      unit = channel.unit().replace(`,"@`, `,"'@`)
      rows.push(start + [channel.name, unit] + status)
    }
  }

  rows
}

// The words on each line of the text table for these times, which have to fit on one page.
pub fn Model.text_rows(self, times: [Int], wanted: [Text]) -> List<List<Text>> {
  var rows = List<List<Text>>()
  for i, now in times {
    (book, columns) = (@book_at(now), @columns_at(now, wanted))
    if i == 0 or book != @book_at(times[i - 1]) {
      if i > 0 { rows.push([]) }
      rows.push(if book is some(named) { ["dictionary", named.name] } else { ["no", "data"] })
      rows.push(["time"] + columns.map(channel => channel.heading()))
    }

    rows.push(
      [stamp(now)] + columns.map(channel => match @entry_at(now, channel.name) {
        :unknown => "?"
        :current(raw) => channel.shown(raw)
        :stale(raw, _) => "stale:{channel.shown(raw)}"
      })
    )
  }

  rows
}

fn Channel.heading(self) -> Text {
  if @unit().is_empty() { @name } else { "{@name}[{@unit()}]" }
}

// Each record's time, once.
pub fn Model.record_times(self) -> List<Int> {
  var times = @lines.map(line => line.0)
  times.dedup()
  times
}
