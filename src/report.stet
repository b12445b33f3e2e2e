// Lays out snapshots as a table, in the units and state names of their dictionaries.
import csv
import unicode
import ./dictionaries { Channel, Dictionary }
import ./records { Log, Snapshot, Value, snapshot_at }
import ./schedule { Schedule, each_snapshot }
import ./times { Time }

// One channel of a snapshot. `shown` is its scaled value or state name, whether current or stale.
type Cell { name: Str, unit: Str = "", value: Value = :unknown, shown: Text = "" }

spec fn Cell.shows(self, channel: Channel, value: Value) -> Bool {
  @name == channel.name
    and @value == value
    and @unit == (if channel.meaning is :scaled(_, _, unit) { unit.bytes } else { [] })
    and (value is not :current(raw) | :stale(raw, _) or channel.is_shown_as(raw, @shown))
}

spec fn channels_of(snapshot: Snapshot) -> [Channel] {
  if snapshot.dictionary is some(dictionary) { dictionary.channels } else { [] }
}

// Whether the cell has this channel's value in the snapshot, by the snapshot's own dictionary.
spec fn Cell.is_at(self, snapshot: Snapshot, i: Int) -> Bool {
  0 <= i < min(channels_of(snapshot).size, snapshot.values.size)
    and @shows(channels_of(snapshot)[i], snapshot.values[i])
}

// Whether the row has the wanted channels, or all of the dictionary's if none are named. A wanted
// channel that the dictionary lacks is unknown.
spec fn is_row_of(row: [Cell], snapshot: Snapshot, wanted: [Text]) -> Bool {
  if wanted.size == 0 {
    row.size == channels_of(snapshot).size and every i, cell in row { cell.is_at(snapshot, i) }
  } else {
    row.size == wanted.size and every i, cell in row { cell.is_for(snapshot, wanted[i]) }
  }
}

spec fn Cell.is_for(self, snapshot: Snapshot, name: [u8]) -> Bool {
  @name == name and match channels_of(snapshot).find_where(channel => channel.name == name) {
    some(i) => @is_at(snapshot, i)
    none => @value is :unknown
  }
}

fn Cell.of(channel: Channel, value: Value) -> Cell {
  claim result.shows(channel, value)

  shown = match value {
    :current(raw) | :stale(raw, _) => channel.show(raw)
    :unknown => ""
  }

  Cell { name: channel.name, unit: channel.unit(), value, shown }
}

// The position of each wanted channel in one dictionary, or none for a channel that it lacks.
// `dictionary` has the same type as a snapshot's, which keeps comparing the two quick at any size.
type Places { dictionary: Frozen<Dictionary>?, positions: List<Int?> }

spec fn Places.are_of(self, wanted: [Text]) -> Bool {
  @positions.size == wanted.size and every i, name in wanted {
    @positions[i] == channels_in(@dictionary).find_where(channel => channel.name == name)
  }
}

fn Places.new(dictionary: Frozen<Dictionary>?, wanted: [Text]) -> Places {
  claim result.dictionary == dictionary and result.are_of(wanted)

  channels = channels_in(dictionary)
  positions = wanted.map(name => channels.find_where(channel => channel.name == name))
  Places { dictionary, positions }
}

fn channels_in(dictionary: Frozen<Dictionary>?) -> [Channel] {
  if dictionary is some(in_force) { in_force.channels } else { [] }
}

// The channels that a table shows. Each dictionary is searched for them once, and not at every row.
type Columns {
  wanted: [Text],
  places: Map<Text, Places> = Map(),  // by the dictionary's name
}
  claim every _, known in @places { known.are_of(@wanted) }

fn Columns.cells(edit self, snapshot: Snapshot) -> List<Cell> {
  claim @wanted == old @wanted and is_row_of(result, snapshot, @wanted)

  var found = List<Cell>()
  dictionary = snapshot.dictionary
  channels = channels_in(dictionary)
  if @wanted.is_empty() {
    for i, channel in channels { found.push(Cell.of(channel, snapshot.values[i])) }
    return found
  }

  places = @places.get_or_insert_by(dictionary?.name else "", () => Places.new(dictionary, @wanted))
  if places.dictionary != dictionary { panic("a dictionary's name is unique in a log") }

  for column, name in @wanted {
    invariant found.size == column and every i, cell in found { cell.is_for(snapshot, @wanted[i]) }

    position = places.positions[column]
    found.push(
      if position is some(i) { Cell.of(channels[i], snapshot.values[i]) } else { Cell { name } }
    )
  }

  found
}

// A page is held until its columns' widths are known, so this bounds a long table's memory.
const rows_per_page = 100

// Rows that share a dictionary, under their headings.
type Page { title: Text, rows: List<List<Text>> }

pub fn write_text<E>(log: Log, schedule: Schedule, wanted: [Text], add: fn([u8]) fails E) {
  // A row shows the snapshot at its own time, under the title of that snapshot's dictionary.
  claim before Page.add_row(page, time, row) {
    snapshot = snapshot_at(log.records, time)
    is_row_of(row, snapshot, wanted) and is_title_of(page.title, snapshot)
  }

  var open: Page? = none, columns = Columns { wanted }
  each_snapshot(log, schedule, (time, snapshot) => {
    if open is some(page) and not page.has_room_for(snapshot) {
      add("{page.text()}\n")
      open = none
    }

    row = columns.cells(snapshot)
    if open is none { open = Page.new(title_for(snapshot), row) }
    if edit open is some(page) { page.add_row(time, row) }
  })

  if open is some(page) { add(page.text()) }
}

spec fn is_title_of(title: [u8], snapshot: Snapshot) -> Bool {
  if snapshot.dictionary is some(dictionary) {
    title == "dictionary " + dictionary.name
  } else {
    title == "no data"
  }
}

fn title_for(snapshot: Snapshot) -> Text {
  claim is_title_of(result, snapshot)

  if snapshot.dictionary is some(dictionary) { "dictionary {dictionary.name}" } else { "no data" }
}

fn Page.new(title: Str, first_row: [Cell]) -> Page {
  var headings: List<Text> = ["time"]
  for cell in first_row {
    headings.push(if cell.unit.is_empty() { cell.name } else { "{cell.name}[{cell.unit}]" })
  }

  Page { title, rows: [headings] }
}

fn Page.has_room_for(self, snapshot: Snapshot) -> Bool {
  @rows.size <= rows_per_page and @title == title_for(snapshot)
}

spec fn Cell.is_marked_in(self, text: [u8]) -> Bool {
  match @value {
    :current(_) => text == @shown
    :stale(_, _) => text == "stale:" + @shown
    :unknown => text == "?"
  }
}

fn Page.add_row(edit self, time: Time, row: [Cell]) {
  claim @rows.size == old @rows.size + 1
    and @rows[..old @rows.size] == old @rows
    and @title == old @title
  claim @rows.last() is some(added)
    and added.size == row.size + 1
    and added[0] == time.text()
    and every i, cell in row { cell.is_marked_in(added[i + 1]) }

  var texts: List<Text> = ["{time}"]
  for cell in row {
    texts.push(match cell.value {
      :current(_) => cell.shown
      :stale(_, _) => "stale:{cell.shown}"
      :unknown => "?"
    })
  }

  @rows.push(texts)
}

fn Page.text(self) -> Text {
  var alignments = List.filled(@rows[0].size, unicode.Align.right)
  alignments[0] = :left
  "{@title}\n{unicode.format_table(@rows, alignments)}"
}

// Writes a row for each channel at each time. A stale value is kept out of the value column, so a
// plot of that column can't show it as current.
pub fn write_csv<E>(log: Log, schedule: Schedule, wanted: [Text], add: fn([u8]) fails E) {
  // The rows for a time show the snapshot at that time.
  claim before write_csv_rows(_, time, dictionary, row) {
    snapshot = snapshot_at(log.records, time)
    is_row_of(row, snapshot, wanted) and dictionary == (snapshot.dictionary?.name else "")
  }

  add("time,dictionary,channel,unit,status,value,last_value,lost_at\n")
  var writer = csv.Writer.for_people(',', line_ending: :lf), columns = Columns { wanted }
  each_snapshot(log, schedule, (time, snapshot) => {
    write_csv_rows(edit writer, time, snapshot.dictionary?.name else "", columns.cells(snapshot))
    add(writer.take_text())
  })
}

fn write_csv_rows(edit writer: csv.Writer, time: Time, dictionary: Str, row: [Cell]) {
  // Each cell is written in turn. A time that has none still gets a row.
  claim write_csv_row.calls.size == max(row.size, 1)
  claim before write_csv_row(_, stamp, name, cell) {
    stamp == time.text()
      and name == dictionary
      and if row.get(write_csv_row.calls.size) is some(next) {
        cell == next
      } else {
        cell.value is :unknown
      }
  }

  stamp = "{time}"
  if row.is_empty() {
    write_csv_row(edit writer, stamp, dictionary, Cell { name: "" })
  }

  for cell in row { write_csv_row(edit writer, stamp, dictionary, cell) }
}

fn write_csv_row(edit writer: csv.Writer, stamp: Str, dictionary: Str, cell: Cell) {
  claim csv.Writer.write_cell.calls.size == 8

  // Only a current value is called current, or has anything in the value column.
  claim before csv.Writer.write_cell(_, text) {
    match csv.Writer.write_cell.calls.size {
      0 => text == stamp
      1 => text == dictionary
      2 => text == cell.name
      3 => text == cell.unit
      4 => (text == "current") == (cell.value is :current(_))
        and (text == "stale") == (cell.value is :stale(_, _))
      5 => text == if cell.value is :current(_) { cell.shown } else { "" }
      6 => text == if cell.value is :stale(_, _) { cell.shown } else { "" }
      else => text == if cell.value is :stale(_, lost_at) { lost_at.text() } else { "" }
    }
  }

  writer.write_cell(stamp)
  writer.write_cell(dictionary)
  writer.write_cell(cell.name)
  writer.write_cell(cell.unit)
  for text in cell.status_columns() { writer.write_cell(text) }
  writer.end_row()
}

fn Cell.status_columns(self) -> [Text; 4] {
  match @value {
    :current(_) => ["current", @shown, "", ""]
    :stale(_, lost_at) => ["stale", "", @shown, "{lost_at}"]
    :unknown => ["unknown", "", "", ""]
  }
}
