// Lays out snapshots as a table, in the units and state names of their dictionaries.
import csv
import unicode
import ./dictionaries { Channel }
import ./records { Log, Snapshot, Value }
import ./schedule { Schedule, each_snapshot }
import ./times { Time }

// One channel of a snapshot. `shown` is its scaled value or state name, whether current or stale.
type Cell { name: Str, unit: Str = "", value: Value = :unknown, shown: Text = "" }

fn Cell.of(channel: Channel, value: Value) -> Cell {
  shown = match value {
    :current(raw) | :stale(raw, _) => channel.show(raw)
    :unknown => ""
  }

  Cell { name: channel.name, unit: channel.unit(), value, shown }
}

// Gives the wanted channels, or all of the dictionary's if none are named. A wanted channel that
// the dictionary lacks is unknown.
fn cells(snapshot: Snapshot, wanted: [Text]) -> List<Cell> {
  var found = List<Cell>()
  channels: [Channel] = if snapshot.dictionary is some(dictionary) {
    dictionary.channels
  } else {
    []
  }

  if wanted.is_empty() {
    for i, channel in channels { found.push(Cell.of(channel, snapshot.values[i])) }
  }

  for name in wanted {
    position = channels.find_where(channel => channel.name == name)
    found.push(
      if position is some(i) { Cell.of(channels[i], snapshot.values[i]) } else { Cell { name } }
    )
  }

  found
}

// A page is held until its columns' widths are known, so this bounds a long table's memory.
const rows_per_page = 100

// Rows that share a dictionary, under their headings.
type Page { title: Text, rows: List<List<Text>> }

pub fn write_text<E>(log: Log, schedule: Schedule, wanted: [Text], add: fn([u8]) fails E) {
  var open: Page? = none
  each_snapshot(log, schedule, (time, snapshot) => {
    if open is some(page) and not page.has_room_for(snapshot) {
      add("{page.text()}\n")
      open = none
    }

    row = cells(snapshot, wanted)
    if open is none { open = Page.new(title_for(snapshot), row) }
    if edit open is some(page) { page.add_row(time, row) }
  })

  if open is some(page) { add(page.text()) }
}

fn title_for(snapshot: Snapshot) -> Text {
  if snapshot.dictionary is some(dictionary) { "dictionary {dictionary.name}" } else { "no data" }
}

fn Page.new(title: Str, first_row: [Cell]) -> Page {
  var headings: List<Text> = ["time"]
  for cell in first_row {
    headings.push(if cell.unit.is_empty() { cell.name } else { "{cell.name}[{cell.unit}]" })
  }

  Page { title, rows: [headings] }
}

fn Page.has_room_for(self, snapshot: Snapshot) -> Bool {
  @rows.size <= rows_per_page and @title == title_for(snapshot)
}

fn Page.add_row(edit self, time: Time, row: [Cell]) {
  var texts: List<Text> = ["{time}"]
  for cell in row {
    texts.push(match cell.value {
      :current(_) => cell.shown
      :stale(_, _) => "stale:{cell.shown}"
      :unknown => "?"
    })
  }

  @rows.push(texts)
}

fn Page.text(self) -> Text {
  var alignments = List.filled(@rows[0].size, unicode.Align.right)
  alignments[0] = :left
  "{@title}\n{unicode.format_table(@rows, alignments)}"
}

// Writes a row for each channel at each time. A stale value is kept out of the value column, so a
// plot of that column can't show it as current.
pub fn write_csv<E>(log: Log, schedule: Schedule, wanted: [Text], add: fn([u8]) fails E) {
  add("time,dictionary,channel,unit,status,value,last_value,lost_at\n")
  var writer = csv.Writer.for_people(',', line_ending: :lf)
  each_snapshot(log, schedule, (time, snapshot) => {
    var row = cells(snapshot, wanted)
    if row.is_empty() { row.push(Cell { name: "" }) }  // No time is left out.

    stamp = "{time}"
    for cell in row {
      writer.write_cell(stamp)
      writer.write_cell(snapshot.dictionary?.name else "")
      writer.write_cell(cell.name)
      writer.write_cell(cell.unit)
      for text in cell.status_columns() { writer.write_cell(text) }
      writer.end_row()
    }

    add(writer.take_text())
  })
}

fn Cell.status_columns(self) -> [Text; 4] {
  match @value {
    :current(_) => ["current", @shown, "", ""]
    :stale(_, lost_at) => ["stale", "", @shown, "{lost_at}"]
    :unknown => ["unknown", "", "", ""]
  }
}
