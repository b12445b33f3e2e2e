// Lays out snapshots as a table, in the units and state names of their dictionaries.
import unicode
import ./dictionaries { Channel }
import ./records { Log, Snapshot, Value }
import ./schedule { Schedule, each_snapshot }
import ./times { Time }

// A page is held until its columns' widths are known, so this bounds a long table's memory.
const rows_per_page = 100

// Rows that share a dictionary, under their headings.
type Page { title: Text, rows: List<List<Text>> }

pub fn write_text<E>(log: Log, schedule: Schedule, add: fn([u8]) fails E) {
  var open: Page? = none
  each_snapshot(log, schedule, (time, snapshot) => {
    if open is some(page) and not page.has_room_for(snapshot) {
      add("{page.text()}\n")
      open = none
    }

    if open is none { open = Page.new(snapshot) }
    if edit open is some(page) { page.add_row(time, snapshot) }
  })

  if open is some(page) { add(page.text()) }
}

fn title_for(snapshot: Snapshot) -> Text {
  if snapshot.dictionary is some(dictionary) { "dictionary {dictionary.name}" } else { "no data" }
}

fn Page.new(snapshot: Snapshot) -> Page {
  var headings: List<Text> = ["time"]
  if snapshot.dictionary is some(dictionary) {
    for channel in dictionary.channels {
      unit = channel.unit()
      headings.push(if unit.is_empty() { channel.name } else { "{channel.name}[{unit}]" })
    }
  }

  Page { title: title_for(snapshot), rows: [headings] }
}

fn Page.has_room_for(self, snapshot: Snapshot) -> Bool {
  @rows.size <= rows_per_page and @title == title_for(snapshot)
}

fn Page.add_row(edit self, time: Time, snapshot: Snapshot) {
  var row: List<Text> = ["{time}"]
  if snapshot.dictionary is some(dictionary) {
    for i, channel in dictionary.channels { row.push(cell_text(channel, snapshot.values[i])) }
  }

  @rows.push(row)
}

fn cell_text(channel: Channel, value: Value) -> Text {
  match value {
    :current(raw) => channel.show(raw)
    :stale(raw, _) => "stale:{channel.show(raw)}"
    :unknown => "?"
  }
}

fn Page.text(self) -> Text {
  var alignments = List.filled(@rows[0].size, unicode.Align.right)
  alignments[0] = :left
  "{@title}\n{unicode.format_table(@rows, alignments)}"
}
