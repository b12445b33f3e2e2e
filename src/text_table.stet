// Lays out a table as pages of text, with a row for each time.
import unicode
import ./cells { Cell, Columns, is_row_of }
import ./records { Log, Snapshot, snapshot_at }
import ./schedule { Schedule, each_snapshot }
import ./times { Time }

// A page is held until its columns' widths are known, so this bounds a long table's memory.
const rows_per_page = 100

// Rows that share a dictionary, under their headings.
type Page { title: Text, rows: List<List<Text>> }

pub fn write<E>(log: Log, schedule: Schedule, wanted: [Text], add: fn([u8]) fails E) {
  // A row shows the snapshot at its own time, under the title of that snapshot's dictionary.
  claim before Page.add_row(page, time, row) {
    snapshot = snapshot_at(log.records, time)
    is_row_of(row, snapshot, wanted) and is_title_of(page.title, snapshot)
  }

  var open: Page? = none, columns = Columns.new(wanted)
  each_snapshot(log, schedule, (time, snapshot) => {
    if open is some(page) and not page.has_room_for(snapshot) {
      add("{page.text()}\n")
      open = none
    }

    row = columns.cells(snapshot)
    if open is none { open = Page.new(title_for(snapshot), row) }
    if edit open is some(page) { page.add_row(time, row) }
  })

  if open is some(page) { add(page.text()) }
}

spec fn is_title_of(title: [u8], snapshot: Snapshot) -> Bool {
  if snapshot.dictionary is some(dictionary) {
    title == "dictionary " + dictionary.name
  } else {
    title == "no data"
  }
}

fn title_for(snapshot: Snapshot) -> Text {
  claim is_title_of(result, snapshot)

  if snapshot.dictionary is some(dictionary) { "dictionary {dictionary.name}" } else { "no data" }
}

fn Page.new(title: Str, first_row: [Cell]) -> Page {
  var headings: List<Text> = ["time"]
  for cell in first_row {
    headings.push(if cell.unit.is_empty() { cell.name } else { "{cell.name}[{cell.unit}]" })
  }

  Page { title, rows: [headings] }
}

fn Page.has_room_for(self, snapshot: Snapshot) -> Bool {
  @rows.size <= rows_per_page and @title == title_for(snapshot)
}

spec fn is_marked_in(cell: Cell, text: [u8]) -> Bool {
  match cell.value {
    :current(_) => text == cell.shown
    :stale(_, _) => text == "stale:" + cell.shown
    :unknown => text == "?"
  }
}

fn Page.add_row(edit self, time: Time, row: [Cell]) {
  claim @rows.size == old @rows.size + 1
    and @rows[..old @rows.size] == old @rows
    and @title == old @title
  claim @rows.last() is some(added)
    and added.size == row.size + 1
    and added[0] == time.text()
    and every i, cell in row { is_marked_in(cell, added[i + 1]) }

  var texts: List<Text> = ["{time}"]
  for cell in row {
    texts.push(match cell.value {
      :current(_) => cell.shown
      :stale(_, _) => "stale:{cell.shown}"
      :unknown => "?"
    })
  }

  @rows.push(texts)
}

fn Page.text(self) -> Text {
  var alignments = List.filled(@rows[0].size, unicode.Align.right)
  alignments[0] = :left
  "{@title}\n{unicode.format_table(@rows, alignments)}"
}
