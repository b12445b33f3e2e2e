// Writes a table as CSV, with a row for each channel at each time. A stale value is kept out of the
// value column, so a plot of that column can't show it as current.
import csv
import ./cells { Cell, Columns, is_row_of }
import ./records { Log, snapshot_at }
import ./schedule { Schedule, each_snapshot }
import ./times { Time }

pub fn write<E>(log: Log, schedule: Schedule, wanted: [Text], add: fn([u8]) fails E) {
  // The rows for a time show the snapshot at that time.
  claim before write_rows(_, time, dictionary, row) {
    snapshot = snapshot_at(log.records, time)
    is_row_of(row, snapshot, wanted) and dictionary == (snapshot.dictionary?.name else "")
  }

  add("time,dictionary,channel,unit,status,value,last_value,lost_at\n")
  var writer = csv.Writer.for_people(',', line_ending: :lf), columns = Columns.new(wanted)
  each_snapshot(log, schedule, (time, snapshot) => {
    write_rows(edit writer, time, snapshot.dictionary?.name else "", columns.cells(snapshot))
    add(writer.take_text())
  })
}

fn write_rows(edit writer: csv.Writer, time: Time, dictionary: Str, row: [Cell]) {
  // Each cell is written in turn. A time that has none still gets a row.
  claim write_row.calls.size == max(row.size, 1)
  claim before write_row(_, stamp, name, cell) {
    stamp == time.text()
      and name == dictionary
      and if row.get(write_row.calls.size) is some(next) {
        cell == next
      } else {
        cell.value is :unknown
      }
  }

  stamp = "{time}"
  if row.is_empty() { write_row(edit writer, stamp, dictionary, Cell { name: "" }) }

  for cell in row { write_row(edit writer, stamp, dictionary, cell) }
}

fn write_row(edit writer: csv.Writer, stamp: Str, dictionary: Str, cell: Cell) {
  claim csv.Writer.write_cell.calls.size == 8

  // Only a current value is called current, or has anything in the value column.
  claim before csv.Writer.write_cell(_, text) {
    match csv.Writer.write_cell.calls.size {
      0 => text == stamp
      1 => text == dictionary
      2 => text == cell.name
      3 => text == cell.unit
      4 => (text == "current") == (cell.value is :current(_))
        and (text == "stale") == (cell.value is :stale(_, _))
      5 => text == if cell.value is :current(_) { cell.shown } else { "" }
      6 => text == if cell.value is :stale(_, _) { cell.shown } else { "" }
      else => text == if cell.value is :stale(_, lost_at) { lost_at.text() } else { "" }
    }
  }

  writer.write_cell(stamp)
  writer.write_cell(dictionary)
  writer.write_cell(cell.name)
  writer.write_cell(cell.unit)
  for text in status_columns(cell) { writer.write_cell(text) }
  writer.end_row()
}

fn status_columns(cell: Cell) -> [Text; 4] {
  match cell.value {
    :current(_) => ["current", cell.shown, "", ""]
    :stale(_, lost_at) => ["stale", "", cell.shown, "{lost_at}"]
    :unknown => ["unknown", "", "", ""]
  }
}
