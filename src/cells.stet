// Chooses the cells of a table's row, in the units and state names of its snapshot's dictionary.
// text_table.stet and csv_table.stet write them out.
import ./dictionaries { Channel, Dictionary }
import ./per_dictionary { PerDictionary }
import ./records { Snapshot, Value }

// One channel of a snapshot. `shown` is its scaled value or state name, whether current or stale.
pub data Cell { name: Str, unit: Str = "", value: Value = :unknown, shown: Text = "" }

spec fn Cell.shows(self, channel: Channel, value: Value) -> Bool {
  @name == channel.name
    and @value == value
    and @unit == (if channel.meaning is :scaled(_, _, unit) { unit.bytes } else { [] })
    and (value is not :current(raw) | :stale(raw, _) or channel.is_shown_as(raw, @shown))
}

spec fn channels_of(snapshot: Snapshot) -> [Channel] {
  if snapshot.dictionary is some(dictionary) { dictionary.channels } else { [] }
}

// Whether the cell has this channel's value in the snapshot, by the snapshot's own dictionary.
spec fn Cell.is_at(self, snapshot: Snapshot, i: Int) -> Bool {
  0 <= i < min(channels_of(snapshot).size, snapshot.values.size)
    and @shows(channels_of(snapshot)[i], snapshot.values[i])
}

// Whether the row has the wanted channels, or all of the dictionary's if none are named. A wanted
// channel that the dictionary lacks is unknown.
pub spec fn is_row_of(row: [Cell], snapshot: Snapshot, wanted: [Text]) -> Bool {
  if wanted.size == 0 {
    row.size == channels_of(snapshot).size and every i, cell in row { cell.is_at(snapshot, i) }
  } else {
    row.size == wanted.size and every i, cell in row { cell.is_for(snapshot, wanted[i]) }
  }
}

spec fn Cell.is_for(self, snapshot: Snapshot, name: [u8]) -> Bool {
  @name == name and match channels_of(snapshot).find_where(channel => channel.name == name) {
    some(i) => @is_at(snapshot, i)
    none => @value is :unknown
  }
}

fn Cell.of(channel: Channel, value: Value) -> Cell {
  claim result.shows(channel, value)

  shown = match value {
    :current(raw) | :stale(raw, _) => channel.show(raw)
    :unknown => ""
  }

  Cell { name: channel.name, unit: channel.unit(), value, shown }
}

// The position of each wanted channel in one dictionary, or none for a channel that it lacks.
type Positions = List<Int?>

spec fn are_positions_of(found: [Int?], wanted: [Text], dictionary: Frozen<Dictionary>?) -> Bool {
  found.size == wanted.size and every i, name in wanted {
    found[i] == channels_in(dictionary).find_where(channel => channel.name == name)
  }
}

fn positions_of(wanted: [Text], dictionary: Frozen<Dictionary>?) -> Positions {
  claim are_positions_of(result, wanted, dictionary)

  channels = channels_in(dictionary)
  wanted.map(name => channels.find_where(channel => channel.name == name))
}

fn channels_in(dictionary: Frozen<Dictionary>?) -> [Channel] {
  if dictionary is some(in_force) { in_force.channels } else { [] }
}

// The channels that a table shows. Each dictionary is searched for them once, and not at every row.
pub type Columns {
  pub readonly wanted: [Text],
  positions: PerDictionary<Positions> = PerDictionary.new(),
}
  claim every _, known in @positions.entries {
    are_positions_of(known.value, @wanted, known.dictionary)
  }

pub fn Columns.new(wanted: [Text]) -> Columns { Columns { wanted } }

pub fn Columns.cells(edit self, snapshot: Snapshot) -> List<Cell> {
  claim @wanted == old @wanted and is_row_of(result, snapshot, @wanted)

  var found = List<Cell>()
  dictionary = snapshot.dictionary
  channels = channels_in(dictionary)
  if @wanted.is_empty() {
    for i, channel in channels { found.push(Cell.of(channel, snapshot.values[i])) }
    return found
  }

  positions = @positions.get_or_make(dictionary, () => positions_of(@wanted, dictionary))
  for column, name in @wanted {
    invariant found.size == column and every i, cell in found { cell.is_for(snapshot, @wanted[i]) }

    position = positions[column]
    found.push(
      if position is some(i) { Cell.of(channels[i], snapshot.values[i]) } else { Cell { name } }
    )
  }

  found
}
