// Channel dictionaries, which say what the raw numbers in a log mean.
import ./exact { Number, shifts_add_up, spells }

// Tables, checks and packing compare the dictionary in force with another at nearly every record.
// That's quick at any size, but only while this type holds no Map, however deep, and both sides are
// a `Frozen<Dictionary>?`. Otherwise it slows with every channel. So an index of them belongs
// outside, as in reader.stet's Definition or in a PerDictionary.
pub data Dictionary { name: Text, channels: List<Channel> }
pub data Channel { name: Text, meaning: Meaning }

// `given_order` counts the states before it in the channel's definition, and only decides how
// that's written again.
pub data State { raw: Int, name: Text, given_order: Size }

// They're in order of their raw numbers, so that one can be found by binary search.
pub type States = List<State> where it.map(state => state.raw).is_sorted()

pub type Meaning = scaled(scale: Number, offset: Number, unit: Text) | states(States)

pub fn Dictionary.has(self, name: Str) -> Bool { @channels.any(channel => channel.name == name) }

// Returns the name of the first channel that the other dictionary lacks, adds, moves or changes.
pub fn Dictionary.first_difference(self, other: Dictionary) -> Text? {
  // An exact copy is accepted, and what's accepted has the same columns with the same values.
  claim if @channels == other.channels { result is none }
  claim if result is none {
    @channels.size == other.channels.size
      and every i in 0..@channels.size { are_shown_alike(@channels[i], other.channels[i]) }
  }

  for i, channel in @channels {
    if i >= other.channels.size or not channel.is_like(other.channels[i]) { return channel.name }
  }

  other.channels.get(@channels.size)?.name
}

spec fn are_shown_alike(a: Channel, b: Channel) -> Bool {
  a.name == b.name
    and a.unit() == b.unit()
    and every raw: Int, text: [u8] { a.is_shown_as(raw, text) == b.is_shown_as(raw, text) }
}

fn Channel.is_like(self, other: Channel) -> Bool {
  claim if self == other { result }
  claim if result { are_shown_alike(self, other) }

  if self == other { return true }
  if @name != other.name { return false }
  match (@meaning, other.meaning) {
    (:scaled(scale, offset, unit), :scaled(other_scale, other_offset, other_unit)) => {
      places = max(scale.places, offset.places)
      if places != max(other_scale.places, other_offset.places) { return false }
      proof shifts_add_up(scale, max(scale.places, other_scale.places), places)
      proof shifts_add_up(other_scale, max(scale.places, other_scale.places), places)
      proof shifts_add_up(offset, max(offset.places, other_offset.places), places)
      proof shifts_add_up(other_offset, max(offset.places, other_offset.places), places)
      unit == other_unit and scale.compare(other_scale) == 0 and offset.compare(other_offset) == 0
    }
    (:states(states), :states(others)) =>
      states.map(state => (state.raw, state.name)) == others.map(state => (state.raw, state.name))
    else => false
  }
}

// Whether the text is exactly raw × scale + offset, or else the name of that raw number's state.
pub spec fn Channel.is_shown_as(self, raw: Int, text: [u8]) -> Bool {
  match @meaning {
    :scaled(scale, offset, _) => {
      places = max(scale.places, offset.places)
      spells(text, scale.shifted(places) * raw + offset.shifted(places), places)
    }
    :states(states) => if every state in states { state.raw != raw } {
      text == "undefined(" + signed_decimal(raw) + ")"
    } else {
      any state in states { state.raw == raw and text == state.name }
    }
  }
}

// Returns what an operator should see for this raw number, without the unit.
pub fn Channel.show(self, raw: Int) -> Text {
  claim @is_shown_as(raw, result)

  match @meaning {
    :scaled(scale, offset, _) => scale.times(raw).plus(offset).text()
    :states(states) => state_for(states, raw)?.name else "undefined({raw})"
  }
}

fn state_for(states: States, raw: Int) -> read State? {
  // Most states are numbered without gaps, and then there's no need to search.
  if raw.checked_sub((try states.first()).raw) is some(distance)
      and states.get(distance) is some(guess)
      and guess.raw == raw {
    return guess
  }

  // For the first few, a scan is quicker than a binary search of a long list.
  if states.first_items(8).first_where(each => each.raw == raw) is some(early) { return early }

  state = try states.get(states.partition_point(each => each.raw < raw))
  if state.raw == raw { state } else { none }
}

// This is empty if the channel has no unit.
pub fn Channel.unit(self) -> Str {
  match @meaning {
    :scaled(_, _, unit) => unit
    :states(_) => ""
  }
}
