// Channel dictionaries, which say what the raw numbers in a log mean.
import ./exact { Number, spells }

pub data Dictionary { name: Text, channels: List<Channel> }
pub data Channel { name: Text, meaning: Meaning }
pub data State { raw: Int, name: Text }

pub type Meaning = scaled(scale: Number, offset: Number, unit: Text) | states(List<State>)

pub fn Dictionary.has(self, name: Str) -> Bool { @channels.any(channel => channel.name == name) }

// Returns the name of the first channel that the other dictionary lacks, adds, moves or changes.
pub fn Dictionary.first_difference(self, other: Dictionary) -> Text? {
  for i, channel in @channels {
    if i >= other.channels.size or not channel.is_like(other.channels[i]) { return channel.name }
  }

  other.channels.get(@channels.size)?.name
}

// Whether the two have one name and unit, and show every raw number the same.
fn Channel.is_like(self, other: Channel) -> Bool {
  @name == other.name and match (@meaning, other.meaning) {
    (:scaled(scale, offset, unit), :scaled(other_scale, other_offset, other_unit)) => unit
        == other_unit
      and max(scale.places, offset.places) == max(other_scale.places, other_offset.places)
      and scale.compare(other_scale) == 0
      and offset.compare(other_offset) == 0
    (:states(states), :states(others)) =>
      states.sorted_by(state => state.raw) == others.sorted_by(state => state.raw)
    else => false
  }
}

// Whether the text is exactly raw × scale + offset, or else the name of that raw number's state.
pub spec fn Channel.is_shown_as(self, raw: Int, text: [u8]) -> Bool {
  match @meaning {
    :scaled(scale, offset, _) => {
      places = max(scale.places, offset.places)
      spells(text, scale.shifted(places) * raw + offset.shifted(places), places)
    }
    :states(states) => if every state in states { state.raw != raw } {
      text == "undefined(" + signed_decimal(raw) + ")"
    } else {
      any state in states { state.raw == raw and text == state.name }
    }
  }
}

// Returns what an operator should see for this raw number, without the unit.
pub fn Channel.show(self, raw: Int) -> Text {
  claim @is_shown_as(raw, result)

  match @meaning {
    :scaled(scale, offset, _) => scale.times(raw).plus(offset).text()
    :states(states) => states.first_where(state => state.raw == raw)?.name else "undefined({raw})"
  }
}

// This is empty if the channel has no unit.
pub fn Channel.unit(self) -> Str {
  match @meaning {
    :scaled(_, _, unit) => unit
    :states(_) => ""
  }
}
