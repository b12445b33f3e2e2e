// Channel dictionaries, which say what the raw numbers in a log mean.
import ./exact { Number }

pub data Dictionary { name: Text, channels: List<Channel> }
pub data Channel { name: Text, meaning: Meaning }
pub data State { raw: Int, name: Text }

pub type Meaning = scaled(scale: Number, offset: Number, unit: Text) | states(List<State>)

pub fn Dictionary.has(self, name: Str) -> Bool { @channels.any(channel => channel.name == name) }

// Returns what an operator should see for this raw number, without the unit.
pub fn Channel.show(self, raw: Int) -> Text {
  match @meaning {
    :scaled(scale, offset, _) => scale.times(raw).plus(offset).text()
    :states(states) => states.first_where(state => state.raw == raw)?.name else "undefined({raw})"
  }
}

// This is empty if the channel has no unit.
pub fn Channel.unit(self) -> Str {
  match @meaning {
    :scaled(_, _, unit) => unit
    :states(_) => ""
  }
}
