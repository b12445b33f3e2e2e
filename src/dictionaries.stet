// Channel dictionaries, which say what the raw numbers in a log mean.
import ./exact { Number, spells }

pub data Dictionary { name: Text, channels: List<Channel> }
pub data Channel { name: Text, meaning: Meaning }
pub data State { raw: Int, name: Text }

pub type Meaning = scaled(scale: Number, offset: Number, unit: Text) | states(List<State>)

pub fn Dictionary.has(self, name: Str) -> Bool { @channels.any(channel => channel.name == name) }

// Whether the text is exactly raw × scale + offset, or else the name of that raw number's state.
pub spec fn Channel.is_shown_as(self, raw: Int, text: [u8]) -> Bool {
  match @meaning {
    :scaled(scale, offset, _) => {
      places = max(scale.places, offset.places)
      spells(text, scale.shifted(places) * raw + offset.shifted(places), places)
    }
    :states(states) => if every state in states { state.raw != raw } {
      text == "undefined(" + signed_decimal(raw) + ")"
    } else {
      any state in states { state.raw == raw and text == state.name }
    }
  }
}

// Returns what an operator should see for this raw number, without the unit.
pub fn Channel.show(self, raw: Int) -> Text {
  claim @is_shown_as(raw, result)

  match @meaning {
    :scaled(scale, offset, _) => scale.times(raw).plus(offset).text()
    :states(states) => states.first_where(state => state.raw == raw)?.name else "undefined({raw})"
  }
}

// This is empty if the channel has no unit.
pub fn Channel.unit(self) -> Str {
  match @meaning {
    :scaled(_, _, unit) => unit
    :states(_) => ""
  }
}
