// Compares a channel's values, which may have been sent under different dictionaries.
part proofs/readings

import ./dictionaries { Channel }
import ./exact { Number, shifts_add_up }
import ./rules { Operator }

// A raw number, with the channel that says what it means.
pub data Reading { channel: Frozen<Channel>, raw: Int }

spec fn Reading.places(self) -> Int {
  if @channel.meaning is :scaled(scale, offset, _) { max(scale.places, offset.places) } else { 0 }
}

// The exact value, times 10 to the power of `places`.
spec fn Reading.shifted(self, places: Int) -> Int {
  :scaled(scale, offset, _) = @channel.meaning else return 0
  scale.shifted(places) * @raw + offset.shifted(places)
}

spec fn is_higher(a: Reading, b: Reading) -> Bool {
  places = max(a.places(), b.places())
  a.shifted(places) > b.shifted(places)
}

pub spec fn is_worse(a: Reading, b: Reading, operator: Operator) -> Bool {
  (operator is :less | :at_most and is_higher(a, b))
    or (operator is :greater | :at_least and is_higher(b, a))
}

// No value is worse than another for = or !=.
pub fn Reading.is_worse_than(self, other: Reading, operator: Operator) -> Bool {
  claim result == is_worse(self, other, operator)

  match operator {
    :less | :at_most => @is_above(other)
    :greater | :at_least => other.is_above(self)
    :equal | :unequal => false
  }
}

fn Reading.is_above(self, other: Reading) -> Bool {
  claim result == is_higher(self, other)

  :scaled(scale, offset, _) = @channel.meaning else panic("only = and != fit a state")
  :scaled(other_scale, other_offset, _) =
    other.channel.meaning else panic("only = and != fit a state")

  // This is the usual case, and needs no big arithmetic.
  if @channel == other.channel {
    proof the_scale_decides(self, other)
    return if @raw > other.raw { scale.sign() > 0 } else { @raw < other.raw and scale.sign() < 0 }
  }

  value = scale.times(@raw).plus(offset)
  other_value = other_scale.times(other.raw).plus(other_offset)
  proof is_the_same_number(self, value, max(@places(), other.places()))
  proof is_the_same_number(other, other_value, max(@places(), other.places()))
  value.compare(other_value) > 0
}
