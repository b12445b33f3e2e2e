// Compares a channel's values, which may have been sent under different dictionaries.
import ./dictionaries { Channel }
import ./rules { Operator }

// A raw number, with the channel that says what it means.
pub data Reading { channel: Frozen<Channel>, raw: Int }

// No value is worse than another for = or !=.
pub fn Reading.is_worse_than(self, other: Reading, operator: Operator) -> Bool {
  match operator {
    :less | :at_most => @is_above(other)
    :greater | :at_least => other.is_above(self)
    :equal | :unequal => false
  }
}

// States have no order, so none is above another.
fn Reading.is_above(self, other: Reading) -> Bool {
  :scaled(scale, offset, _) = @channel.meaning else return false
  :scaled(other_scale, other_offset, _) = other.channel.meaning else return false

  // This is the usual case, and needs no big arithmetic.
  if @channel == other.channel {
    return if @raw > other.raw { scale.sign() > 0 } else { @raw < other.raw and scale.sign() < 0 }
  }

  scale.times(@raw).plus(offset).compare(other_scale.times(other.raw).plus(other_offset)) > 0
}
