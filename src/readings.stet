// Compares a channel's values, which may have been sent under different dictionaries.
import ./dictionaries { Channel }
import ./exact { Number, shifts_add_up }
import ./rules { Operator }

// A raw number, with the channel that says what it means.
pub data Reading { channel: Frozen<Channel>, raw: Int }

spec fn Reading.places(self) -> Int {
  if @channel.meaning is :scaled(scale, offset, _) { max(scale.places, offset.places) } else { 0 }
}

// The exact value, times 10 to the power of `places`.
spec fn Reading.shifted(self, places: Int) -> Int {
  :scaled(scale, offset, _) = @channel.meaning else return 0
  scale.shifted(places) * @raw + offset.shifted(places)
}

spec fn is_higher(a: Reading, b: Reading) -> Bool {
  places = max(a.places(), b.places())
  a.shifted(places) > b.shifted(places)
}

pub spec fn is_worse(a: Reading, b: Reading, operator: Operator) -> Bool {
  (operator is :less | :at_most and is_higher(a, b))
    or (operator is :greater | :at_least and is_higher(b, a))
}

// No value is worse than another for = or !=.
pub fn Reading.is_worse_than(self, other: Reading, operator: Operator) -> Bool {
  claim result == is_worse(self, other, operator)

  match operator {
    :less | :at_most => @is_above(other)
    :greater | :at_least => other.is_above(self)
    :equal | :unequal => false
  }
}

fn Reading.is_above(self, other: Reading) -> Bool {
  claim result == is_higher(self, other)

  :scaled(scale, offset, _) = @channel.meaning else panic("only = and != fit a state")
  :scaled(other_scale, other_offset, _) =
    other.channel.meaning else panic("only = and != fit a state")

  // This is the usual case, and needs no big arithmetic.
  if @channel == other.channel {
    proof the_scale_decides(self, other)
    return if @raw > other.raw { scale.sign() > 0 } else { @raw < other.raw and scale.sign() < 0 }
  }

  value = scale.times(@raw).plus(offset)
  other_value = other_scale.times(other.raw).plus(other_offset)
  proof is_the_same_number(self, value, max(@places(), other.places()))
  proof is_the_same_number(other, other_value, max(@places(), other.places()))
  value.compare(other_value) > 0
}

proof fn the_scale_decides(a: Reading, b: Reading) {
  require a.channel == b.channel
  claim if a.channel.meaning is :scaled(scale, _, _) {
    step = scale.shifted(a.places())
    is_higher(a, b) == ((a.raw > b.raw and step > 0) or (a.raw < b.raw and step < 0))
  }
}

proof fn is_the_same_number(reading: Reading, value: Number, places: Int) {
  require reading.places() == value.places <= places
  require value.shifted(value.places) == reading.shifted(value.places)
  claim value.shifted(places) == reading.shifted(places)

  more_places(reading, value.places, places)
}

proof fn more_places(reading: Reading, places: Int, more: Int) {
  require reading.places() <= places <= more
  claim reading.shifted(more) == reading.shifted(places) * 10.power(more - places)

  if reading.channel.meaning is :scaled(scale, offset, _) {
    shifts_add_up(scale, places, more)
    shifts_add_up(offset, places, more)
  }
}

proof fn any_places_will_do(a: Reading, b: Reading, places: Int) {
  require places >= max(a.places(), b.places())
  claim is_higher(a, b) == (a.shifted(places) > b.shifted(places))
  claim is_higher(b, a) == (b.shifted(places) > a.shifted(places))

  more_places(a, max(a.places(), b.places()), places)
  more_places(b, max(a.places(), b.places()), places)
}

// If `a` is no worse than `b`, it's no worse than whatever is as bad as `b`.
pub proof fn readings_are_ordered(a: Reading, b: Reading, c: Reading, operator: Operator) {
  require not is_worse(a, b, operator)
  claim if not is_worse(b, c, operator) { not is_worse(a, c, operator) }
  claim if is_worse(c, b, operator) { is_worse(c, a, operator) and not is_worse(a, c, operator) }

  places = max(max(a.places(), b.places()), c.places())
  any_places_will_do(a, b, places)
  any_places_will_do(b, c, places)
  any_places_will_do(a, c, places)
}
