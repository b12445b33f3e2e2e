// The lemmas behind the claims in readings.stet.
part of readings

proof fn the_scale_decides(a: Reading, b: Reading) {
  require a.channel == b.channel
  claim if a.channel.meaning is :scaled(scale, _, _) {
    step = scale.shifted(a.places())
    is_higher(a, b) == ((a.raw > b.raw and step > 0) or (a.raw < b.raw and step < 0))
  }
}

proof fn is_the_same_number(reading: Reading, value: Number, places: Int) {
  require reading.places() == value.places <= places
  require value.shifted(value.places) == reading.shifted(value.places)
  claim value.shifted(places) == reading.shifted(places)

  more_places(reading, value.places, places)
}

proof fn more_places(reading: Reading, places: Int, more: Int) {
  require reading.places() <= places <= more
  claim reading.shifted(more) == reading.shifted(places) * 10.power(more - places)

  if reading.channel.meaning is :scaled(scale, offset, _) {
    shifts_add_up(scale, places, more)
    shifts_add_up(offset, places, more)
  }
}

proof fn any_places_will_do(a: Reading, b: Reading, places: Int) {
  require places >= max(a.places(), b.places())
  claim is_higher(a, b) == (a.shifted(places) > b.shifted(places))
  claim is_higher(b, a) == (b.shifted(places) > a.shifted(places))

  more_places(a, max(a.places(), b.places()), places)
  more_places(b, max(a.places(), b.places()), places)
}

// If `a` is no worse than `b`, it's no worse than whatever is as bad as `b`.
pub proof fn readings_are_ordered(a: Reading, b: Reading, c: Reading, operator: Operator) {
  require not is_worse(a, b, operator)
  claim if not is_worse(b, c, operator) { not is_worse(a, c, operator) }
  claim if is_worse(c, b, operator) { is_worse(c, a, operator) and not is_worse(a, c, operator) }

  places = max(max(a.places(), b.places()), c.places())
  any_places_will_do(a, b, places)
  any_places_will_do(b, c, places)
  any_places_will_do(a, c, places)
}
