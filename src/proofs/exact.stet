// The lemmas behind the claims in exact.stet.
part of exact

pub proof fn shifts_add_up(number: Number, places: Int, more: Int) {
  require number.places <= places <= more
  claim number.shifted(more) == number.shifted(places) * 10.power(more - places)

  power_of_sum(10, places - number.places, more - places)
}

proof fn one_char_each(ascii: [u8]) {
  require every byte in ascii { byte < 128 }
  claim ascii.char_count() == ascii.size
}

proof fn point_is_placed(units: Int, places: Int, padded: [u8], digits: [u8]) {
  require places >= 0, padded == zero_padded(units.abs(), places + 1)
  require digits
    == if places == 0 {
      padded
    } else {
      padded[..padded.size - places] + "." + padded[padded.size - places..]
    }

  claim spells(if units < 0 { "-" + digits } else { digits }, units, places)

  width = places + 1 + Int(units < 0)
  int_reads_back(units, width)
  prove zero_padded(units, width) == if units < 0 { "-" + padded } else { padded }
}
