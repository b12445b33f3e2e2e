// Exact decimal numbers. Each dictionary chooses its own number of places, so the built-in Decimal,
// whose places are fixed in its type, doesn't fit.
part proofs/exact

import big

// The number is `units` divided by 10 to the power of `places`.
pub type Number { units: big.Integer, pub readonly places: Size }

// The number times 10 to the power of `places`, which is at least its own.
pub spec fn Number.shifted(self, places: Int) -> Int {
  @units.value() * 10.power(max(places - @places, 0))
}

// Whether the text is `units` in decimal, with a point before its last `places` digits.
pub spec fn spells(text: [u8], units: Int, places: Int) -> Bool {
  if places <= 0 { return parsed_int(text) == units }
  point = text.size - places - 1
  point > 0
    and '0' <= text[point - 1] <= '9'
    and text[point] == '.'
    and parsed_int(text[..point] + text[point + 1..]) == units
}

pub fn Number.whole(value: Int) -> Number {
  Number { units: big.Integer.from_int(value), places: 0 }
}

fn is_digits(text: Str) -> Bool {
  not text.is_empty() and text.bytes.all(byte => byte.is_digit())
}

// Reads a number such as 12, -0.5 or 0.010. Trailing zeros count as places.
pub fn Number.read(text: Str) -> Number? {
  (whole, fraction) = text.cut('.')
  if not is_digits(whole.trim_prefix("-")) { return none }
  if fraction is some(digits) and not is_digits(digits) { return none }

  places = fraction else ""
  Number { units: try big.Integer.parse_decimal("{whole}{places}"), places: places.size }
}

pub Number is Shown {
  fn text(self) -> Text {
    claim spells(result, @shifted(@places), @places)

    unpadded = @units.abs().decimal()
    proof one_char_each(unpadded)
    var digits = unpadded.pad_start(@places + 1, '0')
    spec padded = digits.bytes
    if @places > 0 { digits.insert(digits.size - @places, ".") }

    proof point_is_placed(@units.value(), @places, padded, digits)
    if @units.negative { "-{digits}" } else { digits }
  }
}

pub fn Number.times(self, factor: Int) -> Number {
  claim result.places == @places
  claim every places: Size { result.shifted(places) == @shifted(places) * factor }

  Number { units: @units.mul_int(factor), places: @places }
}

pub fn Number.plus(self, other: Number) -> Number {
  claim result.places == max(@places, other.places)
  claim result.shifted(result.places) == @shifted(result.places) + other.shifted(result.places)

  places = max(@places, other.places)
  Number { units: @units_at(places).add(other.units_at(places)), places }
}

fn Number.units_at(self, places: Size) -> big.Integer {
  require places >= @places
  claim result.value() == @shifted(places)

  var units = @units
  for done in @places..places {
    invariant units.value() == @shifted(done)

    units = units.mul_int(10)
  }

  units
}

pub fn Number.sign(self) -> Int {
  claim every places: Int { result == @shifted(places).sign() }

  @units.sign()
}

// Returns -1, 0 or 1, as this number is less than, equal to or greater than the other.
pub fn Number.compare(self, other: Number) -> Int {
  claim result
    == (@shifted(max(@places, other.places)) - other.shifted(max(@places, other.places))).sign()

  places = max(@places, other.places)
  @units_at(places).compare(other.units_at(places))
}

// How far raw × scale + offset is above the limit, in the last place of any of the three.
pub spec fn excess(scale: Number, offset: Number, limit: Number, raw: Int) -> Int {
  places = max(max(scale.places, offset.places), limit.places)
  scale.shifted(places) * raw + offset.shifted(places) - limit.shifted(places)
}

// Says how raw × scale + offset compares with a limit, without big arithmetic for each raw number.
// The answer is the same for all those below `pivot`, and for all those above it.
pub type Threshold { pivot: Int, below: Int, at_pivot: Int, above: Int }

pub fn Threshold.new(scale: Number, offset: Number, limit: Number) -> Threshold {
  claim every raw: Int {
    result.compare(raw) == excess(scale, offset, limit, raw).sign()
  }

  places = max(max(scale.places, offset.places), limit.places)
  (step, gap) = (scale.units_at(places), limit.units_at(places).sub(offset.units_at(places)))
  division = gap.div_rem_floor(step) else {
    order = -gap.sign()  // The scale is 0, so every value is the offset.
    return Threshold { pivot: 0, below: order, at_pivot: order, above: order }
  }

  // If no raw number reaches the limit, they're all on one side of the nearest one.
  nearest = if division.quotient.negative { Int.min_value() } else { Int.max_value() }
  pivot = division.quotient.to_int() else nearest
  at_pivot = step.mul_int(pivot).compare(gap)
  Threshold { pivot, below: -step.sign(), at_pivot, above: step.sign() }
}

// Returns -1, 0 or 1, as the raw number's value is less than, equal to or greater than the limit.
pub fn Threshold.compare(self, raw: Int) -> Int {
  if raw < @pivot { @below } else if raw == @pivot { @at_pivot } else { @above }
}
