// Exact decimal numbers. Each dictionary chooses its own number of places, so the built-in Decimal,
// whose places are fixed in its type, doesn't fit.
import big

// The number is `units` divided by 10 to the power of `places`.
pub type Number { units: big.Integer, places: Size }

pub fn Number.whole(value: Int) -> Number {
  Number { units: big.Integer.from_int(value), places: 0 }
}

fn is_digits(text: Str) -> Bool {
  not text.is_empty() and text.bytes.all(byte => byte.is_digit())
}

// Reads a number such as 12, -0.5 or 0.010. Trailing zeros count as places.
pub fn Number.read(text: Str) -> Number? {
  (whole, fraction) = text.cut('.')
  if not is_digits(whole.trim_prefix("-")) { return none }
  if fraction is some(digits) and not is_digits(digits) { return none }

  places = fraction else ""
  Number { units: try big.Integer.parse_decimal("{whole}{places}"), places: places.size }
}

pub Number is Shown {
  fn text(self) -> Text {
    var digits = @units.abs().decimal().pad_start(@places + 1, '0')
    if @places > 0 { digits.insert(digits.size - @places, ".") }
    if @units.negative { "-{digits}" } else { digits }
  }
}

pub fn Number.times(self, factor: Int) -> Number {
  Number { units: @units.mul_int(factor), places: @places }
}

// The sum has as many places as the finer of the two.
pub fn Number.plus(self, other: Number) -> Number {
  places = max(@places, other.places)
  Number { units: @units_at(places).add(other.units_at(places)), places }
}

fn Number.units_at(self, places: Size) -> big.Integer {
  require places >= @places

  var units = @units
  for _ in @places..places { units = units.mul_int(10) }
  units
}
