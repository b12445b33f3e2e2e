fn number(text: Str) -> Number { Number.read(text) else panic("that's a number") }

test "a number is printed as it was written" {
  text = each("0", "12", "-0.5", "0.010", "-180.00", "0.0000000014629180792671596")
  expect number(text).text() == text
}

test "only plain decimals are numbers" {
  expect Number.read(each("", "-", ".5", "5.", "1e3", "+1", "--1", "1.-5", "1.2.3", "1_0")) is none
}

test "arithmetic is exact, however large the numbers" {
  expect number("0.1").times(3).plus(number("-0.3")).text() == "0.0"
  expect number("0.5").times(-1).plus(number("0.125")).text() == "-0.375"
  expect number("1000.001").times(Int.min_value()).text() == "-9223381260226812662775.808"
}

test "arithmetic agrees with the built-in Decimal" (scale: i16, raw: i32, offset: i16) {
  sum = number(Hundredths.units(scale).text()).times(raw).plus(number(Tenths.units(offset).text()))
  expect sum.text() == Hundredths.units(Int(scale) * raw + Int(offset) * 10).text()
}

type Tenths = Decimal(1)
type Hundredths = Decimal(2)

test "numbers compare by their values, whatever their places" {
  expect number("0.70").compare(number("0.7")) == 0 and number("-0").compare(number("0.0")) == 0
  expect number("-0.25").compare(number("-0.249")) == -1
  expect number("10").compare(number("9.99999999999999999999999")) == 1
}

test "a threshold agrees with the arithmetic that it replaces" {
  scale = number(each("0", "1", "-1", "0.1", "-0.25", "3", "0.0000000000000000000001"))
  offset = number(each("0", "-180", "0.05"))
  limits = ["0", "0.3", "-0.3", "-180", "9223372036854775807", "-9223372036854775808.5"]
  (lowest, highest) = (Int.min_value(), Int.max_value())
  raws = List.filled_by(9, i => i - 4) + [lowest, lowest + 1, highest - 1, highest]
  for limit in limits.map(text => number(text)) {
    threshold = Threshold.new(scale, offset, limit)
    for raw in raws {
      expect threshold.compare(raw) == scale.times(raw).plus(offset).compare(limit)
    }
  }
}
