fn number(text: Str) -> Number { Number.read(text) else panic("that's a number") }

test "a number is printed as it was written" {
  text = each("0", "12", "-0.5", "0.010", "-180.00", "0.0000000014629180792671596")
  expect number(text).text() == text
}

test "only plain decimals are numbers" {
  expect Number.read(each("", "-", ".5", "5.", "1e3", "+1", "--1", "1.-5", "1.2.3", "1_0")) is none
}

test "arithmetic is exact, however large the numbers" {
  expect number("0.1").times(3).plus(number("-0.3")).text() == "0.0"
  expect number("0.5").times(-1).plus(number("0.125")).text() == "-0.375"
  expect number("1000.001").times(Int.min_value()).text() == "-9223381260226812662775.808"
}

test "arithmetic agrees with the built-in Decimal" (scale: i16, raw: i32, offset: i16) {
  sum = number(Hundredths.units(scale).text()).times(raw).plus(number(Tenths.units(offset).text()))
  expect sum.text() == Hundredths.units(Int(scale) * raw + Int(offset) * 10).text()
}

type Tenths = Decimal(1)
type Hundredths = Decimal(2)
