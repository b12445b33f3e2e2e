fn channel(settings: Str) -> Channel { read_channel("elbow", settings.words().list()) }

fn refusal(settings: Str) -> Text {
  _ = channel(settings) catch e { return e.message }
  "accepted"
}

test "a channel has a scale, or states, or is a plain count" {
  expect channel("unit=°C offset=-40 scale=0.5").show(101) == "10.5"
  expect channel("unit=°C").unit() == "°C"
  expect channel("-1=fault 0=off").show(-1) == "fault"
  expect channel("").show(42) == "42"
}

test "a channel whose meaning is in doubt is refused" {
  expect refusal("scale=1 scale=2") == "scale is given twice"
  expect refusal("1=on 01=off") == "state 1 is given twice"
  expect refusal("unit=m 1=on") == "a channel with states can't have a scale, an offset or a unit"
  expect refusal("scael=2") == "'scael' isn't scale, offset, unit or a state's number"
  expect refusal("offset=1e3") == "'1e3' isn't a decimal number such as -0.25"
  expect refusal("deg") == "expected NAME=VALUE, but found 'deg'"
  expect refusal("unit=\u{202e}m") == "the unit can't be printed"
}

test "a unit can't swallow the scale or the offset that follows it" {
  settings = each("unit=deg\u{a0}scale=0.01", "unit=deg,scale=0.01", "unit=degoffset=-180")
  expect refusal(settings)
    == "the unit runs into a scale or an offset: put a plain space between them"
}

test "a unit can hold a no-break space" {
  expect channel("unit=N\u{202f}m scale=0.5").unit() == "N\u{202f}m"
}

test "a name can't look like a mark in a table" {
  expect read_name("sy.rate-2_b") == "sy.rate-2_b"
  expect read_name(each("", "?", "-", "stale:on", "undefined(1)")) fails Problem { .. }
}

test "a value is current, stale since no later than now, or unknown" {
  now = Time(1_000_000)
  expect read_value("-5", now) == :current(-5)
  expect read_value("?", now) == :unknown
  expect read_value("5@1970-01-01T00:00:01Z", now) == :stale(5, now)
  expect read_value("5@1970-01-01T00:00:01.000001Z", now) fails Problem { .. }
  expect read_value(each("", "5@", "1.5", "9223372036854775808"), now) fails Problem { .. }
}
