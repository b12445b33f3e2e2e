fn reprinted(text: Str) -> Text? { Time.read(text).map(time => "{time}") }

test "times are printed in UTC, with as many digits as they need" {
  expect reprinted("2027-01-07T10:00:00Z") == "2027-01-07T10:00:00.000Z"
  expect reprinted("2027-01-07T12:00:00.25+02:00") == "2027-01-07T10:00:00.250Z"
  expect reprinted("2027-01-07T10:00:00.000001000Z") == "2027-01-07T10:00:00.000001Z"
  expect reprinted("0000-01-01T00:00:00Z") == "0000-01-01T00:00:00.000Z"
}

test "a time that can't be held exactly is refused" {
  expect Time.read("2027-01-07T10:00:00.0000005Z") is none
  expect Time.read("2027-01-07T10:00:00.0000000000005Z") is none
  expect Time.read("2016-12-31T23:59:60.5Z") is none
  expect Time.read("2027-01-07T10:00:00") is none
  expect Time.read("2027-02-30T10:00:00Z") is none
}

test "every time reads back from its text" (time: Time) { expect Time.read("{time}") == time }

test "nothing follows the last time" {
  last = Time.read("9999-12-31T23:59:59.999999Z") else panic("that's a time")
  expect last.plus(1us) is none
  expect last.plus(-1s) == Time.read("9999-12-31T23:59:58.999999Z")
}
