import ./reader

fn events(lines: [Str], change: fn(Log) -> List<Record>) -> List<Event> {
  var text = "dictionary d\nchannel a\nchannel b\n2027-01-07T10:00:00Z refresh d a=1 b=2\n"
  for line in lines { text.add("2027-01-07T10:00:01Z {line}\n") }
  change(reader.read(text)).map(record => record.event)
}

// The lines follow a refresh with a=1 and b=2.
fn expect_packed(lines: [Str], expected: [Str]) {
  expect events(lines, log => pack(log)) == events(expected, log => log.records)
}

test "a value that's repeated is dropped" {
  expect_packed(["change a=1 b=3", "refresh d a=1 b=3"], ["change b=3"])
}

test "a value that's repeated after a loss is kept, and so is every loss" {
  expect_packed(["loss", "loss", "change a=1"], ["loss", "loss", "change a=1"])
}

test "a loss and a change at one time are told apart" {
  expect_packed(["refresh d a=1 b=2@2027-01-07T10:00:01Z"], ["loss", "change a=1"])
}

test "a refresh is kept if no change or loss can stand for it" {
  line = each("refresh d a=1", "refresh d a=1 b=2@2027-01-07T10:00:00Z")
  expect_packed([line], [line])
}

test "a refresh with no dictionary becomes an end" { expect_packed(["refresh -"], ["end"]) }
