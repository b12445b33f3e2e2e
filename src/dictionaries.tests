import ./fields

fn scaled(scale: Str, offset: Str) -> Channel {
  (some(factor), some(addend)) = (Number.read(scale), Number.read(offset)) else panic("numbers")
  Channel { name: "elbow", meaning: :scaled(factor, addend, "deg") }
}

test "a raw number is multiplied by the scale, and then the offset is added" {
  expect scaled("0.01", "-180").show(19_234) == "12.34"
  expect scaled("0.01", "-180").show(17_999) == "-0.01"
  expect scaled("1", "0").show(-7) == "-7"
  expect scaled("1", "0").unit() == "deg"
}

test "a state is shown by its name, and a number that has none is never guessed" {
  brake = Channel {
    name: "brake",
    meaning: :states([
      State { raw: 0, name: "off", given_order: 0 },
      State { raw: 5, name: "on", given_order: 1 },
    ]),
  }

  expect brake.show(0) == "off" and brake.show(5) == "on"
  expect brake.show(1) == "undefined(1)"
  expect brake.unit() == ""
}

type Numbers = List<Int> where it.size <= 40

test "every state of a long list is found, whatever their numbers and order" (
  drawn: Numbers,
  start: i8,
) {
  run = List.filled_by(20, i => Int(start) + i)
  for listed in [run, run.reversed(), run + drawn, drawn + run.map(raw => raw * 3), drawn] {
    numbers = Set.of(listed).keys()
    if numbers.is_empty() { continue }

    settings = numbers.map(raw => "{raw}=s{raw}").join(" ")
    channel = fields.read_channel("mode", settings.words().list())
    for raw in numbers + run + [Int.min_value(), Int(start) - 1, Int(start) + 20, Int.max_value()] {
      expect channel.show(raw) == if numbers.has(raw) { "s{raw}" } else { "undefined({raw})" }
    }
  }
}

// Each channel is its name and settings, and they're divided by semicolons.
fn dictionary(text: Str) -> Dictionary {
  lines = text.split(';').map(line => line.words().list())
  Dictionary {
    name: "arm",
    channels: lines.map(words => fields.read_channel(words[0], words[1..])),
  }
}

fn difference(first: Str, second: Str) -> Text? {
  dictionary(first).first_difference(dictionary(second))
}

test "spelling makes no difference to a dictionary" {
  (first, second) = each(
    ("a scale=0.01 offset=-180 unit=deg", "a unit=deg offset=-180 scale=0.01"),
    ("a scale=0.01 offset=-180", "a scale=00.01 offset=-180.00"),
    ("a", "a scale=1 offset=-0 unit="),
    ("a 0=off 1=on", "a +01=on -0=off"),
  )
  expect difference(first, second) is none and difference(second, first) is none
}

test "a channel differs if anything about it would be shown differently" {
  (first, second) = each(
    ("scale=0.01", "scale=0.02"),
    ("scale=0.01", "scale=0.010"),
    ("offset=1", "offset=-1"),
    ("", "offset=0.0"),
    ("unit=deg", "unit=rad"),
    ("unit=deg", ""),
    ("0=off 1=on", "0=on 1=off"),
    ("0=off 1=on", "0=off 2=on"),
    ("0=off 1=on", "0=off"),
    ("0=0 1=1", ""),
  )
  expect difference("a; b {first}; c", "a; b {second}; c") == "b"
  expect difference("a; b {second}; c", "a; b {first}; c") == "b"
}

test "dictionaries differ if a channel is missing, added, renamed or moved" {
  expect difference("a; b", "a") == "b" and difference("a", "a; b") == "b"
  expect difference("a; b", "a; B") == "b"
  expect difference("a; b", "b; a") == "a"
}
