fn scaled(scale: Str, offset: Str) -> Channel {
  (some(factor), some(addend)) = (Number.read(scale), Number.read(offset)) else panic("numbers")
  Channel { name: "elbow", meaning: :scaled(factor, addend, "deg") }
}

test "a raw number is multiplied by the scale, and then the offset is added" {
  expect scaled("0.01", "-180").show(19_234) == "12.34"
  expect scaled("0.01", "-180").show(17_999) == "-0.01"
  expect scaled("1", "0").show(-7) == "-7"
  expect scaled("1", "0").unit() == "deg"
}

test "a state is shown by its name, and a number that has none is never guessed" {
  brake = Channel {
    name: "brake",
    meaning: :states([State { raw: 0, name: "off" }, State { raw: 5, name: "on" }]),
  }

  expect brake.show(0) == "off" and brake.show(5) == "on"
  expect brake.show(1) == "undefined(1)"
  expect brake.unit() == ""
}
