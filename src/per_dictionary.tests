fn named(name: Str) -> Frozen<Dictionary>? { Frozen.of(Dictionary { name, channels: [] }) }

test "a value is made once for each dictionary, and once for none" {
  var known = PerDictionary<Int>.new(), made = 0, found = List<Int>()
  for dictionary in [named("a"), none, named("b"), named("a"), none, named("b")] {
    found.push(known.get_or_make(dictionary, () => {
      made += 1
      made
    }))
  }

  expect found == [1, 2, 3, 1, 2, 3]
}
