import ./reader
import ./replay { Replay }
import ./rules
import ./times { Time }

// Judges the rule after a refresh that gives these values.
fn judged(rule: Str, values: Str) -> Verdict {
  log = reader.read("""
    dictionary d
    channel rate scale=0.1 unit=deg/s
    channel depth scale=-0.5 offset=10
    channel brake 0=released 1=engaged 2=engaged
    channel gear 0=7 1=7.0 2=undefined
    1970-01-01T00:00:00Z refresh d {values}

    """)
  snapshot = Replay.new(log, Time(0)).snapshot
  Judge.new(rules.read(rule)[0], snapshot.dictionary).verdict(snapshot)
}

test "each operator compares the exact scaled value" {
  (symbol, expected) = each(
    ("<", "ok broken broken"),
    ("<=", "ok ok broken"),
    (">", "broken broken ok"),
    (">=", "broken ok ok"),
    ("=", "broken ok broken"),
    ("!=", "ok broken ok"),
  )
  rising = [2, 3, 4].map(raw => judged("rate {symbol} 0.30 deg/s", "rate={raw}").name)
  falling = [4, 3, 2].map(raw => judged("depth {symbol} 8.5", "depth={raw}").name)
  expect rising.join(" ") == expected and falling.join(" ") == expected
}

test "a state is compared by its name" {
  expect judged("brake = engaged", "brake={each(1, 2)}") == :ok
  expect judged("brake != engaged", "brake=2") == :broken
  expect judged("gear = 7", "gear=0") == :ok and judged("gear = 7", "gear=1") == :broken
  expect judged("gear = undefined", "gear=2") == :ok
}

test "a value that's stale, unknown or undefined decides nothing" {
  value = each("0@1970-01-01T00:00:00Z", "?", "7")
  expect judged("brake {each("=", "!=")} released", "brake={value}") == :unsure
}

test "a comparison that doesn't fit decides nothing" {
  rule = each(
    "speed < 1",
    "rate < 1",
    "rate < 1 rad/s",
    "rate != fast",
    "depth < 99 m",
    "depth != deep",
    "brake != engagd",
    "brake = 0",
    "gear <= 7",
    "gear = 7 deg",
    "gear = 07",
  )
  expect judged(rule, "rate=0 depth=0 brake=0 gear=0") == :unsure
}

test "a true limit or a false condition is enough, even if the other is undecided" {
  (brake, expected) = each(("0", "ok ok ok"), ("1", "broken ok unsure"), ("?", "unsure ok unsure"))
  rule = "brake = released while rate > 0.5 deg/s"
  found = ["6", "5", "?"].map(rate => judged(rule, "brake={brake} rate={rate}").name)
  expect found.join(" ") == expected
}
