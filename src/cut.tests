test "a cut that reaches the last possible time has no end" {
  last = Time.read("9999-12-31T23:59:59.999999Z") else panic("that's a time")
  expect cut(Log.new(), Interval { from: 0, to: last })
    == [Record { time: 0, event: :refresh(Snapshot {}) }]
}
