import ./records { Record }

fn visited(record_times: [Time], schedule: Schedule) -> List<Time> {
  var log = Log.new(), times = List<Time>()
  for time in record_times { expect log.add(Record { time, event: :loss }) }
  each_snapshot(log, schedule, (time, _) => times.push(time))
  times
}

test "requested times come in order, once each" {
  expect visited([], :at([9, -3, 9, 4])) == [-3, 4, 9]
}

test "regular times run from the first record to the last, unless bounds are given" {
  expect visited([10, 30], :regular(10us, Bounds {})) == [10, 20, 30]
  expect visited([10, 30], :regular(10us, Bounds { from: 5 })) == [5, 15, 25]
  expect visited([10, 30], :regular(20us, Bounds { to: 50 })) == [10, 30, 50]
  expect visited([], :regular(1us, Bounds { from: 1, to: 2 })) == [1, 2]
  expect visited([], :regular(1us, Bounds {})).is_empty()
}

test "a step that passes the year 9999 ends the table" {
  expect visited([10, 30], :regular(Duration.from_seconds(1 << 50), Bounds {})) == [10]
}

test "records that share a time have one row" {
  expect visited([1, 1, 2, 3, 3], :each_record(Bounds {})) == [1, 2, 3]
  expect visited([1, 2, 3, 4], :each_record(Bounds { from: 2, to: 3 })) == [2, 3]
}
