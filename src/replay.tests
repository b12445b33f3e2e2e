import ./dictionaries { Channel, Dictionary }
import ./records { Event, Value }

fn two_channels(name: Str) -> Frozen<Dictionary> {
  channels = ["a", "b"].map(channel => Channel { name: channel, meaning: :states([]) })
  Frozen.of(Dictionary { name, channels })
}

// Checks the values at each of these times, by one replay that advances and by a new one.
fn expect_values(events: [(Time, Event)], expected: [(Time, List<Value>)]) {
  var log = Log.new()
  for (time, event) in events { expect log.add(Record { time, event }) }

  var replay = Replay.new(log, -1)
  for (time, values) in expected {
    replay.advance(time)
    expect replay.snapshot.values == values
    expect Replay.new(log, time).snapshot == replay.snapshot
  }
}

test "a value holds from its own time until it changes" {
  expect_values(
    [(1, :switch(two_channels("v1"))), (5, :change(0, 7)), (9, :change(0, 8))],
    [
      (0, []),
      (4, [:unknown, :unknown]),
      (5, [:current(7), :unknown]),
      (8, [:current(7), :unknown]),
      (99, [:current(8), :unknown]),
    ],
  )
}

test "after a loss, each channel is stale until it's reported again" {
  full = Snapshot { dictionary: two_channels("v1"), values: [:current(1), :current(2)] }
  expect_values(
    [(0, :refresh(full)), (2, :loss), (4, :change(0, 1)), (6, :loss), (8, :refresh(full))],
    [
      (2, [:stale(1, 2), :stale(2, 2)]),
      (4, [:current(1), :stale(2, 2)]),
      (6, [:stale(1, 6), :stale(2, 2)]),
      (8, [:current(1), :current(2)]),
    ],
  )
}

test "records with the same time apply in the order that they were written" {
  start = Event.switch(two_channels("v1"))
  expect_values(
    [(0, start), (0, :change(0, 1)), (0, :loss), (0, :change(1, 2))],
    [(0, [:stale(1, 0), :current(2)])],
  )
}

test "nothing survives a switch or the end" {
  (first, second) = (Event.switch(two_channels("v1")), Event.switch(two_channels("v2")))
  expect_values(
    [(0, first), (1, :change(0, 1)), (2, second), (3, :change(1, 1)), (4, :end)],
    [(2, [:unknown, :unknown]), (4, [])],
  )
}

test "a log refuses a record that's earlier than its last" {
  var log = Log.new()
  expect log.add(Record { time: 5, event: :loss })
  expect not log.add(Record { time: 4, event: :loss })
  expect log.records.size == 1
}
