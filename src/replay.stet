// Plays a log forward, and stops at the times that are asked for.
import ./records { Log, Record, Snapshot, is_in_order, same_records_are_due, snapshot_at }
import ./times { Time }

pub type Replay {
  pub readonly records: [Record],
  pub readonly time: Time,
  pub readonly snapshot: Snapshot,
  pub readonly played: Size,  // how many records are at or before `time`
}
  claim is_in_order(@records) and @played <= @records.size
  claim every i in 0..@records.size { (i < @played) == (@records[i].time <= @time) }
  claim @snapshot == snapshot_at(@records, @time)

pub fn Replay.new(log: Log, time: Time) -> Replay {
  claim result.records == log.records and result.time == time

  var snapshot = Snapshot {}
  played = play(log.records, 0, time, edit snapshot)
  Replay { records: log.records, time, snapshot, played }
}

pub fn Replay.advance(edit self, time: Time) {
  require time >= @time
  claim @records == old @records and @time == time

  proof same_records_are_due(@records, @played, @time, time)
  @played = play(@records, @played, time, edit @snapshot)
  @time = time
}

// Returns the time of the next record. The snapshot stays as it is until then.
pub fn Replay.next_time(self) -> Time? {
  claim result is not some(next) or next > @time
  claim every time: Time {
    if @time <= time and (result is not some(next) or time < next) {
      snapshot_at(@records, time) == @snapshot
    }
  } by {
    same_records_are_due(@records, @played, @time, time)
  }

  @records.get(@played)?.time
}

// Applies the records from `start` on that are due by `time`, and returns where it stopped.
fn play(records: [Record], start: Size, time: Time, edit snapshot: Snapshot) -> Size {
  proved require is_in_order(records) and start <= records.size
  proved require every i in 0..start { records[i].time <= time }
  proved require snapshot == snapshot_at(records[..start], time)
  claim result <= records.size
  claim every i in 0..records.size { (i < result) == (records[i].time <= time) }
  claim snapshot == snapshot_at(records, time)

  var next = start
  while next < records.size and records[next].time <= time {
    // The snapshot is always that of the records played so far.
    invariant next <= records.size and snapshot == snapshot_at(records[..next], time)

    snapshot.apply(records[next])
    next += 1
  }

  proof same_records_are_due(records, next, time, time)
  next
}
