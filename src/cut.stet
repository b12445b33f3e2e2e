// Cuts an interval out of a log.
import ./intervals { Interval }
import ./records {
  Log, Record, Snapshot, is_in_order, later_records_are_ignored, same_records_are_due, snapshot_at,
}
import ./replay { Replay }
import ./times { Time }

pub fn cut(log: Log, interval: Interval) -> List<Record> {
  claim is_in_order(result)
  claim result.size > 0 and result[0].time == interval.from and result[0].event is :refresh(_)
  claim every time: Time {
    if interval.from <= time <= interval.to {
      snapshot_at(result, time) == snapshot_at(log.records, time)
    }
  }

  // The cut can't tell of a later loss, so it must not go on showing its last values.
  claim every time: Time {
    if time < interval.from or time > interval.to { snapshot_at(result, time) == Snapshot {} }
  }

  (from, to) = (interval.from, interval.to)
  start = Replay.new(log, from)
  var kept: List<Record> = [Record { time: from, event: :refresh(start.snapshot) }]
  var next = start.played
  prove every time: Time {
    if time >= from {
      snapshot_at(log.records[..next], time) == snapshot_at(log.records, from)
    }
  } by {
    same_records_are_due(log.records, next, from, time)
  }

  while next < log.records.size and log.records[next].time <= to {
    invariant every time: Time {
      if time >= from {
        snapshot_at(kept, time) == snapshot_at(log.records[..next], time)
      }
    }

    kept.push(log.records[next])
    next += 1
  }

  prove every time: Time {
    if time <= to {
      snapshot_at(log.records[..next], time) == snapshot_at(log.records, time)
    }
  } by {
    later_records_are_ignored(log.records, next, time)
  }

  if to.plus(1us) is some(after) { kept.push(Record { time: after, event: :end }) }
  kept
}
