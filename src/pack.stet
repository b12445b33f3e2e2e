// Rewrites a log so that it lists a channel only when its value changes.
part proofs/pack

import ./records {
  Event, Log, Record, Snapshot, all_applied, all_are_due, applied, is_in_order, snapshot_at,
}
import ./times { Time }

pub fn pack(log: Log) -> List<Record> {
  claim is_in_order(result)
  claim every time: Time { snapshot_at(result, time) == snapshot_at(log.records, time) }

  // No snapshot says when the recording began or stopped, but a table's times and warnings need it.
  claim result.first()?.time == log.records.first()?.time
  claim result.last()?.time == log.records.last()?.time

  var packed = List<Record>(), snapshot = Snapshot {}
  for at, record in log.records {
    invariant snapshot == all_applied(Snapshot {}, log.records[..at])
    invariant every time: Time {
      snapshot_at(packed, time) == snapshot_at(log.records[..at], time)
    }

    var replacement = shortened(snapshot, record)
    is_last = at == log.records.size - 1
    marks_a_limit = at == 0 or (is_last and packed.last()?.time != record.time)
    if replacement.is_empty() and marks_a_limit { replacement.push(record) }

    prove every time: Time {
      snapshot_at(packed + replacement, time) == snapshot_at(log.records[..at + 1], time)
    } by {
      appended_at_once(packed, replacement, record.time, time)
      if record.time <= time { all_are_due(log.records[..at], time) }
    }

    packed.append(replacement)
    snapshot.apply(record)
  }

  packed
}

// Returns records that have the same time and effect as this one, and repeat nothing they needn't.
fn shortened(before: Snapshot, record: Record) -> List<Record> {
  claim every each in result { each.time == record.time }
  claim all_applied(before, result) == applied(before, record)

  match record.event {
    :change(channel, raw) => if before.values[channel] == :current(raw) { [] } else { [record] }
    :refresh(after) => steps_between(before, after, record.time) else [record]
    :loss | :switch(_) | :end => [record]
  }
}

// Returns none if it takes a refresh to get from one snapshot to the other.
fn steps_between(before: Snapshot, after: Snapshot, time: Time) -> List<Record>? {
  claim if result is some(steps) {
    all_applied(before, steps) == after and every step in steps { step.time == time }
  }

  if before.dictionary != after.dictionary {
    event: Event = if after.dictionary is some(next) { :switch(next) } else { :end }
    step = Record { time, event }
    return if following(before, step) == after { [step] } else { none }
  }

  if changes_between(before, after, time) is some(changes) { return changes }

  loss = Record { time, event: :loss }
  changes = try changes_between(following(before, loss), after, time)
  proof applied_in_turn(before, [loss], changes)
  var steps: List<Record> = [loss]
  steps.append(changes)
  steps
}

// Returns none if a value differs and isn't current afterward, since no change can say that.
fn changes_between(before: Snapshot, after: Snapshot, time: Time) -> List<Record>? {
  require before.dictionary == after.dictionary
  claim if result is some(changes) {
    all_applied(before, changes) == after and every change in changes { change.time == time }
  }

  if before.values.size != after.values.size { panic("a dictionary sets the number of values") }

  var changes = List<Record>()
  for channel, value in after.values {
    invariant all_applied(before, changes).dictionary == before.dictionary
    invariant all_applied(before, changes).values
      == after.values[..channel] + before.values[channel..]

    if value == before.values[channel] { continue }
    :current(raw) = value else return none
    changes.push(Record { time, event: :change(channel, raw) })
  }

  changes
}

fn following(take snapshot: Snapshot, record: Record) -> Snapshot {
  claim result == applied(old snapshot, record)

  snapshot.apply(record)
  snapshot
}
