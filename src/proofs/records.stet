// The lemmas that a snapshot depends only on the records that are due, which are those at or before
// its time. Choose one by what differs between the two sides that you have to equate:
// - just the records: later_records_are_ignored
// - just the time: nothing_happens_between
// - both: same_records_are_due
// - one side is all_applied, and has no time: all_are_due
part of records

// The records after the first `count` can be dropped, if none of them is due.
pub proof fn later_records_are_ignored(records: [Record], count: Int, time: Time) {
  require 0 <= count <= records.size
  require every i in count..records.size { records[i].time > time }
  claim snapshot_at(records[..count], time) == snapshot_at(records, time)
}

// Two times have the same snapshot, if the same records are due at both.
pub proof fn nothing_happens_between(records: [Record], first: Time, last: Time) {
  require every record in records { (record.time <= first) == (record.time <= last) }
  claim snapshot_at(records, first) == snapshot_at(records, last)
}

// If just the first `count` records are due at `time`, they give its snapshot at any later time.
pub proof fn same_records_are_due(records: [Record], count: Int, time: Time, later: Time) {
  require 0 <= count <= records.size and time <= later
  require every i in 0..records.size { (i < count) == (records[i].time <= time) }
  claim snapshot_at(records, time) == snapshot_at(records[..count], later)

  // First drop the records that aren't due.
  later_records_are_ignored(records, count, time)

  // All those that are left are due at both times.
  nothing_happens_between(records[..count], time, later)
}

// If every record is due, the snapshot is what's left by applying them all.
pub proof fn all_are_due(records: [Record], time: Time) {
  require every record in records { record.time <= time }
  claim snapshot_at(records, time) == all_applied(Snapshot {}, records)
}
