// What an operator can rely on in any snapshot. These say nothing of how a record is applied, so a
// mistake in that definition would show here.
import ./records { Record, Snapshot, snapshot_at }
import ./times { Time }

spec fn is_current(snapshot: Snapshot, channel: Int, raw: Int) -> Bool {
  0 <= channel < snapshot.values.size and snapshot.values[channel] is :current(held) and held == raw
}

// Whether the record itself gives this as the channel's current value.
spec fn reports(record: Record, channel: Int, raw: Int) -> Bool {
  match record.event {
    :change(changed, reported) => changed == channel and reported == raw
    :refresh(snapshot) => is_current(snapshot, channel, raw)
    :loss | :switch(_) | :end => false
  }
}

// A value that's current after a loss, a switch or an end was reported since then.
pub proof fn nothing_is_carried_across(
  records: [Record],
  gap: Int,
  time: Time,
  channel: Int,
  raw: Int,
) {
  require 0 <= gap < records.size and records[gap].time <= time
  require records[gap].event is :loss | :switch(_) | :end
  require is_current(snapshot_at(records, time), channel, raw)

  claim any i in gap + 1..records.size {
    records[i].time <= time and reports(records[i], channel, raw)
  }
}

// Nothing is withheld either: a reported value stays current while only other channels change.
pub proof fn a_report_holds(records: [Record], report: Int, time: Time, channel: Int, raw: Int) {
  require 0 <= report < records.size and records[report].time <= time
  require reports(records[report], channel, raw)
  require channel < snapshot_at(records, time).values.size
  require every i in report + 1..records.size {
    records[i].time > time or (records[i].event is :change(other, _) and other != channel)
  }

  claim is_current(snapshot_at(records, time), channel, raw)
}

// Two logs that agree up to a time have the same snapshot then, whatever comes later in either.
pub proof fn the_future_is_ignored(first: [Record], second: [Record], time: Time) {
  require first.filter(record => record.time <= time)
    == second.filter(record => record.time <= time)

  claim snapshot_at(first, time) == snapshot_at(second, time)
}
