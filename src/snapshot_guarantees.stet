// What an operator can rely on in any snapshot. These say nothing of how a record is applied, so a
// mistake in that definition would show here.
import ./records { Record, Snapshot, snapshot_at }
import ./times { Time }

spec fn is_current(snapshot: Snapshot, channel: Int, raw: Int) -> Bool {
  0 <= channel < snapshot.values.size and snapshot.values[channel] is :current(held) and held == raw
}

spec fn is_stale(snapshot: Snapshot, channel: Int, raw: Int, lost_at: Time) -> Bool {
  0 <= channel < snapshot.values.size
    and snapshot.values[channel] is :stale(held, since)
    and held == raw
    and since == lost_at
}

// Whether the record itself gives this as the channel's current value.
spec fn reports(record: Record, channel: Int, raw: Int) -> Bool {
  match record.event {
    :change(changed, reported) => changed == channel and reported == raw
    :refresh(snapshot) => is_current(snapshot, channel, raw)
    :loss | :switch(_) | :end => false
  }
}

// Whether no record after this one, up to `time`, reports the channel or starts afresh.
spec fn is_last_word(records: [Record], at: Int, time: Time, channel: Int) -> Bool {
  0 <= at < records.size and records[at].time <= time and every i in at + 1..records.size {
    records[i].time > time
      or records[i].event is :loss
      or (records[i].event is :change(other, _) and other != channel)
  }
}

spec fn is_loss_by(record: Record, time: Time) -> Bool {
  record.event is :loss and record.time <= time
}

spec fn is_first_loss_after(records: [Record], report: Int, loss: Int, time: Time) -> Bool {
  0 <= report < loss < records.size
    and is_loss_by(records[loss], time)
    and every i in report + 1..loss { not is_loss_by(records[i], time) }
}

// A value that's current after a loss, a switch or an end was reported since then. This follows
// from a_current_value_is_the_last_reported, and is stated by itself because it's SPEC.md's first
// rule.
pub proof fn nothing_is_carried_across(
  records: [Record],
  gap: Int,
  time: Time,
  channel: Int,
  raw: Int,
) {
  require 0 <= gap < records.size and records[gap].time <= time
  require records[gap].event is :loss | :switch(_) | :end
  require is_current(snapshot_at(records, time), channel, raw)

  claim any i in gap + 1..records.size {
    records[i].time <= time and reports(records[i], channel, raw)
  }

  // The prover could do without this step, which shows that the one follows from the other.
  a_current_value_is_the_last_reported(records, time, channel, raw)
}

spec fn has_every_channel(snapshot: Snapshot) -> Bool {
  snapshot.values.size == (snapshot.dictionary?.channels.size else 0)
}

// A snapshot has a value, if only an unknown one, for each channel of its dictionary. The lemmas
// that say nothing is withheld need this, since they speak only of channels that have a value.
pub proof fn no_channel_is_dropped(records: [Record], time: Time) {
  require every record in records {
    record.event is not :refresh(given) or has_every_channel(given)
  }

  claim has_every_channel(snapshot_at(records, time))
}

// Nothing is withheld either: a reported value stays current while only other channels change.
pub proof fn a_report_holds(records: [Record], report: Int, time: Time, channel: Int, raw: Int) {
  require 0 <= report < records.size and records[report].time <= time
  require reports(records[report], channel, raw)
  require channel < snapshot_at(records, time).values.size
  require every i in report + 1..records.size {
    records[i].time > time or (records[i].event is :change(other, _) and other != channel)
  }

  claim is_current(snapshot_at(records, time), channel, raw)
}

// A current value is the last one reported, and there's been no loss since.
pub proof fn a_current_value_is_the_last_reported(
  records: [Record],
  time: Time,
  channel: Int,
  raw: Int,
) {
  require is_current(snapshot_at(records, time), channel, raw)

  claim any report in 0..records.size {
    is_last_word(records, report, time, channel)
      and reports(records[report], channel, raw)
      and every i in report + 1..records.size { not is_loss_by(records[i], time) }
  }
}

// A stale value is the last one reported, and has the time of the first loss after that report. If
// the report was a refresh that gave it as stale already, it has the time that the refresh gave.
pub proof fn a_stale_value_is_the_last_reported(
  records: [Record],
  time: Time,
  channel: Int,
  raw: Int,
  lost_at: Time,
) {
  require is_stale(snapshot_at(records, time), channel, raw, lost_at)

  claim any report in 0..records.size {
    is_last_word(records, report, time, channel)
      and if reports(records[report], channel, raw) {
        any loss in report + 1..records.size {
          is_first_loss_after(records, report, loss, time) and records[loss].time == lost_at
        }
      } else {
        records[report].event is :refresh(given) and is_stale(given, channel, raw, lost_at)
      }
  }

  if records.size > 0 {
    earlier = records[..records.size - 1]
    if is_stale(snapshot_at(earlier, time), channel, raw, lost_at) {
      a_stale_value_is_the_last_reported(earlier, time, channel, raw, lost_at)
    }

    if is_current(snapshot_at(earlier, time), channel, raw) {
      a_current_value_is_the_last_reported(earlier, time, channel, raw)
    }
  }
}

// A loss withholds nothing either: the last value reported is still there, as stale.
pub proof fn a_loss_keeps_the_last_report(
  records: [Record],
  report: Int,
  loss: Int,
  time: Time,
  channel: Int,
  raw: Int,
) {
  require is_last_word(records, report, time, channel),
    is_first_loss_after(records, report, loss, time)
  require reports(records[report], channel, raw)
  require channel < snapshot_at(records, time).values.size

  claim is_stale(snapshot_at(records, time), channel, raw, records[loss].time)

  earlier = records[..records.size - 1]
  if loss == earlier.size {
    a_report_holds(earlier, report, time, channel, raw)
  } else {
    a_loss_keeps_the_last_report(earlier, report, loss, time, channel, raw)
  }
}

// The dictionary in force is the one that a channel's last report was sent under. So, by the lemmas
// above, a value that's current or stale is never paired with another dictionary.
pub proof fn a_value_keeps_its_dictionary(
  records: [Record],
  report: Int,
  time: Time,
  channel: Int,
) {
  require is_last_word(records, report, time, channel)

  claim snapshot_at(records, time).dictionary == match records[report].event {
    :refresh(given) => given.dictionary
    :switch(dictionary) => some(dictionary)
    :end => none
    :change(_, _) | :loss => snapshot_at(records[..report], time).dictionary
  }
}

// Two logs that agree up to a time have the same snapshot then, whatever comes later in either.
pub proof fn the_future_is_ignored(first: [Record], second: [Record], time: Time) {
  require first.filter(record => record.time <= time)
    == second.filter(record => record.time <= time)

  claim snapshot_at(first, time) == snapshot_at(second, time)
}
