// Finds what could mislead the reader of a table, a cut or a check. A warning never changes the
// output.
import ./dictionaries { Dictionary }
import ./intervals { Bounds }
import ./records { Event, Log, Record }
import ./rules { Rule }
import ./schedule { Schedule }
import ./times { Time }
import ./verdicts

pub fn for_table(log: Log, schedule: Schedule, wanted: [Text]) -> List<Text> {
  used = dictionaries_used(log)
  var warnings = List<Text>()
  for name in wanted {
    if not used.any(dictionary => dictionary.has(name)) {
      warnings.push("no dictionary that the log uses has a channel '{name}'")
    }
  }

  if schedule.latest_requested() is some(latest) and stop_before(log, latest) is some(stop) {
    warnings.push("the log stops at {stop}, so later rows assume that nothing changed")
  }

  warnings
}

// A cut has an end of its own, so a table of it can't give this warning.
pub fn for_cut(log: Log, to: Time) -> Text? {
  stop = try stop_before(log, to)
  "the log stops at {stop}, so after that the cut assumes that nothing changed"
}

// `given` has the bounds on the command line, and `to` is the last instant that's checked.
pub fn for_check(log: Log, rules: [Rule], given: Bounds, to: Time) -> List<Text> {
  used = dictionaries_used(log)
  var warnings = List<Text>()
  for comparison in rules.flat_map(rule => rule.comparisons()) {
    if not used.any(dictionary => verdicts.fits(comparison, dictionary)) {
      warnings.push(
        "no dictionary that the log uses has a channel '{comparison.channel}' that fits '{comparison}'"
      )
    }
  }

  if first_never_judged(log, given) is some(time) {
    warnings.push(
      "a value reported at {time} is never judged, since an end follows at the same time"
    )
  }

  if stop_before(log, to) is some(stop) {
    warnings.push("the log stops at {stop}, so later verdicts assume that nothing changed")
  }

  warnings
}

// Whether this record is an end that follows a report of a current value with the same time.
spec fn hides_a_value(records: [Record], at: Int) -> Bool {
  0 <= at < records.size and is_end(records[at].event) and any i in 0..at {
    records[i].time == records[at].time and reports_a_current_value(records[i].event)
  }
}

// Returns the first time within the bounds at which an end hides a value.
fn first_never_judged(log: Log, bounds: Bounds) -> Time? {
  claim if result is some(time) {
    bounds.contains(time)
      and any at, end in log.records { end.time == time and hides_a_value(log.records, at) }
  }

  claim every at, end in log.records {
    if hides_a_value(log.records, at) and bounds.contains(end.time) {
      result is some(time) and time <= end.time
    }
  }

  var last_report: Time? = none
  for at, record in log.records {
    invariant if last_report is some(time) {
      any earlier in log.records[..at] {
        earlier.time == time and reports_a_current_value(earlier.event)
      }
    }

    invariant every i in 0..at {
      if reports_a_current_value(log.records[i].event) {
        last_report is some(time) and log.records[i].time <= time
      }
    }

    invariant every i in 0..at {
      not (hides_a_value(log.records, i) and bounds.contains(log.records[i].time))
    }

    if is_end(record.event) and last_report == record.time and bounds.contains(record.time) {
      return record.time
    }

    if reports_a_current_value(record.event) { last_report = record.time }
  }

  none
}

fn reports_a_current_value(event: Event) -> Bool {
  match event {
    :change(_, _) => true
    :refresh(snapshot) => snapshot.values.any(value => value is :current(_))
    :loss | :switch(_) | :end => false
  }
}

// Returns the time of the log's last record, if that's before `time` and isn't an end.
fn stop_before(log: Log, time: Time) -> Time? {
  last = try log.records.last()
  if last.time < time and not is_end(last.event) { last.time } else { none }
}

fn dictionaries_used(log: Log) -> List<Frozen<Dictionary>> {
  var used = Map<Text, Frozen<Dictionary>>()
  for record in log.records {
    if dictionary_of(record.event) is some(dictionary) { used[dictionary.name] = dictionary }
  }

  used.values()
}

fn dictionary_of(event: Event) -> Frozen<Dictionary>? {
  match event {
    :refresh(snapshot) => snapshot.dictionary
    :switch(dictionary) => dictionary
    :change(_, _) | :loss | :end => none
  }
}

fn is_end(event: Event) -> Bool {
  event is :end or (event is :refresh(snapshot) and snapshot.dictionary is none)
}
