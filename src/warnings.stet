// Finds what could mislead the reader of a table, a cut or a check. A warning never changes the
// output.
import ./dictionaries { Dictionary }
import ./records { Event, Log }
import ./rules { Rule }
import ./schedule { Schedule }
import ./times { Time }
import ./verdicts

pub fn for_table(log: Log, schedule: Schedule, wanted: [Text]) -> List<Text> {
  var warnings = List<Text>()
  for name in wanted {
    if not log.records.any(record => dictionary_of(record.event) is some(used) and used.has(name)) {
      warnings.push("no dictionary that the log uses has a channel '{name}'")
    }
  }

  if schedule.latest_requested() is some(latest) and stop_before(log, latest) is some(stop) {
    warnings.push("the log stops at {stop}, so later rows assume that nothing changed")
  }

  warnings
}

// A cut has an end of its own, so a table of it can't give this warning.
pub fn for_cut(log: Log, to: Time) -> Text? {
  stop = try stop_before(log, to)
  "the log stops at {stop}, so after that the cut assumes that nothing changed"
}

pub fn for_check(log: Log, rules: [Rule], to: Time) -> List<Text> {
  var used = Map<Text, Frozen<Dictionary>>()
  for record in log.records {
    if dictionary_of(record.event) is some(dictionary) { used[dictionary.name] = dictionary }
  }

  var warnings = List<Text>()
  for comparison in rules.flat_map(rule => rule.comparisons()) {
    if not used.any((_, dictionary) => verdicts.fits(comparison, dictionary)) {
      warnings.push(
        "no dictionary that the log uses has a channel '{comparison.channel}' that fits '{comparison}'"
      )
    }
  }

  if stop_before(log, to) is some(stop) {
    warnings.push("the log stops at {stop}, so later verdicts assume that nothing changed")
  }

  warnings
}

// Returns the time of the log's last record, if that's before `time` and isn't an end.
fn stop_before(log: Log, time: Time) -> Time? {
  last = try log.records.last()
  if last.time < time and not is_end(last.event) { last.time } else { none }
}

fn dictionary_of(event: Event) -> Frozen<Dictionary>? {
  match event {
    :refresh(snapshot) => snapshot.dictionary
    :switch(dictionary) => dictionary
    :change(_, _) | :loss | :end => none
  }
}

fn is_end(event: Event) -> Bool {
  event is :end or (event is :refresh(snapshot) and snapshot.dictionary is none)
}
