// Finds what could mislead the reader of a table or a cut. A warning never changes the output.
import ./records { Event, Log }
import ./schedule { Schedule }
import ./times { Time }

pub fn for_table(log: Log, schedule: Schedule, wanted: [Text]) -> List<Text> {
  var warnings = List<Text>()
  for name in wanted {
    if not log.records.any(record => has_channel(record.event, name)) {
      warnings.push("no dictionary that the log uses has a channel '{name}'")
    }
  }

  if schedule.latest_requested() is some(latest) and stop_before(log, latest) is some(stop) {
    warnings.push("the log stops at {stop}, so later rows assume that nothing changed")
  }

  warnings
}

// A cut has an end of its own, so a table of it can't give this warning.
pub fn for_cut(log: Log, to: Time) -> Text? {
  stop = try stop_before(log, to)
  "the log stops at {stop}, so after that the cut assumes that nothing changed"
}

// Returns the time of the log's last record, if that's before `time` and isn't an end.
fn stop_before(log: Log, time: Time) -> Time? {
  last = try log.records.last()
  if last.time < time and not is_end(last.event) { last.time } else { none }
}

fn has_channel(event: Event, name: Str) -> Bool {
  match event {
    :refresh(snapshot) => snapshot.dictionary is some(dictionary) and dictionary.has(name)
    :switch(dictionary) => dictionary.has(name)
    :change(_, _) | :loss | :end => false
  }
}

fn is_end(event: Event) -> Bool {
  event is :end or (event is :refresh(snapshot) and snapshot.dictionary is none)
}
