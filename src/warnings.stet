// Finds what could mislead the reader of a table. A warning never changes the table itself.
import ./records { Event, Log }
import ./schedule { Schedule }

pub fn for_table(log: Log, schedule: Schedule, wanted: [Text]) -> List<Text> {
  var warnings = List<Text>()
  for name in wanted {
    if not log.records.any(record => has_channel(record.event, name)) {
      warnings.push("no dictionary that the log uses has a channel '{name}'")
    }
  }

  if log.records.last() is some(last) and not is_end(last.event) {
    if schedule.latest_requested() is some(latest) and latest > last.time {
      warnings.push("the log stops at {last.time}, so later rows assume that nothing changed")
    }
  }

  warnings
}

fn has_channel(event: Event, name: Str) -> Bool {
  match event {
    :refresh(snapshot) => snapshot.dictionary is some(dictionary) and dictionary.has(name)
    :switch(dictionary) => dictionary.has(name)
    :change(_, _) | :loss | :end => false
  }
}

fn is_end(event: Event) -> Bool {
  event is :end or (event is :refresh(snapshot) and snapshot.dictionary is none)
}
