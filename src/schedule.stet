// Chooses the times of a table's rows, and gives the snapshot at each.
import ./records { Log, Snapshot }
import ./replay { Replay }
import ./times { Time }

pub type Step = Duration where it > 0s, "has to be at least 1us"

// Both bounds are included. One that's left out is the time of the log's first or last record.
pub data Bounds { from: Time? = none, to: Time? = none }

pub type Schedule = at(List<Time>) | regular(Step, Bounds) | each_record(Bounds)

// Visits the times in order, and each only once. Only one snapshot is held at a time.
pub fn each_snapshot<E>(log: Log, schedule: Schedule, visit: fn(Time, Snapshot) fails E) {
  var replay = Replay.new(log, Time.earliest())
  schedule.each_time(log, time => {
    replay.advance(time)
    visit(time, replay.snapshot)
  })
}

fn Schedule.each_time<E>(self, log: Log, visit: fn(Time) fails E) {
  match self {
    :at(requested) => {
      var times = requested.sorted()
      times.dedup()
      for time in times { visit(time) }
    }
    :regular(step, bounds) => {
      last = (bounds.to else log.records.last()?.time) else return
      var next = bounds.from else log.records.first()?.time
      while next is some(time) and time <= last {
        visit(time)
        next = time.plus(step)
      }
    }
    :each_record(bounds) => for i, record in log.records {
      is_repeat = i > 0 and log.records[i - 1].time == record.time
      if not is_repeat and bounds.contains(record.time) { visit(record.time) }
    }
  }
}

// Returns none if the log's own records decide where the table stops.
pub fn Schedule.latest_requested(self) -> Time? {
  match self {
    :at(times) => times.max()
    :regular(_, bounds) => bounds.to
    :each_record(_) => none
  }
}

fn Bounds.contains(self, time: Time) -> Bool { (@from else time) <= time <= (@to else time) }
