// Chooses the times of a table's rows, and gives the snapshot at each.
part proofs/schedule

import ./intervals { Bounds }
import ./records { Log, Record, Snapshot, snapshot_at }
import ./replay { Replay }
import ./times { Time }

pub type Step = Duration where it > 0s, "has to be at least 1us"

pub type Schedule = at(List<Time>) | regular(Step, Bounds) | each_record(Bounds)

// Whether a table has a row for this time.
pub spec fn Schedule.includes(self, records: [Record], time: Time) -> Bool {
  match self {
    :at(requested) => requested.has(time)
    :regular(step, bounds) => {
      first = (bounds.from else records.first()?.time) else return false
      last = (bounds.to else records.last()?.time) else return false
      first <= time <= last and (Int(time) - Int(first)) % step.micros() == 0
    }
    :each_record(bounds) => records.any(record => record.time == time)
      and (bounds.from is not some(first) or first <= time)
      and (bounds.to is not some(last) or time <= last)
  }
}

// Only one snapshot is held at a time.
pub fn each_snapshot<E>(log: Log, schedule: Schedule, visit: fn(Time, Snapshot) fails E) {
  // Each time is visited with its own snapshot.
  claim before call_visit(time, snapshot, _) { snapshot == snapshot_at(log.records, time) }

  // The times are just those that were asked for, in order and once each.
  claim before call_visit(time, _, _) { schedule.includes(log.records, time) }
  claim before call_visit(time, _, _) {
    every call_visit(earlier, _, _) returned _ { earlier < time }
  }

  claim if succeeds {
    every time: Time {
      if schedule.includes(log.records, time) { call_visit(time) returned _ }
    }
  }

  var replay = Replay.new(log, Time.earliest())
  match schedule {
    :at(requested) => {
      var times = requested.sorted()
      times.dedup()
      for i, time in times {
        invariant every done in 0..i { call_visit(times[done]) returned _ }

        visit_at(edit replay, time, visit)
      }
    }
    :regular(step, bounds) => {
      last = (bounds.to else log.records.last()?.time) else return
      first = (bounds.from else log.records.first()?.time) else return
      var next: Time? = first
      while next is some(time) and time <= last {
        invariant every done: Time {
          if schedule.includes(log.records, done) and (next is not some(due) or done < due) {
            call_visit(done) returned _
          }
        }

        invariant next is not some(due)
          or (first <= due and (Int(due) - Int(first)) % step.micros() == 0)

        prove every other: Time {
          if schedule.includes(log.records, other) and other > time {
            Int(other) >= Int(time) + step.micros()
          }
        } by {
          multiples_are_apart(Int(time) - Int(first), Int(other) - Int(first), step.micros())
        }

        visit_at(edit replay, time, visit)
        next = time.plus(step)
      }
    }
    :each_record(bounds) => for i, record in log.records {
      invariant every call_visit(earlier, _, _) returned _ {
        i > 0 and earlier <= log.records[i - 1].time
      }

      is_repeat = i > 0 and log.records[i - 1].time == record.time
      if not is_repeat and bounds.contains(record.time) {
        visit_at(edit replay, record.time, visit)
      }
    }
  }
}

fn visit_at<E>(edit replay: Replay, time: Time, visit: fn(Time, Snapshot) fails E) {
  replay.advance(time)
  call_visit(time, replay.snapshot, visit)
}

// A claim can't name a parameter's calls, so they all go through this.
fn call_visit<E>(time: Time, snapshot: Snapshot, visit: fn(Time, Snapshot) fails E) {
  visit(time, snapshot)
}

// Returns none if the log's own records decide where the table stops.
pub fn Schedule.latest_requested(self) -> Time? {
  match self {
    :at(times) => times.max()
    :regular(_, bounds) => bounds.to
    :each_record(_) => none
  }
}
