// Rewrites a log as one full refresh for each record's time.
import ./records { Log, Record, Snapshot, nothing_happens_between, snapshot_at }
import ./replay { Replay }
import ./times { Time }

// An expanded log can be many times the original's size, so its records are made one at a time.
pub type Expansion {
  replay: Replay,
  done: Size = 0,  // how many of the original records have been covered
  given: ProofOnly<List<Record>> = proof_only([]),  // all that `next` has returned
}
  claim @done <= @replay.records.size
  claim every i in @done..@replay.records.size {
    @replay.time <= @replay.records[i].time
      and every refresh in @given { refresh.time < @replay.records[i].time }
  }
  claim every i in 0..@done, j in @done..@replay.records.size {
    @replay.records[i].time < @replay.records[j].time
  }
  claim every time: Time {
    if @done == @replay.records.size or time < @replay.records[@done].time {
      snapshot_at(@given, time) == snapshot_at(@replay.records, time)
    }
  }

pub fn Expansion.new(log: Log) -> Expansion {
  claim result.replay.records == log.records and result.given.size == 0

  Expansion { replay: Replay.new(log, Time.earliest()) }
}

pub fn Expansion.next(edit self) -> Record? {
  claim @replay.records == old @replay.records
  claim @given == if result is some(record) { old @given + [record] } else { old @given }

  // Each record is a full refresh at one of the original's times, and later than those before it.
  claim if result is some(record) {
    record.event == :refresh(snapshot_at(@replay.records, record.time))
      and @replay.records.any(original => original.time == record.time)
      and every earlier in old @given { earlier.time < record.time }
  }

  // Once there are no more, those that were given have the original's snapshots.
  claim if result is none {
    every time: Time {
      snapshot_at(@given, time) == snapshot_at(@replay.records, time)
    }
  }

  now = (try @replay.records.get(@done)).time
  @replay.advance(now)
  @done = @replay.played
  record = Record { time: now, event: :refresh(@replay.snapshot) }
  prove every time: Time {
    if now <= time and (@done == @replay.records.size or time < @replay.records[@done].time) {
      snapshot_at(@replay.records, time) == snapshot_at(@replay.records, now)
    }
  } by {
    nothing_happens_between(@replay.records, now, time)
  }

  @given = proof_only(@given + [record])
  record
}
