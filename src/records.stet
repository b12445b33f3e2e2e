// What a log holds, and what it means. The spec functions here define the snapshot at each time,
// and the other modules' claims are stated in terms of them.
part proofs/records

import ./dictionaries { Dictionary }
import ./times { Time }

// What's known of one channel. A stale value was current until the signal was lost.
pub type Value = unknown | current(raw: Int) | stale(raw: Int, lost_at: Time)

// `values` has one item for each of the dictionary's channels, and is empty if there's none.
pub data Snapshot { dictionary: Frozen<Dictionary>? = none, values: List<Value> = [] }

// A line that changes several channels is held as one record for each.
pub type Event =
  | change(channel: Size, raw: Int)  // `channel` is a position in the dictionary that's in force.
  | refresh(Snapshot)
  | loss
  | switch(Frozen<Dictionary>)
  | end

pub data Record { time: Time, event: Event }

pub spec fn is_in_order(records: [Record]) -> Bool {
  every i in 0..records.size, j in i..records.size { records[i].time <= records[j].time }
}

pub type Log { pub readonly records: List<Record> = [] }
  claim is_in_order(@records)

pub fn Log.new() -> Log { Log {} }

// Returns false, and adds nothing, if the record is earlier than the last one.
pub fn Log.add(edit self, take record: Record) -> Bool {
  claim result == (old @records).all(earlier => earlier.time <= (old record).time)
  claim @records == if result { old @records + [old record] } else { old @records }

  if @records.last() is some(last) and record.time < last.time { return false }
  @records.push(record)
  true
}

// Only a value that was current takes this loss's time.
pub spec fn lost(value: Value, time: Time) -> Value {
  if value is :current(raw) { :stale(raw, time) } else { value }
}

// What one record makes of the snapshot before it.
pub spec fn applied(before: Snapshot, record: Record) -> Snapshot {
  match record.event {
    :change(channel, raw) => if channel < before.values.size {
      Snapshot { ..before, values: before.values.with_item_at(channel, :current(raw)) }
    } else {
      before
    }
    :refresh(snapshot) => snapshot
    :loss => Snapshot { ..before, values: before.values.map(value => lost(value, record.time)) }
    :switch(dictionary) => Snapshot {
      dictionary,
      values: dictionary.channels.map(_ => Value.unknown),
    }
    :end => Snapshot {}
  }
}

// What these records make of a snapshot, one after another, whatever their times.
pub spec fn all_applied(start: Snapshot, steps: [Record]) -> Snapshot {
  last = steps.last() else return start
  applied(all_applied(start, steps[..steps.size - 1]), last)
}

// The snapshot at a time is what's left by all the records up to and including that time.
pub spec fn snapshot_at(records: [Record], time: Time) -> Snapshot {
  last = records.last() else return Snapshot {}
  before = snapshot_at(records[..records.size - 1], time)
  if last.time <= time { applied(before, last) } else { before }
}

// A change has to be for a channel of the dictionary that's in force.
pub fn Snapshot.apply(edit self, record: Record) {
  claim self == applied(old self, record)

  match record.event {
    :change(channel, raw) => @values[channel] = :current(raw)
    :refresh(snapshot) => self = snapshot
    :loss => @values = @values.map(value => value.after_loss(record.time))
    :switch(dictionary) => self = Snapshot {
      dictionary,
      values: dictionary.channels.map(_ => Value.unknown),
    }
    :end => self = Snapshot {}
  }
}

fn Value.after_loss(self, time: Time) -> Value {
  match self {
    :current(raw) => :stale(raw, time)
    :stale(_, _) | :unknown => self
  }
}
