// The lemmas behind the claims in pack.stet.
part of pack

proof fn applied_in_turn(start: Snapshot, first: [Record], second: [Record]) {
  claim all_applied(start, first + second) == all_applied(all_applied(start, first), second)
}

proof fn appended_at_once(earlier: [Record], steps: [Record], at: Time, time: Time) {
  require every step in steps { step.time == at }
  claim snapshot_at(earlier + steps, time)
    == if at <= time {
      all_applied(snapshot_at(earlier, time), steps)
    } else {
      snapshot_at(earlier, time)
    }
}
