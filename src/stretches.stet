// Divides an interval into stretches that each have one verdict on a rule.
part proofs/stretches

import ./per_dictionary { PerDictionary }
import ./readings { Reading, is_worse, readings_are_ordered }
import ./records { Log, Record, snapshot_at }
import ./replay { Replay }
import ./rules { Operator, Rule }
import ./times { Time }
import ./verdicts { Judge, Verdict, reading_in, verdict_in }

// `first` and `last` are both inside the stretch. Only one that's broken has a `worst`.
pub data Stretch { verdict: Verdict, first: Time, last: Time, worst: Worst? = none }

// The value that broke a limit most, and the first time that the channel had it.
pub data Worst { reading: Reading, time: Time }

pub spec fn verdict_at(records: [Record], rule: Rule, time: Time) -> Verdict {
  verdict_in(rule, snapshot_at(records, time))
}

pub spec fn Stretch.has(self, time: Time) -> Bool { @first <= time <= @last }

// Whether the stretch has an instant, and its verdict is that of each one.
pub spec fn Stretch.has_its_verdict(self, records: [Record], rule: Rule) -> Bool {
  @first <= @last and every time: Time {
    if @has(time) { verdict_at(records, rule, time) == @verdict }
  }
}

spec fn reading_at(records: [Record], rule: Rule, time: Time) -> Reading? {
  reading_in(rule.limit, snapshot_at(records, time))
}

// Whether the value at this time is no worse, and is better if it came earlier.
spec fn Worst.stands_against(self, records: [Record], rule: Rule, time: Time) -> Bool {
  reading_at(records, rule, time) is some(other)
    and not is_worse(other, @reading, rule.limit.operator)
    and (time >= @time or is_worse(@reading, other, rule.limit.operator))
}

pub spec fn Stretch.has_its_worst(self, records: [Record], rule: Rule) -> Bool {
  worst = @worst else return @verdict is not :broken
  @verdict is :broken
    and @has(worst.time)
    and reading_at(records, rule, worst.time) == worst.reading
    and every time: Time {
      if @has(time) { worst.stands_against(records, rule, time) }
    }
}

// Whether each stretch starts just after the one before, and has another verdict.
pub spec fn are_whole(stretches: [Stretch], from: Time, to: Time) -> Bool {
  stretches.size > 0
    and stretches[0].first == from
    and stretches[stretches.size - 1].last == to
    and every i in 1..stretches.size {
      Int(stretches[i].first) == Int(stretches[i - 1].last) + 1
        and stretches[i].verdict != stretches[i - 1].verdict
    }
}

// Both `from` and `to` are inside the interval.
pub fn find(log: Log, rule: Rule, from: Time, to: Time) -> List<Stretch> {
  require from <= to

  claim are_whole(result, from, to)
  claim every stretch in result { stretch.has_its_verdict(log.records, rule) }
  claim every stretch in result { stretch.has_its_worst(log.records, rule) }

  claim every stretch in result { from <= stretch.first and stretch.last <= to }

  // No instant is left out, however brief.
  claim every time: Time {
    if from <= time <= to {
      any stretch in result {
        stretch.has(time) and stretch.verdict == verdict_at(log.records, rule, time)
      }
    }
  } by {
    one_has_it(result, from, to, time)
  }

  var stretches = List<Stretch>(), replay = Replay.new(log, from)
  var judges = PerDictionary<Judge>.new()
  loop {
    invariant every _, known in judges.entries {
      known.value.rule == rule and known.value.dictionary == known.dictionary
    }

    invariant every stretch in stretches { stretch.has_its_verdict(log.records, rule) }

    // This holds of the last stretch too, although the next piece may still extend it.
    invariant every stretch in stretches { stretch.has_its_worst(log.records, rule) }
    invariant if stretches.last() is some(open) {
      are_whole(stretches, from, open.last) and Int(replay.time) == Int(open.last) + 1
    } else {
      replay.time == from
    }

    dictionary = replay.snapshot.dictionary
    judge = judges.get_or_make(dictionary, () => Judge.new(rule, dictionary))
    piece = next_piece(edit replay, judge, to)
    is_last = piece.last == to
    prove if stretches.last() is some(open) and open.verdict == piece.verdict {
      joined(open, piece, rule.limit.operator).has_its_worst(log.records, rule)
    } by {
      joining_keeps_the_worst(stretches[stretches.size - 1], piece, log.records, rule)
    }

    extend(edit stretches, piece, rule.limit.operator)
    if is_last { return stretches }
  }
}

// Plays on until the verdict or the dictionary changes, and returns the stretch before that.
fn next_piece(edit replay: Replay, judge: Judge, to: Time) -> Stretch {
  proved require replay.time <= to and replay.snapshot.dictionary == judge.dictionary
  claim replay.records == old replay.records
  claim result.first == old replay.time and result.last <= to
  claim result.last == to or Int(replay.time) == Int(result.last) + 1
  claim result.has_its_verdict(replay.records, judge.rule)
  claim result.has_its_worst(replay.records, judge.rule)

  var piece = Stretch { verdict: judge.verdict(replay.snapshot), first: replay.time, last: to }
  if piece.verdict is :broken {
    piece.worst = Worst { reading: judge.reading(replay.snapshot), time: replay.time }
  }

  while replay.next_time() is some(time) and time <= to {
    invariant replay.records == old replay.records and replay.time <= to
    invariant Stretch { ..piece, last: replay.time }.has_its_verdict(replay.records, judge.rule)
    invariant Stretch { ..piece, last: replay.time }.has_its_worst(replay.records, judge.rule)

    spec so_far = Stretch { ..piece, last: Time(Int(time) - 1) }
    prove so_far.has_its_worst(replay.records, judge.rule)
    replay.advance(time)
    if replay.snapshot.dictionary != judge.dictionary
        or judge.verdict(replay.snapshot) != piece.verdict {
      piece.last = Time(Int(time) - 1)
      break
    }

    if edit piece.worst is some(worst) {
      now = Worst { reading: judge.reading(replay.snapshot), time }
      spec instant = Stretch { verdict: :broken, first: time, last: time, worst: now }
      proof joining_keeps_the_worst(so_far, instant, replay.records, judge.rule)
      worst.update(now, judge.rule.limit.operator)
    }
  }

  piece
}

// A stretch goes on across a change of dictionary, if its verdict does.
fn extend(edit stretches: List<Stretch>, take piece: Stretch, operator: Operator) {
  claim stretches
    == if (old stretches).last() is some(open) and open.verdict == (old piece).verdict {
      (old stretches).with_item_at(old stretches.size - 1, joined(open, old piece, operator))
    } else {
      old stretches + [old piece]
    }

  if edit stretches.last() is some(open) and open.verdict == piece.verdict {
    open.last = piece.last
    if edit open.worst is some(worst) and piece.worst is some(later) {
      worst.update(later, operator)
    }
  } else {
    stretches.push(piece)
  }
}

fn Worst.update(edit self, later: Worst, operator: Operator) {
  if later.reading.is_worse_than(@reading, operator) { self = later }
}

// Packing, expanding and cutting keep a log's snapshots, so by this they keep its stretches too.
pub proof fn only_the_snapshots_matter(a: Log, b: Log, rule: Rule, from: Time, to: Time) {
  require from <= to, agree(a.records, b.records, from, to)
  claim if find(a, rule, from, to) returns of_a and find(b, rule, from, to) returns of_b {
    of_a == of_b
  }

  if find(a, rule, from, to) returns xs and find(b, rule, from, to) returns ys {
    one_list_is_right(xs, ys, a.records, b.records, rule, from, to)
  }
}

pub spec fn agree(a: [Record], b: [Record], from: Time, to: Time) -> Bool {
  every time: Time {
    if from <= time <= to { snapshot_at(a, time) == snapshot_at(b, time) }
  }
}
