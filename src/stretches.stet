// Divides an interval into stretches that each have one verdict on a rule.
import ./readings { Reading, is_worse, readings_are_ordered }
import ./records { Log, Record, snapshot_at }
import ./replay { Replay }
import ./rules { Operator, Rule }
import ./times { Time }
import ./verdicts { Judge, Verdict, reading_in, verdict_in }

// `first` and `last` are both inside the stretch. Only one that's broken has a `worst`.
pub data Stretch { verdict: Verdict, first: Time, last: Time, worst: Worst? = none }

// The value that broke a limit most, and the first time that the channel had it.
pub data Worst { reading: Reading, time: Time }

pub spec fn verdict_at(records: [Record], rule: Rule, time: Time) -> Verdict {
  verdict_in(rule, snapshot_at(records, time))
}

pub spec fn Stretch.has(self, time: Time) -> Bool { @first <= time <= @last }

// Whether the stretch has an instant, and its verdict is that of each one.
pub spec fn Stretch.has_its_verdict(self, records: [Record], rule: Rule) -> Bool {
  @first <= @last and every time: Time {
    if @has(time) { verdict_at(records, rule, time) == @verdict }
  }
}

spec fn reading_at(records: [Record], rule: Rule, time: Time) -> Reading? {
  reading_in(rule.limit, snapshot_at(records, time))
}

// Whether the value at this time is no worse, and is better if it came earlier.
spec fn Worst.stands_against(self, records: [Record], rule: Rule, time: Time) -> Bool {
  reading_at(records, rule, time) is some(other)
    and not is_worse(other, @reading, rule.limit.operator)
    and (time >= @time or is_worse(@reading, other, rule.limit.operator))
}

pub spec fn Stretch.has_its_worst(self, records: [Record], rule: Rule) -> Bool {
  worst = @worst else return @verdict is not :broken
  @verdict is :broken
    and @has(worst.time)
    and reading_at(records, rule, worst.time) == worst.reading
    and every time: Time {
      if @has(time) { worst.stands_against(records, rule, time) }
    }
}

// Whether each stretch starts just after the one before, and has another verdict.
pub spec fn are_whole(stretches: [Stretch], from: Time, to: Time) -> Bool {
  stretches.size > 0
    and stretches[0].first == from
    and stretches[stretches.size - 1].last == to
    and every i in 1..stretches.size {
      Int(stretches[i].first) == Int(stretches[i - 1].last) + 1
        and stretches[i].verdict != stretches[i - 1].verdict
    }
}

// Both `from` and `to` are inside the interval.
pub fn find(log: Log, rule: Rule, from: Time, to: Time) -> List<Stretch> {
  require from <= to

  claim are_whole(result, from, to)
  claim every stretch in result { stretch.has_its_verdict(log.records, rule) }
  claim every stretch in result { stretch.has_its_worst(log.records, rule) }

  claim every stretch in result { from <= stretch.first and stretch.last <= to }

  // No instant is left out, however brief.
  claim every time: Time {
    if from <= time <= to {
      any stretch in result {
        stretch.has(time) and stretch.verdict == verdict_at(log.records, rule, time)
      }
    }
  } by {
    one_has_it(result, from, to, time)
  }

  var stretches = List<Stretch>(), replay = Replay.new(log, from)
  var judges = Map<Text, Judge>()  // by the dictionary's name, which is unique in a log
  loop {
    invariant replay.records == log.records and replay.time <= to
    invariant from <= replay.time
    invariant every stretch in stretches { from <= stretch.first and stretch.last <= to }
    invariant every _, known in judges { known.rule == rule }
    invariant every stretch in stretches { stretch.has_its_verdict(log.records, rule) }
    invariant every stretch in stretches { stretch.has_its_worst(log.records, rule) }
    invariant if stretches.last() is some(open) {
      are_whole(stretches, from, open.last) and Int(replay.time) == Int(open.last) + 1
    } else {
      replay.time == from
    }

    dictionary = replay.snapshot.dictionary
    judge = judges.get_or_insert_by(dictionary?.name else "", () => Judge.new(rule, dictionary))
    piece = next_piece(edit replay, judge, to)
    is_last = piece.last == to
    prove if stretches.last() is some(open) and open.verdict == piece.verdict {
      joined(open, piece, rule.limit.operator).has_its_worst(log.records, rule)
    } by {
      joining_keeps_the_worst(stretches[stretches.size - 1], piece, log.records, rule)
    }

    extend(edit stretches, piece, rule.limit.operator)
    if is_last { return stretches }
  }
}

// Plays on until the verdict or the dictionary changes, and returns the stretch before that.
fn next_piece(edit replay: Replay, judge: Judge, to: Time) -> Stretch {
  proved require replay.time <= to
  claim replay.records == old replay.records
  claim result.first == old replay.time and result.last <= to
  claim result.last == to or Int(replay.time) == Int(result.last) + 1
  claim result.has_its_verdict(replay.records, judge.rule)
  claim result.has_its_worst(replay.records, judge.rule)

  var piece = Stretch { verdict: judge.verdict(replay.snapshot), first: replay.time, last: to }
  if piece.verdict is :broken {
    piece.worst = Worst { reading: judge.reading(replay.snapshot), time: replay.time }
  }

  while replay.next_time() is some(time) and time <= to {
    invariant replay.records == old replay.records and replay.time <= to
    invariant piece.first == old replay.time and piece.last == to
    invariant Stretch { ..piece, last: replay.time }.has_its_verdict(replay.records, judge.rule)
    invariant Stretch { ..piece, last: replay.time }.has_its_worst(replay.records, judge.rule)

    spec so_far = Stretch { ..piece, last: Time(Int(time) - 1) }
    prove so_far.has_its_worst(replay.records, judge.rule)
    replay.advance(time)
    if replay.snapshot.dictionary != judge.dictionary
        or judge.verdict(replay.snapshot) != piece.verdict {
      piece.last = Time(Int(time) - 1)
      break
    }

    if edit piece.worst is some(worst) {
      now = Worst { reading: judge.reading(replay.snapshot), time }
      spec instant = Stretch { verdict: :broken, first: time, last: time, worst: now }
      proof joining_keeps_the_worst(so_far, instant, replay.records, judge.rule)
      worst.update(now, judge.rule.limit.operator)
    }
  }

  piece
}

// A stretch goes on across a change of dictionary, if its verdict does.
fn extend(edit stretches: List<Stretch>, take piece: Stretch, operator: Operator) {
  claim stretches
    == if (old stretches).last() is some(open) and open.verdict == (old piece).verdict {
      (old stretches).with_item_at(old stretches.size - 1, joined(open, old piece, operator))
    } else {
      old stretches + [old piece]
    }

  if edit stretches.last() is some(open) and open.verdict == piece.verdict {
    open.last = piece.last
    if edit open.worst is some(worst) and piece.worst is some(later) {
      worst.update(later, operator)
    }
  } else {
    stretches.push(piece)
  }
}

fn Worst.update(edit self, later: Worst, operator: Operator) {
  if later.reading.is_worse_than(@reading, operator) { self = later }
}

// Packing, expanding and cutting keep a log's snapshots, so by this they keep its stretches too.
pub proof fn only_the_snapshots_matter(a: Log, b: Log, rule: Rule, from: Time, to: Time) {
  require from <= to, agree(a.records, b.records, from, to)
  claim if find(a, rule, from, to) returns of_a and find(b, rule, from, to) returns of_b {
    of_a == of_b
  }

  if find(a, rule, from, to) returns xs and find(b, rule, from, to) returns ys {
    one_list_is_right(xs, ys, a.records, b.records, rule, from, to)
  }
}

pub spec fn agree(a: [Record], b: [Record], from: Time, to: Time) -> Bool {
  every time: Time {
    if from <= time <= to { snapshot_at(a, time) == snapshot_at(b, time) }
  }
}

spec fn are_right(stretches: [Stretch], records: [Record], rule: Rule, from: Time) -> Bool {
  every stretch in stretches {
    from <= stretch.first
      and stretch.has_its_verdict(records, rule)
      and stretch.has_its_worst(records, rule)
  }
}

proof fn one_list_is_right(
  xs: [Stretch],
  ys: [Stretch],
  a: [Record],
  b: [Record],
  rule: Rule,
  from: Time,
  to: Time,
) {
  require are_whole(xs, from, to), are_whole(ys, from, to), agree(a, b, from, to)
  require are_right(xs, a, rule, from), are_right(ys, b, rule, from)
  claim xs == ys

  (x, y) = (xs[xs.size - 1], ys[ys.size - 1])
  starts_no_later(xs, y, a, b, rule, from, to)
  starts_no_later(ys, x, b, a, rule, from, to)
  one_stretch_is_right(x, y, a, b, rule)
  if xs.size > 1 and ys.size > 1 {
    one_list_is_right(xs[..xs.size - 1], ys[..ys.size - 1], a, b, rule, from, xs[xs.size - 2].last)
  }
}

// The last of these stretches is whole, so no other that ends with it can start before it.
proof fn starts_no_later(
  xs: [Stretch],
  y: Stretch,
  a: [Record],
  b: [Record],
  rule: Rule,
  from: Time,
  to: Time,
) {
  require are_whole(xs, from, to), are_right(xs, a, rule, from), agree(a, b, from, to)
  require y.has_its_verdict(b, rule), from <= y.first, y.last == to
  claim xs[xs.size - 1].first <= y.first and xs[xs.size - 1].verdict == y.verdict

  prove verdict_at(a, rule, to) == verdict_at(b, rule, to)

  if xs.size > 1 {
    time = xs[xs.size - 2].last
    prove verdict_at(a, rule, time) == xs[xs.size - 2].verdict
    prove verdict_at(a, rule, time) == verdict_at(b, rule, time)
  }
}

proof fn one_stretch_is_right(x: Stretch, y: Stretch, a: [Record], b: [Record], rule: Rule) {
  require x.first == y.first, x.last == y.last, x.verdict == y.verdict
  require x.has_its_worst(a, rule), y.has_its_worst(b, rule), agree(a, b, x.first, x.last)
  claim x == y

  if x.worst is some(of_x) and y.worst is some(of_y) {
    prove of_x.stands_against(a, rule, of_y.time) and of_y.stands_against(b, rule, of_x.time)
    prove reading_at(a, rule, of_y.time) == of_y.reading
      and reading_at(b, rule, of_x.time) == of_x.reading
  }
}

proof fn one_has_it(stretches: [Stretch], from: Time, to: Time, time: Time) {
  require are_whole(stretches, from, to), from <= time <= to
  claim any stretch in stretches { stretch.has(time) }

  last = stretches.size - 1
  if time < stretches[last].first {
    one_has_it(stretches[..last], from, stretches[last - 1].last, time)
  }
}

spec fn joined(earlier: Stretch, later: Stretch, operator: Operator) -> Stretch {
  got_worse =
    earlier.worst is some(a) and later.worst is some(b) and is_worse(b.reading, a.reading, operator)
  Stretch {
    ..earlier,
    last: later.last,
    worst: if got_worse { later.worst } else { earlier.worst },
  }
}

proof fn joining_keeps_the_worst(earlier: Stretch, later: Stretch, records: [Record], rule: Rule) {
  require earlier.has_its_worst(records, rule), later.has_its_worst(records, rule)
  require earlier.verdict == later.verdict, Int(later.first) == Int(earlier.last) + 1
  claim joined(earlier, later, rule.limit.operator).has_its_worst(records, rule)

  operator = rule.limit.operator
  whole = joined(earlier, later, operator)
  if earlier.worst is some(a) and later.worst is some(b) and whole.worst is some(worst) {
    prove every time: Time {
      if whole.has(time) { worst.stands_against(records, rule, time) }
    } by {
      if reading_at(records, rule, time) is some(other) {
        if time <= earlier.last {
          readings_are_ordered(other, a.reading, b.reading, operator)
        } else {
          readings_are_ordered(other, b.reading, a.reading, operator)
        }
      }
    }
  }
}
