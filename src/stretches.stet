// Divides an interval into stretches that each have one verdict on a rule.
import ./readings { Reading }
import ./records { Log }
import ./replay { Replay }
import ./rules { Operator, Rule }
import ./times { Time }
import ./verdicts { Judge, Verdict }

// `first` and `last` are both inside the stretch. Only one that's broken has a `worst`.
pub data Stretch { verdict: Verdict, first: Time, last: Time, worst: Worst? = none }

// The value that broke a limit most, and the first time that the channel had it.
pub data Worst { reading: Reading, time: Time }

// Both `from` and `to` are inside the interval.
pub fn find(log: Log, rule: Rule, from: Time, to: Time) -> List<Stretch> {
  require from <= to

  var stretches = List<Stretch>(), replay = Replay.new(log, from)
  var judges = Map<Text, Judge>()  // by the dictionary's name, which is unique in a log
  loop {
    dictionary = replay.snapshot.dictionary
    judge = judges.get_or_insert_by(dictionary?.name else "", () => Judge.new(rule, dictionary))
    piece = next_piece(edit replay, judge, to)
    is_last = piece.last == to
    extend(edit stretches, piece, rule.limit.operator)
    if is_last { return stretches }
  }
}

// Plays on until the verdict or the dictionary changes, and returns the stretch before that.
fn next_piece(edit replay: Replay, judge: Judge, to: Time) -> Stretch {
  var piece = Stretch { verdict: judge.verdict(replay.snapshot), first: replay.time, last: to }
  if piece.verdict is :broken {
    piece.worst = Worst { reading: judge.reading(replay.snapshot), time: replay.time }
  }

  while replay.next_time() is some(time) and time <= to {
    replay.advance(time)
    if replay.snapshot.dictionary != judge.dictionary
        or judge.verdict(replay.snapshot) != piece.verdict {
      piece.last = Time(Int(time) - 1)
      break
    }

    if edit piece.worst is some(worst) {
      worst.update(
        Worst { reading: judge.reading(replay.snapshot), time },
        judge.rule.limit.operator,
      )
    }
  }

  piece
}

// A stretch goes on across a change of dictionary, if its verdict does.
fn extend(edit stretches: List<Stretch>, take piece: Stretch, operator: Operator) {
  if edit stretches.last() is some(open) and open.verdict == piece.verdict {
    open.last = piece.last
    if edit open.worst is some(worst) and piece.worst is some(later) {
      worst.update(later, operator)
    }
  } else {
    stretches.push(piece)
  }
}

fn Worst.update(edit self, later: Worst, operator: Operator) {
  if later.reading.is_worse_than(@reading, operator) { self = later }
}
