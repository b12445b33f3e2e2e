// Divides an interval into stretches that each have one verdict on a rule.
import ./records { Log }
import ./replay { Replay }
import ./rules { Rule }
import ./times { Time }
import ./verdicts { Judge, Verdict }

// `first` and `last` are both inside the stretch.
pub data Stretch { verdict: Verdict, first: Time, last: Time }

// Both `from` and `to` are inside the interval.
pub fn find(log: Log, rule: Rule, from: Time, to: Time) -> List<Stretch> {
  require from <= to

  var stretches = List<Stretch>(), replay = Replay.new(log, from)
  var judges = Map<Text, Judge>()  // by the dictionary's name, which is unique in a log
  loop {
    dictionary = replay.snapshot.dictionary
    judge = judges.get_or_insert_by(dictionary?.name else "", () => Judge.new(rule, dictionary))
    piece = next_piece(edit replay, judge, to)
    is_last = piece.last == to
    extend(edit stretches, piece)
    if is_last { return stretches }
  }
}

// Plays on until the verdict or the dictionary changes, and returns the stretch before that.
fn next_piece(edit replay: Replay, judge: Judge, to: Time) -> Stretch {
  var piece = Stretch { verdict: judge.verdict(replay.snapshot), first: replay.time, last: to }
  while replay.next_time() is some(time) and time <= to {
    replay.advance(time)
    if replay.snapshot.dictionary != judge.dictionary
        or judge.verdict(replay.snapshot) != piece.verdict {
      piece.last = Time(Int(time) - 1)
      break
    }
  }

  piece
}

// A stretch goes on across a change of dictionary, if its verdict does.
fn extend(edit stretches: List<Stretch>, take piece: Stretch) {
  if edit stretches.last() is some(open) and open.verdict == piece.verdict {
    open.last = piece.last
  } else {
    stretches.push(piece)
  }
}
