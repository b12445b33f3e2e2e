// Reports when a log broke each rule, and when it can't tell.
import decimal
import ./intervals { Bounds, Interval }
import ./records { Log, Record }
import ./replay { Replay }
import ./rules { Rule }
import ./stretches { Stretch, verdict_at }
import ./times { Time }
import ./verdicts { Verdict }

// Fills in the bounds that were left out. Returns none if that leaves no instant to check.
pub fn interval_for(log: Log, bounds: Bounds) -> Interval? {
  from = try (bounds.from else log.records.first()?.time)
  to = try (bounds.to else default_last_instant(log))
  if from <= to { Interval { from, to } } else { none }
}

// Nothing is known at the time of an end, so every rule would be unsure then.
fn default_last_instant(log: Log) -> Time? {
  time = (try log.records.last()).time
  if Replay.new(log, time).snapshot.dictionary is none { time.plus(-1us) } else { time }
}

spec fn is_ever(verdict: Verdict, records: [Record], rules: [Rule], interval: Interval) -> Bool {
  any rule in rules {
    any time: Time {
      interval.from <= time <= interval.to and verdict_at(records, rule, time) == verdict
    }
  }
}

spec fn overall_verdict(records: [Record], rules: [Rule], interval: Interval) -> Verdict {
  if is_ever(:broken, records, rules, interval) { return :broken }
  if is_ever(:unsure, records, rules, interval) { :unsure } else { :ok }
}

// Returns :broken if any rule ever is, or else :unsure if any is.
pub fn write_report<E>(
  log: Log,
  rules: [Rule],
  interval: Interval,
  add: fn([u8]) fails E,
) -> Verdict {
  claim if succeeds { result == overall_verdict(log.records, rules, interval) }

  var overall = Verdict.ok
  for at, rule in rules {
    invariant overall == overall_verdict(log.records, rules[..at], interval)

    found = stretches.find(log, rule, interval.from, interval.to)
    write_rule(rule, found, interval.to, add)
    if found.any(stretch => stretch.verdict is :broken) {
      overall = :broken
    } else if overall is :ok and found.any(stretch => stretch.verdict is :unsure) {
      overall = :unsure
    }
  }

  overall
}

fn write_rule<E>(rule: Rule, found: [Stretch], to: Time, add: fn([u8]) fails E) {
  add("rule {rule}\n")
  for stretch in found {
    if stretch.verdict is not :ok { add(stretch_line(stretch, to)) }
  }

  totals = Verdict.all.map(verdict => {
    micros =
      found.sum(stretch => if stretch.verdict == verdict { duration(stretch, to) } else { 0 })
    "{verdict.name} {seconds(micros)}"
  })

  add("total {totals.join(" ")}\n")
}

fn stretch_line(stretch: Stretch, to: Time) -> Text {
  var line =
    "{stretch.verdict.name} {stretch.first} {stop(stretch, to)} {seconds(duration(stretch, to))}"
  if stretch.worst is some(worst) {
    line.add(" {worst.reading.channel.show(worst.reading.raw)} {worst.time}")
  }

  line.push('\n')
  line
}

// When the verdict next differs, or the interval's last instant if that's sooner.
fn stop(stretch: Stretch, to: Time) -> Time { Time(min(Int(stretch.last) + 1, Int(to))) }

fn duration(stretch: Stretch, to: Time) -> Int { Int(stop(stretch, to)) - Int(stretch.first) }

fn seconds(micros: Int) -> Text { decimal.text(micros, 6) }
