// The lemmas behind the claims in stretches.stet.
part of stretches

spec fn are_right(stretches: [Stretch], records: [Record], rule: Rule, from: Time) -> Bool {
  every stretch in stretches {
    from <= stretch.first
      and stretch.has_its_verdict(records, rule)
      and stretch.has_its_worst(records, rule)
  }
}

proof fn one_list_is_right(
  xs: [Stretch],
  ys: [Stretch],
  a: [Record],
  b: [Record],
  rule: Rule,
  from: Time,
  to: Time,
) {
  require are_whole(xs, from, to), are_whole(ys, from, to), agree(a, b, from, to)
  require are_right(xs, a, rule, from), are_right(ys, b, rule, from)
  claim xs == ys

  (x, y) = (xs[xs.size - 1], ys[ys.size - 1])
  starts_no_later(xs, y, a, b, rule, from, to)
  starts_no_later(ys, x, b, a, rule, from, to)
  one_stretch_is_right(x, y, a, b, rule)
  if xs.size > 1 and ys.size > 1 {
    one_list_is_right(xs[..xs.size - 1], ys[..ys.size - 1], a, b, rule, from, xs[xs.size - 2].last)
  }
}

// The last of these stretches is whole, so no other that ends with it can start before it.
proof fn starts_no_later(
  xs: [Stretch],
  y: Stretch,
  a: [Record],
  b: [Record],
  rule: Rule,
  from: Time,
  to: Time,
) {
  require are_whole(xs, from, to), are_right(xs, a, rule, from), agree(a, b, from, to)
  require y.has_its_verdict(b, rule), from <= y.first, y.last == to
  claim xs[xs.size - 1].first <= y.first and xs[xs.size - 1].verdict == y.verdict

  if xs.size > 1 {
    time = xs[xs.size - 2].last
    prove verdict_at(a, rule, time) == xs[xs.size - 2].verdict
  }
}

proof fn one_stretch_is_right(x: Stretch, y: Stretch, a: [Record], b: [Record], rule: Rule) {
  require x.first == y.first, x.last == y.last, x.verdict == y.verdict
  require x.has_its_worst(a, rule), y.has_its_worst(b, rule), agree(a, b, x.first, x.last)
  claim x == y
}

proof fn one_has_it(stretches: [Stretch], from: Time, to: Time, time: Time) {
  require are_whole(stretches, from, to), from <= time <= to
  claim any stretch in stretches { stretch.has(time) }

  last = stretches.size - 1
  if time < stretches[last].first {
    one_has_it(stretches[..last], from, stretches[last - 1].last, time)
  }
}

spec fn joined(earlier: Stretch, later: Stretch, operator: Operator) -> Stretch {
  got_worse =
    earlier.worst is some(a) and later.worst is some(b) and is_worse(b.reading, a.reading, operator)
  Stretch {
    ..earlier,
    last: later.last,
    worst: if got_worse { later.worst } else { earlier.worst },
  }
}

proof fn joining_keeps_the_worst(earlier: Stretch, later: Stretch, records: [Record], rule: Rule) {
  require earlier.has_its_worst(records, rule), later.has_its_worst(records, rule)
  require earlier.verdict == later.verdict, Int(later.first) == Int(earlier.last) + 1
  claim joined(earlier, later, rule.limit.operator).has_its_worst(records, rule)

  operator = rule.limit.operator
  whole = joined(earlier, later, operator)
  if earlier.worst is some(a) and later.worst is some(b) and whole.worst is some(worst) {
    prove every time: Time {
      if whole.has(time) { worst.stands_against(records, rule, time) }
    } by {
      if reading_at(records, rule, time) is some(other) {
        if time <= earlier.last {
          readings_are_ordered(other, a.reading, b.reading, operator)
        } else {
          readings_are_ordered(other, b.reading, a.reading, operator)
        }
      }
    }
  }
}
