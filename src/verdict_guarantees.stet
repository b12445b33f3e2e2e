// What an operator can rely on in any verdict. These say nothing of how a comparison is decided.
import ./records { Snapshot }
import ./rules { Comparison, Rule }
import ./verdicts { is_fit, verdict_in }

// Whether the rule compares this channel, in a way that fits the snapshot's dictionary.
spec fn reads(rule: Rule, snapshot: Snapshot, position: Int) -> Bool {
  can_compare(rule.limit, snapshot, position)
    or (rule.condition is some(condition) and can_compare(condition, snapshot, position))
}

spec fn can_compare(comparison: Comparison, snapshot: Snapshot, position: Int) -> Bool {
  snapshot.dictionary is some(dictionary)
    and dictionary.channels.get(position) is some(channel)
    and channel.name == comparison.channel
    and is_fit(comparison, channel)
}

// A verdict of ok or broken stands whatever the stale, unknown and ill-fitting values really were.
pub proof fn a_sure_verdict_rests_on_current_values(rule: Rule, seen: Snapshot, actual: Snapshot) {
  require verdict_in(rule, seen) is not :unsure, actual.dictionary == seen.dictionary
  require every position, value in seen.values {
    if value is :current(_) and reads(rule, seen, position) { actual.values.get(position) == value }
  }

  claim verdict_in(rule, actual) == verdict_in(rule, seen)
}

// Nor can a rule be ok or broken when it has nothing current to go on.
pub proof fn nothing_current_is_unsure(rule: Rule, snapshot: Snapshot) {
  require every position, value in snapshot.values {
    value is not :current(_) or not reads(rule, snapshot, position)
  }

  claim verdict_in(rule, snapshot) is :unsure
}
