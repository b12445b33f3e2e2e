// Judges a rule in one snapshot.
import ./dictionaries { Channel, Dictionary }
import ./exact { Threshold }
import ./readings { Reading }
import ./records { Snapshot }
import ./rules { Comparison, Operator, Rule }

pub type Verdict = ok | broken | unsure

// `order` is negative, 0 or positive, as the channel's value is below, at or above the rule's.
table accepts(operator: Operator, order: Int) -> Bool {
  :less     | _ => order < 0
  :at_most  | _ => order <= 0
  :greater  | _ => order > 0
  :at_least | _ => order >= 0
  :equal    | _ => order == 0
  :unequal  | _ => order != 0
}

// A comparison in terms of its channel's raw numbers. One that has no state isn't in `truths`.
type RawTest = scaled(Operator, Threshold) | states(truths: Map<Int, Bool>)

// A comparison that fits a dictionary. `position` is its channel's.
type Fitted { position: Size, channel: Frozen<Channel>, test: RawTest }

// Returns none if the comparison doesn't fit.
fn fit(comparison: Comparison, dictionary: Dictionary) -> Fitted? {
  position = try dictionary.channels.find_where(each => each.name == comparison.channel)
  channel = dictionary.channels[position]
  test: RawTest = match channel.meaning {
    :scaled(scale, offset, unit) => {
      if unit != comparison.unit { return none }
      :scaled(comparison.operator, Threshold.new(scale, offset, try comparison.number))
    }
    :states(states) => {
      if comparison.operator is not :equal | :unequal or not comparison.unit.is_empty() {
        return none
      }

      if not states.any(state => state.name == comparison.value) { return none }

      is_wanted = comparison.operator is :equal
      :states(Map.of(states, state => (state.raw, (state.name == comparison.value) == is_wanted)))
    }
  }

  Fitted { position, channel: Frozen.of(channel), test }
}

pub fn fits(comparison: Comparison, dictionary: Dictionary) -> Bool {
  fit(comparison, dictionary) is not none
}

// Returns none if the comparison is undecided.
fn decide(comparison: Fitted?, snapshot: Snapshot) -> Bool? {
  fitted = comparison else return none
  :current(raw) = snapshot.values[fitted.position] else return none
  match fitted.test {
    :scaled(operator, threshold) => accepts(operator, threshold.compare(raw))
    :states(truths) => truths.get(raw)
  }
}

// A rule that's been fitted to one dictionary, so that each of its snapshots is quick to judge.
pub type Judge {
  pub readonly rule: Rule,
  pub readonly dictionary: Frozen<Dictionary>?,
  limit: Fitted? = none,
  condition: Fitted? = none,
}

pub fn Judge.new(rule: Rule, dictionary: Frozen<Dictionary>?) -> Judge {
  in_force = dictionary else return Judge { rule, dictionary }
  condition = if rule.condition is some(given) { fit(given, in_force) } else { none }
  Judge { rule, dictionary, limit: fit(rule.limit, in_force), condition }
}

pub fn Judge.verdict(self, snapshot: Snapshot) -> Verdict {
  require snapshot.dictionary == @dictionary

  applies: Bool? = if @rule.condition is none { true } else { decide(@condition, snapshot) }
  match (decide(@limit, snapshot), applies) {
    (some(true), _) | (_, some(false)) => :ok
    (some(false), some(true)) => :broken
    else => :unsure
  }
}

// Returns the current value of the limit's channel, which any snapshot that breaks the rule has.
pub fn Judge.reading(self, snapshot: Snapshot) -> Reading {
  require snapshot.dictionary == @dictionary

  fitted = @limit else panic("a broken limit fits")
  :current(raw) = snapshot.values[fitted.position] else panic("a broken limit's value is current")
  Reading { channel: fitted.channel, raw }
}
