// Judges a rule in one snapshot.
import ./dictionaries { Channel, Dictionary, State }
import ./exact { Threshold, excess }
import ./readings { Reading }
import ./records { Snapshot }
import ./rules { Comparison, Operator, Rule }

pub type Verdict = ok | broken | unsure

// The position and definition of the comparison's channel, if the dictionary has it.
pub spec fn channel_for(
  comparison: Comparison,
  dictionary: Frozen<Dictionary>?,
) -> (Int, Channel)? {
  in_force = dictionary else return none
  channels = in_force.channels
  position = channels.find_where(channel => channel.name == comparison.channel) else return none
  (position, channels[position])
}

pub spec fn is_fit(comparison: Comparison, channel: Channel) -> Bool {
  match channel.meaning {
    :scaled(_, _, unit) => comparison.number is not none and comparison.unit == unit
    :states(states) => comparison.operator is :equal | :unequal
      and comparison.unit == ""
      and any state in states { state.name == comparison.value }
  }
}

// Whether a comparison that fits is true of this raw number, or none if that's an undefined state.
pub spec fn truth_of(comparison: Comparison, channel: Channel, raw: Int) -> Bool? {
  match channel.meaning {
    :scaled(scale, offset, _) => {
      limit = comparison.number else return none
      difference = excess(scale, offset, limit, raw)
      match comparison.operator {
        :less => difference < 0
        :at_most => difference <= 0
        :greater => difference > 0
        :at_least => difference >= 0
        :equal => difference == 0
        :unequal => difference != 0
      }
    }
    :states(states) => {
      state = states.first_where(each => each.raw == raw) else return none
      if comparison.operator is :equal {
        state.name == comparison.value
      } else {
        state.name != comparison.value
      }
    }
  }
}

// This is none if the comparison is undecided.
pub spec fn truth_in(comparison: Comparison, snapshot: Snapshot) -> Bool? {
  (position, channel) = channel_for(comparison, snapshot.dictionary) else return none
  some(:current(raw)) = snapshot.values.get(position) else return none
  if is_fit(comparison, channel) { truth_of(comparison, channel, raw) } else { none }
}

// The current value of the comparison's channel.
pub spec fn reading_in(comparison: Comparison, snapshot: Snapshot) -> Reading? {
  (position, channel) = channel_for(comparison, snapshot.dictionary) else return none
  some(:current(raw)) = snapshot.values.get(position) else return none
  Reading { channel: Frozen.of(channel), raw }
}

pub spec fn verdict_in(rule: Rule, snapshot: Snapshot) -> Verdict {
  limit = truth_in(rule.limit, snapshot)
  condition: Bool? = if rule.condition is some(given) { truth_in(given, snapshot) } else { true }
  if limit == true or condition == false { return :ok }
  if limit == false and condition == true { :broken } else { :unsure }
}

// `order` is negative, 0 or positive, as the channel's value is below, at or above the rule's.
table accepts(operator: Operator, order: Int) -> Bool {
  :less     | _ => order < 0
  :at_most  | _ => order <= 0
  :greater  | _ => order > 0
  :at_least | _ => order >= 0
  :equal    | _ => order == 0
  :unequal  | _ => order != 0
}

// A comparison in terms of its channel's raw numbers. One that has no state isn't in `truths`.
type RawTest = scaled(Operator, Threshold) | states(truths: Map<Int, Bool>)

fn RawTest.truth(self, raw: Int) -> Bool? {
  match self {
    :scaled(operator, threshold) => accepts(operator, threshold.compare(raw))
    :states(truths) => truths.get(raw)
  }
}

// A comparison that fits a dictionary. `position` is its channel's.
type Fitted { position: Size, channel: Frozen<Channel>, test: RawTest }

spec fn stands_for(
  fitted: Fitted?,
  comparison: Comparison,
  dictionary: Frozen<Dictionary>?,
) -> Bool {
  (position, channel) = channel_for(comparison, dictionary) else return fitted is none
  found = fitted else return not is_fit(comparison, channel)
  is_fit(comparison, channel)
    and found.position == position
    and found.channel.value == channel
    and every raw: Int { found.test.truth(raw) == truth_of(comparison, channel, raw) }
}

// Returns none if the comparison doesn't fit.
fn fit(comparison: Comparison, dictionary: Frozen<Dictionary>) -> Fitted? {
  claim stands_for(result, comparison, dictionary)

  position = try dictionary.channels.find_where(each => each.name == comparison.channel)
  channel = dictionary.channels[position]
  test: RawTest = match channel.meaning {
    :scaled(scale, offset, unit) => {
      if unit != comparison.unit { return none }
      :scaled(comparison.operator, Threshold.new(scale, offset, try comparison.number))
    }
    :states(states) => {
      if comparison.operator is not :equal | :unequal or not comparison.unit.is_empty() {
        return none
      }

      if not states.any(state => state.name == comparison.value) { return none }

      :states(truths_of(states, comparison.value, comparison.operator is :equal))
    }
  }

  Fitted { position, channel: Frozen.of(channel), test }
}

fn truths_of(states: [State], name: Str, is_wanted: Bool) -> Map<Int, Bool> {
  claim every raw: Int {
    result.get(raw)
      == states.first_where(each => each.raw == raw).map(state => (state.name == name) == is_wanted)
  }

  var truths = Map<Int, Bool>()
  for at, state in states {
    invariant every raw: Int {
      truths.get(raw) == states[..at]
        .first_where(each => each.raw == raw)
        .map(found => (found.name == name) == is_wanted)
    }

    if not truths.has(state.raw) { truths[state.raw] = (state.name == name) == is_wanted }
  }

  truths
}

pub fn fits(comparison: Comparison, dictionary: Frozen<Dictionary>) -> Bool {
  fit(comparison, dictionary) is not none
}

// Returns none if the comparison is undecided.
fn decide(comparison: Fitted?, snapshot: Snapshot) -> Bool? {
  fitted = comparison else return none
  :current(raw) = snapshot.values[fitted.position] else return none
  fitted.test.truth(raw)
}

// A rule that's been fitted to one dictionary, so that each of its snapshots is quick to judge.
pub type Judge {
  pub readonly rule: Rule,
  pub readonly dictionary: Frozen<Dictionary>?,
  limit: Fitted? = none,
  condition: Fitted? = none,
}
  claim stands_for(@limit, @rule.limit, @dictionary)
  claim if @rule.condition is some(given) { stands_for(@condition, given, @dictionary) }

pub fn Judge.new(rule: Rule, dictionary: Frozen<Dictionary>?) -> Judge {
  claim result.rule == rule and result.dictionary == dictionary

  in_force = dictionary else return Judge { rule, dictionary }
  condition = if rule.condition is some(given) { fit(given, in_force) } else { none }
  Judge { rule, dictionary, limit: fit(rule.limit, in_force), condition }
}

pub fn Judge.verdict(self, snapshot: Snapshot) -> Verdict {
  proved require snapshot.dictionary == @dictionary
  claim result == verdict_in(@rule, snapshot)

  applies: Bool? = if @rule.condition is none { true } else { decide(@condition, snapshot) }
  match (decide(@limit, snapshot), applies) {
    (some(true), _) | (_, some(false)) => :ok
    (some(false), some(true)) => :broken
    else => :unsure
  }
}

// Returns the current value of the limit's channel, which any snapshot that breaks the rule has.
pub fn Judge.reading(self, snapshot: Snapshot) -> Reading {
  proved require snapshot.dictionary == @dictionary
  claim reading_in(@rule.limit, snapshot) == result

  fitted = @limit else panic("a broken limit fits")
  :current(raw) = snapshot.values[fitted.position] else panic("a broken limit's value is current")
  Reading { channel: fitted.channel, raw }
}
