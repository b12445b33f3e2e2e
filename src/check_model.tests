// A slow model of a check's report. It follows README.md, and calls none of the program's code.
import decimal
import ./model { Amount, Channel, Model, stamp }
import ./sketches { times_around }

// `billionths` is the value, if that's a number.
pub data Comparison { channel: Text, symbol: Text, value: Text, billionths: i128?, unit: Text }
pub data Rule { limit: Comparison, condition: Comparison? }

// One instant's verdict, and the value of the limit's channel then.
data Instant { time: Int, verdict: Text, shown: Text = "", billionths: i128 = 0 }

pub fn Comparison.words(self) -> Text { "{@channel} {@symbol} {@value} {@unit}".trim() }

pub fn Rule.words(self) -> Text {
  if @condition is some(given) { "{@limit.words()} while {given.words()}" } else { @limit.words() }
}

pub fn billionths_of(channel: Channel, raw: Int) -> i128? {
  :scaled(scale, offset, _) = channel.meaning else return none
  factor = (scale else Amount { units: 1, places: 0 }).units_at(9)
  factor * raw + (offset else Amount { units: 0, places: 0 }).units_at(9)
}

pub fn Comparison.fits(self, channel: Channel) -> Bool {
  channel.name == @channel and match channel.meaning {
    :states(states) =>
      @symbol is "=" | "!=" and @unit == "" and states.any(each => each.1 == @value)
    :scaled(_, _, unit) => @billionths is not none and unit == @unit
  }
}

fn Comparison.current_at(self, model: Model, now: Int) -> (Channel, Int)? {
  channel = try (try model.book_at(now)).channels.first_where(each => @fits(each))
  :current(raw) = model.entry_at(now, @channel) else return none
  if channel.shown(raw).starts_with("undefined(") { none } else { (channel, raw) }
}

fn Comparison.truth_at(self, model: Model, now: Int) -> Bool? {
  (channel, raw) = try @current_at(model, now)
  found = billionths_of(channel, raw) else return (channel.shown(raw) == @value) == (@symbol == "=")
  wanted = try @billionths
  match @symbol {
    "<" => found < wanted
    "<=" => found <= wanted
    ">" => found > wanted
    ">=" => found >= wanted
    "=" => found == wanted
    else => found != wanted
  }
}

fn Rule.instant(self, model: Model, time: Int) -> Instant {
  limit = @limit.truth_at(model, time)
  condition: Bool? = if @condition is some(given) { given.truth_at(model, time) } else { true }
  if limit == true or condition == false { return Instant { time, verdict: "ok" } }
  if limit is none or condition is none { return Instant { time, verdict: "unsure" } }

  (channel, raw) = @limit.current_at(model, time) else panic("the limit is false")
  Instant {
    time,
    verdict: "broken",
    shown: channel.shown(raw),
    billionths: billionths_of(channel, raw) else 0,
  }
}

fn Rule.worst(self, stretch: [Instant]) -> Instant {
  values = stretch.map(instant => instant.billionths).sorted()
  extreme = match @limit.symbol {
    "<" | "<=" => values[values.size - 1]
    ">" | ">=" => values[0]
    else => return stretch[0]
  }

  stretch.first_where(instant => instant.billionths == extreme) else panic("it's one of them")
}

pub fn Rule.report(self, model: Model, from: Int, to: Int) -> Text {
  instants = times_around(model.record_times() + [from, to])
    .filter(time => from <= time <= to)
    .map(time => @instant(model, time))

  var text = "rule {@words()}\n", start = 0
  var totals = Map<Text, Int>.of_pairs([("ok", 0), ("broken", 0), ("unsure", 0)])
  while start < instants.size {
    first = instants[start]
    rest = instants[start..]
    size = rest.find_where(instant => instant.verdict != first.verdict) else rest.size
    stop = rest.get(size)?.time else to
    totals.get_or_insert(first.verdict, 0) += stop - first.time

    line = "{first.verdict} {stamp(first.time)} {stamp(stop)} {decimal.text(stop - first.time, 6)}"
    if first.verdict == "unsure" { text.add("{line}\n") }
    if first.verdict == "broken" {
      worst = @worst(rest[..size])
      text.add("{line} {worst.shown} {stamp(worst.time)}\n")
    }

    start += size
  }

  "{text}total {totals.map((verdict, micros) => "{verdict} {decimal.text(micros, 6)}").join(" ")}\n"
}
