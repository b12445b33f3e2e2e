// Generated rules, drawn from a generated log's own channels so that most of them fit.
import decimal
import ./check_model { Comparison, Rule, billionths_of }
import ./sketches { Pick, Raw, Sketch, names, pick }

// A number is the value of `raw`, give or take a billionth.
pub data ComparisonSketch { book: Pick, channel: Pick, symbol: Pick, raw: Raw, nudge: Pick }
pub data RuleSketch { limit: ComparisonSketch, condition: ComparisonSketch? }

fn ComparisonSketch.comparison(self, log: Sketch) -> Comparison {
  channels = log.book(@book).channels
  symbol = pick(["<", "<=", ">", ">=", "=", "!="], @symbol)
  if channels.is_empty() {
    return Comparison {
      channel: pick(names, @channel),
      symbol,
      value: "7",
      billionths: seven,
      unit: "",
    }
  }

  channel = pick(channels, @channel)
  if billionths_of(channel, @raw.number()) is some(exact) {
    billionths = exact + pick([0, 0, 1, -1], @nudge)
    value = decimal.text(billionths, 9)
    return Comparison { channel: channel.name, symbol, value, billionths, unit: channel.unit() }
  }

  shown = channel.shown(@raw.number())
  value: Text = if names.has(shown) { shown } else { pick(names, @nudge) }
  Comparison {
    channel: channel.name,
    symbol: pick(["=", "!="], @symbol),
    value,
    billionths: if value == "7" { seven } else { none },
    unit: "",
  }
}

const seven: i128 = 7_000_000_000

pub fn RuleSketch.rule(self, log: Sketch) -> Rule {
  Rule { limit: @limit.comparison(log), condition: @condition.map(given => given.comparison(log)) }
}
