// Generated rules, drawn from a generated log's own channels so that most of them fit.
import decimal
import ./check_model { Comparison, Rule, billionths_of }
import ./model { Amount }
import ./sketches { BookSketch, MeaningSketch, Pick, Raw, Sketch, names, pick }

// A number is the value of `raw`, give or take a billionth.
pub data ComparisonSketch { book: Pick, channel: Pick, symbol: Pick, raw: Raw, nudge: Pick }
pub data RuleSketch { limit: ComparisonSketch, condition: ComparisonSketch? }

fn ComparisonSketch.comparison(self, log: Sketch) -> Comparison {
  channels = log.book(@book).channels
  symbol = pick(["<", "<=", ">", ">=", "=", "!="], @symbol)
  if channels.is_empty() {
    return Comparison {
      channel: pick(names, @channel),
      symbol,
      value: "7",
      billionths: seven,
      unit: "",
    }
  }

  channel = pick(channels, @channel)
  if billionths_of(channel, @raw.number()) is some(exact) {
    billionths = exact + pick([0, 0, 1, -1], @nudge)
    value = decimal.text(billionths, 9)
    return Comparison { channel: channel.name, symbol, value, billionths, unit: channel.unit() }
  }

  shown = channel.shown(@raw.number())
  value: Text = if names.has(shown) { shown } else { pick(names, @nudge) }
  Comparison {
    channel: channel.name,
    symbol: pick(["=", "!="], @symbol),
    value,
    billionths: if value == "7" { seven } else { none },
    unit: "",
  }
}

const seven: i128 = 7_000_000_000

pub fn RuleSketch.rule(self, log: Sketch) -> Rule {
  Rule { limit: @limit.comparison(log), condition: @condition.map(given => given.comparison(log)) }
}

// In most generated logs little is current, and a rule fits one dictionary. In this version the
// dictionaries differ only in their scales and offsets, so a stretch can be long and cross them.
pub fn steadied(log: Sketch) -> Sketch {
  var steady = log
  for edit book in steady.books {
    scale = Amount { units: i32(pick([1, -1, 10, 5, 0], book.first_name)), places: book.spare % 2 }
    offset = Amount { units: i32(book.first_name % 2), places: 0 }
    (fine, states) = (Amount { units: 1, places: 2 }, MeaningSketch.named(:small(0), :small(1), 0))
    book = BookSketch {
      first_name: 0,
      meanings: [:scaled(scale, offset, 1), :scaled(scale, fine, 0), states, states],
      spare: 1,
    }
  }

  for edit step in steady.steps {
    raw = Raw.small(step.layout.remark % 4 - 1)
    if step.line is not :change(_, _) | :change_several(_, _) | :loss {
      step.line = :refresh(step.layout.zone, 0, [:current(raw); 4])
    }
  }

  steady
}
