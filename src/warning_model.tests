// A slow model of the warnings. Each is given as it appears on standard error, or is empty if there
// should be none. Like the other models, this calls none of the program's code.
import time
import ./check_model { Rule }
import ./model { Line, Model, stamp }

fn warning(message: Str) -> Text { "armlog: warning: {message}\n" }

// A command warns if it runs past the last record of a log that has no end. This takes the log's
// text, since one that was rewritten has the original's Model but may have another last record.
pub fn past_the_end(log: Str, last: Int, assumes: Str = "later rows assume") -> Text {
  lines = log.lines().map(line => line.words().list())
  words =
    lines.last_where(words => words.size > 1 and time.parse(words[0]) is not none) else return ""
  stop = (time.parse(words[0]) else panic("that's a time")).micros()
  if words[1..] == ["end"] or words[1..] == ["refresh", "-"] or stop >= last { return "" }
  warning("the log stops at {stamp(stop)}, so {assumes} that nothing changed")
}

pub fn unknown_channels(model: Model, wanted: [Text]) -> Text {
  used = model.channels_used()
  wanted
    .filter(name => not used.any(channel => channel.name == name))
    .map(name => warning("no dictionary that the log uses has a channel '{name}'"))
    .join("")
}

pub fn misfits(model: Model, limits: [Rule]) -> Text {
  used = model.channels_used()
  var warnings = ""
  for rule in limits {
    for given in [some(rule.limit), rule.condition] {
      if given is some(comparison) and not used.any(channel => comparison.fits(channel)) {
        channel = "'{comparison.channel}' that fits '{comparison.words()}'"
        warnings.add(warning("no dictionary that the log uses has a channel {channel}"))
      }
    }
  }

  warnings
}

// `from` and `to` are the bounds on the command line.
pub fn never_judged(model: Model, from: Int, to: Int) -> Text {
  first = times_never_judged(model).first_where(time => from <= time <= to) else return ""
  never_judged_at(stamp(first))
}

pub fn never_judged_at(time: Str) -> Text {
  warning("a value reported at {time} is never judged, since an end follows at the same time")
}

// The times, in order, at which an end follows a line that reports a current value.
fn times_never_judged(model: Model) -> List<Int> {
  var times = List<Int>()
  for i, (time, line) in model.lines {
    same_time = model.lines[..i].filter(earlier => earlier.0 == time)
    if line is :end | :empty_refresh and same_time.any(each => reports_a_current_value(each.1)) {
      times.push(time)
    }
  }

  times
}

fn reports_a_current_value(line: Line) -> Bool {
  line is :change(_)
    or (line is :refresh(_, entries) and entries.any(entry => entry.1 is :current(_)))
}
