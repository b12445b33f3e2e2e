import ./reader
import ./rules

const dictionaries = """
  dictionary coarse
  channel force scale=0.1
  dictionary fine
  channel spare
  channel force scale=-0.001
  dictionary other

  """

// Each record starts with its time in microseconds. The interval is from 10 to 90.
fn stretches_of(rule: Str, records: [Str]) -> List<Stretch> {
  lines = records.map(record => "1970-01-01T00:00:00.0000{record}\n".replace(": ", "Z "))
  find(reader.read(dictionaries + lines.join("")), rules.read(rule)[0], Time(10), Time(90))
}

fn verdicts_of(records: [Str]) -> Text {
  stretches_of("force <= 0.3", records)
    .map(stretch => "{stretch.verdict.name} {Int(stretch.first)}-{Int(stretch.last)}")
    .join(", ")
}

test "an interval with no records is one stretch" {
  expect verdicts_of([]) == "unsure 10-90"
  expect verdicts_of(["09: refresh coarse force=4", "91: loss"]) == "broken 10-90"
}

test "a stretch may be one instant, even at either end" {
  records = [
    "10: refresh coarse force=4",
    "11: change force=3",
    "50: loss",
    "51: change force=3",
    "90: change force=4",
  ]
  expect verdicts_of(records) == "broken 10-10, ok 11-49, unsure 50-50, ok 51-89, broken 90-90"
}

test "a value that's replaced within its own instant is in no snapshot" {
  records = ["00: refresh coarse force=0", "20: change force=9", "20: loss", "20: change force=1"]
  expect verdicts_of(records) == "ok 10-90"
}

test "a stretch goes on across dictionaries, each with its own scale" {
  records = [
    "00: refresh coarse force=4",
    "20: refresh fine force=-301",
    "30: refresh fine force=4",
    "40: refresh coarse force=4",
    "50: switch coarse",
    "60: switch other",
    "70: end",
  ]
  expect verdicts_of(records) == "broken 10-29, ok 30-39, broken 40-49, unsure 50-90"
}

fn worst_of(rule: Str, records: [Str]) -> Text {
  stretches_of(rule, records)
    .filter_map(stretch => stretch.worst)
    .map(worst => "{worst.reading.channel.show(worst.reading.raw)} at {Int(worst.time)}")
    .join(", ")
}

test "the worst value depends on the operator, and is shown as it first was" {
  records = [
    "00: refresh coarse force=99",
    "05: change force=5",
    "20: change force=7",
    "30: refresh fine force=-700",
    "40: change force=-200",
    "50: change force=-699",
    "60: change force=-200",
    "70: refresh coarse force=2",
    "91: change force=99",
  ]
  expect worst_of("force {each("<", "<=")} 0", records) == "0.7 at 20"
  expect worst_of("force {each(">", ">=")} 1", records) == "0.200 at 40"
  expect worst_of("force = 1", records) == "0.5 at 10"
  expect worst_of("force != 0.2", records) == "0.200 at 40, 0.200 at 60"
}

test "a value isn't the worst if it came while the rule didn't apply" {
  records = ["00: refresh fine force=-900 spare=0", "20: change force=-400 spare=1", "30: loss"]
  expect worst_of("force <= 0.3 while spare = 1", records) == "0.400 at 20"
}
