// What the tests in this folder, and those in main.tests, share.
import csv
import time
import server/scenarios { CommandResult, run_command, write_file }
import ../check_model
import ../model { Model, stamp }
import ../sketches { Gap, Pick, last_micro, pick, times_around }
import ../warning_model

pub const maneuver: [u8] = embed "../../examples/maneuver.log"

// Returns what a command printed, which has to be all that it did.
pub fn output(arguments: Str, input: Str = "") -> Text {
  result = run_command(arguments, input: input)
  expect result.exit_code == 0 and result.stderr == ""
  result.stdout
}

// Returns the message for a command line that has to be refused.
pub fn usage_error(arguments: Str) -> Text {
  result = run_command(arguments)
  expect result.exit_code == 2 and result.stdout == ""
  result.stderr
}

// Checks the log against these rules files, which are named limits1.txt and so on. The same text
// twice is the same file given twice.
pub fn checked(files: [Text], log: [u8] = maneuver, options: Str = "") -> CommandResult {
  var command = "check -"
  for text in files {
    name = "limits{(files.find(text) else panic("it's one of them")) + 1}.txt"
    write_file(name, text)
    command.add(" --rules {name}")
  }

  run_command("{command} {options}".trim(), input: log)
}

pub const x_limit = "x <= 14 deg\n"

// A log of one channel, x. Each record starts with its second, and semicolons divide them.
pub fn log_of_x(records: Str) -> Text {
  lines = records.split(';').map(record => "2027-01-07T10:00:{record.trim()}\n")
  "dictionary arm\n  channel x unit=deg\n{lines.join("")}"
}

pub fn rules_text(limits: [check_model.Rule]) -> Text {
  limits.map(rule => rule.words()).join("\n")
}

// Compares the whole of a log with the model, around the times of both.
pub fn expect_log(log: Str, model: Model) {
  expect_table(log, model, times_around(model.record_times() + times_in(log)))
}

// Compares the cells at these times, which are in order. The model doesn't say which are quoted.
pub fn expect_table(log: Str, model: Model, times: [Int]) {
  last = times.last() else return
  result = run_command("table - --csv{at_each(times)}", input: log)
  expect result.exit_code == 0 and result.stderr == warning_model.past_the_end(log, last)
  expect csv.rows(result.stdout, ',') == model.csv_rows(times)
}

fn at_each(times: [Int]) -> Text { times.map(time => " --at {stamp(time)}").join("") }

pub fn times_in(log: Str) -> List<Int> {
  log.words().filter_map(word => time.parse(word).map(moment => moment.micros()))
}

// Returns a time at or near a record, or else at either end of all time.
pub fn time_near(model: Model, choice: Pick, gap: Gap) -> Int {
  min(pick(times_around(model.record_times()), choice) + gap.micros(), last_micro)
}
