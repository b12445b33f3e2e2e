// The armlog command. This is the only module that reads files or prints.
import cli
import io
import system
import ./check
import ./csv_table
import ./cut
import ./expand { Expansion }
import ./fields { BadLine }
import ./intervals { Bounds, Interval }
import ./pack
import ./reader
import ./records
import ./rules { Rule }
import ./schedule { Schedule, Step }
import ./text_table
import ./times { Time }
import ./verdicts { Verdict }
import ./warnings
import ./writer { Writer }

// Replays change-only arm telemetry. LOG is a file, or - for standard input.
type Command =
  | table(log: cli.FileOrDash, TableOptions)  // print snapshots, by default at each record's time
  | expand(log: cli.FileOrDash)  // print the log as a full refresh for each record's time
  | pack(log: cli.FileOrDash)  // print the log with only what changes
  | cut(log: cli.FileOrDash, CutOptions)  // print an interval as a log of its own
  | check(log: cli.FileOrDash, CheckOptions)  // report when rules were broken, or can't be judged

Command is cli.Cli

// This has an item for each time that the flag is given. A second use of a Bool would be refused.
type RepeatableFlag = List<Bool>

data TableOptions {
  at: List<Time>,  // show this time
  step: Step?,     // show regular times, such as every 500ms
  bounds: Bounds,
  channels: List<Text>,  // show only this channel
  csv: RepeatableFlag,   // print CSV, with a row for each channel at each time
}
  where at.is_empty() or (step is none and bounds == Bounds {}),
    "--at can't be used with --every, --from or --to"

TableOptions is cli.Cli {
  at as "--at TIME", step as "--every DURATION", channels as "--channel NAME"
}

fn TableOptions.schedule(self) -> Schedule {
  if not @at.is_empty() { return :at(@at) }
  if @step is some(step) { :regular(step, @bounds) } else { :each_record(@bounds) }
}

// These aren't Bounds, since a cut needs both.
data CutOptions {
  from: Time,  // the first time in the interval
  to: Time,    // the last time in the interval
}

CutOptions is cli.Cli { from as "--from TIME", to as "--to TIME" }

type Files = List<cli.File> where it.size > 0

data CheckOptions {
  rules: Files,  // the rules, one on each line
  bounds: Bounds,
}

CheckOptions is cli.Cli { rules as "--rules FILE" }

fn Command.bounds(self) -> Bounds {
  match self {
    :table(_, options) => options.bounds
    :cut(_, options) => Bounds { from: options.from, to: options.to }
    :check(_, options) => options.bounds
    :expand(_) | :pack(_) => Bounds {}
  }
}

fn read_command() -> Command {
  command = cli.read<Command>("armlog", reject_repeats: true)

  // A `where` on Bounds would miss a cut, and would be reported ahead of the one on TableOptions.
  if command.bounds().are_backward() { fail cli.invalid("armlog", "--from is later than --to") }
  command
}

// cli.report gives the number of `bad_request` too.
table ExitCode | number: u8 {
  ok           | 0
  damaged_log  | 1
  bad_request  | 2  // a wrong command line or rules file, or a file that can't be read
  lost_output  | 3
  rule_broken  | 4
  rule_unsure  | 5
}

data Failure { exit_code: ExitCode, message: Text }

fn bad_request(message: Str) -> Failure { Failure { exit_code: :bad_request, message } }

// Reads the whole file first, so nothing is printed from one that turns out to have a bad line.
// With no file, it reads standard input.
fn load<T: Owned>(file: cli.File?, read: fn([u8]) -> T fails BadLine, if_bad: ExitCode) -> T {
  bytes = io.reader_or_stdin(file?.path()).read_all() catch e { fail bad_request("{e}") }
  read(bytes) catch e {
    name = file?.text() else "standard input"
    fail Failure { exit_code: if_bad, message: "{name}, line {e.line}: {e.message}" }
  }
}

fn load_log(log: cli.FileOrDash) -> records.Log {
  load(log.file(), reader.read, if_bad: :damaged_log)
}

fn load_rules(file: cli.File) -> List<Rule> {
  found = load(file, rules.read, if_bad: :bad_request)
  if found.is_empty() { fail bad_request("{file.text()} has no rules") }
  found
}

fn warn(warning: Str) { Log.line("armlog: warning: {system.unquoted_line(warning)}") }

fn print_table(log: records.Log, options: TableOptions, add: fn([u8]) fails io.Error) {
  for warning in warnings.for_table(log, options.schedule(), options.channels) { warn(warning) }

  if not options.csv.is_empty() {
    csv_table.write(log, options.schedule(), options.channels, add)
  } else {
    text_table.write(log, options.schedule(), options.channels, add)
  }
}

fn print_expanded(log: records.Log, add: fn([u8]) fails io.Error) {
  var expansion = Expansion.new(log), output = Writer.new()
  while expansion.next() is some(record) { add(output.write(record)) }
  add(output.finish())
}

fn print_cut(log: records.Log, options: CutOptions, add: fn([u8]) fails io.Error) {
  interval = Interval { from: options.from, to: options.to }
  if warnings.for_cut(log, interval.to) is some(warning) { warn(warning) }
  writer.write_all(cut.cut(log, interval), add)
}

table exit_code_for(overall: Verdict) -> ExitCode {
  :ok     => :ok
  :broken => :rule_broken
  :unsure => :rule_unsure
}

fn print_check(
  file: cli.FileOrDash,
  options: CheckOptions,
  add: fn([u8]) fails io.Error,
) -> Verdict {
  limits = options.rules.flat_map(load_rules)
  log = load_log(file)
  interval = check.interval_for(log, options.bounds)
    else fail bad_request("the interval has no instant to check")

  for warning in warnings.for_check(log, limits, options.bounds, interval.to) { warn(warning) }
  check.write_report(log, limits, interval, add)
}

// Returns the exit code, unless output is lost.
fn run(command: Command, add: fn([u8]) fails io.Error) -> ExitCode {
  match command {
    :table(file, options) => print_table(load_log(file), options, add)
    :expand(file) => print_expanded(load_log(file), add)
    :pack(file) => writer.write_all(pack.pack(load_log(file)), add)
    :cut(file, options) => print_cut(load_log(file), options, add)
    :check(file, options) => return exit_code_for(print_check(file, options, add))
  }

  :ok
}

fn report_error(exit_code: ExitCode, message: Str) -> u8 {
  io.report(exit_code.number, "armlog: {system.unquoted_line(message)}")
}

fn main() -> u8 {
  command = read_command() catch e { return cli.report(e) }
  var exit_code = ExitCode.ok
  io.with_stdout(add => { exit_code = run(command, add) }) catch e {
    return match e {
      Failure(failure) => report_error(failure.exit_code, failure.message)
      io.Error(reason) => report_error(:lost_output, "the output is incomplete: {reason}")
    }
  }

  exit_code.number
}
