// Tests of the command line. Those of what each command does are in end_to_end/, by subject.
import server/scenarios { run_command, start_command, write_file }
import ./end_to_end/helpers { maneuver, output, usage_error }

// Runs the scene on a simulated machine that has the real main, and the example as arm.log.
pub fn with_tool(scene: fn()) {
  scenarios.run(main, autostart: false, files: [("arm.log", maneuver)], scene)
}

test "a wrong command line is refused" with scenarios {
  with_tool(() => {
    (early, late) = ("2027-01-07T10:00:00Z", "2027-01-07T10:00:01Z")
    expect usage_error("table missing") == "armlog: \"missing\": no such file or folder\n"
    expect usage_error("cut arm.log --from {early}").contains("--to is needed")
    expect usage_error("cut arm.log --from {late} --to {early}")
      .contains("--from is later than --to")
    expect usage_error("table arm.log --at noon").contains("must be a time such as")
    expect usage_error("table arm.log --every 1.0000015s").contains("has to be a length of time")
    expect usage_error("table arm.log --every 0s").contains("has to be at least 1us")
    expect usage_error("table arm.log --at {early} --every 1s").contains("--at can't be used with")
    expect usage_error("table arm.log --from {late} --to {early}")
      .contains("--from is later than --to")
  })
}

test "--from can't be even a microsecond later than --to" with scenarios {
  command = each("table arm.log", "cut arm.log", "check arm.log --rules limits.txt")
  with_tool(() => {
    write_file("limits.txt", "shoulder <= 14 deg\n")
    expect usage_error("{command} --from 2027-01-07T10:00:00.000001Z --to 2027-01-07T10:00:00Z")
      == "armlog: --from is later than --to (see --help)\n"
  })
}

test "any other mistake in a command line is reported before the order of --from and --to"
    with scenarios {
  (command, message) = each(
    ("table arm.log --at 2027-01-07T10:00:00Z", "--at can't be used with --every, --from or --to"),
    ("check arm.log", "--rules is needed"),
    ("cut", "too few arguments for LOG: expected 1"),
  )
  with_tool(() => {
    expect usage_error("{command} --from 2027-01-07T10:00:01Z --to 2027-01-07T10:00:00Z")
      == "armlog: {message} (see --help)\n"
  })
}

test "the help describes --from and --to for each command that has them" with scenarios {
  open = ["start here, and not at the first record", "stop here, and not at the last record"]
  (command, texts) = each(
    ("table", open),
    ("check", open),
    (
      "cut",
      ["the first time in the interval (required)", "the last time in the interval (required)"],
    ),
  )
  with_tool(() => {
    lines = output("{command} --help").lines().map(line => line.words().list().join(" "))
    expect lines.has("--from TIME {texts[0]}") and lines.has("--to TIME {texts[1]}")
  })
}

test "a second --from, --to or --every is refused, even with the same value" with scenarios {
  at = ["00", "02", "06", "08"].map(second => "2027-01-07T10:00:{second}Z")
  check = "check arm.log --rules limits.txt"
  (arguments, option) = each(
    ("{check} --from {at[0]} --to {at[1]} --from {at[2]} --to {at[3]}", "--from"),
    ("{check} --from {at[0]} --from {at[2]} --to {at[3]}", "--from"),
    ("{check} --to {at[3]} --to {at[1]}", "--to"),
    ("cut arm.log --from {at[0]} --from {at[0]} --to {at[1]}", "--from"),
    ("cut arm.log --from {at[0]} --to {at[1]} --to={at[1]}", "--to"),
    ("table --from={at[0]} arm.log --from {at[0]}", "--from"),
    ("table arm.log --to {at[1]} --to {at[1]}", "--to"),
    ("table arm.log --every 1s --every 1s", "--every"),
  )
  with_tool(() => {
    write_file("limits.txt", "shoulder <= 14 deg\n")
    expect usage_error(arguments) == "armlog: {option} was given twice (see --help)\n"
  })
}

test "--csv may be repeated" with scenarios {
  with_tool(() => {
    expect output("table arm.log --csv --csv") == output("table arm.log --csv")
  })
}

// For each kind of value that the help names, two that give different answers on arm.log.
fn two_values(kind: Str) -> [Text; 2] {
  match kind {
    "TIME" => ["2027-01-07T10:00:02Z", "2027-01-07T10:00:12Z"]
    "DURATION" => ["5s", "7s"]
    "NAME" => ["elbow", "brake"]
    "FILE" => ["shoulder.txt", "elbow.txt"]
    else => panic("add two values for {kind}")
  }
}

// The options come from the help, so one that's added later is tried too.
test "an option that's given two values uses both, or else is refused by name" with scenarios {
  (command, needed) = each(
    ("table", ""),
    ("expand", ""),
    ("pack", ""),
    ("cut", "--from=2027-01-07T10:00:00Z --to=2027-01-07T10:00:30Z"),
    ("check", "--rules=shoulder.txt"),
  )
  with_tool(() => {
    write_file("shoulder.txt", "shoulder <= 14 deg\n")
    write_file("elbow.txt", "elbow >= -46 deg\n")
    for line in output("{command} --help").lines() {
      (option, some(kind)) = line.trim().cut_text("  ").0.cut(' ') else continue
      if not option.starts_with("--") { continue }

      others = needed.words().filter(word => not word.starts_with("{option}="))
      start = "{command} arm.log {others.join(" ")}".trim()
      given = two_values(kind).map(value => " {option} {value}")
      if line.contains("can be repeated") {
        both = run_command(start + given.join(""))
        expect both.stderr == ""
        for one in given { expect run_command(start + one).stdout != both.stdout }
      } else {
        expect usage_error(start + given.join("")).contains(option)
      }
    }
  })
}

test "a reader that goes away ends the tool with 141" with scenarios {
  with_tool(() => {
    process = start_command("table arm.log")
    process.close_output()
    expect process.wait_for_exit(1m) == 141
  })
}
