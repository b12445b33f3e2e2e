// These tests run the real main on a simulated machine, as do those in end_to_end/.
import server/scenarios { CommandResult, run_command, start_command, write_file }
import ./damage { Damage, Fault, damaged }
import ./model { stamp }
import ./rule_sketches { RuleSketch }
import ./sketches { Pick, Sketch, first_micro, last_micro }
import ./end_to_end/helpers {
  checked, expect_log, maneuver, output, rules_text, time_near, usage_error,
}

// Runs the scene on a simulated machine that has the real main, and the example as arm.log.
pub fn with_tool(scene: fn()) {
  scenarios.run(main, autostart: false, files: [("arm.log", maneuver)], scene)
}

test "a damaged log prints nothing but its fault" with scenarios {
  with_tool(() => {
    input = "2027-01-07T10:00:01Z loss\n2027-01-07T10:00:00Z loss\n"
    expect run_command("table -", input: input) == CommandResult {
      exit_code: 1,
      stderr: "armlog: standard input, line 2: the time is earlier than the record before\n",
    }
  })
}

// The times asked for come before the damage, which still mustn't be overlooked.
test "every command refuses a damaged log, and names the file and the line" (
  sketch: Sketch,
  damage: Damage,
  fault: Fault,
) with scenarios {
  log = damaged(sketch.lines(), damage, fault) else return
  early = stamp(first_micro)
  with_tool(() => {
    write_file("bad.log", log.bytes)
    write_file("limits.txt", "a < 1")
    for command in [
      "table --at {early}",
      "table --csv",
      "expand",
      "pack",
      "cut --from {early} --to {early}",
      "check --rules limits.txt --from {early} --to {early}",
    ] {
      result = run_command("{command} bad.log")
      expect result.exit_code == 1 and result.stdout == ""
      expect result.stderr.starts_with("armlog: bad.log, line {log.line}: ")
    }
  })
}

test "a wrong command line is refused" with scenarios {
  with_tool(() => {
    (early, late) = ("2027-01-07T10:00:00Z", "2027-01-07T10:00:01Z")
    expect usage_error("table missing") == "armlog: \"missing\": no such file or folder\n"
    expect usage_error("cut arm.log --from {early}").contains("--to is needed")
    expect usage_error("cut arm.log --from {late} --to {early}")
      .contains("--from is later than --to")
    expect usage_error("table arm.log --at noon").contains("must be a time such as")
    expect usage_error("table arm.log --every 1.0000015s").contains("has to be a length of time")
    expect usage_error("table arm.log --every 0s").contains("has to be at least 1us")
    expect usage_error("table arm.log --at {early} --every 1s").contains("--at can't be used with")
    expect usage_error("table arm.log --from {late} --to {early}")
      .contains("--from is later than --to")
  })
}

test "every command answers alike for a file and for standard input" with scenarios {
  (command, exit_code) = each(
    ("table", 0),
    ("expand", 0),
    ("pack", 0),
    ("cut --from 2027-01-07T10:00:10Z --to 2027-01-07T10:00:25Z", 0),
    ("check --rules limits.txt", 4),
  )
  with_tool(() => {
    write_file("limits.txt", "shoulder <= 14 deg\n")
    result = run_command("{command} arm.log")
    expect result.exit_code == exit_code and result == run_command("{command} -", input: maneuver)
  })
}

test "a reader that goes away ends the tool with 141" with scenarios {
  with_tool(() => {
    process = start_command("table arm.log")
    process.close_output()
    expect process.wait_for_exit(1m) == 141
  })
}

const arm_definition = """
  dictionary arm
    channel shoulder scale=0.01 offset=-180 unit=deg
    channel brake 0=released 1=engaged
  """

test "a table of joined passes runs on under one heading" with scenarios {
  log = """
    # pass 1
    {arm_definition}
    2027-01-07T10:00:00Z refresh arm shoulder=19200 brake=1
    2027-01-07T10:00:02Z change brake=0
    # pass 2
    {arm_definition}
    2027-01-07T10:00:04Z change shoulder=19250
    # pass 3
    {arm_definition}
    2027-01-07T10:00:06Z change brake=1

    """
  with_tool(() => {
    expect output("table -", log) == """
      dictionary arm
      time                      shoulder[deg]     brake
      2027-01-07T10:00:00.000Z          12.00   engaged
      2027-01-07T10:00:02.000Z          12.00  released
      2027-01-07T10:00:04.000Z          12.50  released
      2027-01-07T10:00:06.000Z          12.50   engaged

      """
  })
}

test "a check follows broken and unsure stretches from one pass into the next" with scenarios {
  log = """
    {arm_definition}
    2027-01-07T10:00:00Z refresh arm shoulder=19200 brake=0
    2027-01-07T10:00:02Z change shoulder=19410
    {arm_definition}
    2027-01-07T10:00:04Z change shoulder=19450
    2027-01-07T10:00:05Z loss
    {arm_definition}
    2027-01-07T10:00:08Z change shoulder=19300
    2027-01-07T10:00:10Z change brake=0

    """
  with_tool(() => {
    result = checked(["shoulder <= 14 deg\nbrake = released\n"], log)
    expect result.exit_code == 4 and result.stderr == ""
    expect result.stdout == """
      rule shoulder <= 14 deg
      broken 2027-01-07T10:00:02.000Z 2027-01-07T10:00:05.000Z 3.000000 14.50 2027-01-07T10:00:04.000Z
      unsure 2027-01-07T10:00:05.000Z 2027-01-07T10:00:08.000Z 3.000000
      total ok 4.000000 broken 3.000000 unsure 3.000000
      rule brake = released
      unsure 2027-01-07T10:00:05.000Z 2027-01-07T10:00:10.000Z 5.000000
      total ok 5.000000 broken 0.000000 unsure 5.000000

      """
  })
}

test "between two joined cuts nothing is known" with scenarios {
  log = """
    {arm_definition}
    2027-01-07T10:00:00.000Z refresh arm shoulder=19200 brake=1
    2027-01-07T10:00:02.000001Z end
    {arm_definition}
    2027-01-07T10:00:08.000Z refresh arm shoulder=19300 brake=0@2027-01-07T10:00:06.000Z
    2027-01-07T10:00:09.000001Z end

    """
  with_tool(() => {
    times = ["02", "05", "09"].map(second => "--at 2027-01-07T10:00:{second}Z").join(" ")
    expect output("table - {times} --csv", log) == """
      time,dictionary,channel,unit,status,value,last_value,lost_at
      2027-01-07T10:00:02.000Z,arm,shoulder,deg,current,12.00,,
      2027-01-07T10:00:02.000Z,arm,brake,,current,engaged,,
      2027-01-07T10:00:05.000Z,,,,unknown,,,
      2027-01-07T10:00:09.000Z,arm,shoulder,deg,current,13.00,,
      2027-01-07T10:00:09.000Z,arm,brake,,stale,,released,2027-01-07T10:00:06.000Z

      """
  })
}

test "packing leaves out a repeat, however it's spelled" with scenarios {
  log = """
    dictionary arm
      channel shoulder scale=0.01 offset=-180 unit=deg
      channel count
    2027-01-07T10:00:00.000Z refresh arm shoulder=19200 count=1

    # pass 2, as the recorder wrote it
    dictionary arm
    \tchannel shoulder   unit=deg offset=-180 scale=0.01
    \t# frames since power-on
    \tchannel count scale=1 offset=0
    2027-01-07T10:00:03Z refresh arm shoulder=19200 count=2
    2027-01-07T10:00:04Z change shoulder=19210

    """
  with_tool(() => {
    expect output("pack -", log) == """
      dictionary arm
        channel shoulder scale=0.01 offset=-180 unit=deg
        channel count
      2027-01-07T10:00:00.000Z refresh arm shoulder=19200 count=1
      2027-01-07T10:00:03.000Z change count=2
      2027-01-07T10:00:04.000Z change shoulder=19210

      """
  })
}

test "a cut of joined passes defines each dictionary once, even one that came later"
    with scenarios {
  log = """
    {arm_definition}
    2027-01-07T10:00:00Z refresh arm shoulder=19200 brake=1
    {arm_definition}
    dictionary fine
      channel shoulder scale=0.001 unit=deg
      channel grip 0=open 1=captured
    2027-01-07T10:00:04Z change brake=0
    2027-01-07T10:00:05Z refresh fine shoulder=12000 grip=0
    dictionary fine
      channel shoulder scale=0.001 unit=deg
      channel grip 0=open 1=captured
    dictionary arm
    \tchannel shoulder   unit=deg offset=-180 scale=0.01
    \tchannel brake 0=released 1=engaged
    2027-01-07T10:00:07Z change shoulder=12125
    2027-01-07T10:00:09Z change grip=1

    """
  with_tool(() => {
    bounds = "--from 2027-01-07T10:00:03Z --to 2027-01-07T10:00:08Z"
    expect output("cut - {bounds}", log) == """
      {arm_definition}
      2027-01-07T10:00:03.000Z refresh arm shoulder=19200 brake=1
      2027-01-07T10:00:04.000Z change brake=0
      dictionary fine
        channel shoulder scale=0.001 unit=deg
        channel grip 0=open 1=captured
      2027-01-07T10:00:05.000Z refresh fine shoulder=12000 grip=0
      2027-01-07T10:00:07.000Z change shoulder=12125
      2027-01-07T10:00:08.000001Z end

      """
  })
}

test "a repeat may come first, last or between records with one time" with scenarios {
  log = """
    {arm_definition}
    {arm_definition}
    2027-01-07T10:00:00Z switch arm
    2027-01-07T10:00:01Z change shoulder=19200
    2027-01-07T10:00:02Z loss
    {arm_definition}
    2027-01-07T10:00:02Z change brake=1
    {arm_definition}

    """
  with_tool(() => {
    expect output("expand -", log) == """
      {arm_definition}
      2027-01-07T10:00:00.000Z refresh arm shoulder=? brake=?
      2027-01-07T10:00:01.000Z refresh arm shoulder=19200 brake=?
      2027-01-07T10:00:02.000Z refresh arm shoulder=19200@2027-01-07T10:00:02.000Z brake=1

      """
  })
}

test "passes that are joined in the wrong order are refused" with scenarios {
  log = """
    {arm_definition}
    2027-01-07T10:00:04Z refresh arm shoulder=19250 brake=0
    {arm_definition}
    2027-01-07T10:00:00Z refresh arm shoulder=19200 brake=1

    """
  with_tool(() => {
    expect run_command("table -", input: log) == CommandResult {
      exit_code: 1,
      stderr: "armlog: standard input, line 8: the time is earlier than the record before\n",
    }
  })
}

test "repeating definitions changes no answer of any command" (
  sketch: Sketch,
  drawn: [RuleSketch; 2],
  start: Pick,
) with scenarios {
  once = sketch.lines(has_repeats: false).join("")
  from = stamp(time_near(sketch.model(), start, :same_time))
  with_tool(() => {
    write_file("limits.txt", rules_text(drawn.map(rule => rule.rule(sketch))))
    for command in [
      "table -",
      "table - --csv --channel a --at {from}",
      "expand -",
      "pack -",
      "cut - --from {from} --to {stamp(last_micro)}",
      "check - --rules limits.txt",
    ] {
      expect run_command(command, input: sketch.text()) == run_command(command, input: once)
    }
  })
}

fn cut_of(log: Str, from: Int, to: Int) -> Text {
  result = run_command("cut - --from {stamp(from)} --to {stamp(to)}", input: log)
  expect result.exit_code == 0
  result.stdout
}

// The first piece is the log's own text, the second is a cut, and the third is a rewritten cut.
test "pieces of a log that are joined again match the model" (sketch: Sketch, splits: [Pick; 2])
    with scenarios {
  model = sketch.model()
  times = splits.map(choice => time_near(model, choice, :same_time)).sorted()
  (a, b) = (times[0], times[1])
  if a == b { return }

  pass = Sketch { ..sketch, steps: sketch.steps[..model.lines.count(line => line.0 < a)] }
  with_tool(() => {
    (middle, last) = (cut_of(sketch.text(), a, b - 1), cut_of(sketch.text(), b, last_micro))
    for command in ["pack -", "expand -"] {
      expect_log(pass.text() + middle + output(command, last), model)
    }
  })
}

test "a second --from, --to or --every is refused, even with the same value" with scenarios {
  at = ["00", "02", "06", "08"].map(second => "2027-01-07T10:00:{second}Z")
  check = "check arm.log --rules limits.txt"
  (arguments, option) = each(
    ("{check} --from {at[0]} --to {at[1]} --from {at[2]} --to {at[3]}", "--from"),
    ("{check} --from {at[0]} --from {at[2]} --to {at[3]}", "--from"),
    ("{check} --to {at[3]} --to {at[1]}", "--to"),
    ("cut arm.log --from {at[0]} --from {at[0]} --to {at[1]}", "--from"),
    ("cut arm.log --from {at[0]} --to {at[1]} --to={at[1]}", "--to"),
    ("table --from={at[0]} arm.log --from {at[0]}", "--from"),
    ("table arm.log --to {at[1]} --to {at[1]}", "--to"),
    ("table arm.log --every 1s --every 1s", "--every"),
  )
  with_tool(() => {
    write_file("limits.txt", "shoulder <= 14 deg\n")
    expect usage_error(arguments) == "armlog: {option} was given twice (see --help)\n"
  })
}

test "--csv may be repeated" with scenarios {
  with_tool(() => {
    expect output("table arm.log --csv --csv") == output("table arm.log --csv")
  })
}

// For each kind of value that the help names, two that give different answers on arm.log.
fn two_values(kind: Str) -> [Text; 2] {
  match kind {
    "TIME" => ["2027-01-07T10:00:02Z", "2027-01-07T10:00:12Z"]
    "DURATION" => ["5s", "7s"]
    "NAME" => ["elbow", "brake"]
    "FILE" => ["shoulder.txt", "elbow.txt"]
    else => panic("add two values for {kind}")
  }
}

// The options come from the help, so one that's added later is tried too.
test "an option that's given two values uses both, or else is refused by name" with scenarios {
  (command, needed) = each(
    ("table", ""),
    ("expand", ""),
    ("pack", ""),
    ("cut", "--from=2027-01-07T10:00:00Z --to=2027-01-07T10:00:30Z"),
    ("check", "--rules=shoulder.txt"),
  )
  with_tool(() => {
    write_file("shoulder.txt", "shoulder <= 14 deg\n")
    write_file("elbow.txt", "elbow >= -46 deg\n")
    for line in output("{command} --help").lines() {
      (option, some(kind)) = line.trim().cut_text("  ").0.cut(' ') else continue
      if not option.starts_with("--") { continue }

      others = needed.words().filter(word => not word.starts_with("{option}="))
      start = "{command} arm.log {others.join(" ")}".trim()
      given = two_values(kind).map(value => " {option} {value}")
      if line.contains("can be repeated") {
        both = run_command(start + given.join(""))
        expect both.stderr == ""
        for one in given { expect run_command(start + one).stdout != both.stdout }
      } else {
        expect usage_error(start + given.join("")).contains(option)
      }
    }
  })
}

test "a log may start with two byte-order marks, and have another on a later line" with scenarios {
  log = [
    "\u{feff}\u{feff}dictionary arm\r\n",
    "  channel x unit=deg\r\n",
    "2027-01-07T10:00:00Z refresh arm x=1\r\n",
    "\u{feff}2027-01-07T10:00:02Z loss\r\n",
    "2027-01-07T10:00:05Z change x=14\r\n",
    "2027-01-07T10:00:06Z change x=2\r\n",
  ].join("")
  with_tool(() => {
    expect checked(["\u{feff}x <= 14 deg\r\n"], log) == CommandResult {
      exit_code: 5,
      stdout: """
        rule x <= 14 deg
        unsure 2027-01-07T10:00:02.000Z 2027-01-07T10:00:05.000Z 3.000000
        total ok 3.000000 broken 0.000000 unsure 3.000000

        """,
    }
  })
}

test "a file that holds only a byte-order mark is an empty log" with scenarios {
  with_tool(() => {
    expect output("table - --csv --at 2027-01-07T10:00:00Z", "\u{feff}") == """
      time,dictionary,channel,unit,status,value,last_value,lost_at
      2027-01-07T10:00:00.000Z,,,,unknown,,,

      """
  })
}

test "a log whose last line has no ending is refused" with scenarios {
  with_tool(() => {
    write_file(
      "short.log",
      """
        dictionary arm
          channel x unit=deg
        2027-01-07T10:00:00Z refresh arm x=1
        2027-01-07T10:00:05Z change x=1
        """,
    )
    expect run_command("expand short.log") == CommandResult {
      exit_code: 1,
      stderr: "armlog: short.log, line 4: the line has no ending, so it may have been cut short\n",
    }
  })
}

test "--from can't be even a microsecond later than --to" with scenarios {
  command = each("table arm.log", "cut arm.log", "check arm.log --rules limits.txt")
  with_tool(() => {
    write_file("limits.txt", "shoulder <= 14 deg\n")
    expect usage_error("{command} --from 2027-01-07T10:00:00.000001Z --to 2027-01-07T10:00:00Z")
      == "armlog: --from is later than --to (see --help)\n"
  })
}
