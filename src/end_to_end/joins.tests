// Tests of every command on logs that were joined end to end.
import server/scenarios { CommandResult, run_command, write_file }
import ../main { with_tool }
import ../model { stamp }
import ../rule_sketches { RuleSketch }
import ../sketches { Pick, Sketch, last_micro }
import ./helpers { checked, expect_log, output, rules_text, time_near }

const arm_definition = """
  dictionary arm
    channel shoulder scale=0.01 offset=-180 unit=deg
    channel brake 0=released 1=engaged
  """

test "a table of joined passes runs on under one heading" with scenarios {
  log = """
    # pass 1
    {arm_definition}
    2027-01-07T10:00:00Z refresh arm shoulder=19200 brake=1
    2027-01-07T10:00:02Z change brake=0
    # pass 2
    {arm_definition}
    2027-01-07T10:00:04Z change shoulder=19250
    # pass 3
    {arm_definition}
    2027-01-07T10:00:06Z change brake=1

    """
  with_tool(() => {
    expect output("table -", log) == """
      dictionary arm
      time                      shoulder[deg]     brake
      2027-01-07T10:00:00.000Z          12.00   engaged
      2027-01-07T10:00:02.000Z          12.00  released
      2027-01-07T10:00:04.000Z          12.50  released
      2027-01-07T10:00:06.000Z          12.50   engaged

      """
  })
}

test "a check follows broken and unsure stretches from one pass into the next" with scenarios {
  log = """
    {arm_definition}
    2027-01-07T10:00:00Z refresh arm shoulder=19200 brake=0
    2027-01-07T10:00:02Z change shoulder=19410
    {arm_definition}
    2027-01-07T10:00:04Z change shoulder=19450
    2027-01-07T10:00:05Z loss
    {arm_definition}
    2027-01-07T10:00:08Z change shoulder=19300
    2027-01-07T10:00:10Z change brake=0

    """
  with_tool(() => {
    result = checked(["shoulder <= 14 deg\nbrake = released\n"], log)
    expect result.exit_code == 4 and result.stderr == ""
    expect result.stdout == """
      rule shoulder <= 14 deg
      broken 2027-01-07T10:00:02.000Z 2027-01-07T10:00:05.000Z 3.000000 14.50 2027-01-07T10:00:04.000Z
      unsure 2027-01-07T10:00:05.000Z 2027-01-07T10:00:08.000Z 3.000000
      total ok 4.000000 broken 3.000000 unsure 3.000000
      rule brake = released
      unsure 2027-01-07T10:00:05.000Z 2027-01-07T10:00:10.000Z 5.000000
      total ok 5.000000 broken 0.000000 unsure 5.000000

      """
  })
}

test "between two joined cuts nothing is known" with scenarios {
  log = """
    {arm_definition}
    2027-01-07T10:00:00.000Z refresh arm shoulder=19200 brake=1
    2027-01-07T10:00:02.000001Z end
    {arm_definition}
    2027-01-07T10:00:08.000Z refresh arm shoulder=19300 brake=0@2027-01-07T10:00:06.000Z
    2027-01-07T10:00:09.000001Z end

    """
  with_tool(() => {
    times = ["02", "05", "09"].map(second => "--at 2027-01-07T10:00:{second}Z").join(" ")
    expect output("table - {times} --csv", log) == """
      time,dictionary,channel,unit,status,value,last_value,lost_at
      2027-01-07T10:00:02.000Z,arm,shoulder,deg,current,12.00,,
      2027-01-07T10:00:02.000Z,arm,brake,,current,engaged,,
      2027-01-07T10:00:05.000Z,,,,unknown,,,
      2027-01-07T10:00:09.000Z,arm,shoulder,deg,current,13.00,,
      2027-01-07T10:00:09.000Z,arm,brake,,stale,,released,2027-01-07T10:00:06.000Z

      """
  })
}

test "packing leaves out a repeat, however it's spelled" with scenarios {
  log = """
    dictionary arm
      channel shoulder scale=0.01 offset=-180 unit=deg
      channel count
    2027-01-07T10:00:00.000Z refresh arm shoulder=19200 count=1

    # pass 2, as the recorder wrote it
    dictionary arm
    \tchannel shoulder   unit=deg offset=-180 scale=0.01
    \t# frames since power-on
    \tchannel count scale=1 offset=0
    2027-01-07T10:00:03Z refresh arm shoulder=19200 count=2
    2027-01-07T10:00:04Z change shoulder=19210

    """
  with_tool(() => {
    expect output("pack -", log) == """
      dictionary arm
        channel shoulder scale=0.01 offset=-180 unit=deg
        channel count
      2027-01-07T10:00:00.000Z refresh arm shoulder=19200 count=1
      2027-01-07T10:00:03.000Z change count=2
      2027-01-07T10:00:04.000Z change shoulder=19210

      """
  })
}

test "a cut of joined passes defines each dictionary once, even one that came later"
    with scenarios {
  log = """
    {arm_definition}
    2027-01-07T10:00:00Z refresh arm shoulder=19200 brake=1
    {arm_definition}
    dictionary fine
      channel shoulder scale=0.001 unit=deg
      channel grip 0=open 1=captured
    2027-01-07T10:00:04Z change brake=0
    2027-01-07T10:00:05Z refresh fine shoulder=12000 grip=0
    dictionary fine
      channel shoulder scale=0.001 unit=deg
      channel grip 0=open 1=captured
    dictionary arm
    \tchannel shoulder   unit=deg offset=-180 scale=0.01
    \tchannel brake 0=released 1=engaged
    2027-01-07T10:00:07Z change shoulder=12125
    2027-01-07T10:00:09Z change grip=1

    """
  with_tool(() => {
    bounds = "--from 2027-01-07T10:00:03Z --to 2027-01-07T10:00:08Z"
    expect output("cut - {bounds}", log) == """
      {arm_definition}
      2027-01-07T10:00:03.000Z refresh arm shoulder=19200 brake=1
      2027-01-07T10:00:04.000Z change brake=0
      dictionary fine
        channel shoulder scale=0.001 unit=deg
        channel grip 0=open 1=captured
      2027-01-07T10:00:05.000Z refresh fine shoulder=12000 grip=0
      2027-01-07T10:00:07.000Z change shoulder=12125
      2027-01-07T10:00:08.000001Z end

      """
  })
}

test "a repeat may come first, last or between records with one time" with scenarios {
  log = """
    {arm_definition}
    {arm_definition}
    2027-01-07T10:00:00Z switch arm
    2027-01-07T10:00:01Z change shoulder=19200
    2027-01-07T10:00:02Z loss
    {arm_definition}
    2027-01-07T10:00:02Z change brake=1
    {arm_definition}

    """
  with_tool(() => {
    expect output("expand -", log) == """
      {arm_definition}
      2027-01-07T10:00:00.000Z refresh arm shoulder=? brake=?
      2027-01-07T10:00:01.000Z refresh arm shoulder=19200 brake=?
      2027-01-07T10:00:02.000Z refresh arm shoulder=19200@2027-01-07T10:00:02.000Z brake=1

      """
  })
}

test "passes that are joined in the wrong order are refused" with scenarios {
  log = """
    {arm_definition}
    2027-01-07T10:00:04Z refresh arm shoulder=19250 brake=0
    {arm_definition}
    2027-01-07T10:00:00Z refresh arm shoulder=19200 brake=1

    """
  with_tool(() => {
    expect run_command("table -", input: log) == CommandResult {
      exit_code: 1,
      stderr: "armlog: standard input, line 8: the time is earlier than the record before\n",
    }
  })
}

test "repeating definitions changes no answer of any command" (
  sketch: Sketch,
  drawn: [RuleSketch; 2],
  start: Pick,
) with scenarios {
  once = sketch.lines(has_repeats: false).join("")
  from = stamp(time_near(sketch.model(), start, :same_time))
  with_tool(() => {
    write_file("limits.txt", rules_text(drawn.map(rule => rule.rule(sketch))))
    for command in [
      "table -",
      "table - --csv --channel a --at {from}",
      "expand -",
      "pack -",
      "cut - --from {from} --to {stamp(last_micro)}",
      "check - --rules limits.txt",
    ] {
      expect run_command(command, input: sketch.text()) == run_command(command, input: once)
    }
  })
}

fn cut_of(log: Str, from: Int, to: Int) -> Text {
  result = run_command("cut - --from {stamp(from)} --to {stamp(to)}", input: log)
  expect result.exit_code == 0
  result.stdout
}

// The first piece is the log's own text, the second is a cut, and the third is a rewritten cut.
test "pieces of a log that are joined again match the model" (sketch: Sketch, splits: [Pick; 2])
    with scenarios {
  model = sketch.model()
  times = splits.map(choice => time_near(model, choice, :same_time)).sorted()
  (a, b) = (times[0], times[1])
  if a == b { return }

  pass = Sketch { ..sketch, steps: sketch.steps[..model.lines.count(line => line.0 < a)] }
  with_tool(() => {
    (middle, last) = (cut_of(sketch.text(), a, b - 1), cut_of(sketch.text(), b, last_micro))
    for command in ["pack -", "expand -"] {
      expect_log(pass.text() + middle + output(command, last), model)
    }
  })
}
