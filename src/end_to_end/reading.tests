// Tests of how every command reads its log, and refuses one that is damaged.
import server/scenarios { CommandResult, run_command, write_file }
import ../main { with_tool }
import ../damage { Damage, Fault, damaged }
import ../model { stamp }
import ../sketches { Sketch, first_micro }
import ./helpers { checked, maneuver, output }

test "every command answers alike for a file and for standard input" with scenarios {
  (command, exit_code) = each(
    ("table", 0),
    ("expand", 0),
    ("pack", 0),
    ("cut --from 2027-01-07T10:00:10Z --to 2027-01-07T10:00:25Z", 0),
    ("check --rules limits.txt", 4),
  )
  with_tool(() => {
    write_file("limits.txt", "shoulder <= 14 deg\n")
    result = run_command("{command} arm.log")
    expect result.exit_code == exit_code and result == run_command("{command} -", input: maneuver)
  })
}

test "a file that holds only a byte-order mark is an empty log" with scenarios {
  with_tool(() => {
    expect output("table - --csv --at 2027-01-07T10:00:00Z", "\u{feff}") == """
      time,dictionary,channel,unit,status,value,last_value,lost_at
      2027-01-07T10:00:00.000Z,,,,unknown,,,

      """
  })
}

test "a log may start with two byte-order marks, and have another on a later line" with scenarios {
  log = [
    "\u{feff}\u{feff}dictionary arm\r\n",
    "  channel x unit=deg\r\n",
    "2027-01-07T10:00:00Z refresh arm x=1\r\n",
    "\u{feff}2027-01-07T10:00:02Z loss\r\n",
    "2027-01-07T10:00:05Z change x=14\r\n",
    "2027-01-07T10:00:06Z change x=2\r\n",
  ].join("")
  with_tool(() => {
    expect checked(["\u{feff}x <= 14 deg\r\n"], log) == CommandResult {
      exit_code: 5,
      stdout: """
        rule x <= 14 deg
        unsure 2027-01-07T10:00:02.000Z 2027-01-07T10:00:05.000Z 3.000000
        total ok 3.000000 broken 0.000000 unsure 3.000000

        """,
    }
  })
}

test "a log whose last line has no ending is refused" with scenarios {
  with_tool(() => {
    write_file(
      "short.log",
      """
        dictionary arm
          channel x unit=deg
        2027-01-07T10:00:00Z refresh arm x=1
        2027-01-07T10:00:05Z change x=1
        """,
    )
    expect run_command("expand short.log") == CommandResult {
      exit_code: 1,
      stderr: "armlog: short.log, line 4: the line has no ending, so it may have been cut short\n",
    }
  })
}

test "a damaged log prints nothing but its fault" with scenarios {
  with_tool(() => {
    input = "2027-01-07T10:00:01Z loss\n2027-01-07T10:00:00Z loss\n"
    expect run_command("table -", input: input) == CommandResult {
      exit_code: 1,
      stderr: "armlog: standard input, line 2: the time is earlier than the record before\n",
    }
  })
}

// The times asked for come before the damage, which still mustn't be overlooked.
test "every command refuses a damaged log, and names the file and the line" (
  sketch: Sketch,
  damage: Damage,
  fault: Fault,
) with scenarios {
  log = damaged(sketch.lines(), damage, fault) else return
  early = stamp(first_micro)
  with_tool(() => {
    write_file("bad.log", log.bytes)
    write_file("limits.txt", "a < 1")
    for command in [
      "table --at {early}",
      "table --csv",
      "expand",
      "pack",
      "cut --from {early} --to {early}",
      "check --rules limits.txt --from {early} --to {early}",
    ] {
      result = run_command("{command} bad.log")
      expect result.exit_code == 1 and result.stdout == ""
      expect result.stderr.starts_with("armlog: bad.log, line {log.line}: ")
    }
  })
}
