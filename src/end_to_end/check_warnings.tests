// Tests of the warnings of `armlog check`.
import server/scenarios { CommandResult }
import ../main { with_tool }
import ../model { stamp }
import ../sketch_variants { crowded }
import ../sketches { Pick, Sketch, first_micro, last_micro }
import ../warning_model
import ./helpers { checked, log_of_x, maneuver, time_near, x_limit }

test "a check warns of a comparison that fits no dictionary" with scenarios {
  with_tool(() => {
    bounds = "--from 2027-01-07T10:00:00Z --to 2027-01-07T10:00:05Z"
    expect checked(["shoulder <= 90 rad\nbrake != engagd\n"], options: bounds) == CommandResult {
      exit_code: 5,
      stdout: """
        rule shoulder <= 90 rad
        unsure 2027-01-07T10:00:00.000Z 2027-01-07T10:00:05.000Z 5.000000
        total ok 0.000000 broken 0.000000 unsure 5.000000
        rule brake != engagd
        unsure 2027-01-07T10:00:00.000Z 2027-01-07T10:00:05.000Z 5.000000
        total ok 0.000000 broken 0.000000 unsure 5.000000

        """,
      stderr: """
        armlog: warning: no dictionary that the log uses has a channel 'shoulder' that fits 'shoulder <= 90 rad'
        armlog: warning: no dictionary that the log uses has a channel 'brake' that fits 'brake != engagd'

        """,
    }

    // The log uses grip's dictionary, though not in this interval.
    expect checked(["grip = open"], options: bounds).stderr == ""

    result = checked(["shoulder < 90 deg while wrist > 0"], options: bounds)
    expect result.exit_code == 0 and result.stderr.contains("'wrist'")
  })
}

test "a check warns if it runs past the last record of a log that has no end" with scenarios {
  with_tool(() => {
    late = "--from 2027-01-07T10:00:30Z --to 2027-01-07T10:00:31Z"
    expect checked(["grip = captured"], options: late) == CommandResult {
      stdout: "rule grip = captured\ntotal ok 1.000000 broken 0.000000 unsure 0.000000\n",
      stderr: "armlog: warning: the log stops at 2027-01-07T10:00:30.000Z, so later verdicts assume that nothing changed\n",
    }

    ended = checked(["grip = captured"], concat([maneuver, "2027-01-07T10:00:30.5Z end\n"]), late)
    expect ended.exit_code == 5 and ended.stderr == ""
  })
}

test "a check warns of a last value that shares its time with an end" with scenarios {
  end = each("end", "refresh -")
  with_tool(() => {
    expect checked([x_limit], log_of_x("00Z refresh arm x=1; 05Z change x=19; 05Z {end}"))
      == CommandResult {
        stdout: "rule x <= 14 deg\ntotal ok 4.999999 broken 0.000000 unsure 0.000000\n",
        stderr: warning_model.never_judged_at("2027-01-07T10:00:05.000Z"),
      }
  })
}

test "an end hides any current value of its own time, and only the first gets a warning"
    with scenarios {
  records = each(
    "05Z refresh arm x=19; 05Z end",
    "05Z change x=19; 05Z loss; 05Z end",
    "05Z change x=19; 05Z switch arm; 05Z end; 05Z end",
    "05Z change x=19; 05Z end; 05Z refresh arm x=1",
    "03Z end; 05Z refresh arm x=19; 05Z end; 07Z refresh arm x=19; 07Z end",
  )
  with_tool(() => {
    expect checked([x_limit], log_of_x("00Z refresh arm x=1; {records}")).stderr
      == warning_model.never_judged_at("2027-01-07T10:00:05.000Z")
  })
}

test "other records that share a time get no warning" with scenarios {
  records = each(
    "05Z change x=19; 05Z change x=1",
    "05Z change x=19; 05Z loss",
    "05Z change x=19; 05Z switch arm",
    "05Z change x=19; 05Z refresh arm",
    "05Z change x=19; 05.000001Z end",
    "05Z loss; 05Z end",
    "05Z switch arm; 05Z end",
    "05Z refresh arm x=?; 05Z end",
    "05Z refresh arm x=19@2027-01-07T10:00:05Z; 05Z end",
    "05Z end; 05Z refresh arm x=19",
  )
  with_tool(() => {
    expect checked([x_limit], log_of_x("00Z refresh arm x=1; {records}")).stderr == ""
  })
}

test "a value that's never judged gets no warning outside the bounds that were given"
    with scenarios {
  records = "00Z refresh arm x=1; 05Z change x=19; 05Z end; 07Z refresh arm x=19; 07Z end; 09Z end"
  (option, bound, second) = each(
    ("--from", "05", "05"),
    ("--from", "05.000001", "07"),
    ("--from", "07.000001", ""),
    ("--to", "05", "05"),
    ("--to", "04.999999", ""),
  )
  with_tool(() => {
    expect checked([x_limit], log_of_x(records), "{option} 2027-01-07T10:00:{bound}Z").stderr
      == if second == "" {
        ""
      } else {
        warning_model.never_judged_at("2027-01-07T10:00:{second}.000Z")
      }
  })
}

test "a check warns of just the first value that an end hides, with or without bounds" (
  given: Sketch,
  ends: [Pick; 2],
) with scenarios {
  sketch = crowded(given)
  model = sketch.model()
  times = ends.map(choice => time_near(model, choice, :same_time)).sorted()
  with_tool(() => {
    for (options, from, to) in [
      ("", first_micro, last_micro),
      ("--from {stamp(times[0])}", times[0], last_micro),
      ("--to {stamp(times[1])}", first_micro, times[1]),
    ] {
      result = checked(["a < 1"], sketch.text(), options)
      if result.stderr == "armlog: the interval has no instant to check\n" { continue }

      expect result.exit_code is 0 | 4 | 5
      warnings = result.stderr.lines().filter(line => line.contains("never judged"))
      expect warnings.map(line => "{line}\n").join("")
        == warning_model.never_judged(model, from, to)
    }
  })
}
