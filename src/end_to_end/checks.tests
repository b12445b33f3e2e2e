// Tests of the report and the exit code of `armlog check`.
import server/scenarios { CommandResult, run_command, write_file }
import ../main { with_tool }
import ../check_model
import ../model { Model, stamp }
import ../rule_sketches { RuleSketch }
import ../sketch_variants { steadied }
import ../sketches { Gap, Pick, Sketch, first_micro, last_micro }
import ../warning_model
import ./helpers { checked, output, rules_text, time_near, usage_error }

test "a check lists each rule's broken and unsure stretches" with scenarios {
  with_tool(() => {
    result = checked([
      "# Limits for this maneuver\nshoulder   <=\t14 deg\n\nelbow >= -46 deg\ngrip != captured\n",
    ])
    expect result.exit_code == 4 and result.stderr == ""
    expect result.stdout == """
      rule shoulder <= 14 deg
      unsure 2027-01-07T10:00:07.000Z 2027-01-07T10:00:12.000Z 5.000000
      broken 2027-01-07T10:00:12.000Z 2027-01-07T10:00:22.000Z 10.000000 14.10 2027-01-07T10:00:12.000Z
      unsure 2027-01-07T10:00:22.000Z 2027-01-07T10:00:24.000Z 2.000000
      broken 2027-01-07T10:00:24.000Z 2027-01-07T10:00:30.000Z 6.000000 14.125 2027-01-07T10:00:24.000Z
      total ok 7.000000 broken 16.000000 unsure 7.000000
      rule elbow >= -46 deg
      unsure 2027-01-07T10:00:07.000Z 2027-01-07T10:00:18.000Z 11.000000
      broken 2027-01-07T10:00:18.000Z 2027-01-07T10:00:22.000Z 4.000000 -47.00 2027-01-07T10:00:18.000Z
      unsure 2027-01-07T10:00:22.000Z 2027-01-07T10:00:30.000Z 8.000000
      total ok 7.000000 broken 4.000000 unsure 19.000000
      rule grip != captured
      unsure 2027-01-07T10:00:00.000Z 2027-01-07T10:00:30.000Z 30.000000
      broken 2027-01-07T10:00:30.000Z 2027-01-07T10:00:30.000Z 0.000000 captured 2027-01-07T10:00:30.000Z
      total ok 0.000000 broken 0.000000 unsure 30.000000

      """
  })
}

test "a rule with a condition is unsure only when that matters" with scenarios {
  log = """
    dictionary d
      channel rate scale=0.1 unit=deg/s
      channel brake 0=released 1=engaged
    2027-01-07T10:00:00Z refresh d rate=0 brake=1
    2027-01-07T10:00:01Z change rate=6
    2027-01-07T10:00:01.25Z change brake=0
    2027-01-07T10:00:03Z loss
    2027-01-07T10:00:04Z change rate=5
    2027-01-07T10:00:05Z change rate=9
    2027-01-07T10:00:06Z change brake=7
    2027-01-07T10:00:07Z change brake=0
    2027-01-07T10:00:08Z change brake=1

    """
  with_tool(() => {
    result = checked(["brake = released while rate > 0.5 deg/s\n"], log)
    expect result.exit_code == 4 and result.stderr == ""
    expect result.stdout == """
      rule brake = released while rate > 0.5 deg/s
      broken 2027-01-07T10:00:01.000Z 2027-01-07T10:00:01.250Z 0.250000 engaged 2027-01-07T10:00:01.000Z
      unsure 2027-01-07T10:00:03.000Z 2027-01-07T10:00:04.000Z 1.000000
      unsure 2027-01-07T10:00:05.000Z 2027-01-07T10:00:07.000Z 2.000000
      broken 2027-01-07T10:00:08.000Z 2027-01-07T10:00:08.000Z 0.000000 engaged 2027-01-07T10:00:08.000Z
      total ok 4.750000 broken 0.250000 unsure 3.000000

      """
  })
}

test "a check misses no instant, and follows a stretch across dictionaries" with scenarios {
  log = """
    dictionary coarse
      channel force scale=0.1 unit=N
    dictionary fine
      channel force scale=0.001 unit=N
    dictionary imperial
      channel force unit=lbf
    2027-01-07T10:00:00Z refresh coarse force=3
    2027-01-07T10:00:01Z change force=999
    2027-01-07T10:00:01Z change force=2
    2027-01-07T10:00:02Z change force=4
    2027-01-07T10:00:02.000001Z change force=3
    2027-01-07T10:00:03Z change force=5
    2027-01-07T10:00:04Z change force=7
    2027-01-07T10:00:05Z refresh fine force=700
    2027-01-07T10:00:06Z change force=301
    2027-01-07T10:00:07Z refresh imperial force=0
    2027-01-07T10:00:08Z refresh fine force=-250
    2027-01-07T10:00:10Z change force=0

    """
  with_tool(() => {
    result = checked(["force <= 0.3 N\nforce > -0.25 N\n"], log)
    expect result.exit_code == 4 and result.stderr == ""
    expect result.stdout == """
      rule force <= 0.3 N
      broken 2027-01-07T10:00:02.000Z 2027-01-07T10:00:02.000001Z 0.000001 0.4 2027-01-07T10:00:02.000Z
      broken 2027-01-07T10:00:03.000Z 2027-01-07T10:00:07.000Z 4.000000 0.7 2027-01-07T10:00:04.000Z
      unsure 2027-01-07T10:00:07.000Z 2027-01-07T10:00:08.000Z 1.000000
      total ok 4.999999 broken 4.000001 unsure 1.000000
      rule force > -0.25 N
      unsure 2027-01-07T10:00:07.000Z 2027-01-07T10:00:08.000Z 1.000000
      broken 2027-01-07T10:00:08.000Z 2027-01-07T10:00:10.000Z 2.000000 -0.250 2027-01-07T10:00:08.000Z
      total ok 7.000000 broken 2.000000 unsure 1.000000

      """
  })
}

test "a check starts and stops where it's asked to" with scenarios {
  with_tool(() => {
    result = checked(
      ["shoulder < 14.1 deg\nbrake = released\n"],
      options: "--from 2027-01-07T10:00:13Z --to 2027-01-07T10:00:18Z",
    )
    expect result.exit_code == 4 and result.stderr == ""
    expect result.stdout == """
      rule shoulder < 14.1 deg
      broken 2027-01-07T10:00:13.000Z 2027-01-07T10:00:18.000Z 5.000000 14.10 2027-01-07T10:00:13.000Z
      total ok 0.000000 broken 5.000000 unsure 0.000000
      rule brake = released
      unsure 2027-01-07T10:00:13.000Z 2027-01-07T10:00:18.000Z 5.000000
      total ok 0.000000 broken 0.000000 unsure 5.000000

      """
  })
}

test "a check is exact at 64 bits, and stops just before an end" with scenarios {
  log = """
    dictionary d
      channel count
      channel brake 0=released 1=engaged
    2027-01-07T10:00:00Z refresh d count=9223372036854775806 brake=1
    2027-01-07T10:00:02Z change brake=0
    2027-01-07T10:00:05.000001Z end

    """
  with_tool(() => {
    limits = "count < 9223372036854775807\ncount = 9223372036854775806.0 while brake = engaged"
    result = checked([limits], log)
    expect result.exit_code == 0 and result.stderr == ""
    expect result.stdout == """
      rule count < 9223372036854775807
      total ok 5.000000 broken 0.000000 unsure 0.000000
      rule count = 9223372036854775806.0 while brake = engaged
      total ok 5.000000 broken 0.000000 unsure 0.000000

      """
  })
}

test "a check refuses wrong rules, and an interval with no instant" with scenarios {
  with_tool(() => {
    refused = checked(["shoulder <= 14 deg\n# The brake\nbrake < engaged\n"])
    expect refused == CommandResult {
      exit_code: 2,
      stderr: "armlog: limits1.txt, line 3: 'engaged' isn't a decimal number, and a name needs = or != and no unit\n",
    }

    expect checked(["# none\n\n"])
      == CommandResult { exit_code: 2, stderr: "armlog: limits1.txt has no rules\n" }
    expect usage_error("check arm.log").contains("--rules is needed")
    expect usage_error("check arm.log --rules missing").contains("no such file")

    write_file("limits.txt", "shoulder <= 14 deg\n")
    (early, late) = ("2027-01-07T09:59:59.999999Z", "2027-01-07T10:00:30.000001Z")
    for arguments in ["-", "- --from {early}", "arm.log --from {late}", "arm.log --to {early}"] {
      expect usage_error("check {arguments} --rules limits.txt").contains("has no instant")
    }

    expect usage_error("check arm.log --rules limits.txt --from {late} --to {early}")
      .contains("--from is later than --to")
    for time in [early, stamp(first_micro)] {
      expect checked(["a < 1"], "{time} end\n")
        == CommandResult { exit_code: 2, stderr: "armlog: the interval has no instant to check\n" }
    }
  })
}

fn expect_report(
  result: CommandResult,
  model: Model,
  limits: [check_model.Rule],
  from: Int,
  to: Int,
) {
  expected = limits.map(rule => rule.report(model, from, to)).join("")
  expect result.stdout == expected
  expect result.exit_code
    == if expected.contains("\nbroken ") {
      4
    } else if expected.contains("\nunsure ") {
      5
    } else {
      0
    }
}

test "a check matches the model, and so do those of the packed and expanded logs" (
  given: Sketch,
  drawn: [RuleSketch; 4],
) with scenarios {
  with_tool(
    () => for sketch in [given, steadied(given)] {
      (model, limits) = (sketch.model(), drawn.map(rule => rule.rule(sketch)))
      times = model.record_times()
      (from, last) = (times.first() else 0, times.last() else 0)
      to = if model.book_at(last) is none { last - 1 } else { last }
      for log in [
        sketch.text(),
        output("pack -", sketch.text()),
        output("expand -", sketch.text()),
      ] {
        result = checked([rules_text(limits)], log)
        if from <= to {
          expect_report(result, model, limits, from, to)
        } else {
          expect result.exit_code == 2 and result.stdout == ""
        }
      }
    }
  )
}

test "a check of any interval matches the model, and so does that of a cut" (
  given: Sketch,
  drawn: [RuleSketch; 4],
  ends: [(Pick, Gap); 2],
) with scenarios {
  with_tool(
    () => for sketch in [given, steadied(given)] {
      (model, limits) = (sketch.model(), drawn.map(rule => rule.rule(sketch)))
      (a, b) = (time_near(model, ends[0].0, ends[0].1), time_near(model, ends[1].0, ends[1].1))
      (from, to) = (min(a, b), max(a, b))
      bounds = "--from {stamp(from)} --to {stamp(to)}"
      result = checked([rules_text(limits)], sketch.text(), bounds)
      expect_report(result, model, limits, from, to)
      expect result.stderr
        == warning_model.misfits(model, limits)
          + warning_model.never_judged(model, from, to)
          + warning_model.past_the_end(sketch.text(), to, "later verdicts assume")

      // A cut's own first and last records give its interval, unless there's no time left for its
      // end.
      piece = run_command("cut - {bounds}", input: sketch.text()).stdout
      expect_report(checked([rules_text(limits)], piece, bounds), model, limits, from, to)
      if to < last_micro {
        expect_report(checked([rules_text(limits)], piece), model, limits, from, to)
      }
    }
  )
}
