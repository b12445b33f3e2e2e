// Tests of the files that `--rules` names, when there are several or one is wrong.
import server/scenarios { CommandResult, write_file }
import ../main { with_tool }
import ../model { stamp }
import ../rule_sketches { RuleSketch }
import ../sketch_variants { steadied }
import ../sketches { Pick, Sketch, pick }
import ./helpers { checked, log_of_x, output, rules_text, time_near, usage_error, x_limit }

const past_its_limit = log_of_x("00Z refresh arm x=19; 05Z change x=1; 10Z change x=2")

const limit_report = """
  rule x <= 14 deg
  broken 2027-01-07T10:00:00.000Z 2027-01-07T10:00:05.000Z 5.000000 19 2027-01-07T10:00:00.000Z
  total ok 5.000000 broken 5.000000 unsure 0.000000

  """

const floor_report = "rule x >= 0 deg\ntotal ok 10.000000 broken 0.000000 unsure 0.000000\n"

test "a check reports the rules of every file, in order" with scenarios {
  with_tool(() => {
    expect checked([x_limit, "x >= 0 deg\n"], past_its_limit)
      == CommandResult { exit_code: 4, stdout: limit_report + floor_report }
  })
}

test "each rules file stands alone, and one that's given twice is reported twice" with scenarios {
  with_tool(() => {
    floor = "x >= 0 deg\n# no newline after this"
    expect checked([floor, "x <= 14 deg", floor], past_its_limit)
      == CommandResult { exit_code: 4, stdout: floor_report + limit_report + floor_report }
  })
}

test "the help says that --rules can be repeated" with scenarios {
  with_tool(() => {
    expect output("check --help")
      .lines()
      .any(line => line.contains("--rules FILE") and line.contains("can be repeated"))
  })
}

test "the first rules file that's wrong is the one reported" with scenarios {
  (files, message) = each(
    ("missing.txt floor.txt", "\"missing.txt\": no such file or folder"),
    ("floor.txt empty.txt floor.txt", "empty.txt has no rules"),
    ("empty.txt missing.txt bad.txt", "empty.txt has no rules"),
    (
      "floor.txt bad.txt missing.txt floor.txt",
      "bad.txt, line 2: expected 'CHANNEL OP VALUE [UNIT]', and at most one more after 'while'",
    ),
  )
  with_tool(() => {
    write_file("floor.txt", "x >= 0 deg\n")
    write_file("empty.txt", "# none\n")
    write_file("bad.txt", "# Limits\nx <\n")
    options = files.words().map(file => " --rules {file}").join("")
    expect usage_error("check arm.log{options}") == "armlog: {message}\n"
  })
}

test "a byte-order mark on a later line of the rules is refused, before the log is read"
    with scenarios {
  with_tool(() => {
    result = checked(["x <= 14 deg\n\u{feff}x >= 0 deg\n"], "nonsense\n")
    expect result.exit_code == 2 and result.stdout == ""
    expect result.stderr.starts_with("armlog: limits1.txt, line 2: ")
  })
}

type RulesFiles = List<[RuleSketch; 2]> where 1 <= it.size <= 3

test "checking several rules files prints what each would alone, and is ok only if each is" (
  given: Sketch,
  drawn: RulesFiles,
  order: [Pick; 3],
  ends: [Pick; 2],
) with scenarios {
  sketch = steadied(given)
  times = ends.map(choice => time_near(sketch.model(), choice, :same_time)).sorted()
  bounds = "--from {stamp(times[0])} --to {stamp(times[1])}"
  files = drawn.map(file => rules_text(file.map(rule => rule.rule(sketch))))
  chosen = order.map(choice => pick(files, choice))
  with_tool(() => {
    alone = chosen.map(file => checked([file], sketch.text(), bounds))
    together = checked(chosen, sketch.text(), bounds)
    expect together.stdout == alone.map(result => result.stdout).join("")

    codes = alone.map(result => result.exit_code)
    expect together.exit_code == if codes.has(4) { 4 } else if codes.has(5) { 5 } else { 0 }
  })
}
