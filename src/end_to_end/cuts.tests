// Tests of `armlog cut`.
import server/scenarios { run_command }
import ../main { with_tool }
import ../model { Model, stamp }
import ../sketches { Gap, Pick, Sketch, times_around }
import ../warning_model
import ./helpers { expect_table, output, time_near, times_in }

test "a cut that starts during a loss keeps what was stale" with scenarios {
  with_tool(() => {
    expect output("cut arm.log --from 2027-01-07T10:00:12Z --to 2027-01-07T10:00:18Z") == """
      dictionary coarse
        channel shoulder scale=0.01 offset=-180 unit=deg
        channel elbow scale=0.01 offset=-180 unit=deg
        channel brake 0=released 1=engaged
      2027-01-07T10:00:12.000Z refresh coarse shoulder=19410 elbow=13475@2027-01-07T10:00:07.000Z brake=0@2027-01-07T10:00:07.000Z
      2027-01-07T10:00:18.000Z refresh coarse shoulder=19410 elbow=13300 brake=0
      2027-01-07T10:00:18.000001Z end

      """
  })
}

test "a cut keeps the order of a channel's states, and the time of the first of two losses"
    with scenarios {
  log = """
    dictionary arm
      channel elbow unit=deg scale=0.5
      channel mode 9=hold -1=fault 2=run
      channel grip
    2027-01-07T10:00:00Z refresh arm elbow=25 mode=9
    2027-01-07T10:00:02Z loss
    2027-01-07T10:00:03Z loss
    2027-01-07T11:00:06+01:00 change mode=2

    """
  with_tool(() => {
    result = run_command("cut - --from 2027-01-07T10:00:04Z --to 2027-01-07T10:00:09Z", input: log)
    expect result.exit_code == 0
    expect result.stderr.contains("the log stops at 2027-01-07T10:00:06.000Z")
    expect result.stdout == """
      dictionary arm
        channel elbow scale=0.5 unit=deg
        channel mode 9=hold -1=fault 2=run
        channel grip
      2027-01-07T10:00:04.000Z refresh arm elbow=25@2027-01-07T10:00:02.000Z mode=9@2027-01-07T10:00:02.000Z grip=?
      2027-01-07T10:00:06.000Z change mode=2
      2027-01-07T10:00:09.000001Z end

      """
  })
}

test "a cut warns if it runs past the last record of a log that has no end" with scenarios {
  with_tool(() => {
    result = run_command("cut arm.log --from 2027-01-08T10:00:00Z --to 2027-01-08T11:00:00Z")
    expect result.exit_code == 0 and result.stdout.contains("refresh fine shoulder=14125 grip=2\n")
    expect result.stderr
      == "armlog: warning: the log stops at 2027-01-07T10:00:30.000Z, so after that the cut assumes that nothing changed\n"

    _ = output("cut arm.log --from 2027-01-07T10:00:00Z --to 2027-01-07T10:00:30Z")
  })
}

test "a cut matches the model inside its interval, and knows nothing outside" (
  sketch: Sketch,
  ends: [(Pick, Gap); 2],
) with scenarios {
  model = sketch.model()
  (a, b) = (time_near(model, ends[0].0, ends[0].1), time_near(model, ends[1].0, ends[1].1))
  (first, last) = (min(a, b), max(a, b))
  with_tool(() => {
    result = run_command("cut - --from {stamp(first)} --to {stamp(last)}", input: sketch.text())
    expect result.exit_code == 0
    expect result.stderr
      == warning_model.past_the_end(sketch.text(), last, "after that the cut assumes")

    piece = result.stdout
    times = times_around(model.record_times() + times_in(piece) + [first, last])
    expect_table(piece, model, times.filter(time => first <= time <= last))
    expect_table(piece, Model {}, times.filter(time => time < first or time > last))
  })
}
