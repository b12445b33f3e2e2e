// Tests of `armlog expand` and `armlog pack`.
import server/scenarios
import ../main { with_tool }
import ../sketches { Sketch }
import ./helpers { expect_log, output }

test "an expanded log gives every channel on every line" with scenarios {
  with_tool(() => {
    lines = output("expand arm.log").lines().filter(line => line.starts_with("2027"))
    expect lines.map(line => line.replace("2027-01-07T10:00:", "")).join("\n") == """
      00.000Z refresh coarse shoulder=19200 elbow=13500 brake=1
      02.000Z refresh coarse shoulder=19200 elbow=13500 brake=0
      04.000Z refresh coarse shoulder=19250 elbow=13475 brake=0
      07.000Z refresh coarse shoulder=19250@07.000Z elbow=13475@07.000Z brake=0@07.000Z
      12.000Z refresh coarse shoulder=19410 elbow=13475@07.000Z brake=0@07.000Z
      18.000Z refresh coarse shoulder=19410 elbow=13300 brake=0
      22.000Z refresh fine shoulder=? grip=?
      24.000Z refresh fine shoulder=14125 grip=?
      30.000Z refresh fine shoulder=14125 grip=2
      """
  })
}

test "an expanded log matches the model" (sketch: Sketch) with scenarios {
  with_tool(() => expect_log(output("expand -", sketch.text()), sketch.model()))
}

test "packing an expanded log finds its changes, losses and switches again" with scenarios {
  with_tool(() => {
    packed = output("pack -", output("expand arm.log"))
    expect packed.lines().filter(line => line.starts_with("2027")).join("\n") == """
      2027-01-07T10:00:00.000Z refresh coarse shoulder=19200 elbow=13500 brake=1
      2027-01-07T10:00:02.000Z change brake=0
      2027-01-07T10:00:04.000Z change shoulder=19250 elbow=13475
      2027-01-07T10:00:07.000Z loss
      2027-01-07T10:00:12.000Z change shoulder=19410
      2027-01-07T10:00:18.000Z change elbow=13300 brake=0
      2027-01-07T10:00:22.000Z switch fine
      2027-01-07T10:00:24.000Z change shoulder=14125
      2027-01-07T10:00:30.000Z change grip=2
      """
  })
}

test "packing turns a refresh into a loss, a switch or an end, and keeps the last record"
    with scenarios {
  log = """
    dictionary arm
      channel a
      channel b
    dictionary spare
      channel a scale=2
    2027-01-07T10:00:00Z refresh arm a=1 b=2
    2027-01-07T10:00:01Z refresh arm a=1 b=2
    2027-01-07T10:00:02Z refresh arm a=1 b=2@2027-01-07T10:00:02Z
    2027-01-07T10:00:03Z refresh spare a=?
    2027-01-07T10:00:04Z refresh -
    2027-01-07T10:00:05Z refresh arm a=3 b=4
    2027-01-07T10:00:06Z refresh arm a=3 b=4

    """
  with_tool(() => {
    expect output("pack -", log) == """
      dictionary arm
        channel a
        channel b
      2027-01-07T10:00:00.000Z refresh arm a=1 b=2
      2027-01-07T10:00:02.000Z loss
      2027-01-07T10:00:02.000Z change a=1
      dictionary spare
        channel a scale=2
      2027-01-07T10:00:03.000Z switch spare
      2027-01-07T10:00:04.000Z end
      2027-01-07T10:00:05.000Z refresh arm a=3 b=4
      2027-01-07T10:00:06.000Z refresh arm a=3 b=4

      """
  })
}

test "a packed log still shows how long the arm was seen to stand still" with scenarios {
  parked = """
    dictionary d
    channel a
    2027-01-07T10:00:00Z refresh d a=1
    2027-01-07T10:30:00Z refresh d a=1
    2027-01-07T11:00:00Z refresh d a=1

    """
  with_tool(() => {
    packed = output("pack -", parked)
    command = each("table - --every 10m", "table - --at 2027-01-07T10:45:00Z")
    expect output(command, packed) == output(command, parked)
    expect not packed.contains("10:30")
  })
}

test "a packed cut still starts where it was cut" with scenarios {
  with_tool(() => {
    piece = output("cut arm.log --from 2027-01-07T09:59:58Z --to 2027-01-07T10:00:20Z")
    expect output("table - --every 5s", output("pack -", piece))
      == output("table - --every 5s", piece)
  })
}

test "a packed log matches the model, and can't be packed further" (
  sketch: Sketch,
  is_expanded: Bool,
) with scenarios {
  with_tool(() => {
    packed =
      output("pack -", if is_expanded { output("expand -", sketch.text()) } else { sketch.text() })
    expect_log(packed, sketch.model())
    expect output("pack -", packed) == packed
  })
}

// The first step gives rows for just the first and last records, and the second for times between.
test "expanding or packing a log changes no table at regular times" (sketch: Sketch)
    with scenarios {
  times = sketch.model().record_times()
  span = (times.last() else 0) - (times.first() else 0)
  with_tool(() => {
    expanded = output("expand -", sketch.text())
    rewritten = [expanded, output("pack -", sketch.text()), output("pack -", expanded)]
    for step in [max(span, 1), span / 7 + 1] {
      command = "table - --csv --every {step}us"
      original = output(command, sketch.text())
      for log in rewritten { expect output(command, log) == original }
    }
  })
}
