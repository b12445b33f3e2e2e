// Tests of `armlog table`.
import csv
import server/scenarios { CommandResult, run_command }
import ../main { with_tool }
import ../model { stamp }
import ../sketches { Gap, Pick, Sketch, last_micro, names, pick }
import ../warning_model
import ./helpers { expect_log, output, time_near }

test "a table marks stale and unknown values, and starts again for each dictionary" with scenarios {
  with_tool(() => {
    expect output("table arm.log --every 5s") == """
      dictionary coarse
      time                      shoulder[deg]    elbow[deg]           brake
      2027-01-07T10:00:00.000Z          12.00        -45.00         engaged
      2027-01-07T10:00:05.000Z          12.50        -45.25        released
      2027-01-07T10:00:10.000Z    stale:12.50  stale:-45.25  stale:released
      2027-01-07T10:00:15.000Z          14.10  stale:-45.25  stale:released
      2027-01-07T10:00:20.000Z          14.10        -47.00        released

      dictionary fine
      time                      shoulder[deg]      grip
      2027-01-07T10:00:25.000Z         14.125         ?
      2027-01-07T10:00:30.000Z         14.125  captured

      """
  })
}

test "a microsecond before the first record, nothing is known" with scenarios {
  with_tool(() => {
    expect output("table arm.log --at 2027-01-07T09:59:59.999999Z")
      == "no data\ntime\n2027-01-07T09:59:59.999999Z\n"
  })
}

test "a long table repeats its headings, and loses no row" with scenarios {
  with_tool(() => {
    pages =
      output("table arm.log --every 100ms --to 2027-01-07T10:00:20Z").split_text("\n\n").list()
    expect pages.map(page => page.lines().size) == [102, 102, 3]
    expect pages.all(page => page.starts_with("dictionary coarse\ntime "))
  })
}

test "chosen channels come in the order given, and are unknown if a dictionary lacks them"
    with scenarios {
  with_tool(() => {
    times = "--at 2027-01-07T10:00:30Z --at 2027-01-07T10:00:00Z"
    expect output("table arm.log {times} --channel grip --channel shoulder") == """
      dictionary coarse
      time                      grip  shoulder[deg]
      2027-01-07T10:00:00.000Z     ?          12.00

      dictionary fine
      time                          grip  shoulder[deg]
      2027-01-07T10:00:30.000Z  captured         14.125

      """
  })
}

test "chosen channels follow each dictionary, even one that comes back" with scenarios {
  log = """
    dictionary one
      channel a
      channel mode 9=hold -1=fault 2=run
      channel z scale=0.5
    dictionary two
      channel z scale=2
      channel mode 2=park 9=slew
    2027-01-07T10:00:00Z refresh one a=1 mode=9 z=3
    2027-01-07T10:00:01Z change mode=-1
    2027-01-07T10:00:02Z refresh two z=3 mode=9
    2027-01-07T10:00:03Z refresh one a=4 mode=3 z=5

    """
  with_tool(() => {
    expect output("table - --csv --channel z --channel mode --channel a", log) == """
      time,dictionary,channel,unit,status,value,last_value,lost_at
      2027-01-07T10:00:00.000Z,one,z,,current,1.5,,
      2027-01-07T10:00:00.000Z,one,mode,,current,hold,,
      2027-01-07T10:00:00.000Z,one,a,,current,1,,
      2027-01-07T10:00:01.000Z,one,z,,current,1.5,,
      2027-01-07T10:00:01.000Z,one,mode,,current,fault,,
      2027-01-07T10:00:01.000Z,one,a,,current,1,,
      2027-01-07T10:00:02.000Z,two,z,,current,6,,
      2027-01-07T10:00:02.000Z,two,mode,,current,slew,,
      2027-01-07T10:00:02.000Z,two,a,,unknown,,,
      2027-01-07T10:00:03.000Z,one,z,,current,2.5,,
      2027-01-07T10:00:03.000Z,one,mode,,current,undefined(3),,
      2027-01-07T10:00:03.000Z,one,a,,current,4,,

      """
  })
}

test "a table follows its channels through a loss, two dictionaries and none" with scenarios {
  log = """
    dictionary coarse
      channel elbow scale=0.5 unit=deg
      channel brake 0=released 1=engaged
    dictionary fine
      channel elbow scale=0.01 unit=deg
    2027-01-07T10:00:00Z refresh coarse elbow=25 brake=1
    2027-01-07T10:00:01Z loss
    2027-01-07T10:00:02Z refresh fine elbow=1275
    2027-01-07T10:00:03Z end
    2027-01-07T10:00:04Z switch coarse
    2027-01-07T10:00:04Z change brake=0

    """
  with_tool(() => {
    expect output("table - --every 1s --channel brake --channel elbow", log) == """
      dictionary coarse
      time                              brake  elbow[deg]
      2027-01-07T10:00:00.000Z        engaged        12.5
      2027-01-07T10:00:01.000Z  stale:engaged  stale:12.5

      dictionary fine
      time                      brake  elbow[deg]
      2027-01-07T10:00:02.000Z      ?       12.75

      no data
      time                      brake  elbow
      2027-01-07T10:00:03.000Z      ?      ?

      dictionary coarse
      time                         brake  elbow[deg]
      2027-01-07T10:00:04.000Z  released           ?

      """
  })
}

// The writer for spreadsheets quotes the rest of a row from a minus sign on.
test "CSV keeps stale values out of the value column" with scenarios {
  with_tool(() => {
    times = "--at 2027-01-07T09:00:00Z --at 2027-01-07T10:00:15Z --at 2027-01-07T10:00:22Z"
    expect output("table arm.log --csv {times}") == """
      time,dictionary,channel,unit,status,value,last_value,lost_at
      2027-01-07T09:00:00.000Z,,,,unknown,,,
      2027-01-07T10:00:15.000Z,coarse,shoulder,deg,current,14.10,,
      2027-01-07T10:00:15.000Z,coarse,elbow,deg,stale,,"-45.25","2027-01-07T10:00:07.000Z"
      2027-01-07T10:00:15.000Z,coarse,brake,,stale,,released,2027-01-07T10:00:07.000Z
      2027-01-07T10:00:22.000Z,fine,shoulder,deg,unknown,,,
      2027-01-07T10:00:22.000Z,fine,grip,,unknown,,,

      """
  })
}

test "a unit can't break a CSV row or run as a formula" with scenarios {
  with_tool(() => {
    input = "dictionary d\nchannel a unit==1,2\n2027-01-07T10:00:00Z refresh d a=1\n"
    expect output("table - --csv", input).contains(`"'=1,2"`)
  })
}

test "a table warns of a channel that may be mistyped, and of times after the log stops"
    with scenarios {
  with_tool(() => {
    expect run_command("table arm.log --at 2027-01-07T11:00:00Z --channel grip --channel grp")
      == CommandResult {
        stdout: """
          dictionary fine
          time                          grip  grp
          2027-01-07T11:00:00.000Z  captured    ?

          """,
        stderr: """
          armlog: warning: no dictionary that the log uses has a channel 'grp'
          armlog: warning: the log stops at 2027-01-07T10:00:30.000Z, so later rows assume that nothing changed

          """,
      }
  })
}

test "a table matches the model" (sketch: Sketch) with scenarios {
  with_tool(() => expect_log(sketch.text(), sketch.model()))
}

test "a table at regular times matches the model" (sketch: Sketch, start: Pick, gap: Gap)
    with scenarios {
  (model, step) = (sketch.model(), max(gap.micros(), 1))
  first = time_near(model, start, :same_time)
  last = min(first + 60 * step - 1, last_micro)
  times = List.filled_by(60, i => first + i * step).filter(time => time <= last)
  with_tool(() => {
    bounds = "--from {stamp(first)} --to {stamp(last)}"
    result = run_command("table - --csv --every {step}us {bounds}", input: sketch.text())
    expect result.exit_code == 0
      and result.stderr == warning_model.past_the_end(sketch.text(), last)
    expect csv.rows(result.stdout, ',') == model.csv_rows(times)
  })
}

type Picks = List<Pick> where it.size <= 3

test "a table of each record's time matches the model, as text and as CSV" (
  sketch: Sketch,
  channels: Picks,
) with scenarios {
  (model, wanted) = (sketch.model(), channels.map(choice => pick(names, choice)))
  times = model.record_times()
  with_tool(() => {
    arguments = "table -" + wanted.map(name => " --channel {name}").join("")
    text = run_command(arguments, input: sketch.text())
    expect text.exit_code == 0 and text.stderr == warning_model.unknown_channels(model, wanted)
    expect text.stdout.lines().map(line => line.words().map(word => "{word}"))
      == model.text_rows(times, wanted)

    sheet = run_command("{arguments} --csv", input: sketch.text())
    expect sheet.exit_code == 0 and sheet.stderr == text.stderr
    expect csv.rows(sheet.stdout, ',') == model.csv_rows(times, wanted)
  })
}
