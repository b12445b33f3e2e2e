# armlog

armlog is for operators who review a maneuver of a space station's robotic arm. The telemetry log that they
receive lists a channel only when its value changes, so no line of it says what the arm was doing at a given
time. armlog replays the log and shows a *snapshot*, which is every channel's value at one time, in real units
and state names. It never passes off a value from before a signal loss as current.

It can also check a maneuver against limits, cut out an interval as a log of its own, and rewrite a log in a
longer or a shorter form.

## Making a table
Build the program with `stet release -o out/armlog`. The examples on this page run from the project's top folder.
This one shows [a short maneuver](examples/maneuver.log) every five seconds:

    $ out/armlog table examples/maneuver.log --every 5s
    dictionary coarse
    time                      shoulder[deg]    elbow[deg]           brake
    2027-01-07T10:00:00.000Z          12.00        -45.00         engaged
    2027-01-07T10:00:05.000Z          12.50        -45.25        released
    2027-01-07T10:00:10.000Z    stale:12.50  stale:-45.25  stale:released
    2027-01-07T10:00:15.000Z          14.10  stale:-45.25  stale:released
    2027-01-07T10:00:20.000Z          14.10        -47.00        released

    dictionary fine
    time                      shoulder[deg]      grip
    2027-01-07T10:00:25.000Z         14.125         ?
    2027-01-07T10:00:30.000Z         14.125  captured

The signal was lost at 10:00:07. After that, `stale:` marks each channel's last value until the channel is
reported again. A `?` means that the value is unknown. The second heading appears because the log switched to
another *dictionary*, which lists the channels and says what their raw numbers mean.

A table has a row for each record's time, unless you list times with `--at` or ask for a step with `--every`.
`--from` and `--to` set where it starts and stops, and `--channel` picks channels. `--csv` prints a row for each
channel at each time. There, a stale value is in `last_value`, with its loss's time, and never in `value`:

    $ out/armlog table examples/maneuver.log --at 2027-01-07T10:00:15Z --channel brake --csv
    time,dictionary,channel,unit,status,value,last_value,lost_at
    2027-01-07T10:00:15.000Z,coarse,brake,,stale,,released,2027-01-07T10:00:07.000Z

## Cutting, expanding and packing
`cut` prints an interval, with both its ends, as a log that needs no other file. It starts with a full refresh
at `--from`, and has an `end` one microsecond after `--to`:

    $ out/armlog cut examples/maneuver.log --from 2027-01-07T10:00:24Z --to 2027-01-07T10:00:30Z
    dictionary fine
      channel shoulder scale=0.001 unit=deg
      channel grip 0=open 1=closing 2=captured
    2027-01-07T10:00:24.000Z refresh fine shoulder=14125 grip=?
    2027-01-07T10:00:30.000Z change grip=2
    2027-01-07T10:00:30.000001Z end

`expand` prints a log as one full refresh for each record's time, and `pack` prints one with only what changes.
Any command reads standard input if you give `-` for the log, so this does one and then the other:

    $ out/armlog expand examples/maneuver.log | out/armlog pack - | tail -n 3
    2027-01-07T10:00:22.000Z switch fine
    2027-01-07T10:00:24.000Z change shoulder=14125
    2027-01-07T10:00:30.000Z change grip=2

## Checking limits
`check` reports when each rule in [a rules file](examples/limits.txt) was broken, and when the log can't tell:

    $ out/armlog check examples/maneuver.log --rules examples/limits.txt --to 2027-01-07T10:00:20Z
    rule shoulder <= 14 deg
    unsure 2027-01-07T10:00:07.000Z 2027-01-07T10:00:12.000Z 5.000000
    broken 2027-01-07T10:00:12.000Z 2027-01-07T10:00:20.000Z 8.000000 14.10 2027-01-07T10:00:12.000Z
    total ok 7.000000 broken 8.000000 unsure 5.000000
    rule brake = released while shoulder > 12 deg
    unsure 2027-01-07T10:00:07.000Z 2027-01-07T10:00:18.000Z 11.000000
    total ok 9.000000 broken 0.000000 unsure 11.000000

Here neither rule could be judged once the signal was lost. When the shoulder was next reported, at 10:00:12,
it was past its limit, and its worst value was 14.10.

**Rules files.** Repeat `--rules` to check several files. Their rules are reported in order, with no heading
for a file, and one that's given twice is reported twice. A file has one rule on each line, with spacing, blank
lines and comments as in a log. Each file stands alone, and its last line needs no newline.

**Rules.** A rule is a comparison, `CHANNEL OP VALUE [UNIT]`, which may be followed by `while` and a second
one. OP is `<`, `<=`, `>`, `>=`, `=` or `!=`. VALUE is a decimal number, written as a scale is, or
else a name, with `=` or `!=` and no unit. UNIT is never `while`.

A comparison *fits* a channel with states if it has `=` or `!=`, one of their names and no unit. It fits any
other channel if it has a number and just the channel's unit, or neither has one. Units are never converted.
There's a warning for a comparison that fits no dictionary that the log uses.

**Verdicts.** A comparison is true or false, by the exact value or the state's name, if it fits the dictionary
in force and the value is current and not `undefined(…)`. Otherwise it's undecided. A rule is `ok` if its
first comparison is true or its `while` is false, `broken` if its first is false and its `while` is true or
absent, and otherwise `unsure`.

**The interval.** Every instant from `--from` to `--to` is judged, both included. They default to the first
and last records' times. But if no dictionary is in force at that last time, as after an `end`, `--to`
defaults to one microsecond earlier.

**A value that's replaced at its own time is never judged,** since it's in no snapshot. If an `end` or a
`refresh -` follows a record that has the same time and reports a current value, there's a warning, but the
report and the exit code are the same. It's given once, for the first such time that isn't before a given
`--from` or after a given `--to`. Other records that share a time get no warning.

**The report.** Each whole stretch of `broken` or `unsure` has its start, its stop and its seconds. It stops
when the verdict next differs, or at `--to`, so one that starts at `--to` lasts zero seconds and still counts.
A broken one also has the worst value of the rule's first channel, and when it first had that. The worst is
the highest for `<` and `<=`, the lowest for `>` and `>=`, and otherwise the first.

## Joining logs
Each command takes one log, so join passes or cuts end to end, earliest first.

**A join isn't a signal loss.** What's current at the end of one pass stays current until the next one's first
record, so the gap between them counts as known. Unless the first pass closes with a `loss` or an `end`, as a
cut does, put a `loss` line between the two:

    $ (cat examples/pass1.log; echo 2027-01-07T10:00:10.000001Z loss; cat examples/pass2.log) |
    >   out/armlog check - --rules examples/limits.txt
    rule shoulder <= 14 deg
    unsure 2027-01-07T10:00:10.000001Z 2027-01-07T11:30:00.000Z 5389.999999
    total ok 20.000001 broken 0.000000 unsure 5389.999999
    rule brake = released while shoulder > 12 deg
    unsure 2027-01-07T10:00:10.000001Z 2027-01-07T11:30:00.000Z 5389.999999
    total ok 20.000001 broken 0.000000 unsure 5389.999999

Give the loss a time just after the first pass's last record. At the very same time, it would make that record's
values stale before they were judged. With no loss at all, the hour and a half that nobody saw is called `ok`:

    $ cat examples/pass1.log examples/pass2.log | out/armlog check - --rules examples/limits.txt
    rule shoulder <= 14 deg
    total ok 5410.000000 broken 0.000000 unsure 0.000000
    rule brake = released while shoulder > 12 deg
    total ok 5410.000000 broken 0.000000 unsure 0.000000

A later file may bring new dictionaries, and may define an earlier one again, any number of times and however
it's spelled. Such a repeat isn't a record and changes no answer, and `expand`, `pack` and `cut` leave it out.

A later file can't change a dictionary and keep its name. A definition that has an earlier one's name, but other
channels, units or values, or its channels in another order, is refused as damaged at its `dictionary` line. A
time that goes backward is refused too, as in files that overlap or are in the wrong order. Line numbers count
through the joined text.

## The format of a log
[examples/maneuver.log](examples/maneuver.log) is a short one. A log is UTF-8 text, and every line has
to end with a newline. Blank lines, and lines that start with `#`, are ignored. A dictionary is defined
anywhere above its first use:

    dictionary coarse
      channel shoulder scale=0.01 offset=-180 unit=deg
      channel brake 0=released 1=engaged

Raw values are signed 64-bit integers. One is shown as exactly raw × scale + offset, where the scale is
1 and the offset 0 unless they're given, or else by its state's name. Names are made of ASCII letters,
digits, `_`, `.` and `-`, and can't start with `-`.

Every other line is a record, which starts with an RFC 3339 time, exact to the microsecond. Times can't
go backward. Records with the same time apply in order, and a snapshot at that time includes them all.

| Record | From that time on |
|-|-|
| `TIME change NAME=RAW ...` | These channels are current, and the others stay as they were. |
| `TIME refresh DICTIONARY NAME=RAW ...` | This is the whole snapshot. `NAME=RAW@TIME` has been stale since that time, and `NAME=?` or a channel that's left out is unknown. |
| `TIME loss` | Each current value is stale, until its own channel is reported again. One that was stale already keeps its time. |
| `TIME switch DICTIONARY` | This dictionary is in force, and all its channels are unknown, even if it was in force already. |
| `TIME end` or `TIME refresh -` | Nothing is known and no dictionary is in force, as before the first record. |

## Options and exit codes
`armlog --help` lists the commands, and `armlog table --help` lists one command's options. You may repeat `--at`,
`--channel`, `--csv` and `--rules`, but a second `--from`, `--to` or `--every` is refused.

| Exit code | Meaning |
|-|-|
| 0 | The command succeeded. For `check`, every rule was `ok` throughout. |
| 1 | The log is damaged. The message names the line, and nothing else is printed. |
| 2 | The command line is wrong, or a file can't be read. `check` also gives this, and no report, if a rules file has a malformed rule or no rules, or if the interval has no instant. The first rules file that's wrong is the one named. |
| 3 | Some of the output was lost, as on a full disk. |
| 4 | `check` found a rule broken. |
| 5 | `check` found no rule broken, but was unsure of one. |

Codes 1 to 3 come before 4 and 5.

## Time and memory
The whole log is held in memory.
- A million changes on 40 channels (40 MB) take about half a second and 85 MB to cut or pack. Expanded, they're
  400 MB, and take 1.2 GB to read back.
- Checking fifty rules on a million changes takes about 3 seconds and 90 MB. A very long report takes longer, at
  up to 1.5 seconds for a million lines, and so does a log that keeps changing its dictionary while a rule is broken.
- A hundred joined passes with 400 channels take about 15 ms longer to read than one file with the same records.
- A channel's position in its dictionary makes no real difference to the time, and nor does a state's in its list.

## Damage that isn't detected
armlog can't find damage that leaves a sound log. These are the known ways:
- A digit is wrong, a line is lost whole, or a line is joined to the comment above it.
- A log whose writer was killed can stop at the end of a line, and then reads as a sound, shorter one. That goes
  for the output of `expand`, `pack` and `cut` too, so look at their exit codes.
- A pass that's left out of a join isn't missed, and can hide a switch. The next pass's changes are then read by
  the wrong dictionary, and shown as current, unless that pass begins with a refresh or a switch.
- A file that was cut short in its last line is accepted, perhaps with a wrong value, if it's joined to one that
  begins with a blank line.

## What's proved and what's tested
What's *proved* holds for every input, and `stet prove` checks that. What's *only tested* has been tried on
examples and generated logs, by `stet test --scripts`.

In short, it's proved that snapshots, cuts, packed and expanded logs, a table's cells and a check's verdicts are
right for the records that were read. Reading the command line, and most of reading and printing text, are only
tested. No proof rules out a crash.

### Snapshots
It's proved that:
- A current value is the last one reported, and there's been no loss, switch or end since.
- A reported value stays current while only other channels change.
- A loss makes a current value stale, and doesn't drop it.
- A stale value is the last one reported. It has the time of the first loss after that report, or else the time
  that a refresh gave it.
- A value is paired with the dictionary that was in force when it was reported.
- A snapshot depends only on the records at or before its time.

### Cutting, expanding and packing
It's proved of the records that these make that:
- A cut starts with a refresh, gives the original's snapshots throughout its interval, and knows nothing outside it.
- Packing or expanding changes no snapshot, including its dictionary and what's stale or unknown.
- A packed log begins and stops at the same times as the original.

It's only tested that packing drops what's repeated, and keeps every loss, switch and end. An expanded log's first
and last times are only tested too, as is the warning that a cut runs past the recording.

### Tables
It's proved that:
- Snapshots are taken at just the times asked for, in order, and each row shows the one at its own time.
- A value is shown as exactly raw × scale + offset, or by its state's name, using that snapshot's dictionary.
- In a text table, a stale value is marked `stale:` and an unknown one is `?`.
- In CSV, only a current value is called current or is put in the `value` column.

The headings and the warnings are only tested, and so is the rule that every snapshot taken gets its row.

### Checks
It's proved of the stretches that are found that:
- Each instant of the interval is in a stretch that has its verdict, and each stretch is whole.
- A verdict of `ok` or `broken` would be the same whatever the stale, unknown and ill-fitting values were.
- A broken stretch has its exact worst value, even across dictionaries, and the first instant with that value.
- Two logs that have the same snapshots in an interval have the same stretches there. So packing, expanding and
  cutting change none.
- The overall verdict is `broken` just if some rule is broken at some instant, and `ok` just if all always are ok.

Reading the rules, gathering those of several files and choosing the default interval are only tested. So are the
report's stops, seconds and totals, and turning the overall verdict into an exit code.

The warnings are only tested, apart from one step. It's proved that the search for a value that an end hides finds
the first such time within the bounds, if there is one. That relies on tested code to tell which records are ends
or report a current value, and which times are within the bounds.

### Reading and writing a log
It's proved that:
- A log is accepted only if every line was read and accepted.
- Otherwise, the line that's reported is the first that's refused or has no ending. For a definition that differs
  from the first, it's the `dictionary` line.
- Every accepted line adds at least one record, apart from blank lines, comments and definitions. The last that
  it adds has the line's time, and is a loss just when the line says `loss`.
- No line of a definition adds a record or changes which dictionary is in force, and a name keeps its first
  definition.
- When two definitions are compared, an exact copy passes. Any that passes has the same channels and units in the
  same order, and shows every raw number alike.
- A time, or a value in a refresh, that's written can't be read back as a different one. In particular, a stale
  value can't be read as current.

The rest is only tested. That includes:
- whether a whole log reads back as the records that were written
- which lines count as damaged, and whether sound ones are accepted
- reading dictionaries and their scales, and giving each switch or refresh the dictionary that it names
- telling a change, a refresh, a switch and an end apart, reading a change's numbers, and giving each channel its
  own value
- whether every repeat is compared with the first definition, may be spelled another way, and changes no answer

### Checked as the program runs
Some rules aren't proved, but are checked each time that they're relied on. The reader checks that a change names a
channel of the dictionary in force. Tables and checks work some things out once for each dictionary's name, and
check that the name still means that dictionary whenever they look those up.

### The tests
Beside the examples, every command is compared with a slow model on generated logs. These have up to 28 record
lines and three generated dictionaries, any times to the microsecond, any 64-bit raw numbers, repeated definitions,
and several time zones and spacings. A check's rules are generated too. Other tests damage one line of such a log,
in 20 ways, and expect it to be refused at that line.

The scripts in test/ run the built program on 100,000 records, in one file and in a hundred, and run `check` on a
million. One times the commands on thousands of channels and states, and again with their order reversed. Another
runs this page's examples.
