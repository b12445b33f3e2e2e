# armlog

A command that expands change-only robotic arm telemetry into complete snapshots and packs it back,
keeping track of which values were stale or unknown. Build it with `stet release -o out/armlog`.

| Command | Prints |
|-|-|
| `armlog table LOG` | snapshots in real units and state names |
| `armlog expand LOG` | the log as one full refresh for each record's time |
| `armlog pack LOG` | the log with only what changes |
| `armlog cut LOG --from TIME --to TIME` | that interval, both ends included, as a log of its own |
| `armlog check LOG --rules FILE` | when each rule was broken, and when the log can't tell |

LOG may be `-` for standard input. The exit code is 1 for a damaged log, 2 for a wrong command line
or a file that can't be read, and 3 if output was lost. `check` has two more, given below.
`--at`, `--channel`, `--csv` and `--rules` may be repeated. A second `--from`, `--to` or `--every` is refused.

    $ out/armlog table examples/maneuver.log --every 5s
    dictionary coarse
    time                      shoulder[deg]    elbow[deg]           brake
    2027-01-07T10:00:00.000Z          12.00        -45.00         engaged
    2027-01-07T10:00:05.000Z          12.50        -45.25        released
    2027-01-07T10:00:10.000Z    stale:12.50  stale:-45.25  stale:released
    2027-01-07T10:00:15.000Z          14.10  stale:-45.25  stale:released
    2027-01-07T10:00:20.000Z          14.10        -47.00        released

    dictionary fine
    time                      shoulder[deg]      grip
    2027-01-07T10:00:25.000Z         14.125         ?
    2027-01-07T10:00:30.000Z         14.125  captured

`stale:` marks the last value before a signal loss, and `?` is unknown. A table has a row for each
record's time, unless you list times with `--at` or ask for a step with `--every`. `--from` and `--to`
set where it starts and stops, and `--channel` picks channels. `--csv` prints a row for each channel at
each time. There, a stale value is in `last_value`, with its loss's time, and never in `value`.

    out/armlog table examples/maneuver.log --at 2027-01-07T10:00:15Z --channel elbow --csv
    out/armlog cut examples/maneuver.log --from 2027-01-07T10:00:10Z --to 2027-01-07T10:00:25Z
    out/armlog expand examples/maneuver.log | out/armlog pack -

The whole log is held in memory. A million changes on 40 channels (40 MB) take about half a second and
85 MB to cut or pack. Expanded, they're 400 MB, and take 1.2 GB to read back. A channel's place in its
dictionary makes no real difference to the time, and nor does a state's place in its list.

## The log
[examples/maneuver.log](examples/maneuver.log) is a short one. A log is UTF-8 text, and every line has
to end with a newline. Blank lines, and lines that start with `#`, are ignored. A dictionary is defined
anywhere above its first use:

    dictionary coarse
      channel shoulder scale=0.01 offset=-180 unit=deg
      channel brake 0=released 1=engaged

Raw values are signed 64-bit integers. One is shown as exactly raw × scale + offset, where the scale is
1 and the offset 0 unless they're given, or else by its state's name. Names are made of ASCII letters,
digits, `_`, `.` and `-`, and can't start with `-`.

Every other line is a record, which starts with an RFC 3339 time, exact to the microsecond. Times can't
go backward. Records with the same time apply in order, and a snapshot at that time includes them all.

| Record | From that time on |
|-|-|
| `TIME change NAME=RAW ...` | These channels are current, and the others stay as they were. |
| `TIME refresh DICTIONARY NAME=RAW ...` | This is the whole snapshot. `NAME=RAW@TIME` has been stale since that time, and `NAME=?` or a channel that's left out is unknown. |
| `TIME loss` | Each current value is stale, until its own channel is reported again. |
| `TIME switch DICTIONARY` | This dictionary is in force, and all its channels are unknown. |
| `TIME end` or `TIME refresh -` | Nothing is known and no dictionary is in force, as before the first record. |

A cut starts with a refresh at `--from`, and has an `end` one microsecond after `--to`.

## Joining logs
Each command takes one LOG, so join passes or cuts end to end, earliest first:

    cat pass1.log pass2.log | armlog check - --rules limits.txt

A log may define a dictionary again, any number of times and however it's spelled, and a later file may bring
new ones. A repeat isn't a record, and changes no answer. `expand`, `pack` and `cut` leave it out. A definition
that has an earlier one's name, but other channels, units or values, or its channels in another order, is
refused with exit code 1. So is a time that goes backward, as in files that overlap or are in the wrong order.
Line numbers count through the joined text.

A join isn't a signal loss. What's current at the end of one pass stays current until the next one's first
record, unless the log has a `loss` or an `end`, as a cut does.

A hundred passes with 400 channels take about 15 ms longer to read than one file with the same records.

## Checking limits
    $ out/armlog check examples/maneuver.log --rules examples/limits.txt --to 2027-01-07T10:00:20Z
    rule shoulder <= 14 deg
    unsure 2027-01-07T10:00:07.000Z 2027-01-07T10:00:12.000Z 5.000000
    broken 2027-01-07T10:00:12.000Z 2027-01-07T10:00:20.000Z 8.000000 14.10 2027-01-07T10:00:12.000Z
    total ok 7.000000 broken 8.000000 unsure 5.000000
    rule brake = released while shoulder > 12 deg
    unsure 2027-01-07T10:00:07.000Z 2027-01-07T10:00:18.000Z 11.000000
    total ok 9.000000 broken 0.000000 unsure 11.000000

**Rules files.** Repeat `--rules` to check several files. Their rules are reported in order, with no heading
for a file, and one that's given twice is reported twice. A file has one rule on each line, with spacing, blank
lines and comments as in a log. Each file stands alone, and its last line needs no newline.

**Rules.** A rule is a comparison, `CHANNEL OP VALUE [UNIT]`, which may be followed by `while` and a second
one. OP is `<`, `<=`, `>`, `>=`, `=` or `!=`. VALUE is a decimal number, written as a scale is, or
else a name, with `=` or `!=` and no unit. UNIT is never `while`.

A comparison *fits* a channel with states if it has `=` or `!=`, one of their names and no unit. It fits any
other channel if it has a number and just the channel's unit, or neither has one. Units are never converted.
There's a warning for a comparison that fits no dictionary that the log uses.

**Verdicts.** A comparison is true or false, by the exact value or the state's name, if it fits the dictionary
in force and the value is current and not `undefined(…)`. Otherwise it's undecided. A rule is `ok` if its
first comparison is true or its `while` is false, `broken` if its first is false and its `while` is true or
absent, and otherwise `unsure`.

**The interval.** Every instant from `--from` to `--to` is judged, both included. They default to the first
and last records' times. But if no dictionary is in force at that last time, as after an `end`, `--to`
defaults to one microsecond earlier.

**A value that's replaced at its own time is never judged,** since it's in no snapshot. If an `end` or a
`refresh -` follows a record that has the same time and reports a current value, there's a warning, but the
report and the exit code are the same. It's given once, for the first such time that isn't before a given
`--from` or after a given `--to`. Other records that share a time get no warning.

**The report.** Each whole stretch of `broken` or `unsure` has its start, its stop and its seconds. It stops
when the verdict next differs, or at `--to`, so one that starts at `--to` lasts zero seconds and still counts.
A broken one also has the worst value of the rule's first channel, and when it first had that. The worst is
the highest for `<` and `<=`, the lowest for `>` and `>=`, and otherwise the first.

**The exit code** is 4 if anything is broken, or else 5 if anything is unsure. Codes 1 to 3 come first. A
rules file that can't be read, has a malformed rule or has no rules gives 2 and no report, and the first such
file is the one named. An interval without an instant also gives 2.

Fifty rules on a million changes take about 3 seconds and 90 MB. A very long report takes longer, at up to
1.5 seconds for a million lines, and so does a log that keeps changing its dictionary while a rule is broken.

## What's proved and what's tested
The proofs about snapshots and the five commands start from a log's records once they've been read, and stop
before the answer is printed. Reading and printing are only tested, apart from the rules under "A log's text".
No proof rules out a crash.

**Snapshots.** These are proved for every log and time:
- A current value is the last one reported, and there's been no loss, switch or end since. A reported
  value stays current while only other channels change.
- A stale value is the last one reported, and has the time of the first loss after that report, or the
  time that a refresh gave it. A loss makes a current value stale, and doesn't drop it.
- A value is paired with the dictionary that was in force when it was reported.
- A snapshot depends only on the records at or before its time.

**Cut, pack and expand.** These are proved of the records that each makes:
- A cut starts with a refresh, gives the original's snapshots throughout its interval, and knows
  nothing outside it.
- Packing or expanding changes no snapshot, including its dictionary and what's stale or unknown.
- A packed log begins and stops at the same times as the original.

That packing drops what's repeated, and keeps every loss, switch and end, is only tested. So are an
expanded log's first and last times, and the warning that a cut runs past the recording.

**Tables.** These are proved of a table's cells:
- Snapshots are taken at just the times asked for, in order, and each row shows the one at its own time.
- In a text table, a stale value is marked `stale:` and an unknown one is `?`. In CSV, only a current
  value is called current or is put in the `value` column.
- A value is shown as exactly raw × scale + offset, or by its state's name, using the dictionary of
  that snapshot.

Reading the options that choose the times and channels is only tested. So are the headings, the warnings,
and that every snapshot taken gets its row. The chosen channels are found once for each dictionary's name, and
that the name still means that dictionary is checked at every row.

**Checks.** These are proved of the stretches that are found, for every log, rule and interval:
- Each instant of the interval is in a stretch that has its verdict, as defined above. Each stretch is whole.
- A verdict of `ok` or `broken` would be the same whatever the stale, unknown and ill-fitting values were.
- A broken stretch has its exact worst value, even across dictionaries, and the first instant with that value.
- Two logs that have the same snapshots in an interval have the same stretches there. So packing, expanding
  and cutting change none.
- The overall verdict is broken just if some rule is broken at some instant, and ok just if all always are ok.

It's also proved that the search for a value that's hidden by an end finds the first such time within the
bounds, and finds none only if there's none. Telling which records are ends or report a current value, and
which times are within the bounds, is only tested.

Reading the rules and gathering those of several files are only tested. So are the default interval, giving
the warnings, the report's stops, seconds and totals, and turning the overall verdict into an exit code.

**A log's text.** These are proved:
- A log is accepted only if every line was read and accepted. Otherwise the first line that's refused,
  or that has no ending, is the one reported. If a definition is refused for differing from the first,
  its `dictionary` line is reported.
- No line of a definition adds a record or changes which dictionary is in force, and a name keeps its first
  definition.
- When two definitions are compared, an exact copy passes. Any that passes has the same channels and units
  in the same order, and shows every raw number alike.
- Apart from blank lines, comments and definitions, every accepted line adds at least one record. The
  last that it adds has the line's time, and is a loss just when the line says `loss`.
- A time, or a value in a refresh, that's written can't be read back as a different one. In particular,
  a stale value's word can't be read as current.

The rest of reading and writing a log is only tested. That includes:
- That a whole log reads back as the records that were written.
- Which lines count as damaged, and that sound ones are accepted.
- Reading dictionaries and their scales, and giving each switch or refresh the dictionary that it names.
- Telling a change, a refresh, a switch and an end apart, reading a change's numbers, and giving each channel
  its own value.
- That every repeat is compared with the first definition, so that one which differs is refused.
- That a repeat may be spelled another way, and that it changes no command's answer.

That a change names a channel of the dictionary in force is checked as the log is read.

**Tests.** Beside the examples, every command is compared with a slow model on generated logs. These have
up to 28 record lines and three generated dictionaries, any times to the microsecond, any 64-bit raw
numbers, repeated definitions, and several time zones and spacings. A check's rules are generated too. Other
tests damage one line of such a log, in 20 ways, and expect it to be refused at that line. The scripts in test/
run the built program, on 100,000 records in one file and in a hundred, and `check` also on a million. One
times the commands on thousands of channels and states, and again with their order reversed.

**Damage that isn't detected.** Nothing finds damage that leaves a sound log, such as a wrong digit, a line
or a pass that's lost whole, or a line that's joined to the comment above it. A file that was cut short in its
last line can also go unnoticed, with a wrong value, if it's joined to one that begins with a blank line.
