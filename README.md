# armlog

A command that expands change-only robotic arm telemetry into complete snapshots and packs it back,
keeping track of which values were stale or unknown. Build it with `stet release -o out/armlog`.

| Command | Prints |
|-|-|
| `armlog table LOG` | snapshots in real units and state names |
| `armlog expand LOG` | the log as one full refresh for each record's time |
| `armlog pack LOG` | the log with only what changes |
| `armlog cut LOG --from TIME --to TIME` | that interval, both ends included, as a log of its own |

LOG may be `-` for standard input. The exit code is 1 for a damaged log, 2 for a wrong command line
or a file that can't be read, and 3 if output was lost.

    $ out/armlog table examples/maneuver.log --every 5s
    dictionary coarse
    time                      shoulder[deg]    elbow[deg]           brake
    2027-01-07T10:00:00.000Z          12.00        -45.00         engaged
    2027-01-07T10:00:05.000Z          12.50        -45.25        released
    2027-01-07T10:00:10.000Z    stale:12.50  stale:-45.25  stale:released
    2027-01-07T10:00:15.000Z          14.10  stale:-45.25  stale:released
    2027-01-07T10:00:20.000Z          14.10        -47.00        released

    dictionary fine
    time                      shoulder[deg]      grip
    2027-01-07T10:00:25.000Z         14.125         ?
    2027-01-07T10:00:30.000Z         14.125  captured

`stale:` marks the last value before a signal loss, and `?` is unknown. A table has a row for each
record's time, unless you list times with `--at` or ask for a step with `--every`. `--from` and `--to`
set where it starts and stops, and `--channel` picks channels. `--csv` prints a row for each channel at
each time. There, a stale value is in `last_value`, with its loss's time, and never in `value`.

    out/armlog table examples/maneuver.log --at 2027-01-07T10:00:15Z --channel elbow --csv
    out/armlog cut examples/maneuver.log --from 2027-01-07T10:00:10Z --to 2027-01-07T10:00:25Z
    out/armlog expand examples/maneuver.log | out/armlog pack -

The whole log is held in memory. A million changes on 40 channels (40 MB) take about half a second and
85 MB to cut or pack. Expanded, they're 400 MB, and take 1.2 GB to read back.

## The log
[examples/maneuver.log](examples/maneuver.log) is a short one. A log is UTF-8 text, and every line has
to end with a newline. Blank lines, and lines that start with `#`, are ignored. A dictionary is defined
once, anywhere above its first use:

    dictionary coarse
      channel shoulder scale=0.01 offset=-180 unit=deg
      channel brake 0=released 1=engaged

Raw values are signed 64-bit integers. One is shown as exactly raw × scale + offset, where the scale is
1 and the offset 0 unless they're given, or else by its state's name. Names are made of ASCII letters,
digits, `_`, `.` and `-`, and can't start with `-`.

Every other line is a record, which starts with an RFC 3339 time, exact to the microsecond. Times can't
go backward. Records with the same time apply in order, and a snapshot at that time includes them all.

| Record | From that time on |
|-|-|
| `TIME change NAME=RAW ...` | These channels are current, and the others stay as they were. |
| `TIME refresh DICTIONARY NAME=RAW ...` | This is the whole snapshot. `NAME=RAW@TIME` has been stale since that time, and `NAME=?` or a channel that's left out is unknown. |
| `TIME loss` | Each current value is stale, until its own channel is reported again. |
| `TIME switch DICTIONARY` | This dictionary is in force, and all its channels are unknown. |
| `TIME end` or `TIME refresh -` | Nothing is known and no dictionary is in force, as before the first record. |

A cut starts with a refresh at `--from`, and has an `end` one microsecond after `--to`.

## What's proved and what's tested
**Snapshots.** These are proved of a log's records once they've been read, for every log and time:
- A current value is the last one reported, and there's been no loss, switch or end since. A reported
  value stays current while only other channels change.
- A stale value is the last one reported, and has the time of the first loss after that report, or the
  time that a refresh gave it. A loss makes a current value stale, and doesn't drop it.
- A value is paired with the dictionary that was in force when it was reported.
- A snapshot depends only on the records at or before its time.

**Cut, pack and expand.** These are proved of the records that each makes, before they're written:
- A cut starts with a refresh, gives the original's snapshots throughout its interval, and knows
  nothing outside it.
- Packing or expanding changes no snapshot, including its dictionary and what's stale or unknown.
- A packed log begins and stops at the same times as the original.

That packing drops what's repeated, and keeps every loss, switch and end, is only tested. So are an
expanded log's first and last times, and the warning that a cut runs past the recording.

**Tables.** These are proved of a table's cells:
- Rows are made for just the times that the schedule asks for, in order, and each from the snapshot at
  its own time.
- In a text table, a stale value is marked `stale:` and an unknown one is `?`. In CSV, only a current
  value is called current or is put in the `value` column.
- A value is shown as exactly raw × scale + offset, or by its state's name, using the dictionary of
  that snapshot.

Turning the command line into a schedule, the headings, the warnings, and laying the cells out and
printing them are only tested. So is that no row is left out after its snapshot has been taken.

**A log's text.** These are proved:
- A log is accepted only if every line was read and accepted. Otherwise the first line that's refused,
  or that has no ending, is the one reported.
- Every accepted line but a blank one, a comment or part of a dictionary adds at least one record. The
  last that it adds has the line's time, and is a loss just when the line says `loss`.
- A time, or a value in a refresh, that's written can't be read back as a different one. In particular,
  a stale value's word can't be read as current.

That a whole log reads back as the records that were written is only tested. So are which lines count
as damaged, that sound ones are accepted, reading dictionaries and their scales, telling a change, a
refresh, a switch and an end apart, reading a change's numbers, and giving each channel its own value.
That a change names a channel of the dictionary in force is checked as the log is read. No proof rules
out a panic.

**Tests.** Beside the examples, every command is compared with a slow model on generated logs. These have
up to 28 record lines and three generated dictionaries, any times to the microsecond, any 64-bit raw
numbers, and several time zones and spacings. Other tests damage one line of such a log, in 20 ways, and
expect it to be refused at that line. Damage that leaves a sound log, such as a wrong digit, a line that's
lost whole or one that's joined to the comment above it, isn't detected. The scripts in test/ run the
built program, on up to 100,000 records.
