# armlog

A command that expands change-only robotic arm telemetry into complete snapshots and packs it back,
keeping track of which values were stale or unknown. Build it with `stet release -o out/armlog`.

| Command | Prints |
|-|-|
| `armlog table LOG` | snapshots in real units and state names |
| `armlog expand LOG` | the log as one full refresh for each record's time |
| `armlog pack LOG` | the log with only what changes |
| `armlog cut LOG --from TIME --to TIME` | that interval, both ends included, as a log of its own |

LOG may be `-` for standard input. The exit code is 1 for a damaged log, 2 for a wrong command line
or a file that can't be read, and 3 if output was lost.

    $ out/armlog table examples/maneuver.log --every 5s
    dictionary coarse
    time                      shoulder[deg]    elbow[deg]           brake
    2027-01-07T10:00:00.000Z          12.00        -45.00         engaged
    2027-01-07T10:00:05.000Z          12.50        -45.25        released
    2027-01-07T10:00:10.000Z    stale:12.50  stale:-45.25  stale:released
    2027-01-07T10:00:15.000Z          14.10  stale:-45.25  stale:released
    2027-01-07T10:00:20.000Z          14.10        -47.00        released

    dictionary fine
    time                      shoulder[deg]      grip
    2027-01-07T10:00:25.000Z         14.125         ?
    2027-01-07T10:00:30.000Z         14.125  captured

`stale:` marks the last value before a signal loss, and `?` is unknown. A table has a row for each
record's time, unless you list times with `--at` or ask for a step with `--every`. `--from` and `--to`
set where it starts and stops, and `--channel` picks channels. `--csv` prints a row for each channel at
each time. There, a stale value is in `last_value`, with its loss's time, and never in `value`.

    out/armlog table examples/maneuver.log --at 2027-01-07T10:00:15Z --channel elbow --csv
    out/armlog cut examples/maneuver.log --from 2027-01-07T10:00:10Z --to 2027-01-07T10:00:25Z
    out/armlog expand examples/maneuver.log | out/armlog pack -

The whole log is held in memory. A million changes on 40 channels (40 MB) take about half a second and
85 MB to cut or pack. Expanded, they're 400 MB, and take 1.2 GB to read back.

## The log
[examples/maneuver.log](examples/maneuver.log) is a short one. A log is UTF-8 text, and every line has
to end with a newline. Blank lines, and lines that start with `#`, are ignored. A dictionary is defined
once, anywhere above its first use:

    dictionary coarse
      channel shoulder scale=0.01 offset=-180 unit=deg
      channel brake 0=released 1=engaged

Raw values are signed 64-bit integers. One is shown as exactly raw × scale + offset, where the scale is
1 and the offset 0 unless they're given, or else by its state's name. Names are made of ASCII letters,
digits, `_`, `.` and `-`, and can't start with `-`.

Every other line is a record, which starts with an RFC 3339 time, exact to the microsecond. Times can't
go backward. Records with the same time apply in order, and a snapshot at that time includes them all.

| Record | From that time on |
|-|-|
| `TIME change NAME=RAW ...` | These channels are current, and the others stay as they were. |
| `TIME refresh DICTIONARY NAME=RAW ...` | This is the whole snapshot. `NAME=RAW@TIME` has been stale since that time, and `NAME=?` or a channel that's left out is unknown. |
| `TIME loss` | Each current value is stale, until its own channel is reported again. |
| `TIME switch DICTIONARY` | This dictionary is in force, and all its channels are unknown. |
| `TIME end` or `TIME refresh -` | Nothing is known and no dictionary is in force, as before the first record. |

A cut starts with a refresh at `--from`, and has an `end` one microsecond after `--to`.

## What's proved and what's tested
These are proved of a log's records once they've been read, for every log and every time:
- A value that's current after a loss, a switch or an end was reported since then. A reported value
  stays current while only other channels change.
- A snapshot depends only on the records at or before its time.
- A cut starts with a refresh, gives the original's snapshots throughout its interval, and knows
  nothing outside it.
- Packing changes no snapshot, including its dictionary and what's stale or unknown.

These are only tested, by examples and against a slow model on generated logs: reading and writing a
log's text, choosing a table's times, scales and state names, printing tables, expanding, and that
packing drops what's repeated. That a change names a channel of the dictionary in force is checked as
the log is read. The scripts in test/ run the built program, on up to 100,000 records.
