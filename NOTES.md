# Notes

## Rules that must always hold
1. No value is carried across a signal loss as though it were current.
2. A snapshot never uses a record from its future.
3. A cut log starts with a full refresh and needs no other file. Within its interval it gives exactly the
   original's snapshots and the original's report from `check`. Outside the interval it knows nothing.
4. Expanding or packing a log changes no snapshot, including what's stale or unknown, and no report.
5. A value is shown exactly, by the dictionary that it was sent under and never by another.
6. A damaged log is refused, with the line at fault. No line is skipped, since it might be a loss.
7. A verdict of `ok` or `broken` never depends on a stale, unknown or ill-fitting value.
8. No broken or unsure instant is left out of a check's report, however brief.
9. Repeating a definition changes no answer of any command.
10. No file, time or step on the command line is silently dropped. So checking several rules files prints what
    checking each alone would, end to end, and exits with 0 only if each alone would.

## Other rules
### Reading a log
- A switch is taken never to be missing, so a change after a loss is read by the dictionary from before it.
- Values stay current after a log's last record, unless that's an `end`. Asking `table`, `cut` or `check` for
  such a time gives a warning. The cut has an `end` of its own, so reading it gives no warning.
- A leap second (`:60`), or a time finer than a microsecond, is refused and not rounded.
- A line is refused if it names a channel twice, or gives a value as stale since a time later than its own.
- A unit that contains `scale=` or `offset=` is refused, since the space before that setting was likely lost.
- Any line, even a comment, is refused if it has a control character other than a tab, or one of
  Unicode's line and paragraph separators.
- A byte-order mark is ignored at the start of a file. In a log, one more is ignored at the start of each line,
  since a joined file may have begun there.
- A repeated definition has to show every raw number as the first does. So its states may come in any order,
  but `scale=0.010` isn't `scale=0.01` if it adds a decimal place. One that differs is refused even if it's never
  used, and the message names the first channel that differs. A line in it that can't be read is reported instead.

### Tables
- Rows come in time order, once each, however `--at` lists them. `--at` can't be mixed with `--every`,
  `--from` or `--to`.
- `--every` counts from `--from`, or else from the first record, and stops at `--to` or the last record.
  A step that isn't a whole number of microseconds is refused. If no time is in range, there are no rows.
- A text table repeats its headings when the dictionary changes, and every 100 rows.
- A scaled value has as many decimal places as its scale or its offset, whichever has more. A raw number that
  has no state name is shown as `undefined(7)`.
- A `--channel` that the dictionary in force lacks is unknown. If no dictionary that the log uses has it,
  there's a warning on standard error, and not an error, so that a cut prints the same table.
- In CSV, a time with no channels still has one row, and text that a spreadsheet would run gets a `'`.

### Expanding, packing and cutting
- These keep snapshots and not text. Comments and unused dictionaries are dropped, a dictionary is written as it
  was first defined, and times are in UTC. An expanded log can't show a loss that came while nothing was current.
- `pack` keeps every loss, switch and end, and a first or last record that's needed to show when the recording
  began or stopped. It replaces a refresh with the changes, loss, switch or end that have the same effect, where
  it finds them, so a packed log has fewer points to recover from.

### Checks
- `check` reads all its rules before its log, so if both are wrong, it names the rule and exits with 2. It warns
  about the log itself only once, however many rules files there are.
- A rule's channel and unit have to be words that a dictionary could have, or the rule is malformed.
- A VALUE such as `7` is a name to a channel that has states, and a number to one that has none. A state that's
  named `undefined` is judged like any other.
- The warning that a value is never judged is given for any channel, whether or not a rule names it, and even if
  other records of that time come between the value and the end. It needs the value's own record, which is
  dropped by `expand`, by a cut that starts at that time, and by `pack` if the value didn't change.
- An interval with no instant is refused without any warning. With both `--from` and `--to`, even an empty log
  has instants to check, and every rule is unsure.
- A cut up to the last microsecond of the year 9999 has no room for its `end`, so `check` needs `--to` to
  cover all of its interval.
