# Notes

## Open questions
- Should a later file be able to change a dictionary and keep its name? The ticket on joined logs only
  speaks of repeats. For now a definition that differs is refused, as it was before: reading on by the first
  would break rule 5, and a table, a cut and a check all tell dictionaries apart by name.

## Rules that must always hold
1. No value is carried across a signal loss as though it were current.
2. A snapshot never uses a record from its future.
3. A cut log starts with a full refresh, needs no other file, and gives exactly the same snapshots
   as the original within its interval. Outside the interval it knows nothing.
4. Expanding or packing a log changes no snapshot, and that includes what's stale or unknown.
5. A value is shown exactly, by the dictionary that it was sent under and never by another.
6. A damaged log is refused, with the line at fault. No line is skipped, since it might be a loss.
7. A verdict of `ok` or `broken` never depends on a stale, unknown or ill-fitting value.
8. No broken or unsure instant is left out of a check's report, however brief.
9. A packed or expanded log gives the same report, and a cut gives the original's report for its interval.
10. Repeating a definition changes no answer of any command.
11. Checking several rules files prints what checking each alone would, end to end, and exits with 0 only if
    each alone would.
12. No file, time or step on the command line is silently dropped.

## Other rules
- Values stay current after a log's last record, unless that's an `end`.
- A switch is never missing from a log, so a change after a loss is read by the dictionary from before it.
- Any comment is ignored, even one that ends in a record.
- Rows come in time order, once each, however `--at` lists them. `--at` can't be mixed with `--every`,
  `--from` or `--to`.
- `--every` counts from `--from`, or else from the first record, and stops at `--to` or the last record.
  A step that isn't a whole number of microseconds is refused. If no time is in range, there are no rows.
- A text table repeats its headings when the dictionary changes, and every 100 rows.
- A scaled value has as many decimal places as its scale or its offset, whichever has more.
- A raw number that has no state name is shown as `undefined(7)`.
- A `--channel` that the dictionary in force lacks is unknown. If no dictionary that the log uses has it,
  there's a warning on standard error, and not an error, so that a cut prints the same table.
- Asking `table`, `cut` or `check` for a time after the last record of a log that has no `end` also gives
  a warning. A cut is still made, and has an `end` of its own, so reading the cut gives no warning.
- In CSV, a time with no channels still has one row, and text that a spreadsheet would run gets a `'`.
- A leap second (`:60`), or a time finer than a microsecond, is refused and not rounded.
- A line is refused if it names a channel twice, or gives a value as stale since a time later than its own.
- A unit that contains `scale=` or `offset=` is refused, since the space before that setting was likely lost.
- Any line, even a comment, is refused if it has a control character other than a tab, or one of
  Unicode's line and paragraph separators.
- A definition is a repeat if it has the same channels in the same order, with the same units, and shows
  every raw number the same. So states may come in any order, but `scale=0.010` isn't `scale=0.01` if it adds
  a decimal place. The first definition is the one that `expand`, `pack` and `cut` write.
- Any other definition of that name is refused at its `dictionary` line, even if it's never used or ends the
  log. The message names the first channel that differs. A line in it that can't be read is reported instead.
- A byte-order mark is ignored at the start of any line of a log, since a joined file may have begun there.
- A second loss doesn't change the time since which a value has been stale.
- Switching to the dictionary that's already in force still makes every channel unknown.
- `expand`, `pack` and `cut` keep snapshots and not text: comments and unused dictionaries are dropped,
  and times are written in UTC.
- `pack` keeps every loss, switch and end. It replaces a refresh with the changes, loss, switch or end
  that have the same effect, where it finds them, so a packed log has fewer points to recover from.
- `pack` keeps a first or last record that changes nothing, if it's needed to show when the recording
  began or stopped.
- A loss while nothing is current changes no snapshot, so it can't be seen in an expanded log.
- `check` reads its rules before its log, so if both are wrong, it names the rule and exits with 2.
- With several rules files, a warning about the log itself is still given only once.
- A rule's channel and unit have to be words that a dictionary could have, or the rule is malformed.
- A VALUE such as `7` is a name to a channel that has states, and a number to one that has none.
- A state that's named `undefined` is judged like any other. Only a raw number with no name is undecided.
- The warning that a value is never judged is given for any channel, whether or not a rule names it or it's
  past a limit, and even if other records of that time come between the value and the end.
- That warning needs the value's own record, which `expand` drops, and so does a cut that starts at that time.
  `pack` drops it only if the value didn't change. An interval with no instant is refused without the warning.
- With both `--from` and `--to`, even an empty log has instants to check, and every rule is unsure.
- A cut up to the last microsecond of the year 9999 has no room for its `end`, so `check` needs `--to` to
  cover all of its interval.
