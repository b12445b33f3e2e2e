# Notes

## Open questions
- **What do real logs look like?** SPEC.md gives no format, so README.md defines one. Logs in another
  format need converting, or another reader.
- **Do values stay current after a log's last record?** A change-only log is silent when nothing
  moves, and also when the recording has stopped. They stay current unless the log has an `end`
  line, since otherwise a snapshot would depend on whether a later record exists.
- **Does any value survive a switch of dictionary?** None does, even if its channel keeps its name,
  since the same raw number may now mean something else.

## Rules that must always hold
1. No value is carried across a signal loss as though it were current.
2. A snapshot never uses a record from its future.
3. A cut log starts with a full refresh, needs no other file, and gives exactly the same snapshots
   as the original within its interval. Outside the interval it knows nothing.
4. Expanding or packing a log changes no snapshot, and that includes what's stale or unknown.
5. A value is shown exactly, by the dictionary that it was sent under and never by another.
6. A damaged log is refused, with the line at fault. No line is skipped, since it might be a loss.
