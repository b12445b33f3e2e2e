# Reviews

## 2027-01-07: all five commands, at a2577b1

**No bug was found.**

### What was tried
- 4,000 random logs of one to four joined passes, against a model written for this review. They had tied times,
  respelled repeats, CR LF, byte-order marks, zero and negative scales, the extreme raw numbers, and names such
  as `while` and `end`. CSV tables and checks matched, also after `pack`, `expand`, `cut` and joining two cuts.
- A pass cut short in mid-line at every byte, and joined to files with seven different beginnings. A damaged
  record or definition got through only before a blank line (3, below).
- Odd times, steps and units, links, pipes, the same file twice, a full disk and closed streams.
- A million changes, with up to 4,000 channels, 4,000 states, 100 passes, or frequent losses or switches. Fifty
  rules took about 2 s, and the slowest table 8 s. An expanded log of 3.8 GB was packed, in 7 GB of memory.

### For the owner to decide
Each of these was seen, could mislead an operator, and is ruled out by no document. In 1 to 5, x.txt holds
`x <= 14 deg`, and each log begins with `dictionary arm` and `channel x unit=deg`. Dates are left out.

1. **A second `--rules` silently replaces the first.** With `x=19` in the log and `x >= 0 deg` in y.txt,
   `check LOG --rules x.txt --rules y.txt` exits with 0, though `--rules x.txt` alone gives 4. `--at` and
   `--channel` do add up, and README.md doesn't say that this one doesn't. Refuse it, or check both files?
2. **The gap between joined passes counts as known.** Join `10:00:00 refresh arm x=1` to a pass that has
   `11:30:00 refresh arm x=1`. `check` prints `total ok 5400.000000` and exits with 0, with no warning. Asking the
   first pass alone about 11:00 does warn. The ticket asks for this, so it's safe only if the recorder always
   closes a pass with `loss` or `end`. Does it?
3. **A pass that was cut short is accepted if the next begins with a blank line.** If
   `10:00:05 change x=19` is cut to `x=1`, with no newline, that join gives 0 where the whole log gives 4. No
   reader of the joined text could tell. Can a recorder's file begin with a blank line?
4. **A cut past the recording loses its warning.** For a log that stops at 10:00 with no `end`, `cut --to` 11:00
   warns once. Whoever checks that cut later gets an hour of `ok` and no warning. (Settled earlier as built.)
5. **A comment can swallow a loss or a rule.** `# note` with no newline, followed by `10:00:05 loss`, leaves the
   values current. (Settled earlier as built.) Likewise, `cat` of a rules file that ends in a comment with no
   newline, which is allowed, drops the next file's first rule: with x.txt next, `x=19` gave 0.
6. **A pass that's left out of a join can hide a switch.** Pass 1 uses `coarse` and ends with `loss`, pass 2
   switches to `fine` (`scale=10`), and pass 3 has only `change x=2`. All three show 20. Without pass 2, it's a
   current 2, with no warning. "A switch is never missing" was settled before logs could be joined. Does every
   pass begin with a refresh or a switch?

Three more refusals are loud, but may surprise:
- Cuts that share an instant, such as 10:00:00 to 10:00:10 and 10:00:10 to 10:00:20, can't be joined, since the
  first has its `end` a microsecond later.
- A file that has only a byte-order mark is an empty log by itself, but is refused at the end of a join, or just
  before another mark.
- A dictionary that changes and keeps its name is refused, which is the open question in NOTES.md.

## 2027-01-07: where the first review didn't look, at b151c2c

**One bug was found, and it's one of speed.** No wrong answer was found.

### Bug: `table --channel` takes minutes for channels that are late in a large dictionary
The input is a million changes on 4,000 channels (49 MB), and a table of the last twenty:

    awk 'BEGIN {
      print "dictionary arm"
      for (i = 0; i < 4000; i++) printf "channel arm.p%04d\n", i
      print "2027-01-07T10:00:00Z switch arm"
      for (i = 0; i < 1000000; i++)
        printf "2027-01-07T10:00:00.%06dZ change arm.p%04d=%d\n", i, i % 4000, i % 997
    }' > wide.log
    time tmp/main table wide.log $(seq -f '--channel arm.p%04g' 3980 3999) | md5sum

**It should take about 3 s.** With the log's `channel` lines in reverse order, the same command prints the very
same bytes in that time. An operator doesn't choose that order, and `--channel` is the way to read a large
dictionary. No document limits the number of channels, and `check` judges the last fifty of these in 1 s.

**It took 126 s and 160 s,** in two runs. With `--csv` it took 138 s, against 8 s in reverse order. Smaller cases
show it too, each on a million changes:

| Channels in the dictionary | Asked for | Time |
|-|-|-|
| 4,000 | the last 6 | 49 s |
| 1,000 | the last 20 | 34 s |
| 400 | the last 20 | 21 s |
| 400 | the first 20 | 3 s |

### What else was tried
- Standard input, standard output and a named pipe that each stalled for 400 s. Non-blocking pipes, sockets, a
  connection that was reset, and signals while reading and while writing.
- 41 odd units, through tables, CSV, `check`, `pack` and a join. Odd spellings of raw numbers, scales, times,
  steps, channels and file names, and 40,000 `--at` options.
- Limits together: a million changes with 4,000 channels and 10,000 losses, or with 50,000 channels. Fifty rules
  took at most 3 s. A rule for each of 4,000 channels took 49 s.
- Records that share a time with an `end`, and passes that were packed or expanded before they were joined.

### For the owner to decide
Each was seen, and is ruled out by no document. The numbers go on from the first review, whose x.txt and
dictionary are used here too.

7. **A value that's replaced at its own time is never judged.** `10:00:00 refresh arm x=1`, `10:00:05 change x=19`
   and `10:00:05 end` give only `ok`, and exit code 0. No table shows the 19, and `expand` drops it. A second
   `change` at 10:00:05 hides it too. That follows from judging snapshots, but does the recorder give `end` the
   time of its last record, or stamp two samples alike?
8. **An `expand` that's killed leaves a sound, shorter log.** Four times out of four, SIGTERM left a file that
   stopped at the end of a line, and `table` read it with no warning. Only `expand`'s own exit status tells.
   Likewise, in `(armlog pack 1.log; armlog pack 2.log; armlog pack 3.log) | armlog check - …`, a damaged 2.log
   gives its message, but `check` counts that pass as `ok` and exits with 0, as in case 2.
9. **A second `--from` or `--to` silently replaces the first,** as `--rules` does in case 1. Given two intervals,
   `check` and `cut` use only the last, so `check` exited with 0 though a limit was broken in the first.

Two smaller things:
- In CSV, a negative value is quoted, as `"-1.5"`, and so are the empty cells after it. That's valid CSV, but a
  script that only splits at commas gets the quotes. A unit of `%` has the same effect.
- A log may have a time that ends in `+00`, which isn't RFC 3339. It's read as the right time.
