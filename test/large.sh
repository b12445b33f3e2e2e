#!/bin/sh
# Runs each command of the built program on a long log: 40 channels and two dictionaries, with
# losses, refreshes and switches. RECORDS sets its length.
set -eu

awk -v records="${RECORDS:-100000}" 'BEGIN {
  srand(1)
  for (book = 0; book < 2; book++) {
    print "dictionary d" book
    for (c = 0; c < 40; c++) print "channel c" c (c % 4 ? " scale=0.0" (book + 1) " offset=-180" : " 0=off 1=on")
  }
  for (i = 0; i < records; i++) {
    ms = i * 10
    printf "2027-01-07T%02d:%02d:%02d.%03dZ ", ms / 3600000, ms / 60000 % 60, ms / 1000 % 60, ms % 1000
    if (i % 20000 == 0) { book = i / 20000 % 2; print "switch d" book }
    else if (i % 997 == 0) print "loss"
    else if (i % 1500 == 0) {
      printf "refresh d%d", book
      for (c = 0; c < 40; c++) printf " c%d=1", c
      print ""
    } else {
      c = int(rand() * 40)
      print "change c" c "=" int(rand() * (c % 4 ? 36000 : 2))
    }
  }
}' > arm.log

from=2027-01-07T00:02:49.500Z  # just after a loss
to=2027-01-07T00:15:00Z
table() { "$PROGRAM" table "$1" --csv --every 250ms --from $from --to $to; }

table arm.log > original.csv
for status in current stale unknown; do grep -q ",$status," original.csv; done

"$PROGRAM" cut arm.log --from $from --to $to > cut.log
"$PROGRAM" expand arm.log > expanded.log
"$PROGRAM" pack expanded.log > packed.log
for log in cut expanded packed; do
  table $log.log > $log.csv
  cmp original.csv $log.csv
done

# Runs a check that has to find a rule broken.
check() { "$PROGRAM" check "$@" --rules limits.txt || test $? -eq 4; }

printf 'c1 < 100\nc2 >= -150 while c0 = on\nc4 != off\n' > limits.txt
check arm.log > original.txt
for verdict in broken unsure; do grep -q "^$verdict " original.txt; done
for log in expanded packed; do
  check $log.log > $log.txt
  cmp original.txt $log.txt
done

check arm.log --from $from --to $to > interval.txt
check cut.log > cut.txt
cmp interval.txt cut.txt

test "$(wc -l < packed.log)" -lt "$(wc -l < arm.log)"

"$PROGRAM" table arm.log > every_record.txt
test "$(grep -c '^2027' every_record.txt)" -eq "${RECORDS:-100000}"
