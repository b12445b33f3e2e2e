#!/bin/sh
# A channel's place in its dictionary, or a state's in its list, should make no real difference to a
# command's time. Each log is written twice, as forward.log and, with its definitions in reverse
# order, as reverse.log. RECORDS sets their length.
set -eu
records=${RECORDS:-100000}

# Runs a command on the log of that name, and prints its seconds on the processor, which depend
# little on what else is running. Its output and exit code go in NAME.txt.
timed() {
  name=$1
  shift
  (
    code=0
    timeout 100 "$PROGRAM" "$@" "$name.log" > "$name.txt" || code=$?
    echo "exit $code" >> "$name.txt"
    times
  ) | awk -F '[ms ]+' 'NR == 2 { print ($1 + $3) * 60 + $2 + $4 }'
}

# Takes the expected exit code, and then a command.
expect_same_time() {
  expected_code=$1
  shift
  forward=$(timed forward "$@")
  reverse=$(timed reverse "$@")
  if ! awk -v a="$forward" -v b="$reverse" 'BEGIN { exit !(a < 2 * b + 0.5 && b < 2 * a + 0.5) }'; then
    echo "$*: took $forward s, but $reverse s in reverse order"
    exit 1
  fi

  for order in forward reverse; do test "$(tail -n 1 $order.txt)" = "exit $expected_code"; done
}

expect_alike() {
  expect_same_time "$@"
  cmp forward.txt reverse.txt
}

# Takes an awk program, in which place(i, n) is which of n definitions comes at position i.
write_logs() {
  for order in forward reverse; do
    awk -v order=$order -v records="$records" '
      function place(i, n) { return order == "forward" ? i : n - 1 - i }
      function stamp(i) { return sprintf("2027-01-07T10:00:%02d.%06dZ", i / 1000000, i % 1000000) }
      '"$1" > $order.log
  done
}

# The last twenty of 4,000 channels.
write_logs 'BEGIN {
  print "dictionary arm"
  for (i = 0; i < 4000; i++) printf "channel arm.p%04d\n", place(i, 4000)
  print stamp(0) " switch arm"
  for (i = 0; i < records; i++) printf "%s change arm.p%04d=%d\n", stamp(i), i % 4000, i % 997
}'
last_twenty=$(seq -f '--channel arm.p%04g' 3980 3999)
expect_alike 0 table $last_twenty
expect_alike 0 table --csv $last_twenty

# Records of every kind, drawn at random, in a log that keeps changing between three dictionaries.
write_logs 'BEGIN {
  srand(1)
  for (book = 0; book < 3; book++) {
    print "dictionary d" book
    for (i = 0; i < 4000; i++) printf "channel arm.p%04d scale=%d\n", place(i, 4000), book + 1
  }
  for (i = 0; i < records; i++) {
    kind = rand()
    value = sprintf("arm.p%04d=%d", 3980 + rand() * 20, rand() * 1000)
    if (i == 0 || kind < 0.01) print stamp(i) " switch d" int(rand() * 3)
    else if (kind < 0.02) print stamp(i) " refresh d" int(rand() * 3) " " value
    else if (kind < 0.03) print stamp(i) " loss"
    else print stamp(i) " change " value
  }
}'
seq -f 'arm.p%04g < 900 while arm.p3999 > 100' 3980 3999 > limits.txt
expect_alike 4 check --rules limits.txt
expect_same_time 0 pack
expect_same_time 0 cut --from 2027-01-07T10:00:00.01Z --to 2027-01-07T10:00:00.03Z
expect_alike 0 table $last_twenty
expect_alike 0 table --csv --every 2us $last_twenty

# The last six of 4,096 states, on each of 40 channels.
write_logs 'BEGIN {
  srand(1)
  print "dictionary arm"
  for (c = 0; c < 40; c++) {
    printf "channel c%d", c
    for (i = 0; i < 4096; i++) printf " %d=s%d", place(i, 4096), place(i, 4096)
    print ""
  }
  print stamp(0) " switch arm"
  for (i = 0; i < records; i++) printf "%s change c%d=%d\n", stamp(i), i % 40, 4090 + rand() * 6
}'
expect_alike 0 table

# Here the numbers rise with gaps in both logs, and the names are what's reversed. So the values are
# the last and highest of their list in one log, and the first and lowest in the other.
write_logs 'function number(i) { return 7 * i + i % 3 - 9000 }
BEGIN {
  srand(1)
  print "dictionary arm"
  for (c = 0; c < 2; c++) {
    printf "channel c%d", c
    for (i = 0; i < 100000; i++) printf " %d=s%d", number(i), place(i, 100000)
    print ""
  }
  print stamp(0) " switch arm"
  for (i = 0; i < records; i++) {
    if (rand() < 0.01) print stamp(i) " loss"
    else printf "%s change c%d=%d\n", stamp(i), i % 2, number(place(99994 + int(rand() * 6), 100000))
  }
}'
for channel in c0 c1; do seq -f "$channel != s%g" 99994 99999; done > limits.txt
expect_alike 4 check --rules limits.txt
expect_alike 0 table --csv --channel c1
expect_same_time 0 pack
expect_same_time 0 expand
expect_same_time 0 cut --from 2027-01-07T10:00:00.01Z --to 2027-01-07T10:00:00.03Z
