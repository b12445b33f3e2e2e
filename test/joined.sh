#!/bin/sh
# Joins a hundred passes, each of which begins with a dictionary of 400 channels. Every command has
# to answer as it does for one file with the same records. RECORDS sets the length of a pass.
set -eu

awk -v records="${RECORDS:-1000}" 'BEGIN {
  srand(1)
  book = "dictionary arm"
  for (c = 0; c < 400; c++) book = book "\nchannel c" c (c % 4 ? " scale=0.01 offset=-180" : " 0=off 1=on")
  print book > "one.log"
  for (pass = 0; pass < 100; pass++) {
    file = sprintf("pass%02d.log", pass)
    print book > file
    for (i = 0; i < records; i++) {
      c = int(rand() * 400)
      if (i == 0 && pass % 2 == 0) record = "refresh arm c0=1 c1=100"
      else if (i == records - 1 && pass % 3 == 0) record = "loss"
      else record = "change c" c "=" int(rand() * (c % 4 ? 36000 : 2))

      # A hundred records share each second, to keep the expanded log small.
      s = int((pass * records + i) / 100)
      line = sprintf("2027-01-07T%02d:%02d:%02dZ %s", s / 3600, s / 60 % 60, s % 60, record)
      print line > file
      print line > "one.log"
    }
    close(file)
  }
}'

printf 'c1 < -179.5\nc2 >= -150 while c0 = on\n' > limits.txt

# Takes the expected exit code, and then a command.
expect_same() {
  expected_code=$1
  shift
  one_code=0 joined_code=0
  "$PROGRAM" "$@" - < one.log > one.txt || one_code=$?
  cat pass*.log | timeout 60 "$PROGRAM" "$@" - > joined.txt || joined_code=$?
  test "$one_code $joined_code" = "$expected_code $expected_code"
  cmp one.txt joined.txt
}

expect_same 0 table
expect_same 0 expand
expect_same 0 pack
expect_same 0 cut --from 2027-01-07T00:01:05Z --to 2027-01-07T00:15:00Z
expect_same 4 check --rules limits.txt
