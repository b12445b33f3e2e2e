#!/bin/sh
# Checks fifty rules on a million changes, which has to take seconds. Every change is to the rules'
# own channel and is its highest yet, so no rule can skip one.
set -eu

awk 'BEGIN {
  print "dictionary d"
  print "channel angle scale=0.001 offset=-180 unit=deg"
  print "channel brake 0=released 1=engaged"
  print "2027-01-07T00:00:00Z refresh d angle=0 brake=0"
  for (ms = 1; ms <= 1000000; ms++) {
    printf "2027-01-07T00:%02d:%02d.%03dZ change angle=%d\n", ms / 60000, ms / 1000 % 60, ms % 1000, ms
  }
}' > arm.log

# The angle reaches each limit after limit + 180 seconds.
awk 'BEGIN {
  for (limit = 0; limit < 50; limit++) {
    rule = "angle < " limit " deg while brake = released"
    print rule > "limits.txt"
    ok = limit + 180
    stop = "2027-01-07T00:16:40.000Z"
    print "rule " rule
    printf "broken 2027-01-07T00:03:%02d.000Z %s %d.000000 820.000 %s\n", limit, stop, 1000 - ok, stop
    printf "total ok %d.000000 broken %d.000000 unsure 0.000000\n", ok, 1000 - ok
  }
}' > expected.txt

code=0
timeout 60 "$PROGRAM" check arm.log --rules limits.txt > report.txt || code=$?
test "$code" -eq 4
cmp expected.txt report.txt
