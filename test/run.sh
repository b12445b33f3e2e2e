#!/bin/sh
# Tests the output and exit codes of the built program, $PROGRAM. It runs in an empty folder.
set -eu

# Runs a command, saves what it prints in the files out and err, and checks its exit code.
expect_exit() {
  expected_code=$1
  shift
  code=0
  "$@" > out 2> err || code=$?
  if [ "$code" != "$expected_code" ]; then
    echo "$*: expected exit code $expected_code, but got $code: $(cat err)"
    exit 1
  fi
}

expect_text() {
  grep -qF -- "$2" "$1" || { echo "expected '$2' in $1, but got: $(cat "$1")"; exit 1; }
}

cat > arm.log <<'LOG'
dictionary v1
channel elbow scale=0.5 unit=deg
2027-01-07T10:00:00Z refresh v1 elbow=3
2027-01-07T10:00:01Z loss
LOG
expect_exit 0 "$PROGRAM" table - < arm.log
expect_text out stale:1.5

echo nonsense > damaged.log
expect_exit 1 "$PROGRAM" table damaged.log
expect_text err 'damaged.log, line 1'

expect_exit 2 "$PROGRAM" table missing
expect_text err 'no such file or folder'

echo 'elbow < 1 deg' > limits.txt
expect_exit 4 "$PROGRAM" check arm.log --rules limits.txt

# A cut that was only partly written could pass for a whole one, so the exit code has to tell.
if [ -w /dev/full ]; then
  cut_to_full_disk() {
    "$PROGRAM" cut arm.log --from 2027-01-07T10:00:00Z --to 2027-01-07T10:00:01Z > /dev/full
  }
  expect_exit 3 cut_to_full_disk
  expect_text err 'the output is incomplete'

  # A lost report comes before what it would have said.
  check_to_full_disk() { "$PROGRAM" check arm.log --rules limits.txt > /dev/full; }
  expect_exit 3 check_to_full_disk
fi

expect_exit 0 "$PROGRAM" --help
expect_text out usage
