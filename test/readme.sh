#!/bin/sh
# Runs each example in README.md, and compares what it prints with what's shown there. An example
# starts with "$ ", goes on in any lines that start with "> ", and is followed by its output.
set -eu

project=$(dirname "$0")/..
mkdir out
ln -s "$PROGRAM" out/armlog
cp -R "$project/examples" examples

awk '
  /^    \$ / { name = "example" ++count; blanks = ""; print substr($0, 7) > (name ".sh"); next }
  name == "" { next }
  /^    > / { print substr($0, 7) > (name ".sh"); next }
  /^    / { print blanks substr($0, 5) > (name ".txt"); blanks = ""; next }
  /^$/ { blanks = blanks "\n"; next }
  { name = "" }
' "$project/README.md"

# A check exits with 4 or 5 in some of them. Any message would show in the comparison.
for example in example*.sh; do
  sh "$example" 2>&1 | diff "${example%.sh}.txt" - || { cat "$example"; exit 1; }
done
