#!/bin/sh
# Runs README.md's examples, and checks that the README shows what they print.
set -eu
project=$(dirname "$0")/..

# Takes how the command begins in the README, and then its arguments.
check() {
  start=$1
  shift
  code=0
  "$PROGRAM" "$@" > out 2> err || code=$?
  test "$code" = 1
  cat err >> out
  sed -n "\\|^\\$ $start|,/^\`\`\`/p" "$project/README.md" | sed '1d;$d' | diff - out
}

check "out/panelscore examples" "$project/examples/rulebook.txt" "$project/examples/marks.txt"

event=$project/examples/event
check "../../out/panelscore --standings" --standings \
  "$event/short-rules.txt" "$event/short-marks.txt" "$event/free-rules.txt" "$event/free-marks.txt"
