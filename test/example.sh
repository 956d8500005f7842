#!/bin/sh
# Runs README.md's examples as they're written, and checks that it shows what they print.
set -eu
project=$(cd "$(dirname "$0")/.." && pwd)

# This folder stands in for the project's top.
mkdir out
ln -s "$PROGRAM" out/panelscore
ln -s "$project/examples" examples

# Takes the example's position in the README, and its exit code.
check() {
  awk -v wanted="$1" '
    /^```/ { part = "" }
    /^\$ / && ++count == wanted { part = "command"; sub(/^\$ /, "") }
    part { print > (part wanted) }
    part == "command" && !/\\$/ { part = "shown" }
  ' "$project/README.md"

  code=0
  sh "command$1" > printed 2> err || code=$?
  test "$code" = "$2"
  cat printed err | diff "shown$1" -
}

check 1 0
check 2 1
check 3 1
test "$(grep -c '^\$ ' "$project/README.md")" = 3
