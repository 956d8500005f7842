#!/bin/sh
# Runs README.md's example, and checks that the README shows what it prints.
set -eu
project=$(dirname "$0")/..

code=0
"$PROGRAM" "$project/examples/rulebook.txt" "$project/examples/marks.txt" > out 2> err || code=$?
test "$code" = 1
cat err >> out
sed -n '/^\$ /,/^```/p' "$project/README.md" | sed '1d;$d' | diff - out
