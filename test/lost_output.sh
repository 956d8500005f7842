#!/bin/sh
# Scores that didn't all get out mustn't end with an exit code that says they did.
set -eu

printf 'drop lowest: 0\ndrop highest: 0\ncomponent Style: multiplier 1\n' > rules
awk 'BEGIN { for (i = 0; i < 5000; i++) print "competitor: Skater " i "\ncomponent Style: 7" }' > many
head -n 2 many > one

# A reader that stops early ends the program quietly, as it does any other command.
{ "$PROGRAM" rules many 2> err || echo $? > code; } | head -n 1 > /dev/null
test "$(cat code)" = 141
test ! -s err

if [ ! -w /dev/full ]; then
  echo "there's no /dev/full" > "$SKIP_FILE"
  exit 0
fi

# One breakdown is only written when the buffer is flushed at the end.
for marks in one many; do
  code=0
  "$PROGRAM" rules "$marks" > /dev/full 2> err || code=$?
  test "$code" = 3
  test "$(cat err)" = "panelscore: the output is incomplete: standard output: the disk is full"
done

code=0
"$PROGRAM" --help > /dev/full 2> err || code=$?
test "$code" = 3
