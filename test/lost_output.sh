#!/bin/sh
# Whatever the program prints, and however that's lost, it ends as README.md says.
set -eu

printf 'drop lowest: 0\ndrop highest: 0\ncomponent Style: multiplier 1\n' > rules
awk 'BEGIN { for (i = 0; i < 25000; i++) print "competitor: Skater " i "\ncomponent Style: 7" }' > many
cp many more
head -n 2 many > one
head -n 1 many > unscored

# A reader that stops early ends the program quietly, as it does any other command.
# The runtime can grow a pipe to 1 MiB, so each of these prints more than that.
for arguments in "rules many" "--standings rules many rules more"; do
  { "$PROGRAM" $arguments 2> err || echo $? > code; } | head -n 1 > /dev/null
  test "$(cat code)" = 141
  test ! -s err
  rm code
done

if [ ! -w /dev/full ]; then
  echo "there's no /dev/full" > "$SKIP_FILE"
  exit 0
fi

# All but `many` are only written when the buffer is flushed at the end.
for arguments in "rules one" "rules many" "rules unscored" --help -h "rules one --help" \
  "--standings rules one" "--standings rules many" "--standings rules one rules unscored"; do
  echo "panelscore $arguments"
  code=0
  "$PROGRAM" $arguments > /dev/full 2> err || code=$?
  test "$code" = 3
  test "$(cat err)" = "panelscore: the output is incomplete: standard output: the disk is full"

  code=0
  "$PROGRAM" $arguments >&- 2> err || code=$?
  test "$code" = 3
  grep -q "^panelscore: the output is incomplete: standard output: " err
done
