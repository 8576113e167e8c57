#!/bin/sh
# Runs the built program, $PROGRAM, with nowhere for its verdicts to go. The exit code has to say
# so, whether the loss is found partway through or only as the last of the output is flushed.
set -eu

battery=$(dirname "$0")/../example/battery.json

echo 'propose a firm charge 0 1' > accepted.txt
echo 'cancel a' > mistaken.txt
awk 'BEGIN { for (n = 0; n < 50000; n++) print "propose a firm charge 0 1\ncancel a" }' > long.txt

for requests in accepted.txt mistaken.txt long.txt; do
  code=0
  "$PROGRAM" "$battery" "$requests" >&- 2> errors || code=$?
  test "$code" = 3
  grep -q '^envelope: the output is incomplete: ' errors
done

# A reader that stops early ends the command by SIGPIPE, as it does other commands.
{ code=0; "$PROGRAM" "$battery" long.txt || code=$?; echo "$code" > code; } | head -n 1 > first
test "$(cat first)" = 'line 1: propose a: accepted'
test "$(cat code)" = 141

# The help is output too.
for option in --help -h; do
  for nowhere in '>&-' '> /dev/full'; do
    code=0
    eval '"$PROGRAM" "$option" 2> errors' "$nowhere" || code=$?
    test "$code" = 3
    grep -q '^envelope: the output is incomplete: ' errors
  done
done
