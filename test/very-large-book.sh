#!/bin/sh
# Trims the longest block in a book far larger than a year, through the built program, $PROGRAM.
set -eu

battery=$(dirname "$0")/batteries/large.json

# Ten of the longest blocks leave 0.128 MW for one slot after them. Trimming a thousand slots off
# the first, ten at a time, frees just 0.061 MW more.
awk 'BEGIN {
  for (n = 0; n < 10; n++) {
    print "propose b" n " standby discharge " n * 40000 "-" n * 40000 + 39999 " 0.000061"
  }
  for (first = 0; first <= 1000; first += 10) print "trim b0 " first "-39999"
  print "propose sale firm discharge 400000 0.189001"
  print "propose sale firm discharge 400000 0.189"
}' > requests.txt

"$PROGRAM" "$battery" requests.txt > out

refusal='line 112: propose sale: refused: slot 400000 would end with about -0.000001 MWh,'
test "$(grep refused out)" = "$refusal below the limit of 0 MWh"
test "$(grep -c ': accepted$' out)" = 112
grep -qx '  if b0 is called to discharge 0.000061 MW in slots 1000-39999' out
