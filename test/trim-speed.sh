#!/bin/sh
# Times giving up a year's standbys a slot at a time, through the built program, $PROGRAM.
set -eu

battery=$(dirname "$0")/batteries/small.json

# Proposes ten standbys for the year, and then runs the requests on standard input. All of them have
# to be accepted in ten seconds. That's processor time, since other scripts run beside this one.
expect_quick() {
  echo "$1"
  for n in 0 1 2 3 4 5 6 7 8 9; do
    echo "propose s$n standby discharge 0-35039 0.00005"
  done > requests.txt
  cat >> requests.txt
  (ulimit -t 10; exec "$PROGRAM" "$battery" requests.txt > out)
  test "$(grep -c ': accepted$' out)" = "$2"
}

awk 'BEGIN {
  for (slot = 1; slot < 35040; slot++) for (n = 0; n < 10; n++) print "trim s" n, slot "-35039"
}' | expect_quick 'trimming as time passes' 350400

awk 'BEGIN {
  for (slot = 35038; slot >= 0; slot--) for (n = 0; n < 10; n++) print "trim s" n, "0-" slot
}' | expect_quick 'trimming from the end' 350400

# The book stays a year long here, as it does when the firm slots that ran are kept.
awk 'BEGIN {
  print "deal firm"
  for (slot = 0; slot < 35040; slot++) {
    print "propose f" slot, "firm", (slot % 2 ? "discharge " slot " 0.72" : "charge " slot " 1")
  }
  print "end"
  for (gone = 1; gone < 35040; gone++) {
    first = int(gone / 2)
    for (n = 0; n < 10; n++) print "trim s" n, first "-" (35039 - gone + first)
  }
}' | expect_quick 'trimming both ends in a full book' 350401

# A standby for one slot is given up by canceling it.
awk 'BEGIN {
  print "deal singles"
  for (n = 0; n < 350400; n++) print "propose c" n, "standby charge", int(n / 10), "0.00005"
  print "end"
  for (n = 0; n < 350400; n++) print "cancel c" n
}' | expect_quick 'canceling as time passes' 350411
