#!/bin/sh
# Runs a year of quarter-hours through the built program, $PROGRAM, in an empty folder. Losses are
# made up exactly, so any rounding would add up and change one of the last verdicts.
set -eu

battery=$(dirname "$0")/batteries/large.json

# Each pair of slots stores 0.225 MWh and takes it out again. Its standby may take 0.0005 MWh more,
# and the year's 17,520 standbys may take just the 8.76 MWh that the battery starts with.
awk 'BEGIN {
  for (slot = 0; slot < 35040; slot += 2) {
    print "propose in" slot " firm charge " slot " 1"
    print "propose out" slot " firm discharge " slot + 1 " 0.63"
    print "propose reserve" slot " standby discharge " slot + 1 " 0.0014"
  }
  print "propose watt firm discharge 1 0.000001"
  print "cancel reserve0"
  print "propose watt firm discharge 1 0.000001"
}' > requests.txt

began=$(date +%s)
"$PROGRAM" "$battery" requests.txt > out
singly=$(($(date +%s) - began))

refusal='line 52561: propose watt: refused: slot 35039 would end with about -0.000001 MWh,'
test "$(grep refused out)" = "$refusal below the limit of 0 MWh"
test "$(grep -c ': accepted$' out)" = 52562
test "$(grep -c '^  if reserve.* is called to discharge 0.0014 MW' out)" = 17520

# One deal restores that year, and takes no longer. Backwards is the slowest order, since each new
# slot moves all of the others. Then a deal swaps its standbys for one block, which just fits too.
{
  echo 'deal restore'
  head -n 52560 requests.txt | tac
  echo 'end'
  for power in 0.000859 0.000858; do
    echo 'deal swap'
    echo "propose block standby discharge 0-35039 $power"
    awk 'BEGIN { for (slot = 0; slot < 35040; slot += 2) print "cancel reserve" slot }'
    echo 'end'
  done
} > deals.txt

began=$(date +%s)
"$PROGRAM" "$battery" deals.txt > out
test $(($(date +%s) - began)) -le "$singly"

diff - out <<END
line 1: deal restore: accepted
line 52563: deal swap: refused: slot 35035 would end with about -0.000064 MWh, below the limit of 0 MWh
  if block is called to discharge 0.000859 MW in slots 0-35035
line 70086: deal swap: accepted
END
