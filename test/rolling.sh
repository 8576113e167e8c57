#!/bin/sh
# Gives up a year's standbys a slot at a time, through the built program, $PROGRAM.
set -eu

cat > battery.json <<END
{
  "slot_seconds": 900, "start_mwh": 10, "min_mwh": 2, "max_mwh": 20,
  "max_charge_mw": 10, "max_discharge_mw": 10,
  "charge_efficiency": 0.9, "discharge_efficiency": 0.8
}
END

# Proposes ten standbys for the year, and then runs the requests on standard input. All of them have
# to be accepted in ten seconds. That's processor time, since other scripts run beside this one.
expect_quick() {
  echo "$1"
  for n in 0 1 2 3 4 5 6 7 8 9; do
    echo "propose s$n standby discharge 0-35039 0.00005"
  done > requests.txt
  cat >> requests.txt
  (ulimit -t 10; exec "$PROGRAM" battery.json requests.txt > out)
  test "$(grep -c ': accepted$' out)" = "$2"
}

awk 'BEGIN {
  for (slot = 1; slot < 35040; slot++) for (n = 0; n < 10; n++) print "trim s" n, slot "-35039"
}' | expect_quick 'trimming as time passes' 350400
