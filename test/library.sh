#!/bin/sh
# Adds the library to a new project, as its users would, and runs a program there.
set -eu

library=$(cd "$(dirname "$0")/.." && pwd)
stet new user tool empty
cd user
stet add "$library" grid/reserve

cat > src/main.stet <<'END'
import grid/reserve { Battery, Book, Commitment }

fn main() {
  var book = Book.new(Battery {
    slot_seconds: 3600, start_mwh: 10, min_mwh: 2, max_mwh: 20,
    max_charge_mw: 10, max_discharge_mw: 10, charge_efficiency: 0.9, discharge_efficiency: 0.8,
  })

  peak = Commitment { kind: :standby, direction: :discharge, slot: 18, power: 10 }
  if book.propose("peak", peak) is :refused(refusal) {
    Console.print("slot {refusal.breach.slot} could break {refusal.breach.limit.name}")
  }
}
END

test "$(stet run)" = 'slot 18 could break min_energy'
