#!/bin/sh
# Adds the library to a new project, as its users would, and makes each kind of call from there.
# Every type that a caller passes or gets back is named, so none can be left out of reach.
set -eu

library=$(cd "$(dirname "$0")/.." && pwd)
stet new user tool empty
cd user
stet add "$library" grid/reserve

cat > src/main.stet <<'END'
import grid/reserve {
  BadStep, Battery, Book, Breach, Call, Calls, Commitment, Direction, Efficiency, Energy, Fraction,
  Kind, Limit, MegawattHours, Megawatts, Mistake, Power, Refusal, Seconds, Share, Slot, SlotCount,
  Slots, Step, Verdict,
}

fn battery(slot_seconds: Seconds, start_mwh: Energy, efficiency: Efficiency) -> Battery {
  Battery {
    slot_seconds, start_mwh, min_mwh: 2, max_mwh: 20, max_charge_mw: 10, max_discharge_mw: 10,
    charge_efficiency: efficiency, discharge_efficiency: efficiency,
  }
}

fn commitment(kind: Kind, direction: Direction, slot: Slot, power: Power) -> Commitment {
  Commitment { kind, direction, slot, power }
}

fn reserve_block(slot: Slot, slot_count: SlotCount, power: Power) -> Commitment {
  Commitment { kind: :standby, direction: :discharge, slot, slot_count, power }
}

fn reading(limit: Limit, reached: Fraction) -> Text {
  "{limit.name} at {reached.numerator / reached.denominator}"
}

fn call_text(id: Str, call: Call) -> Text {
  "{id} {call.direction.name} {call.power} {call.slot}-{call.last_slot()}"
}

fn pattern(calls: Calls) -> Text { calls.map((id, call) => call_text(id, call)).join(", ") }

fn show(verdict: Verdict) {
  match verdict {
    :accepted => Console.print("accepted")
    :refused(Refusal { breach: Breach { slot, limit, reached }, calls }) =>
      Console.print("slot {slot}: {reading(limit, reached)} if {pattern(calls)}")
  }
}

fn show_mistake(mistake: Mistake) { Console.print(mistake.name) }

fn show_deal(edit book: Book, steps: [Step]) {
  show(book.deal(steps)) catch BadStep { index, mistake } {
    Console.print("step {index}: {mistake.name}")
  }
}

fn main() {
  var book = Book.new(battery(3600, MegawattHours(10), Share.units(800_000)))
  night = commitment(:firm, :charge, 2, 10)
  peak = commitment(:standby, :discharge, 18, Megawatts(8))
  show(book.propose("peak", peak))
  show(book.propose("night", night))
  show(book.propose("peak", peak))
  show(book.cancel("night"))
  show(book.cancel("peak"))
  show(book.propose("night", night)) catch mistake { show_mistake(mistake) }
  show(book.cancel("peak")) catch mistake { show_mistake(mistake) }
  Console.print("{book.commitments.keys().join(", ")} from {book.battery.start_mwh}")

  evening = reserve_block(16, 4, 3)
  show_deal(edit book, [:propose("evening", evening), :cancel("night")])
  show_deal(edit book, [:propose("evening", evening), :cancel("peak")])
  show_deal(edit book, [:propose("evening", evening)])
  Console.print("until {book.commitments["evening"].last_slot()}")

  show(book.trim("evening", Slots { slot: 17, slot_count: 2 }))
  show(book.trim("evening", Slots { slot: 19 })) catch mistake { show_mistake(mistake) }
  show_deal(edit book, [:trim("evening", Slots { slot: 17 }), :trim("night", Slots { slot: 3 })])
  Console.print("until {book.commitments["evening"].last_slot()}")
}
END

stet run > out
diff - out <<END
slot 18: min_energy at 0 if peak discharge 8.000000 18-18
accepted
accepted
slot 18: min_energy at 0 if peak discharge 8.000000 18-18
accepted
id_in_use
unknown_id
night from 10.000000
slot 18: min_energy at -1 if evening discharge 3.000000 16-18
step 1: unknown_id
accepted
until 19
accepted
not_covered
step 1: not_covered
until 18
END
