// The range of power that each slot may see, and whether a battery can follow all of it.
//
// More power in a slot never leaves less energy. So the battery is fullest if every slot runs at
// the top of its range, and emptiest if every slot runs at the bottom. Every other pattern of calls
// lies between those two, which are all that have to be checked.

must only panic explicitly

import ./battery { Battery, Fraction, Limit, Watts, megawatts }

// Slots are numbered from 0, and the battery has its starting energy when slot 0 begins.
pub type Slot = Int where it >= 0

// The least and the most net power in one slot.
pub data Swing { slot: Slot, low: Watts, high: Watts } where low <= high

pub data Breach {
  slot: Slot,
  limit: Limit,
  reached: Fraction,  // This is MW in the limit's direction, or the MWh stored as the slot ends.
}

// Only slots that may see power are kept, so a distant slot costs no more than a near one.
pub type Envelope { swings: List<Swing> = [] }

pub fn Envelope.new() -> Envelope { Envelope {} }

pub fn Envelope.get(self, slot: Slot) -> Swing {
  if @swings.get(@position(slot)) is some(swing) and swing.slot == slot { return swing }
  Swing { slot, low: 0, high: 0 }
}

pub fn Envelope.set(edit self, swing: Swing) {
  at = @position(swing.slot)
  is_idle = swing.low == 0 and swing.high == 0
  if at < @swings.size and @swings[at].slot == swing.slot {
    if is_idle { _ = @swings.remove(at) } else { @swings[at] = swing }
  } else if not is_idle {
    @swings.insert(at, swing)
  }
}

// Returns where this slot is in the list, or where it would go.
fn Envelope.position(self, slot: Slot) -> Int {
  @swings.partition_point(swing => swing.slot < slot)
}

// Returns a breach in the earliest slot that has one.
pub fn Envelope.first_breach(self, battery: Battery) -> Breach? {
  floor = battery.grains(battery.min_mwh)
  ceiling = battery.grains(battery.max_mwh)
  var emptiest = battery.grains(battery.start_mwh), fullest = emptiest
  for Swing { slot, low, high } in @swings {
    if high > battery.max_charge_mw.units {
      return Breach { slot, limit: :max_charge, reached: megawatts(high) }
    }

    if -low > battery.max_discharge_mw.units {
      return Breach { slot, limit: :max_discharge, reached: megawatts(-low) }
    }

    fullest += battery.gain(high)
    if fullest > ceiling {
      return Breach { slot, limit: :max_energy, reached: battery.megawatt_hours(fullest) }
    }

    emptiest += battery.gain(low)
    if emptiest < floor {
      return Breach { slot, limit: :min_energy, reached: battery.megawatt_hours(emptiest) }
    }
  }

  none
}
