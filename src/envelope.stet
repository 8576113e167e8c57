// The range of power that each slot may see, and whether a battery can follow all of it.
//
// More power in a slot never leaves less energy. So the battery is fullest if every slot runs at
// the top of its range, and emptiest if every slot runs at the bottom. Every other pattern of calls
// lies between those two, which are all that have to be checked.

must only panic explicitly

part definitions/envelope, proofs/envelope

import ./battery { Battery, Fraction, Limit, Watts, megawatts, more_power_never_stores_less, rank }

// Slots are numbered from 0, and the battery has its starting energy when slot 0 begins.
pub type Slot = Int where it >= 0

// The least and the most net power in one slot, in watts. A deal is only judged at its end, and ten
// thousand of its steps can add up to more than 64 bits.
pub data Swing { slot: Slot, low: i128, high: i128 } where i128.min_value() < low <= high

pub data Breach {
  slot: Slot,
  limit: Limit,
  reached: Fraction,  // This is MW in the limit's direction, or the MWh stored as the slot ends.
}

// Only slots that may see power are kept, so a distant slot costs no more than a near one.
pub type Envelope { swings: List<Swing> = [] }
  claim are_in_order(@swings)
  claim every swing in @swings { not is_idle(swing) }

pub fn Envelope.new() -> Envelope {
  claim every slot: Int { result.low(slot) == 0 and result.high(slot) == 0 }

  Envelope {}
}

// Adds these amounts to the bottom and the top of the range, in each slot from first to last.
pub fn Envelope.shift(edit self, first: Slot, last: Slot, low: Watts, high: Watts) {
  proved require 0 <= last - first < Int.max_value()
  proved require every slot in first..=last { @can_shift(slot, low, high) }

  claim every slot: Int {
    @low(slot) == (old self).low(slot) + (if first <= slot <= last { low } else { 0 })
      and @high(slot) == (old self).high(slot) + (if first <= slot <= last { high } else { 0 })
  }

  // The slots are replaced together, so that the later ones only have to move once.
  from = @position(first)
  count = last - first + 1
  var to = from, shifted = List<Swing>()
  shifted.reserve(count)
  for done in 0..count {
    invariant from <= to <= @swings.size
    invariant every at in 0..@swings.size { (at < to) == (@swings[at].slot < first + done) }
    invariant are_in_order(shifted)
    invariant every swing in shifted { first <= swing.slot < first + done and not is_idle(swing) }
    invariant every slot in first..first + done {
      low_in(shifted, slot) == @low(slot) + low and high_in(shifted, slot) == @high(slot) + high
    }

    slot = first + done
    var held = Swing { slot, low: 0, high: 0 }
    if @swings.get(to) is some(next) and next.slot == slot {
      held = next
      to += 1
    }

    prove held.low == @low(slot) and held.high == @high(slot)
    prove @can_shift(slot, low, high)
    swing = Swing { slot, low: held.low + low, high: held.high + high }
    if not is_idle(swing) { shifted.push(swing) }
  }

  proof splice_keeps_the_rest(@swings, from, to, shifted, first, last)
  @swings.replace_range(from, to, shifted)
}

fn is_idle(swing: Swing) -> Bool { swing.low == 0 and swing.high == 0 }

// Returns where this slot is in the list, or where it would go.
fn Envelope.position(self, slot: Slot) -> Int {
  @swings.partition_point(swing => swing.slot < slot)
}

// Returns a breach in the earliest slot that has one, of the limit that ranks first there.
pub fn Envelope.first_breach(self, battery: Battery) -> Breach? {
  claim if result is none {
    every slot: Slot { @fits(battery, slot) }
  }

  claim if result is some(breach) { @shows(battery, breach) }
  claim if result is some(breach) { @fits_until(battery, breach) }

  floor = battery.grains(battery.min_mwh)
  ceiling = battery.grains(battery.max_mwh)
  var emptiest = battery.grains(battery.start_mwh), fullest = emptiest
  spec var next = 0  // This is the first slot that hasn't been checked.
  for Swing { slot, low, high } in @swings {
    // Stopping at the first breach is what keeps the sums from overflowing.
    invariant floor <= emptiest <= fullest <= ceiling
    invariant emptiest == @stored(battery, :bottom, next)
      and fullest == @stored(battery, :top, next)
    invariant every earlier in 0..next { @fits(battery, earlier) }

    proof idle_slots_fit(self, battery, next, slot)
    prove @low(slot) == low and @high(slot) == high

    // This is why emptiest never passes fullest.
    proof more_power_never_stores_less(battery, low, high)

    if high > battery.max_charge_mw.units {
      return Breach { slot, limit: :max_charge, reached: megawatts(high) }
    }

    if -low > battery.max_discharge_mw.units {
      return Breach { slot, limit: :max_discharge, reached: megawatts(-low) }
    }

    fullest += battery.gain(Int(high))
    if fullest > ceiling {
      return Breach { slot, limit: :max_energy, reached: battery.megawatt_hours(fullest) }
    }

    emptiest += battery.gain(Int(low))
    if emptiest < floor {
      return Breach { slot, limit: :min_energy, reached: battery.megawatt_hours(emptiest) }
    }

    spec next = slot + 1
  }

  prove every slot: Slot {
    if slot >= next { @fits(battery, slot) }
  } by {
    if slot >= next { idle_slots_fit(self, battery, next, slot + 1) }
  }

  none
}
