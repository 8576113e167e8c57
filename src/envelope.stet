// The range of power that each slot may see, and whether a battery can follow all of it.
//
// More power in a slot never leaves less energy. So the battery is fullest if every slot runs at
// the top of its range, and emptiest if every slot runs at the bottom. Every other pattern of calls
// lies between those two, which are all that have to be checked.

must only panic explicitly

import ./battery { Battery, Fraction, Limit, Watts, megawatts, more_power_never_stores_less, rank }

// Slots are numbered from 0, and the battery has its starting energy when slot 0 begins.
pub type Slot = Int where it >= 0

// The least and the most net power in one slot, in watts. A deal is only judged at its end, and ten
// thousand of its steps can add up to more than 64 bits.
pub data Swing { slot: Slot, low: i128, high: i128 } where i128.min_value() < low <= high

pub data Breach {
  slot: Slot,
  limit: Limit,
  reached: Fraction,  // This is MW in the limit's direction, or the MWh stored as the slot ends.
}

// Only slots that may see power are kept, so a distant slot costs no more than a near one.
pub type Envelope { swings: List<Swing> = [] }
  claim are_in_order(@swings)
  claim every swing in @swings { not is_idle(swing) }

pub fn Envelope.new() -> Envelope {
  claim every slot: Int { result.low(slot) == 0 and result.high(slot) == 0 }

  Envelope {}
}

// Adds these amounts to the bottom and the top of the range, in each slot from first to last.
pub fn Envelope.shift(edit self, first: Slot, last: Slot, low: Watts, high: Watts) {
  proved require 0 <= last - first < Int.max_value()
  proved require every slot in first..=last { @can_shift(slot, low, high) }

  claim every slot: Int {
    @low(slot) == (old self).low(slot) + (if first <= slot <= last { low } else { 0 })
      and @high(slot) == (old self).high(slot) + (if first <= slot <= last { high } else { 0 })
  }

  // The slots are replaced together, so that the later ones only have to move once.
  from = @position(first)
  count = last - first + 1
  var to = from, shifted = List<Swing>()
  shifted.reserve(count)
  for done in 0..count {
    invariant from <= to <= @swings.size
    invariant every at in 0..@swings.size { (at < to) == (@swings[at].slot < first + done) }
    invariant are_in_order(shifted)
    invariant every swing in shifted { first <= swing.slot < first + done and not is_idle(swing) }
    invariant every slot in first..first + done {
      low_in(shifted, slot) == @low(slot) + low and high_in(shifted, slot) == @high(slot) + high
    }

    slot = first + done
    var held = Swing { slot, low: 0, high: 0 }
    if @swings.get(to) is some(next) and next.slot == slot {
      held = next
      to += 1
    }

    prove held.low == @low(slot) and held.high == @high(slot)
    prove @can_shift(slot, low, high)
    swing = Swing { slot, low: held.low + low, high: held.high + high }
    if not is_idle(swing) { shifted.push(swing) }
  }

  proof splice_keeps_the_rest(@swings, from, to, shifted, first, last)
  @swings.replace_range(from, to, shifted)
}

fn is_idle(swing: Swing) -> Bool { swing.low == 0 and swing.high == 0 }

// Returns where this slot is in the list, or where it would go.
fn Envelope.position(self, slot: Slot) -> Int {
  @swings.partition_point(swing => swing.slot < slot)
}

// Returns a breach in the earliest slot that has one, of the limit that ranks first there.
pub fn Envelope.first_breach(self, battery: Battery) -> Breach? {
  claim if result is none {
    every slot: Slot { @fits(battery, slot) }
  }

  claim if result is some(breach) { @shows(battery, breach) }
  claim if result is some(breach) { @fits_until(battery, breach) }

  floor = battery.grains(battery.min_mwh)
  ceiling = battery.grains(battery.max_mwh)
  var emptiest = battery.grains(battery.start_mwh), fullest = emptiest
  spec var next = 0  // This is the first slot that hasn't been checked.
  for Swing { slot, low, high } in @swings {
    // Stopping at the first breach is what keeps the sums from overflowing.
    invariant floor <= emptiest <= fullest <= ceiling
    invariant emptiest == @stored(battery, :bottom, next)
      and fullest == @stored(battery, :top, next)
    invariant every earlier in 0..next { @fits(battery, earlier) }

    proof idle_slots_fit(self, battery, next, slot)
    prove @low(slot) == low and @high(slot) == high

    // This is why emptiest never passes fullest.
    proof more_power_never_stores_less(battery, low, high)

    if high > battery.max_charge_mw.units {
      return Breach { slot, limit: :max_charge, reached: megawatts(high) }
    }

    if -low > battery.max_discharge_mw.units {
      return Breach { slot, limit: :max_discharge, reached: megawatts(-low) }
    }

    fullest += battery.gain(Int(high))
    if fullest > ceiling {
      return Breach { slot, limit: :max_energy, reached: battery.megawatt_hours(fullest) }
    }

    emptiest += battery.gain(Int(low))
    if emptiest < floor {
      return Breach { slot, limit: :min_energy, reached: battery.megawatt_hours(emptiest) }
    }

    spec next = slot + 1
  }

  prove every slot: Slot {
    if slot >= next { @fits(battery, slot) }
  } by {
    if slot >= next { idle_slots_fit(self, battery, next, slot + 1) }
  }

  none
}

// The rest of this file defines the words that the claims use.

pub spec type Edge = bottom | top

spec fn are_in_order(swings: [Swing]) -> Bool {
  every i in 0..swings.size, j in 0..i { swings[j].slot < swings[i].slot }
}

spec fn low_in(swings: [Swing], slot: Int) -> Int {
  swings.sum(swing => if swing.slot == slot { swing.low } else { 0 })
}

spec fn high_in(swings: [Swing], slot: Int) -> Int {
  swings.sum(swing => if swing.slot == slot { swing.high } else { 0 })
}

pub spec fn Envelope.low(self, slot: Int) -> Int { low_in(@swings, slot) }

pub spec fn Envelope.high(self, slot: Int) -> Int { high_in(@swings, slot) }

// Returns true if the slot's shifted range is still one that a Swing can hold.
pub spec fn Envelope.can_shift(self, slot: Int, low: Int, high: Int) -> Bool {
  -(1 << 127) < @low(slot) + low <= @high(slot) + high < 1 << 127
}

pub spec fn Envelope.power(self, edge: Edge, slot: Int) -> Int {
  if edge == :top { @high(slot) } else { @low(slot) }
}

// Returns the grains stored as this slot begins, if every slot runs at one edge of its range.
pub spec fn Envelope.stored(self, battery: Battery, edge: Edge, slot: Int) -> Int {
  if slot <= 0 {
    return battery.start_mwh.units * battery.grains_per_watt_hour()
  }

  @stored(battery, edge, slot - 1) + battery.exact_gain(@power(edge, slot - 1))
}

pub spec fn edge_toward(limit: Limit) -> Edge {
  if limit is :max_charge | :max_energy { :top } else { :bottom }
}

pub spec fn Envelope.breaks(self, battery: Battery, limit: Limit, slot: Int) -> Bool {
  edge = edge_toward(limit)
  battery.is_broken(limit, @power(edge, slot), @stored(battery, edge, slot + 1))
}

pub spec fn Envelope.fits(self, battery: Battery, slot: Int) -> Bool {
  not @breaks(battery, :max_charge, slot)
    and not @breaks(battery, :max_discharge, slot)
    and not @breaks(battery, :max_energy, slot)
    and not @breaks(battery, :min_energy, slot)
}

pub spec fn Envelope.fits_until(self, battery: Battery, breach: Breach) -> Bool {
  (every slot in 0..breach.slot { @fits(battery, slot) }) and every limit: Limit {
    if rank(limit) < rank(breach.limit) { not @breaks(battery, limit, breach.slot) }
  }
}

pub spec fn Envelope.shows(self, battery: Battery, breach: Breach) -> Bool {
  edge = edge_toward(breach.limit)
  watts = @power(edge, breach.slot)
  grains = @stored(battery, edge, breach.slot + 1)
  battery.is_broken(breach.limit, watts, grains)
    and battery.is_reading(breach.reached, breach.limit, watts, grains)
}

// Across slots that aren't in the list, the battery keeps its energy, and so stays within its
// limits.
proof fn idle_slots_fit(envelope: Envelope, battery: Battery, from: Int, to: Int) {
  require 0 <= from <= to
  require every swing in envelope.swings { swing.slot < from or swing.slot >= to }
  require not battery.is_broken(:max_energy, 0, envelope.stored(battery, :top, from))
  require not battery.is_broken(:min_energy, 0, envelope.stored(battery, :bottom, from))
  decreases to - from

  claim envelope.stored(battery, :top, to) == envelope.stored(battery, :top, from)
  claim envelope.stored(battery, :bottom, to) == envelope.stored(battery, :bottom, from)
  claim every slot in from..to { envelope.fits(battery, slot) }

  if from < to { idle_slots_fit(envelope, battery, from, to - 1) }
}

proof fn splice_keeps_the_rest(
  swings: [Swing],
  from: Int,
  to: Int,
  middle: [Swing],
  first: Int,
  last: Int,
) {
  require 0 <= from <= to <= swings.size
  require every at in 0..swings.size { (from <= at < to) == (first <= swings[at].slot <= last) }
  require every swing in middle { first <= swing.slot <= last }

  spec spliced = swings[..from] + middle + swings[to..]
  claim every slot: Int {
    source = if first <= slot <= last { middle } else { swings }
    low_in(spliced, slot) == low_in(source, slot)
      and high_in(spliced, slot) == high_in(source, slot)
  }
}

// There's only one way to hold a set of ranges, so undoing a shift leaves no trace.
pub proof fn same_ranges_are_identical(a: Envelope, b: Envelope) {
  require every slot: Int { a.low(slot) == b.low(slot) and a.high(slot) == b.high(slot) }

  claim identical(a, b)

  swings_are_found(a, b)
  swings_are_found(b, a)
}

proof fn swings_are_found(a: Envelope, b: Envelope) {
  require every slot: Int { a.low(slot) == b.low(slot) and a.high(slot) == b.high(slot) }

  claim every swing in a.swings { b.swings.has(swing) }

  prove every swing in a.swings { b.swings.has(swing) } by {
    prove a.low(swing.slot) == swing.low and a.high(swing.slot) == swing.high
    if b.swings.find_where(other => other.slot == swing.slot) is some(at) {
      prove b.low(swing.slot) == b.swings[at].low and b.high(swing.slot) == b.swings[at].high
    }
  }
}
