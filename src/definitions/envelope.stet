// The words that the envelope's claims are stated in.
part of envelope

pub spec type Edge = bottom | top

spec fn are_in_order(swings: [Swing]) -> Bool {
  every i in 0..swings.size, j in 0..i { swings[j].slot < swings[i].slot }
}

spec fn low_in(swings: [Swing], slot: Int) -> Int {
  swings.sum(swing => if swing.slot == slot { swing.low } else { 0 })
}

spec fn high_in(swings: [Swing], slot: Int) -> Int {
  swings.sum(swing => if swing.slot == slot { swing.high } else { 0 })
}

pub spec fn Envelope.low(self, slot: Int) -> Int { low_in(@swings, slot) }

pub spec fn Envelope.high(self, slot: Int) -> Int { high_in(@swings, slot) }

// Returns true if the slot's shifted range is still one that a Swing can hold.
pub spec fn Envelope.can_shift(self, slot: Int, low: Int, high: Int) -> Bool {
  -(1 << 127) < @low(slot) + low <= @high(slot) + high < 1 << 127
}

pub spec fn Envelope.power(self, edge: Edge, slot: Int) -> Int {
  if edge == :top { @high(slot) } else { @low(slot) }
}

// Returns the grains stored as this slot begins, if every slot runs at one edge of its range.
pub spec fn Envelope.stored(self, battery: Battery, edge: Edge, slot: Int) -> Int {
  if slot <= 0 {
    return battery.start_mwh.units * battery.grains_per_watt_hour()
  }

  @stored(battery, edge, slot - 1) + battery.exact_gain(@power(edge, slot - 1))
}

pub spec fn edge_toward(limit: Limit) -> Edge {
  if limit is :max_charge | :max_energy { :top } else { :bottom }
}

pub spec fn Envelope.breaks(self, battery: Battery, limit: Limit, slot: Int) -> Bool {
  edge = edge_toward(limit)
  battery.is_broken(limit, @power(edge, slot), @stored(battery, edge, slot + 1))
}

pub spec fn Envelope.fits(self, battery: Battery, slot: Int) -> Bool {
  not @breaks(battery, :max_charge, slot)
    and not @breaks(battery, :max_discharge, slot)
    and not @breaks(battery, :max_energy, slot)
    and not @breaks(battery, :min_energy, slot)
}

pub spec fn Envelope.fits_until(self, battery: Battery, breach: Breach) -> Bool {
  (every slot in 0..breach.slot { @fits(battery, slot) }) and every limit: Limit {
    if rank(limit) < rank(breach.limit) { not @breaks(battery, limit, breach.slot) }
  }
}

pub spec fn Envelope.shows(self, battery: Battery, breach: Breach) -> Bool {
  edge = edge_toward(breach.limit)
  watts = @power(edge, breach.slot)
  grains = @stored(battery, edge, breach.slot + 1)
  battery.is_broken(breach.limit, watts, grains)
    and battery.is_reading(breach.reached, breach.limit, watts, grains)
}
