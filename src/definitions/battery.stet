// The physics that the claims are stated in: what a slot's power does to the stored energy, and
// when a limit is broken.
part of battery

internal spec fn Battery.grains_per_watt_hour(self) -> Int {
  3600 * 1_000_000 * @discharge_efficiency.units
}

internal spec fn Battery.exact_gain(self, watts: Int) -> Int {
  joules = watts * @slot_seconds
  if watts >= 0 {
    joules * @charge_efficiency.units * @discharge_efficiency.units
  } else {
    joules * 1_000_000 * 1_000_000
  }
}

// Returns true if a slot that runs at this net power, and ends with this much stored, breaks the
// limit.
internal spec fn Battery.is_broken(self, limit: Limit, watts: Int, grains: Int) -> Bool {
  match limit {
    :max_charge => watts > @max_charge_mw.units
    :max_discharge => -watts > @max_discharge_mw.units
    :max_energy => grains > @max_mwh.units * @grains_per_watt_hour()
    :min_energy => grains < @min_mwh.units * @grains_per_watt_hour()
  }
}

// If a slot could break several limits, a refusal names the one with the lowest rank.
pub spec fn rank(limit: Limit) -> Int {
  match limit {
    :max_charge => 1
    :max_discharge => 2
    :max_energy => 3
    :min_energy => 4
  }
}

// Returns true if the amount is that slot's MW or MWh, whichever the limit is about.
internal spec fn Battery.is_reading(
  self,
  amount: Fraction,
  limit: Limit,
  watts: Int,
  grains: Int,
) -> Bool {
  (numerator, denominator) = match limit {
    :max_charge => (watts, 1_000_000)
    :max_discharge => (-watts, 1_000_000)
    :max_energy | :min_energy => (grains, 1_000_000 * @grains_per_watt_hour())
  }

  amount.numerator == numerator and amount.denominator == denominator
}
