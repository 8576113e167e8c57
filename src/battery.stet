// A battery's limits, and what charging and discharging do to the energy that it stores.

must only panic explicitly

import json { Json }

pub type Megawatts = Decimal(6)
pub type MegawattHours = Decimal(6)
pub type Share = Decimal(6)

// The upper bounds are far beyond any battery. They keep the exact arithmetic within 128 bits.
pub type Power = Megawatts where 0 <= it <= 1_000_000_000
pub type Energy = MegawattHours where 0 <= it <= 1_000_000_000
pub type Seconds = Int where 1 <= it <= 1_000_000_000

// The share of energy that survives conversion.
pub type Efficiency = Share where 0 < it <= 1

// Power is measured at the grid connection, and energy inside the battery.
pub data Battery {
  slot_seconds: Seconds,
  start_mwh: Energy,
  min_mwh: Energy,
  max_mwh: Energy,
  max_charge_mw: Power,
  max_discharge_mw: Power,
  charge_efficiency: Efficiency,
  discharge_efficiency: Efficiency,
} where min_mwh <= start_mwh <= max_mwh, "start_mwh must be from min_mwh to max_mwh"

pub Battery is Json

// A Power in watts, which is positive when charging.
pub type Watts = Int where -1_000_000_000_000_000 <= it <= 1_000_000_000_000_000

const million = 1_000_000
const seconds_per_hour = 3600

// Stored energy is counted in grains, whose size depends on the battery. Discharging divides by an
// efficiency, so a grain is made small enough to leave no remainder, and nothing is ever rounded.
internal fn Battery.grains(self, energy: Energy) -> i128 {
  claim result == energy.units * @grains_per_watt_hour()

  i128(energy.units) * seconds_per_hour * million * @discharge_efficiency.units
}

// Returns the grains gained in one slot at this power, which are negative when discharging.
internal fn Battery.gain(self, power: Watts) -> i128 {
  claim result == @exact_gain(power)

  grains_per_joule = if power >= 0 {
    @charge_efficiency.units * @discharge_efficiency.units
  } else {
    million * million
  }

  i128(power) * @slot_seconds * grains_per_joule
}

// Returns the megawatt-hours in this many grains.
internal fn Battery.megawatt_hours(self, grains: i128) -> Fraction {
  claim result.numerator == grains and result.denominator == 1_000_000 * @grains_per_watt_hour()

  Fraction { numerator: grains, denominator: @grains(1) }
}

// An exact amount, which may not be in its lowest terms.
pub data Fraction { numerator: i128, denominator: i128 } where denominator > 0

pub fn megawatts(watts: i128) -> Fraction { Fraction { numerator: watts, denominator: million } }

pub type Limit = max_charge | max_discharge | max_energy | min_energy

// The rest of this file is the physics that the claims are stated in.

internal spec fn Battery.grains_per_watt_hour(self) -> Int {
  3600 * 1_000_000 * @discharge_efficiency.units
}

internal spec fn Battery.exact_gain(self, watts: Int) -> Int {
  joules = watts * @slot_seconds
  if watts >= 0 {
    joules * @charge_efficiency.units * @discharge_efficiency.units
  } else {
    joules * 1_000_000 * 1_000_000
  }
}

// Charging stores watts × hours × efficiency, and discharging takes watts × hours ÷ efficiency. The
// divisions are multiplied out here.
pub proof fn losses_are_exact(battery: Battery, watts: Int) {
  spec at_grid = watts * battery.slot_seconds * battery.grains_per_watt_hour()
  spec in_store = battery.exact_gain(watts) * 3600

  claim if watts >= 0 {
    in_store * 1_000_000 == at_grid * battery.charge_efficiency.units
  }

  claim if watts <= 0 {
    in_store * battery.discharge_efficiency.units == at_grid * 1_000_000
  }

  // Converting energy never creates any.
  claim in_store <= at_grid
}

pub proof fn more_power_never_stores_less(battery: Battery, less: Int, more: Int) {
  require less <= more

  claim battery.exact_gain(less) <= battery.exact_gain(more)
}

// Returns true if a slot that runs at this net power, and ends with this much stored, breaks the
// limit.
internal spec fn Battery.is_broken(self, limit: Limit, watts: Int, grains: Int) -> Bool {
  match limit {
    :max_charge => watts > @max_charge_mw.units
    :max_discharge => -watts > @max_discharge_mw.units
    :max_energy => grains > @max_mwh.units * @grains_per_watt_hour()
    :min_energy => grains < @min_mwh.units * @grains_per_watt_hour()
  }
}

// If a slot could break several limits, a refusal names the one with the lowest rank.
pub spec fn rank(limit: Limit) -> Int {
  match limit {
    :max_charge => 1
    :max_discharge => 2
    :max_energy => 3
    :min_energy => 4
  }
}

// Returns true if the amount is that slot's MW or MWh, whichever the limit is about.
internal spec fn Battery.is_reading(
  self,
  amount: Fraction,
  limit: Limit,
  watts: Int,
  grains: Int,
) -> Bool {
  (numerator, denominator) = match limit {
    :max_charge => (watts, 1_000_000)
    :max_discharge => (-watts, 1_000_000)
    :max_energy | :min_energy => (grains, 1_000_000 * @grains_per_watt_hour())
  }

  amount.numerator == numerator and amount.denominator == denominator
}
