// A battery's limits, and what charging and discharging do to the energy that it stores.

must only panic explicitly

part definitions/battery, proofs/battery

import json { Json }

pub type Megawatts = Decimal(6)
pub type MegawattHours = Decimal(6)
pub type Share = Decimal(6)

// The upper bounds are far beyond any battery. They keep the exact arithmetic within 128 bits.
pub type Power = Megawatts where 0 <= it <= 1_000_000_000
pub type Energy = MegawattHours where 0 <= it <= 1_000_000_000
pub type Seconds = Int where 1 <= it <= 1_000_000_000

// The share of energy that survives conversion.
pub type Efficiency = Share where 0 < it <= 1

// Power is measured at the grid connection, and energy inside the battery.
pub data Battery {
  slot_seconds: Seconds,
  start_mwh: Energy,
  min_mwh: Energy,
  max_mwh: Energy,
  max_charge_mw: Power,
  max_discharge_mw: Power,
  charge_efficiency: Efficiency,
  discharge_efficiency: Efficiency,
} where min_mwh <= start_mwh <= max_mwh, "start_mwh must be from min_mwh to max_mwh"

pub Battery is Json

// A Power in watts, which is positive when charging.
pub type Watts = Int where -1_000_000_000_000_000 <= it <= 1_000_000_000_000_000

const million = 1_000_000
const seconds_per_hour = 3600

// Stored energy is counted in grains, whose size depends on the battery. Discharging divides by an
// efficiency, so a grain is made small enough to leave no remainder, and nothing is ever rounded.
internal fn Battery.grains(self, energy: Energy) -> i128 {
  claim result == energy.units * @grains_per_watt_hour()

  i128(energy.units) * seconds_per_hour * million * @discharge_efficiency.units
}

// Returns the grains gained in one slot at this power, which are negative when discharging.
internal fn Battery.gain(self, power: Watts) -> i128 {
  claim result == @exact_gain(power)

  grains_per_joule = if power >= 0 {
    @charge_efficiency.units * @discharge_efficiency.units
  } else {
    million * million
  }

  i128(power) * @slot_seconds * grains_per_joule
}

// Returns the megawatt-hours in this many grains.
internal fn Battery.megawatt_hours(self, grains: i128) -> Fraction {
  claim result.numerator == grains and result.denominator == 1_000_000 * @grains_per_watt_hour()

  Fraction { numerator: grains, denominator: @grains(1) }
}

// An exact amount, which may not be in its lowest terms.
pub data Fraction { numerator: i128, denominator: i128 } where denominator > 0

pub fn megawatts(watts: i128) -> Fraction { Fraction { numerator: watts, denominator: million } }

pub type Limit = max_charge | max_discharge | max_energy | min_energy
