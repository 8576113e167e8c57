// Values that several modules' tests share.
import ./battery { Battery, Fraction }

// It has hourly slots, starts half full, and loses nothing.
pub const lossless = Battery {
  slot_seconds: 3600,
  start_mwh: 10,
  min_mwh: 0,
  max_mwh: 20,
  max_charge_mw: 10,
  max_discharge_mw: 10,
  charge_efficiency: 1,
  discharge_efficiency: 1,
}

pub const lossy = Battery { ..lossless, charge_efficiency: 0.8, discharge_efficiency: 0.5 }

// Returns true if this is exactly that many MW or MWh.
pub fn is_exactly(amount: Fraction, whole: Int) -> Bool {
  amount.numerator == amount.denominator * whole
}
