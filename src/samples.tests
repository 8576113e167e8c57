// Values that several modules' tests share.
import ./battery { Battery }

// It has hourly slots, starts half full, and loses nothing.
pub const lossless = Battery {
  slot_seconds: 3600,
  start_mwh: 10,
  min_mwh: 0,
  max_mwh: 20,
  max_charge_mw: 10,
  max_discharge_mw: 10,
  charge_efficiency: 1,
  discharge_efficiency: 1,
}

pub const lossy = Battery { ..lossless, charge_efficiency: 0.8, discharge_efficiency: 0.5 }
