{
  "slot_seconds": 900,
  "start_mwh": 8.76,
  "min_mwh": 0,
  "max_mwh": 100,
  "max_charge_mw": 50,
  "max_discharge_mw": 50,
  "charge_efficiency": 0.9,
  "discharge_efficiency": 0.7
}
