{
  "slot_seconds": 900,
  "start_mwh": 10,
  "min_mwh": 2,
  "max_mwh": 20,
  "max_charge_mw": 10,
  "max_discharge_mw": 10,
  "charge_efficiency": 0.9,
  "discharge_efficiency": 0.8
}
