// Lemmas about a battery's losses.
part of battery

// Charging stores watts × hours × efficiency, and discharging takes watts × hours ÷ efficiency. The
// divisions are multiplied out here.
pub proof fn losses_are_exact(battery: Battery, watts: Int) {
  spec at_grid = watts * battery.slot_seconds * battery.grains_per_watt_hour()
  spec in_store = battery.exact_gain(watts) * 3600

  claim if watts >= 0 {
    in_store * 1_000_000 == at_grid * battery.charge_efficiency.units
  }

  claim if watts <= 0 {
    in_store * battery.discharge_efficiency.units == at_grid * 1_000_000
  }

  // Converting energy never creates any.
  claim in_store <= at_grid
}

pub proof fn more_power_never_stores_less(battery: Battery, less: Int, more: Int) {
  require less <= more

  claim battery.exact_gain(less) <= battery.exact_gain(more)
}
