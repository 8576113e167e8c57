// Why checking the envelope's two edges is the same as checking every pattern of calls.
part of book

proof fn power_is_between_edges(commitments: Commitments, calls: Pattern, slot: Int) {
  require may_be_called(commitments, calls)

  claim total(commitments, :bottom, slot) <= net_watts(commitments, calls, slot)
  claim net_watts(commitments, calls, slot) <= total(commitments, :top, slot)

  // It holds for each commitment, and so for their sum.
  prove every entry in commitments.entry_list() {
    share(entry.value, :bottom, slot)
      <= watts_in(slot, entry.value, call_in(slot, entry.key, calls))
      <= share(entry.value, :top, slot)
  }
}

proof fn energy_is_between_edges(
  battery: Battery,
  commitments: Commitments,
  envelope: Envelope,
  calls: Pattern,
  slot: Int,
) {
  require is_envelope_of(envelope, commitments), may_be_called(commitments, calls)
  decreases slot

  claim envelope.stored(battery, :bottom, slot) <= stored(battery, commitments, calls, slot)
  claim stored(battery, commitments, calls, slot) <= envelope.stored(battery, :top, slot)

  if slot > 0 {
    watts = net_watts(commitments, calls, slot - 1)
    energy_is_between_edges(battery, commitments, envelope, calls, slot - 1)
    power_is_between_edges(commitments, calls, slot - 1)
    more_power_never_stores_less(battery, envelope.low(slot - 1), watts)
    more_power_never_stores_less(battery, watts, envelope.high(slot - 1))
  }
}

proof fn fitting_is_safe(battery: Battery, commitments: Commitments, envelope: Envelope) {
  require is_envelope_of(envelope, commitments)
  require every slot: Slot { envelope.fits(battery, slot) }

  claim is_safe(battery, commitments)

  prove every calls: Pattern, slot: Slot, limit: Limit {
    if may_be_called(commitments, calls) { not breaks(battery, commitments, calls, slot, limit) }
  } by {
    if may_be_called(commitments, calls) {
      power_is_between_edges(commitments, calls, slot)
      energy_is_between_edges(battery, commitments, envelope, calls, slot + 1)
    }
  }
}

proof fn nothing_breaks_sooner(
  battery: Battery,
  commitments: Commitments,
  envelope: Envelope,
  breach: Breach,
) {
  require is_envelope_of(envelope, commitments), envelope.fits_until(battery, breach)

  claim is_first(battery, commitments, breach)

  // Whatever some calls can break, an edge of the envelope breaks too.
  prove every calls: Pattern, slot: Slot, limit: Limit {
    if may_be_called(commitments, calls) and breaks(battery, commitments, calls, slot, limit) {
      envelope.breaks(battery, limit, slot)
    }
  } by {
    if may_be_called(commitments, calls) {
      power_is_between_edges(commitments, calls, slot)
      energy_is_between_edges(battery, commitments, envelope, calls, slot + 1)
    }
  }
}

proof fn empty_envelope_fits(battery: Battery, envelope: Envelope) {
  require every slot: Int { envelope.low(slot) == 0 and envelope.high(slot) == 0 }

  claim every slot: Slot { envelope.fits(battery, slot) }

  spec start = battery.start_mwh.units * battery.grains_per_watt_hour()

  // With no commitments, the battery keeps its starting energy forever.
  prove every slot: Int { envelope.stored(battery, :top, slot) == start }
}

// The worst calls hold every slot that bears on the breach at the edge of its range.
proof fn power_is_at_edge(commitments: Commitments, calls: Calls, breach: Breach, slot: Int) {
  require are_worst_calls(calls, commitments, breach)
  require slot == breach.slot or (slot < breach.slot and breach.limit is :max_energy | :min_energy)

  spec edge = edge_toward(breach.limit)
  claim net_watts(commitments, calls.entry_list(), slot) == total(commitments, edge, slot)
}

proof fn energy_is_at_edge(
  battery: Battery,
  commitments: Commitments,
  envelope: Envelope,
  calls: Calls,
  breach: Breach,
  slot: Int,
) {
  require is_envelope_of(envelope, commitments), are_worst_calls(calls, commitments, breach)
  require breach.limit is :max_energy | :min_energy, slot <= breach.slot + 1
  decreases slot

  claim stored(battery, commitments, calls.entry_list(), slot)
    == envelope.stored(battery, edge_toward(breach.limit), slot)

  if slot > 0 {
    energy_is_at_edge(battery, commitments, envelope, calls, breach, slot - 1)
    power_is_at_edge(commitments, calls, breach, slot - 1)
  }
}

proof fn worst_calls_are_evidence(
  battery: Battery,
  commitments: Commitments,
  envelope: Envelope,
  calls: Calls,
  breach: Breach,
) {
  require is_envelope_of(envelope, commitments), envelope.shows(battery, breach)
  require are_worst_calls(calls, commitments, breach)

  claim is_evidence(battery, commitments, calls.entry_list(), breach)
  claim not is_safe(battery, commitments)
  claim is_worst(battery, commitments, calls.entry_list(), breach) and are_relevant(calls, breach)

  power_is_at_edge(commitments, calls, breach, breach.slot)
  if breach.limit is :max_energy | :min_energy {
    energy_is_at_edge(battery, commitments, envelope, calls, breach, breach.slot + 1)
  }

  // These calls reach an edge of the envelope, and no others can pass it.
  prove every other: Pattern {
    if may_be_called(commitments, other) {
      strain(battery, commitments, other, breach)
        <= strain(battery, commitments, calls.entry_list(), breach)
    }
  } by {
    if may_be_called(commitments, other) {
      power_is_between_edges(commitments, other, breach.slot)
      energy_is_between_edges(battery, commitments, envelope, other, breach.slot + 1)
    }
  }
}

spec fn is_inside(inner: Envelope, outer: Envelope) -> Bool {
  every slot: Int {
    outer.low(slot) <= inner.low(slot) and inner.high(slot) <= outer.high(slot)
  }
}

proof fn narrower_stores_between(battery: Battery, outer: Envelope, inner: Envelope, slot: Int) {
  require is_inside(inner, outer)
  decreases slot

  claim outer.stored(battery, :bottom, slot) <= inner.stored(battery, :bottom, slot)
  claim inner.stored(battery, :top, slot) <= outer.stored(battery, :top, slot)

  if slot > 0 {
    narrower_stores_between(battery, outer, inner, slot - 1)
    more_power_never_stores_less(battery, outer.low(slot - 1), inner.low(slot - 1))
    more_power_never_stores_less(battery, inner.high(slot - 1), outer.high(slot - 1))
  }
}

proof fn narrower_fits(battery: Battery, outer: Envelope, inner: Envelope) {
  require every slot: Slot { outer.fits(battery, slot) }

  claim if is_inside(inner, outer) {
    every slot: Slot { inner.fits(battery, slot) }
  }

  if is_inside(inner, outer) {
    prove every slot: Slot { inner.fits(battery, slot) } by {
      narrower_stores_between(battery, outer, inner, slot + 1)
    }
  }
}
