// Why checking the envelope's two edges is the same as checking every pattern of calls.
part of book

// Returns what a commitment adds to one edge of a slot's range.
spec fn share(commitment: Commitment, edge: Edge, slot: Int) -> Int {
  if commitment.slot != slot { return 0 }
  if commitment.direction == :charge {
    if commitment.kind == :firm or edge == :top { commitment.power.units } else { 0 }
  } else {
    if commitment.kind == :firm or edge == :bottom { -commitment.power.units } else { 0 }
  }
}

spec fn total(commitments: Map<Text, Commitment>, edge: Edge, slot: Int) -> Int {
  commitments.entry_list().sum(entry => share(entry.value, edge, slot))
}

spec fn is_envelope_of(envelope: Envelope, commitments: Map<Text, Commitment>) -> Bool {
  every slot: Int {
    envelope.low(slot) == total(commitments, :bottom, slot)
      and envelope.high(slot) == total(commitments, :top, slot)
  }
}

proof fn power_is_between_edges(commitments: Map<Text, Commitment>, calls: Calls, slot: Int) {
  require may_be_called(commitments, calls)

  claim total(commitments, :bottom, slot) <= net_watts(commitments, calls, slot)
  claim net_watts(commitments, calls, slot) <= total(commitments, :top, slot)

  prove every entry in commitments.entry_list() {
    share(entry.value, :bottom, slot)
      <= watts_in(slot, entry.value, calls.get(entry.key))
      <= share(entry.value, :top, slot)
  }
}

proof fn energy_is_between_edges(
  battery: Battery,
  commitments: Map<Text, Commitment>,
  envelope: Envelope,
  calls: Calls,
  slot: Int,
) {
  require is_envelope_of(envelope, commitments), may_be_called(commitments, calls)
  decreases slot

  claim envelope.stored(battery, :bottom, slot) <= stored(battery, commitments, calls, slot)
  claim stored(battery, commitments, calls, slot) <= envelope.stored(battery, :top, slot)

  if slot > 0 {
    watts = net_watts(commitments, calls, slot - 1)
    energy_is_between_edges(battery, commitments, envelope, calls, slot - 1)
    power_is_between_edges(commitments, calls, slot - 1)
    more_power_never_stores_less(battery, envelope.low(slot - 1), watts)
    more_power_never_stores_less(battery, watts, envelope.high(slot - 1))
  }
}

proof fn fitting_is_safe(battery: Battery, commitments: Map<Text, Commitment>, envelope: Envelope) {
  require is_envelope_of(envelope, commitments)
  require every slot: Slot { envelope.fits(battery, slot) }

  claim is_safe(battery, commitments)

  prove every calls: Calls, slot: Slot, limit: Limit {
    if may_be_called(commitments, calls) { not breaks(battery, commitments, calls, slot, limit) }
  } by {
    if may_be_called(commitments, calls) {
      power_is_between_edges(commitments, calls, slot)
      energy_is_between_edges(battery, commitments, envelope, calls, slot + 1)
      prove envelope.fits(battery, slot)
    }
  }
}

// A slot's range is at least as wide as that of any one commitment in it.
proof fn range_covers(commitments: Map<Text, Commitment>, id: Text, commitment: Commitment) {
  require commitments.get(id) == commitment

  spec slot = commitment.slot
  claim share(commitment, :top, slot) - share(commitment, :bottom, slot)
    <= total(commitments, :top, slot) - total(commitments, :bottom, slot)

  prove commitments.entry_list()
      .sum(entry => share(entry.value, :top, slot) - share(entry.value, :bottom, slot))
    == total(commitments, :top, slot) - total(commitments, :bottom, slot)
}

proof fn empty_envelope_fits(battery: Battery, envelope: Envelope) {
  require every slot: Int { envelope.low(slot) == 0 and envelope.high(slot) == 0 }

  claim every slot: Slot { envelope.fits(battery, slot) }

  spec start = battery.start_mwh.units * battery.grains_per_watt_hour()
  prove every slot: Int { envelope.stored(battery, :top, slot) == start }
  prove every slot: Int { envelope.stored(battery, :bottom, slot) == start }
}
