// Why checking the envelope's two edges is the same as checking every pattern of calls.
part of book

// Returns what a commitment adds to one edge of a slot's range.
spec fn share(commitment: Commitment, edge: Edge, slot: Int) -> Int {
  if not (commitment.slot <= slot < commitment.slot + commitment.slot_count) { return 0 }
  if commitment.direction == :charge {
    if commitment.kind == :firm or edge == :top { commitment.power.units } else { 0 }
  } else {
    if commitment.kind == :firm or edge == :bottom { -commitment.power.units } else { 0 }
  }
}

spec fn total(commitments: Commitments, edge: Edge, slot: Int) -> Int {
  commitments.entry_list().sum(entry => share(entry.value, edge, slot))
}

spec fn is_envelope_of(envelope: Envelope, commitments: Commitments) -> Bool {
  every slot: Int {
    envelope.low(slot) == total(commitments, :bottom, slot)
      and envelope.high(slot) == total(commitments, :top, slot)
  }
}

proof fn power_is_between_edges(commitments: Commitments, calls: Pattern, slot: Int) {
  require may_be_called(commitments, calls)

  claim total(commitments, :bottom, slot) <= net_watts(commitments, calls, slot)
  claim net_watts(commitments, calls, slot) <= total(commitments, :top, slot)

  // It holds for each commitment, and so for their sum.
  prove every entry in commitments.entry_list() {
    share(entry.value, :bottom, slot)
      <= watts_in(slot, entry.value, call_in(slot, entry.key, calls))
      <= share(entry.value, :top, slot)
  }
}

proof fn energy_is_between_edges(
  battery: Battery,
  commitments: Commitments,
  envelope: Envelope,
  calls: Pattern,
  slot: Int,
) {
  require is_envelope_of(envelope, commitments), may_be_called(commitments, calls)
  decreases slot

  claim envelope.stored(battery, :bottom, slot) <= stored(battery, commitments, calls, slot)
  claim stored(battery, commitments, calls, slot) <= envelope.stored(battery, :top, slot)

  if slot > 0 {
    watts = net_watts(commitments, calls, slot - 1)
    energy_is_between_edges(battery, commitments, envelope, calls, slot - 1)
    power_is_between_edges(commitments, calls, slot - 1)
    more_power_never_stores_less(battery, envelope.low(slot - 1), watts)
    more_power_never_stores_less(battery, watts, envelope.high(slot - 1))
  }
}

proof fn fitting_is_safe(battery: Battery, commitments: Commitments, envelope: Envelope) {
  require is_envelope_of(envelope, commitments)
  require every slot: Slot { envelope.fits(battery, slot) }

  claim is_safe(battery, commitments)

  prove every calls: Pattern, slot: Slot, limit: Limit {
    if may_be_called(commitments, calls) { not breaks(battery, commitments, calls, slot, limit) }
  } by {
    if may_be_called(commitments, calls) {
      power_is_between_edges(commitments, calls, slot)
      energy_is_between_edges(battery, commitments, envelope, calls, slot + 1)
    }
  }
}

proof fn nothing_breaks_sooner(
  battery: Battery,
  commitments: Commitments,
  envelope: Envelope,
  breach: Breach,
) {
  require is_envelope_of(envelope, commitments), envelope.fits_until(battery, breach)

  claim is_first(battery, commitments, breach)

  // Whatever some calls can break, an edge of the envelope breaks too.
  prove every calls: Pattern, slot: Slot, limit: Limit {
    if may_be_called(commitments, calls) and breaks(battery, commitments, calls, slot, limit) {
      envelope.breaks(battery, limit, slot)
    }
  } by {
    if may_be_called(commitments, calls) {
      power_is_between_edges(commitments, calls, slot)
      energy_is_between_edges(battery, commitments, envelope, calls, slot + 1)
    }
  }
}

spec fn is_in(commitment: Commitment?, slot: Int) -> Bool {
  commitment is some(held) and held.slot <= slot < held.slot + held.slot_count
}

// Returns true if one is missing, or if they're the same but for where they begin and end.
spec fn differ_only_at_ends(first: Commitment?, second: Commitment?) -> Bool {
  (some(a), some(b)) = (first, second) else return true
  (a.kind, a.direction, a.power) == (b.kind, b.direction, b.power)
    and (is_in(a, b.slot) or is_in(b, a.slot))
}

spec fn share_if_any(commitment: Commitment?, edge: Edge, slot: Int) -> Int {
  if commitment is some(held) { share(held, edge, slot) } else { 0 }
}

spec fn is_exchange(
  before: Envelope,
  now: Envelope,
  outgoing: Commitment?,
  incoming: Commitment?,
) -> Bool {
  every slot: Int {
    now.low(slot) - before.low(slot)
        == share_if_any(incoming, :bottom, slot) - share_if_any(outgoing, :bottom, slot)
      and now.high(slot) - before.high(slot)
        == share_if_any(incoming, :top, slot) - share_if_any(outgoing, :top, slot)
  }
}

// Returns the commitments with this one under the id, or with none there.
spec fn with_held(held: Commitments, id: Text, commitment: Commitment?) -> Commitments {
  if commitment is some(incoming) { held.with_entry(id, incoming) } else { held.without(id) }
}

proof fn exchanging_keeps_envelope(
  before: Envelope,
  now: Envelope,
  held: Commitments,
  id: Text,
  incoming: Commitment?,
) {
  require is_envelope_of(before, held), is_exchange(before, now, held.get(id), incoming)

  claim is_envelope_of(now, with_held(held, id, incoming))

  prove every slot: Int {
    now.low(slot) == total(with_held(held, id, incoming), :bottom, slot)
  } by {
    total_after_exchange(held, id, incoming, :bottom, slot)
  }

  prove every slot: Int {
    now.high(slot) == total(with_held(held, id, incoming), :top, slot)
  } by {
    total_after_exchange(held, id, incoming, :top, slot)
  }
}

proof fn total_after_exchange(
  held: Commitments,
  id: Text,
  incoming: Commitment?,
  edge: Edge,
  slot: Int,
) {
  claim total(with_held(held, id, incoming), edge, slot) - total(held, edge, slot)
    == share_if_any(incoming, edge, slot) - share_if_any(held.get(id), edge, slot)

  if incoming is some(commitment) {
    prove total(held.with_entry(id, commitment), edge, slot) - total(held, edge, slot)
      == share(commitment, edge, slot) - share_if_any(held.get(id), edge, slot)
  } else {
    prove total(held, edge, slot) - total(held.without(id), edge, slot)
      == share_if_any(held.get(id), edge, slot)
  }
}

proof fn order_is_ignored(envelope: Envelope, held: Commitments, reordered: Commitments) {
  require is_envelope_of(envelope, held), reordered == held

  claim is_envelope_of(envelope, reordered)

  prove is_permutation(held.entry_list(), reordered.entry_list())
}

// Returns true if no slot's range would overflow, or turn inside out, without this commitment.
spec fn can_give_up(envelope: Envelope, commitment: Commitment?) -> Bool {
  has_room(envelope) and every slot: Int {
    share_if_any(commitment, :top, slot) - share_if_any(commitment, :bottom, slot)
      <= envelope.high(slot) - envelope.low(slot)
  }
}

// A slot's range is at least as wide as that of any one commitment in it.
proof fn held_can_be_given_up(envelope: Envelope, commitments: Commitments, id: Text) {
  require is_envelope_of(envelope, commitments), commitments.size() <= 1 << 60

  claim can_give_up(envelope, commitments.get(id))

  sums_have_room(envelope, commitments)
}

spec fn has_room(envelope: Envelope) -> Bool {
  every slot: Int {
    -(1 << 120) <= envelope.low(slot) <= envelope.high(slot) <= 1 << 120
  }
}

// No book or deal can hold enough commitments to overflow a slot's sums.
proof fn sums_have_room(envelope: Envelope, commitments: Commitments) {
  require is_envelope_of(envelope, commitments), commitments.size() <= 1 << 60

  claim has_room(envelope)

  prove every slot: Int {
    -(1 << 120) <= envelope.low(slot) <= envelope.high(slot) <= 1 << 120
  } by {
    sum_bounds(
      commitments.entry_list(),
      entry => share(entry.value, :bottom, slot),
      -(1 << 50),
      1 << 50,
    )
    sum_bounds(
      commitments.entry_list(),
      entry => share(entry.value, :top, slot),
      -(1 << 50),
      1 << 50,
    )
  }
}

proof fn one_more_step(held: Commitments, steps: [Step], index: Int) {
  require 0 <= index < steps.size

  spec so_far = after(held, steps[..index])
  claim identical(after(held, steps[..index + 1]), after_step(so_far, steps[index]))
  claim has_no_mistake(held, steps[..index + 1])
    == (has_no_mistake(held, steps[..index]) and mistake_in(so_far, steps[index]) is none)
  claim if has_no_mistake(held, steps) { mistake_in(so_far, steps[index]) is none }
}

proof fn empty_envelope_fits(battery: Battery, envelope: Envelope) {
  require every slot: Int { envelope.low(slot) == 0 and envelope.high(slot) == 0 }

  claim every slot: Slot { envelope.fits(battery, slot) }

  spec start = battery.start_mwh.units * battery.grains_per_watt_hour()

  // With no commitments, the battery keeps its starting energy forever.
  prove every slot: Int { envelope.stored(battery, :top, slot) == start }
}

spec fn are_worst_calls(calls: Calls, commitments: Commitments, breach: Breach) -> Bool {
  every id: Text {
    calls.get(id) == if commitments.get(id) is some(held) { worst_call(held, breach) } else { none }
  }
}

// The worst calls hold every slot that bears on the breach at the edge of its range.
proof fn power_is_at_edge(commitments: Commitments, calls: Calls, breach: Breach, slot: Int) {
  require are_worst_calls(calls, commitments, breach)
  require slot == breach.slot or (slot < breach.slot and breach.limit is :max_energy | :min_energy)

  spec edge = edge_toward(breach.limit)
  claim net_watts(commitments, calls.entry_list(), slot) == total(commitments, edge, slot)
}

proof fn energy_is_at_edge(
  battery: Battery,
  commitments: Commitments,
  envelope: Envelope,
  calls: Calls,
  breach: Breach,
  slot: Int,
) {
  require is_envelope_of(envelope, commitments), are_worst_calls(calls, commitments, breach)
  require breach.limit is :max_energy | :min_energy, slot <= breach.slot + 1
  decreases slot

  claim stored(battery, commitments, calls.entry_list(), slot)
    == envelope.stored(battery, edge_toward(breach.limit), slot)

  if slot > 0 {
    energy_is_at_edge(battery, commitments, envelope, calls, breach, slot - 1)
    power_is_at_edge(commitments, calls, breach, slot - 1)
  }
}

proof fn worst_calls_are_evidence(
  battery: Battery,
  commitments: Commitments,
  envelope: Envelope,
  calls: Calls,
  breach: Breach,
) {
  require is_envelope_of(envelope, commitments), envelope.shows(battery, breach)
  require are_worst_calls(calls, commitments, breach)

  claim is_evidence(battery, commitments, calls.entry_list(), breach)
  claim not is_safe(battery, commitments)
  claim is_worst(battery, commitments, calls.entry_list(), breach) and are_relevant(calls, breach)

  power_is_at_edge(commitments, calls, breach, breach.slot)
  if breach.limit is :max_energy | :min_energy {
    energy_is_at_edge(battery, commitments, envelope, calls, breach, breach.slot + 1)
  }

  // These calls reach an edge of the envelope, and no others can pass it.
  prove every other: Pattern {
    if may_be_called(commitments, other) {
      strain(battery, commitments, other, breach)
        <= strain(battery, commitments, calls.entry_list(), breach)
    }
  } by {
    if may_be_called(commitments, other) {
      power_is_between_edges(commitments, other, breach.slot)
      energy_is_between_edges(battery, commitments, envelope, other, breach.slot + 1)
    }
  }
}

spec fn is_inside(inner: Envelope, outer: Envelope) -> Bool {
  every slot: Int {
    outer.low(slot) <= inner.low(slot) and inner.high(slot) <= outer.high(slot)
  }
}

proof fn narrower_stores_between(battery: Battery, outer: Envelope, inner: Envelope, slot: Int) {
  require is_inside(inner, outer)
  decreases slot

  claim outer.stored(battery, :bottom, slot) <= inner.stored(battery, :bottom, slot)
  claim inner.stored(battery, :top, slot) <= outer.stored(battery, :top, slot)

  if slot > 0 {
    narrower_stores_between(battery, outer, inner, slot - 1)
    more_power_never_stores_less(battery, outer.low(slot - 1), inner.low(slot - 1))
    more_power_never_stores_less(battery, inner.high(slot - 1), outer.high(slot - 1))
  }
}

proof fn narrower_fits(battery: Battery, outer: Envelope, inner: Envelope) {
  require every slot: Slot { outer.fits(battery, slot) }

  claim if is_inside(inner, outer) {
    every slot: Slot { inner.fits(battery, slot) }
  }

  if is_inside(inner, outer) {
    prove every slot: Slot { inner.fits(battery, slot) } by {
      narrower_stores_between(battery, outer, inner, slot + 1)
    }
  }
}

// A book's commitments, proposed in any order as one deal to a new book for the same battery, are
// always accepted. Nothing calls this, since it's only here to make the calls that its claim is
// about.
pub fn is_restored(book: Book, entries: [MapEntry<Text, Commitment>]) -> Bool {
  proved require is_permutation(entries, book.commitments.entry_list())

  claim succeeds and result

  steps = entries.map(entry => Step.propose(entry.key, entry.value))
  var restored = Book.new(book.battery)
  spec empty = SpecMap.of(restored.commitments)
  spec held = SpecMap.of(book.commitments)
  proof proposals_are_listed(empty, entries, steps, steps.size)
  proof reordered_is_equal(after(empty, steps), held)
  proof order_is_ignored(book.envelope, held, after(empty, steps))
  proof fitting_is_safe(book.battery, after(empty, steps), book.envelope)
  restored.deal(steps) is :accepted and restored.commitments == book.commitments
}

proof fn proposals_are_listed(
  empty: Commitments,
  entries: [MapEntry<Text, Commitment>],
  steps: [Step],
  count: Int,
) {
  require empty.is_empty(), 0 <= count <= steps.size, steps.size == entries.size
  require every at in 0..steps.size { steps[at] == :propose(entries[at].key, entries[at].value) }
  require every i in 0..entries.size, j in 0..i { entries[i].key != entries[j].key }
  decreases count

  claim has_no_mistake(empty, steps[..count])
  claim identical(after(empty, steps[..count]).entry_list(), entries[..count])

  if count > 0 {
    proposals_are_listed(empty, entries, steps, count - 1)
    one_more_step(empty, steps, count - 1)
  }
}

proof fn reordered_is_equal(a: Commitments, b: Commitments) {
  require is_permutation(a.entry_list(), b.entry_list())

  claim a == b
}
