// Why the envelope keeps up with the commitments at each step, and why its sums never overflow.
part of book

proof fn one_more_step(held: Commitments, steps: [Step], index: Int) {
  require 0 <= index < steps.size

  spec so_far = after(held, steps[..index])
  claim identical(after(held, steps[..index + 1]), after_step(so_far, steps[index]))
  claim has_no_mistake(held, steps[..index + 1])
    == (has_no_mistake(held, steps[..index]) and mistake_in(so_far, steps[index]) is none)
  claim if has_no_mistake(held, steps) { mistake_in(so_far, steps[index]) is none }
}

// A trim in a deal only gives up slots of what the earlier steps left.
pub proof fn trim_step_only_gives_up_slots(held: Commitments, steps: [Step], index: Int) {
  require has_no_mistake(held, steps), 0 <= index < steps.size

  claim if steps[index] is :trim(id, _) {
    only_gives_up_slots(after(held, steps[..index]), after(held, steps[..index + 1]), id)
  }
}

proof fn exchanging_keeps_envelope(
  before: Envelope,
  now: Envelope,
  held: Commitments,
  id: Text,
  incoming: Commitment?,
) {
  require is_envelope_of(before, held), is_exchange(before, now, held.get(id), incoming)

  claim is_envelope_of(now, with_held(held, id, incoming))

  prove every slot: Int {
    now.low(slot) == total(with_held(held, id, incoming), :bottom, slot)
  } by {
    total_after_exchange(held, id, incoming, :bottom, slot)
  }

  prove every slot: Int {
    now.high(slot) == total(with_held(held, id, incoming), :top, slot)
  } by {
    total_after_exchange(held, id, incoming, :top, slot)
  }
}

proof fn total_after_exchange(
  held: Commitments,
  id: Text,
  incoming: Commitment?,
  edge: Edge,
  slot: Int,
) {
  claim total(with_held(held, id, incoming), edge, slot) - total(held, edge, slot)
    == share_if_any(incoming, edge, slot) - share_if_any(held.get(id), edge, slot)

  if incoming is some(commitment) {
    prove total(held.with_entry(id, commitment), edge, slot) - total(held, edge, slot)
      == share(commitment, edge, slot) - share_if_any(held.get(id), edge, slot)
  } else {
    prove total(held, edge, slot) - total(held.without(id), edge, slot)
      == share_if_any(held.get(id), edge, slot)
  }
}

proof fn order_is_ignored(envelope: Envelope, held: Commitments, reordered: Commitments) {
  require is_envelope_of(envelope, held), reordered == held

  claim is_envelope_of(envelope, reordered)

  prove is_permutation(held.entry_list(), reordered.entry_list())
}

// A slot's range is at least as wide as that of any one commitment in it.
proof fn held_can_be_given_up(envelope: Envelope, commitments: Commitments, id: Text) {
  require is_envelope_of(envelope, commitments), commitments.size() <= 1 << 60

  claim can_give_up(envelope, commitments.get(id))

  sums_have_room(envelope, commitments)
}

// No book or deal can hold enough commitments to overflow a slot's sums.
proof fn sums_have_room(envelope: Envelope, commitments: Commitments) {
  require is_envelope_of(envelope, commitments), commitments.size() <= 1 << 60

  claim has_room(envelope)

  prove every slot: Int {
    -(1 << 120) <= envelope.low(slot) <= envelope.high(slot) <= 1 << 120
  } by {
    sum_bounds(
      commitments.entry_list(),
      entry => share(entry.value, :bottom, slot),
      -(1 << 50),
      1 << 50,
    )
    sum_bounds(
      commitments.entry_list(),
      entry => share(entry.value, :top, slot),
      -(1 << 50),
      1 << 50,
    )
  }
}
