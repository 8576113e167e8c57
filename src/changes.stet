// What a step does, alone or in a deal. Each comes to a change, which exchanges the commitment that
// one id holds for another. Whether that's safe is for book.stet to judge.
//
// These functions are inline so that each caller only pays for its own kind of step.
part of book

// A proposal has no outgoing commitment, a cancellation has no incoming one, and a trim has both.
// The id is borrowed, so that a call such as `Book.cancel` doesn't have to copy it into a Step.
data Change { id: Str, outgoing: Commitment?, incoming: Commitment? }

fn Step.id(self) -> Str {
  match self {
    :propose(id, _) | :cancel(id) | :trim(id, _) => id
  }
}

// Returns the change that this step asks for. Here and below, `held` is what the id holds so far.
inline fn Step.change(self, held: Commitment?) -> Change fails Mistake {
  match self {
    :propose(id, proposal) => proposing(id, held, proposal)
    :cancel(id) => canceling(id, held)
    :trim(id, kept) => trimming(id, held, kept)
  }
}

inline fn proposing(id: Str, held: Commitment?, proposal: Commitment) -> Change fails Mistake {
  if held is not none { fail :id_in_use }
  Change { id, outgoing: none, incoming: proposal }
}

inline fn canceling(id: Str, held: Commitment?) -> Change fails Mistake {
  if held is none { fail :unknown_id }
  Change { id, outgoing: held, incoming: none }
}

inline fn trimming(id: Str, held: Commitment?, kept: Slots) -> Change fails Mistake {
  whole = held else fail :unknown_id
  if not whole.covers(kept) { fail :not_covered }
  Change { id, outgoing: whole, incoming: whole.with_slots(kept) }
}

inline fn record(edit commitments: Map<Text, Commitment>, change: Change) {
  match change.incoming {
    some(commitment) => commitments[change.id] = commitment
    none => _ = commitments.swap_remove(change.id)
  }
}

// Takes one commitment out of the envelope and puts another in, where either may be missing. The
// slots that both cover are left alone, so a trim costs only those that it frees.
inline fn exchange(edit envelope: Envelope, outgoing: Commitment?, incoming: Commitment?) {
  proved require can_give_up(envelope, outgoing), differ_only_at_ends(outgoing, incoming)

  claim is_exchange(old envelope, envelope, outgoing, incoming)

  if outgoing is some(commitment) {
    (low, high) = commitment.range()
    shift_outside(edit envelope, commitment, incoming, -low, -high)
  }

  if incoming is some(commitment) {
    (low, high) = commitment.range()
    shift_outside(edit envelope, commitment, outgoing, low, high)
  }
}

// Shifts each slot of the whole commitment that the other one doesn't cover.
inline fn shift_outside(
  edit envelope: Envelope,
  whole: Commitment,
  other: Commitment?,
  low: Watts,
  high: Watts,
) {
  proved require differ_only_at_ends(whole, other)
  proved require every slot: Int {
    if is_in(whole, slot) and not is_in(other, slot) { envelope.can_shift(slot, low, high) }
  }

  claim every slot: Int {
    is_shifted = is_in(whole, slot) and not is_in(other, slot)
    envelope.low(slot) == (old envelope).low(slot) + (if is_shifted { low } else { 0 })
      and envelope.high(slot) == (old envelope).high(slot) + (if is_shifted { high } else { 0 })
  }

  kept = other else return envelope.shift(whole.slot, whole.last_slot(), low, high)

  // The later slots go first, so that they aren't moved just before they're removed.
  if kept.last_slot() < whole.last_slot() {
    envelope.shift(kept.last_slot() + 1, whole.last_slot(), low, high)
  }

  if whole.slot < kept.slot { envelope.shift(whole.slot, kept.slot - 1, low, high) }
}
