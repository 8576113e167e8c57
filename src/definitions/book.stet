// The words that the book's claims are stated in, besides those of safety.stet. They're written
// apart from the code, so that a slip in one doesn't change the other.
part of book

// What steps ask for, and what the right answer is.

// Returns the commitments that these steps would leave.
spec fn after(held: Commitments, steps: [Step]) -> Commitments {
  claim result.size() <= held.size() + steps.size

  last = steps.last() else return held
  after_step(after(held, steps[..steps.size - 1]), last)
}

spec fn after_step(held: Commitments, step: Step) -> Commitments {
  match step {
    :propose(id, proposal) => held.with_entry(id, proposal)
    :cancel(id) => held.without(id)
    :trim(id, Slots { slot, slot_count }) => {
      whole = held.get(id) else return held
      held.with_entry(id, Commitment { ..whole, slot, slot_count })
    }
  }
}

spec fn mistake_in(held: Commitments, step: Step) -> Mistake? {
  match step {
    :propose(id, _) => if held.has(id) { :id_in_use } else { none }
    :cancel(id) => if held.has(id) { none } else { :unknown_id }
    :trim(id, kept) => {
      whole = held.get(id) else return :unknown_id
      is_covered =
        whole.slot <= kept.slot and kept.slot + kept.slot_count <= whole.slot + whole.slot_count
      if is_covered { none } else { :not_covered }
    }
  }
}

spec fn has_no_mistake(held: Commitments, steps: [Step]) -> Bool {
  every index in 0..steps.size {
    mistake_in(after(held, steps[..index]), steps[index]) is none
  }
}

spec fn is_first_mistake(held: Commitments, steps: [Step], index: Int, mistake: Mistake) -> Bool {
  0 <= index < steps.size
    and has_no_mistake(held, steps[..index])
    and mistake_in(after(held, steps[..index]), steps[index]) == mistake
}

// Returns true if all that may have changed is that this id's commitment has lost some slots.
spec fn only_gives_up_slots(held: Commitments, left: Commitments, id: Text) -> Bool {
  (every other: Text { other == id or left.get(other) == held.get(other) })
    and match (held.get(id), left.get(id)) {
      (some(was), some(now)) => (now.kind, now.direction, now.power)
          == (was.kind, was.direction, was.power)
        and every slot in now.slot..now.slot + now.slot_count {
          was.slot <= slot < was.slot + was.slot_count
        }
      (none, none) => true
      else => false
    }
}

// Returns true if this book and verdict are the right answer to asking the earlier book to hold the
// wanted commitments.
spec fn Book.is_outcome(self, earlier: Book, wanted: Commitments, verdict: Verdict) -> Bool {
  match verdict {
    :accepted => @battery == earlier.battery and SpecMap.of(@commitments) == wanted
    :refused(refusal) => identical(self, earlier) and is_justified(refusal, @battery, wanted)
  }
}

spec fn is_justified(refusal: Refusal, battery: Battery, wanted: Commitments) -> Bool {
  not is_safe(battery, wanted)
    and is_evidence(battery, wanted, refusal.calls.entry_list(), refusal.breach)
    and is_first(battery, wanted, refusal.breach)
    and is_worst(battery, wanted, refusal.calls.entry_list(), refusal.breach)
    and are_relevant(refusal.calls, refusal.breach)
}

// How the envelope and a refusal's calls follow from the commitments.

// Returns what a commitment adds to one edge of a slot's range.
spec fn share(commitment: Commitment, edge: Edge, slot: Int) -> Int {
  if not (commitment.slot <= slot < commitment.slot + commitment.slot_count) { return 0 }
  if commitment.direction == :charge {
    if commitment.kind == :firm or edge == :top { commitment.power.units } else { 0 }
  } else {
    if commitment.kind == :firm or edge == :bottom { -commitment.power.units } else { 0 }
  }
}

spec fn total(commitments: Commitments, edge: Edge, slot: Int) -> Int {
  commitments.entry_list().sum(entry => share(entry.value, edge, slot))
}

spec fn is_envelope_of(envelope: Envelope, commitments: Commitments) -> Bool {
  every slot: Int {
    envelope.low(slot) == total(commitments, :bottom, slot)
      and envelope.high(slot) == total(commitments, :top, slot)
  }
}

spec fn are_worst_calls(calls: Calls, commitments: Commitments, breach: Breach) -> Bool {
  every id: Text {
    calls.get(id) == if commitments.get(id) is some(held) { worst_call(held, breach) } else { none }
  }
}

// What a change does to the commitments and to the envelope.

// Returns the commitments with this one under the id, or with none there.
spec fn with_held(held: Commitments, id: Text, commitment: Commitment?) -> Commitments {
  if commitment is some(incoming) { held.with_entry(id, incoming) } else { held.without(id) }
}

spec fn with_changes(held: Commitments, changes: [Change]) -> Commitments {
  last = changes.last() else return held
  with_held(with_changes(held, changes[..changes.size - 1]), last.id, last.incoming)
}

// Returns true if the change starts from what its id holds, and at most takes slots away from that.
spec fn is_change_of(held: Commitments, change: Change) -> Bool {
  Change { id, outgoing, incoming } = change
  outgoing == held.get(id)
    and differ_only_at_ends(outgoing, incoming)
    and (outgoing is none or every slot: Int {
      if is_in(incoming, slot) { is_in(outgoing, slot) }
    })
}

// Returns true if one is missing, or if they're the same but for where they begin and end.
spec fn differ_only_at_ends(first: Commitment?, second: Commitment?) -> Bool {
  (some(a), some(b)) = (first, second) else return true
  (a.kind, a.direction, a.power) == (b.kind, b.direction, b.power)
    and (is_in(a, b.slot) or is_in(b, a.slot))
}

spec fn is_in(commitment: Commitment?, slot: Int) -> Bool {
  commitment is some(held) and held.slot <= slot < held.slot + held.slot_count
}

spec fn is_exchange(
  before: Envelope,
  now: Envelope,
  outgoing: Commitment?,
  incoming: Commitment?,
) -> Bool {
  every slot: Int {
    now.low(slot) - before.low(slot)
        == share_if_any(incoming, :bottom, slot) - share_if_any(outgoing, :bottom, slot)
      and now.high(slot) - before.high(slot)
        == share_if_any(incoming, :top, slot) - share_if_any(outgoing, :top, slot)
  }
}

spec fn share_if_any(commitment: Commitment?, edge: Edge, slot: Int) -> Int {
  if commitment is some(held) { share(held, edge, slot) } else { 0 }
}

// Returns true if no slot's range would overflow, or turn inside out, without this commitment.
spec fn can_give_up(envelope: Envelope, commitment: Commitment?) -> Bool {
  has_room(envelope) and every slot: Int {
    share_if_any(commitment, :top, slot) - share_if_any(commitment, :bottom, slot)
      <= envelope.high(slot) - envelope.low(slot)
  }
}

spec fn has_room(envelope: Envelope) -> Bool {
  every slot: Int {
    -(1 << 120) <= envelope.low(slot) <= envelope.high(slot) <= 1 << 120
  }
}
