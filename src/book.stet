// The library: a book of one battery's commitments, which only takes changes that are safe.

must only panic explicitly

part proofs/book

import ./battery { Battery, Limit, more_power_never_stores_less, rank }
import ./commitments { Call, Calls, Commitment, Direction }
import ./envelope { Breach, Edge, Envelope, Slot, edge_toward }
import ./safety {
  Commitments, Pattern, are_relevant, breaks, call_in, is_evidence, is_first, is_safe, is_worst,
  may_be_called, net_watts, stored, strain, watts_in,
}

pub type Book {
  pub readonly battery: Battery,
  pub readonly commitments: Map<Text, Commitment>,  // They're found by id.
  envelope: Envelope,
}
  // Whichever standbys are called, no limit is broken in any slot.
  claim is_safe(@battery, SpecMap.of(@commitments))
  claim is_envelope_of(@envelope, SpecMap.of(@commitments))
  claim every slot: Slot { @envelope.fits(@battery, slot) }

pub type Verdict = accepted | refused(Refusal)

// Had the change been made, these calls would cause this breach. It's the earliest that any calls
// could cause, and none could make it worse. There are no calls if the firm commitments are all
// that bear on it.
pub data Refusal { breach: Breach, calls: Calls }

// A mistake isn't a refusal, since it says nothing about what's safe.
pub type Mistake = id_in_use | unknown_id

pub fn Book.new(battery: Battery) -> Book {
  claim never panics
  claim result.battery == battery and result.commitments.is_empty()

  envelope = Envelope.new()
  commitments = Map<Text, Commitment>()
  proof empty_envelope_fits(battery, envelope)
  proof fitting_is_safe(battery, SpecMap.of(commitments), envelope)
  Book { battery, commitments, envelope }
}

// Adds the commitment, unless some pattern of calls could then break a limit.
pub fn Book.propose(edit self, id: Str, proposal: Commitment) -> Verdict fails Mistake {
  spec wanted = SpecMap.of(old @commitments).with_entry(id, proposal)

  claim terminates
  claim never panics
  claim if (old @commitments).has(id) { fails :id_in_use } else { succeeds }
  claim if succeeds { @is_outcome(old self, wanted, result) } else { identical(self, old self) }

  if @commitments.has(id) { fail :id_in_use }

  (low, high) = proposal.range()
  var trial = @envelope
  trial.shift(proposal.slot, proposal.last_slot(), low, high)
  prove is_envelope_of(trial, wanted)
  if trial.first_breach(@battery) is some(breach) {
    var calls = calls_toward(breach, @commitments)
    if worst_call(proposal, breach) is some(call) { calls[id] = call }
    proof worst_calls_are_evidence(@battery, wanted, trial, calls, breach)
    proof nothing_breaks_sooner(@battery, wanted, trial, breach)
    return :refused(Refusal { breach, calls })
  }

  @commitments[id] = proposal
  @envelope = trial
  proof fitting_is_safe(@battery, SpecMap.of(@commitments), @envelope)
  :accepted
}

// Removes the commitment, unless some pattern of calls could then break a limit.
pub fn Book.cancel(edit self, id: Str) -> Verdict fails Mistake {
  spec wanted = SpecMap.of(old @commitments).without(id)

  claim terminates
  claim never panics
  claim if (old @commitments).has(id) { succeeds } else { fails :unknown_id }
  claim if succeeds { @is_outcome(old self, wanted, result) } else { identical(self, old self) }

  // An operator can always withdraw a standby.
  claim if (old @commitments).get(id) is some(held) and held.kind == :standby {
    succeeds and result is :accepted
  }

  commitment = @commitments.get(id) else fail :unknown_id

  (low, high) = commitment.range()
  proof range_covers(SpecMap.of(@commitments), id, commitment)
  var trial = @envelope
  trial.shift(commitment.slot, commitment.last_slot(), -low, -high)
  prove is_envelope_of(trial, wanted)
  if trial.first_breach(@battery) is some(breach) {
    // Only a firm commitment can be needed by others, so this one isn't among the calls.
    prove commitment.kind == :firm by { narrower_fits(@battery, @envelope, trial, breach) }
    calls = calls_toward(breach, @commitments)
    proof worst_calls_are_evidence(@battery, wanted, trial, calls, breach)
    proof nothing_breaks_sooner(@battery, wanted, trial, breach)
    return :refused(Refusal { breach, calls })
  }

  _ = @commitments.swap_remove(id)
  @envelope = trial
  prove is_envelope_of(@envelope, SpecMap.of(@commitments))
  proof fitting_is_safe(@battery, SpecMap.of(@commitments), @envelope)
  :accepted
}

// Returns true if this book and verdict are the right answer to asking the earlier book to hold the
// wanted commitments.
spec fn Book.is_outcome(self, earlier: Book, wanted: Commitments, verdict: Verdict) -> Bool {
  match verdict {
    :accepted => @battery == earlier.battery and SpecMap.of(@commitments) == wanted
    :refused(refusal) => identical(self, earlier)
      and not is_safe(@battery, wanted)
      and is_evidence(@battery, wanted, refusal.calls.entry_list(), refusal.breach)
      and is_first(@battery, wanted, refusal.breach)
      and is_worst(@battery, wanted, refusal.calls.entry_list(), refusal.breach)
      and are_relevant(refusal.calls, refusal.breach)
  }
}

// Calls in full every standby that can make the breach worse.
fn calls_toward(breach: Breach, commitments: Map<Text, Commitment>) -> Calls {
  claim are_worst_calls(result, SpecMap.of(commitments), breach)

  var calls = Calls()
  for id, commitment in commitments {
    if worst_call(commitment, breach) is some(call) { calls[id] = call }
  }

  calls
}

// Calls a standby in full, in just the slots where that makes the breach worse, if there are any.
fn worst_call(commitment: Commitment, breach: Breach) -> Call? {
  // Power only depends on its own slot, but stored energy depends on the earlier ones too.
  (direction, earliest): (Direction, Slot) = match breach.limit {
    :max_charge => (:charge, breach.slot)
    :max_discharge => (:discharge, breach.slot)
    :max_energy => (:charge, 0)
    :min_energy => (:discharge, 0)
  }

  if commitment.kind == :firm or commitment.direction != direction or commitment.power == 0 {
    return none
  }

  first = max(commitment.slot, earliest)
  last = min(commitment.last_slot(), breach.slot)
  if first > last { return none }
  Call { direction, slot: first, slot_count: last - first + 1, power: commitment.power }
}
