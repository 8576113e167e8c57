// The library: a book of one battery's commitments, which only takes changes that are safe.

must only panic explicitly

part proofs/book

import ./battery { Battery, Limit, more_power_never_stores_less }
import ./commitments { Calls, Commitment }
import ./envelope { Breach, Edge, Envelope, Slot, Swing }
import ./safety { breaks, is_safe, may_be_called, net_watts, stored, watts_in }

pub type Book {
  pub readonly battery: Battery,
  pub readonly commitments: Map<Text, Commitment>,  // They're found by id.
  envelope: Envelope,
}
  // Whichever standbys are called, no limit is broken in any slot.
  claim is_safe(@battery, @commitments)
  claim is_envelope_of(@envelope, @commitments)
  claim every slot: Slot { @envelope.fits(@battery, slot) }

pub type Verdict = accepted | refused(Refusal)

// Had the change been made, these calls would cause this breach. There are no calls if the firm
// commitments are all that bear on it.
pub data Refusal { breach: Breach, calls: Calls }

// A mistake isn't a refusal, since it says nothing about what's safe.
pub type Mistake = id_in_use | unknown_id

pub fn Book.new(battery: Battery) -> Book {
  claim result.battery == battery and result.commitments.is_empty()

  envelope = Envelope.new()
  commitments = Map<Text, Commitment>()
  proof empty_envelope_fits(battery, envelope)
  proof fitting_is_safe(battery, commitments, envelope)
  Book { battery, commitments, envelope }
}

// Adds the commitment, unless some pattern of calls could then break a limit.
pub fn Book.propose(edit self, id: Str, proposal: Commitment) -> Verdict fails Mistake {
  if @commitments.has(id) { fail :id_in_use }

  (low, high) = proposal.range()
  swing = @envelope.get(proposal.slot)
  prove @envelope.fits(@battery, proposal.slot)
  var trial = @envelope
  trial.set(Swing { ..swing, low: swing.low + low, high: swing.high + high })
  if trial.first_breach(@battery) is some(breach) {
    var calls = calls_toward(breach, @commitments)
    if can_worsen(proposal, breach) { calls[id] = proposal.full_call() }
    return :refused(Refusal { breach, calls })
  }

  @commitments[id] = proposal
  @envelope = trial
  prove is_envelope_of(@envelope, @commitments)
  proof fitting_is_safe(@battery, @commitments, @envelope)
  :accepted
}

// Removes the commitment, unless some pattern of calls could then break a limit.
pub fn Book.cancel(edit self, id: Str) -> Verdict fails Mistake {
  commitment = @commitments.get(id) else fail :unknown_id

  (low, high) = commitment.range()
  swing = @envelope.get(commitment.slot)
  prove @envelope.fits(@battery, commitment.slot)
  proof range_covers(@commitments, id, commitment)
  var trial = @envelope
  trial.set(Swing { ..swing, low: swing.low - low, high: swing.high - high })
  if trial.first_breach(@battery) is some(breach) {
    // Only a firm commitment can be needed by others, so this one isn't among the calls.
    return :refused(Refusal { breach, calls: calls_toward(breach, @commitments) })
  }

  _ = @commitments.swap_remove(id)
  @envelope = trial
  prove is_envelope_of(@envelope, @commitments)
  proof fitting_is_safe(@battery, @commitments, @envelope)
  :accepted
}

// Calls in full every standby that can make the breach worse.
fn calls_toward(breach: Breach, commitments: Map<Text, Commitment>) -> Calls {
  var calls = Calls()
  for id, commitment in commitments {
    if can_worsen(commitment, breach) { calls[id] = commitment.full_call() }
  }

  calls
}

// Power only depends on its own slot, but stored energy depends on the earlier ones too.
fn can_worsen(commitment: Commitment, breach: Breach) -> Bool {
  commitment.kind == :standby and match breach.limit {
    :max_charge => commitment.direction == :charge and commitment.slot == breach.slot
    :max_discharge => commitment.direction == :discharge and commitment.slot == breach.slot
    :max_energy => commitment.direction == :charge and commitment.slot <= breach.slot
    :min_energy => commitment.direction == :discharge and commitment.slot <= breach.slot
  }
}
