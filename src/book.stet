// The library: a book of one battery's commitments, which only takes changes that are safe.

must only panic explicitly

part changes, definitions/book, proofs/book/edges, proofs/book/restoring, proofs/book/steps

import ./battery { Battery, Limit, Watts, more_power_never_stores_less, rank }
import ./commitments { Call, Calls, Commitment, Direction, Slots }
import ./envelope { Breach, Edge, Envelope, Slot, edge_toward, same_ranges_are_identical }
import ./safety {
  Commitments, Pattern, are_relevant, breaks, call_in, is_evidence, is_first, is_safe, is_worst,
  may_be_called, net_watts, stored, strain, watts_in,
}

pub type Book {
  pub readonly battery: Battery,
  pub readonly commitments: Map<Text, Commitment>,  // They're found by id.
  envelope: Envelope,
}
  // Whichever standbys are called, no limit is broken in any slot.
  claim is_safe(@battery, SpecMap.of(@commitments))
  claim is_envelope_of(@envelope, SpecMap.of(@commitments))
  claim every slot: Slot { @envelope.fits(@battery, slot) }

pub type Verdict = accepted | refused(Refusal)

// Had the change been made, these calls would cause this breach. It's the earliest that any calls
// could cause, and none could make it worse. There are no calls if the firm commitments are all
// that bear on it.
pub data Refusal { breach: Breach, calls: Calls }

// A mistake isn't a refusal, since it says nothing about what's safe.
pub type Mistake = id_in_use | unknown_id | not_covered

// What can be asked of a book about one id, alone or as part of a deal.
pub type Step = propose(Text, Commitment) | cancel(Text) | trim(Text, Slots)

// A deal's first step that's a mistake. Steps are counted from 0.
pub data BadStep { index: Int, mistake: Mistake }

pub fn Book.new(battery: Battery) -> Book {
  claim never panics
  claim result.battery == battery and result.commitments.is_empty()

  envelope = Envelope.new()
  commitments = Map<Text, Commitment>()
  proof empty_envelope_fits(battery, envelope)
  proof fitting_is_safe(battery, SpecMap.of(commitments), envelope)
  Book { battery, commitments, envelope }
}

// Adds the commitment, unless some pattern of calls could then break a limit.
pub fn Book.propose(edit self, id: Str, proposal: Commitment) -> Verdict fails Mistake {
  spec wanted = SpecMap.of(old @commitments).with_entry(id, proposal)

  claim terminates
  claim never panics
  claim if (old @commitments).has(id) { fails :id_in_use } else { succeeds }
  claim if succeeds { @is_outcome(old self, wanted, result) } else { identical(self, old self) }

  @decide(proposing(id, @commitments.get(id), proposal))
}

// Removes the commitment, unless some pattern of calls could then break a limit.
pub fn Book.cancel(edit self, id: Str) -> Verdict fails Mistake {
  spec wanted = SpecMap.of(old @commitments).without(id)

  claim terminates
  claim never panics
  claim if (old @commitments).has(id) { succeeds } else { fails :unknown_id }
  claim if succeeds { @is_outcome(old self, wanted, result) } else { identical(self, old self) }

  // An operator can always withdraw a standby.
  claim if (old @commitments).get(id) is some(held) and held.kind == :standby {
    succeeds and result is :accepted
  }

  @decide(canceling(id, @commitments.get(id)))
}

// Keeps just these slots of the commitment, unless some pattern of calls could then break a limit.
pub fn Book.trim(edit self, id: Str, kept: Slots) -> Verdict fails Mistake {
  spec held = SpecMap.of(old @commitments)
  spec wanted = after_step(held, :trim(id, kept))

  claim terminates
  claim never panics
  claim fails == (mistake_in(held, :trim(id, kept)) is not none)
  claim if fails {
    if held.has(id) { fails :not_covered } else { fails :unknown_id }
  }

  claim if succeeds { @is_outcome(old self, wanted, result) } else { identical(self, old self) }

  // Whatever the verdict, nobody is promised anything new, and no other promise is touched.
  claim only_gives_up_slots(held, SpecMap.of(@commitments), id)

  // An operator can always trim a standby, or leave a commitment as it is.
  claim if succeeds and held.get(id) is some(whole) {
    if whole.kind == :standby or whole.slot_count == kept.slot_count { result is :accepted }
  }

  @decide(trimming(id, @commitments.get(id), kept))
}

// Proposes, cancels or trims, whichever the step asks for.
internal fn Book.take_step(edit self, step: Step) -> Verdict fails Mistake {
  spec held = SpecMap.of(old @commitments)

  claim terminates
  claim never panics
  claim fails == (mistake_in(held, step) is not none)
  claim if fails Mistake(mistake) { mistake_in(held, step) == mistake }
  claim if succeeds {
    @is_outcome(old self, after_step(held, step), result)
  } else {
    identical(self, old self)
  }

  @decide(step.change(@commitments.get(step.id())))
}

// Takes all of the steps, unless some pattern of calls could then break a limit. Only the book that
// the last step would leave is judged, but each step acts on what the earlier ones left.
pub fn Book.deal(edit self, steps: [Step]) -> Verdict fails BadStep {
  spec held = SpecMap.of(old @commitments)

  claim terminates
  claim never panics
  claim fails == not has_no_mistake(held, steps)
  claim if fails BadStep { index, mistake } { is_first_mistake(held, steps, index, mistake) }
  claim if succeeds {
    @is_outcome(old self, after(held, steps), result)
  } else {
    identical(self, old self)
  }

  // This has what each id that the deal has named holds so far. Copying the book's commitments
  // would make a small deal on a large book slow.
  var named = Map<Str, Commitment?>()
  var changes = List<Change>(), trial = @envelope
  changes.reserve(steps.size)
  for index, step in steps {
    invariant has_no_mistake(held, steps[..index])

    // The changes, the trial and the named ids describe the book that the steps so far would leave.
    invariant identical(with_changes(held, changes), after(held, steps[..index]))
    invariant is_envelope_of(trial, after(held, steps[..index]))
    invariant every id: Text {
      index == steps.size or holder(id, named, @commitments) == after(held, steps[..index]).get(id)
    }

    spec so_far = after(held, steps[..index])
    spec before = trial
    proof one_more_step(held, steps, index)
    proof held_can_be_given_up(trial, so_far, step.id())
    outgoing = holder(step.id(), named, @commitments)
    change = step.change(outgoing) catch mistake { fail BadStep { index, mistake } }
    exchange(edit trial, change.outgoing, change.incoming)
    proof exchanging_keeps_envelope(before, trial, so_far, change.id, change.incoming)
    changes.push(change)

    // Only a later step can ask what this one left.
    if index < steps.size - 1 { named[change.id] = change.incoming }
  }

  verdict = settle(@battery, edit @commitments, changes, trial)
  if verdict is :accepted { @envelope = trial }
  verdict
}

// Makes one change, unless some pattern of calls could then break a limit.
inline fn Book.decide(edit self, change: Change) -> Verdict {
  spec held = SpecMap.of(old @commitments)
  spec wanted = with_held(held, change.id, change.incoming)

  proved require is_change_of(SpecMap.of(@commitments), change)

  claim terminates
  claim never panics
  claim @is_outcome(old self, wanted, result)
  claim if change.outgoing is some(whole) and (whole.kind == :standby or change.incoming == whole) {
    result is :accepted
  }

  // Undoing a refused change is much quicker than trying each one on a copy of the envelope.
  proof held_can_be_given_up(@envelope, held, change.id)
  exchange(edit @envelope, change.outgoing, change.incoming)
  proof exchanging_keeps_envelope(old @envelope, @envelope, held, change.id, change.incoming)
  proof narrower_fits(@battery, old @envelope, @envelope)

  // A standby might never be called, so no other promise can need the slots that it gives up.
  if change.outgoing?.kind == :standby {
    record(edit @commitments, change)
    proof order_is_ignored(@envelope, wanted, SpecMap.of(@commitments))
    proof fitting_is_safe(@battery, SpecMap.of(@commitments), @envelope)
    return :accepted
  }

  verdict = settle(@battery, edit @commitments, [change], @envelope)
  if verdict is :refused(_) {
    proof held_can_be_given_up(@envelope, wanted, change.id)
    exchange(edit @envelope, change.incoming, change.outgoing)
    proof same_ranges_are_identical(@envelope, old @envelope)
  }

  verdict
}

// Makes the changes if the battery can follow the trial, which is the envelope that they would
// leave. They're made one by one, since a caller can see the order of a book's commitments.
fn settle(
  battery: Battery,
  edit commitments: Map<Text, Commitment>,
  changes: [Change],
  trial: Envelope,
) -> Verdict {
  spec wanted = with_changes(SpecMap.of(old commitments), changes)

  proved require is_envelope_of(trial, with_changes(SpecMap.of(commitments), changes))

  claim terminates
  claim never panics
  claim if result is :accepted {
    SpecMap.of(commitments) == wanted
      and is_envelope_of(trial, SpecMap.of(commitments))
      and is_safe(battery, SpecMap.of(commitments))
      and every slot: Slot { trial.fits(battery, slot) }
  }

  claim if result is :refused(refusal) {
    identical(commitments, old commitments)
      and is_justified(refusal, battery, wanted)
      and trial.shows(battery, refusal.breach)
  }

  if trial.first_breach(battery) is some(breach) {
    calls = calls_toward(breach, commitments, changes)
    proof worst_calls_are_evidence(battery, wanted, trial, calls, breach)
    proof nothing_breaks_sooner(battery, wanted, trial, breach)
    return :refused(Refusal { breach, calls })
  }

  for index, change in changes {
    invariant SpecMap.of(commitments) == with_changes(SpecMap.of(old commitments), changes[..index])

    record(edit commitments, change)
  }

  proof order_is_ignored(trial, wanted, SpecMap.of(commitments))
  proof fitting_is_safe(battery, SpecMap.of(commitments), trial)
  :accepted
}

fn holder(
  id: Str,
  named: Map<Str, Commitment?>,
  commitments: Map<Text, Commitment>,
) -> Commitment? {
  if named.get(id) is some(latest) { latest } else { commitments.get(id) }
}

// Calls in full every standby that the changes would leave and that can make the breach worse.
fn calls_toward(breach: Breach, commitments: Map<Text, Commitment>, changes: [Change]) -> Calls {
  claim are_worst_calls(result, with_changes(SpecMap.of(commitments), changes), breach)

  var calls = Calls()
  for id, commitment in commitments {
    if worst_call(commitment, breach) is some(call) { calls[id] = call }
  }

  for change in changes {
    if change.incoming is some(commitment) and worst_call(commitment, breach) is some(call) {
      calls[change.id] = call
    } else {
      _ = calls.swap_remove(change.id)
    }
  }

  calls
}

// Calls a standby in full, in just the slots where that makes the breach worse, if there are any.
fn worst_call(commitment: Commitment, breach: Breach) -> Call? {
  // Power only depends on its own slot, but stored energy depends on the earlier ones too.
  (direction, earliest): (Direction, Slot) = match breach.limit {
    :max_charge => (:charge, breach.slot)
    :max_discharge => (:discharge, breach.slot)
    :max_energy => (:charge, 0)
    :min_energy => (:discharge, 0)
  }

  if commitment.kind == :firm or commitment.direction != direction or commitment.power == 0 {
    return none
  }

  Commitment { slot, slot_count, power, .. } = commitment
  Call { direction, slot, slot_count, power }.within(earliest, breach.slot)
}
