// What it means for commitments to be safe. The book's claims are stated in these words, which
// follow the battery through each slot under any pattern of calls. None of this is compiled.

import ./battery { Battery, Limit, rank }
import ./commitments { Call, Calls, Commitment }
import ./envelope { Breach, Slot }

// Commitments by id, which may be a book's, or those that it would hold after a change.
pub type Commitments = SpecMap<Text, Commitment>

// Calls, each with its commitment's id. An id can come any number of times, so a block's buyer can
// call a different amount in each slot. Where an id's calls overlap, the first one counts.
pub type Pattern = [MapEntry<Text, Call>]

pub spec fn is_safe(battery: Battery, commitments: Commitments) -> Bool {
  every calls: Pattern, slot: Slot, limit: Limit {
    if may_be_called(commitments, calls) { not breaks(battery, commitments, calls, slot, limit) }
  }
}

// Each call has to be on a standby, in its slots and direction, and for no more than its power.
pub spec fn may_be_called(commitments: Commitments, calls: Pattern) -> Bool {
  every entry in calls {
    call = entry.value
    commitments.get(entry.key) is some(commitment)
      and commitment.kind == :standby
      and commitment.slot <= call.slot
      and call.slot + call.slot_count <= commitment.slot + commitment.slot_count
      and call.direction == commitment.direction
      and call.power <= commitment.power
  }
}

pub spec fn breaks(
  battery: Battery,
  commitments: Commitments,
  calls: Pattern,
  slot: Int,
  limit: Limit,
) -> Bool {
  watts = net_watts(commitments, calls, slot)
  battery.is_broken(limit, watts, stored(battery, commitments, calls, slot + 1))
}

// Returns the grains that are stored as this slot begins.
pub spec fn stored(battery: Battery, commitments: Commitments, calls: Pattern, slot: Int) -> Int {
  if slot <= 0 {
    return battery.start_mwh.units * battery.grains_per_watt_hour()
  }

  stored(battery, commitments, calls, slot - 1)
    + battery.exact_gain(net_watts(commitments, calls, slot - 1))
}

pub spec fn net_watts(commitments: Commitments, calls: Pattern, slot: Int) -> Int {
  commitments.entry_list()
    .sum(entry => watts_in(slot, entry.value, call_in(slot, entry.key, calls)))
}

pub spec fn call_in(slot: Int, id: Text, calls: Pattern) -> Call? {
  at = try calls.find_where(entry => {
    entry.key == id and entry.value.slot <= slot < entry.value.slot + entry.value.slot_count
  })

  calls[at].value
}

pub spec fn watts_in(slot: Int, commitment: Commitment, call: Call?) -> Int {
  if not (commitment.slot <= slot < commitment.slot + commitment.slot_count) { return 0 }
  watts = match commitment.kind {
    :firm => commitment.power.units
    :standby => if call is some(made) { made.power.units } else { 0 }
  }

  if commitment.direction == :charge { watts } else { -watts }
}

// Returns true if buyers may make these calls, and the calls cause just the breach that's
// described.
pub spec fn is_evidence(
  battery: Battery,
  commitments: Commitments,
  calls: Pattern,
  breach: Breach,
) -> Bool {
  watts = net_watts(commitments, calls, breach.slot)
  grains = stored(battery, commitments, calls, breach.slot + 1)
  may_be_called(commitments, calls)
    and breaks(battery, commitments, calls, breach.slot, breach.limit)
    and battery.is_reading(breach.reached, breach.limit, watts, grains)
}

// Returns true if no calls at all could break a limit in an earlier slot, or one that ranks earlier
// in the breach's own slot.
pub spec fn is_first(battery: Battery, commitments: Commitments, breach: Breach) -> Bool {
  every calls: Pattern, slot: Slot, limit: Limit {
    if may_be_called(commitments, calls) and breaks(battery, commitments, calls, slot, limit) {
      breach.slot < slot or (breach.slot == slot and rank(breach.limit) <= rank(limit))
    }
  }
}

// Returns true if no other calls could go further past the breach's limit, in its slot.
pub spec fn is_worst(
  battery: Battery,
  commitments: Commitments,
  calls: Pattern,
  breach: Breach,
) -> Bool {
  every other: Pattern {
    if may_be_called(commitments, other) {
      strain(battery, commitments, other, breach) <= strain(battery, commitments, calls, breach)
    }
  }
}

// Returns how far these calls push the breach's slot toward its limit, in watts or grains.
pub spec fn strain(
  battery: Battery,
  commitments: Commitments,
  calls: Pattern,
  breach: Breach,
) -> Int {
  match breach.limit {
    :max_charge => net_watts(commitments, calls, breach.slot)
    :max_discharge => -net_watts(commitments, calls, breach.slot)
    :max_energy => stored(battery, commitments, calls, breach.slot + 1)
    :min_energy => -stored(battery, commitments, calls, breach.slot + 1)
  }
}

// Returns true if no buyer, and no slot of a block, is named that has nothing to do with the
// breach.
pub spec fn are_relevant(calls: Calls, breach: Breach) -> Bool {
  every _, call in calls {
    call.power > 0
      and (call.direction == :charge) == (breach.limit is :max_charge | :max_energy)
      and call.slot + call.slot_count - 1 <= breach.slot
      and (call.slot == breach.slot or breach.limit is :max_energy | :min_energy)
  }
}
