// What an operator promises, and what buyers may call for.

must only panic explicitly

import ./battery { Power, Watts }
import ./envelope { Slot }

pub type Direction = charge | discharge

// A firm commitment always runs at its power. A standby runs at whatever its buyer calls for, from
// nothing up to its power, and that may differ from slot to slot.
pub type Kind = firm | standby

// How many slots in a row one commitment covers. One that covers several is a block.
pub type SlotCount = Int where 1 <= it <= 40_000

// It's for this power in each of its slots, which begin at `slot`.
pub data Commitment {
  kind: Kind,
  direction: Direction,
  slot: Slot,
  slot_count: SlotCount = 1,
  power: Power,
} where slot_count - 1 <= Int.max_value() - slot

// The slots that a trim keeps, which begin at `slot`.
pub data Slots { slot: Slot, slot_count: SlotCount = 1 }
  where slot_count - 1 <= Int.max_value() - slot

// A buyer's call on a standby commitment, for this power in each of some of its slots.
pub data Call { direction: Direction, slot: Slot, slot_count: SlotCount = 1, power: Power }
  where slot_count - 1 <= Int.max_value() - slot

// A refusal's calls, by the id of the commitment. A standby isn't called in any other slot, or at
// all if it's left out.
pub type Calls = Map<Text, Call>

pub fn Commitment.last_slot(self) -> Slot { @slot + (@slot_count - 1) }

pub fn Slots.last_slot(self) -> Slot { @slot + (@slot_count - 1) }

pub fn Call.last_slot(self) -> Slot { @slot + (@slot_count - 1) }

internal fn Commitment.covers(self, slots: Slots) -> Bool {
  @slot <= slots.slot and slots.last_slot() <= @last_slot()
}

internal fn Commitment.with_slots(self, slots: Slots) -> Commitment {
  Commitment { ..self, slot: slots.slot, slot_count: slots.slot_count }
}

// Returns the part of this call that's in the slots from earliest to latest, if there is any.
internal fn Call.within(self, earliest: Slot, latest: Slot) -> Call? {
  first = max(@slot, earliest)
  last = min(@last_slot(), latest)
  if first > last { return none }
  Call { ..self, slot: first, slot_count: last - first + 1 }
}

// Returns the least and the most that this commitment can add to the net power in each of its
// slots.
internal inline fn Commitment.range(self) -> (Watts, Watts) {
  watts = @power.units
  match (@kind, @direction) {
    (:firm, :charge) => (watts, watts)
    (:firm, :discharge) => (-watts, -watts)
    (:standby, :charge) => (0, watts)
    (:standby, :discharge) => (-watts, 0)
  }
}
