// What an operator promises, and what buyers may call for.

must only panic explicitly

import ./battery { Power, Watts }
import ./envelope { Slot }

pub type Direction = charge | discharge

// A firm commitment always runs at its power. A standby runs at whatever its buyer calls for, from
// nothing up to its power.
pub type Kind = firm | standby

pub data Commitment { kind: Kind, direction: Direction, slot: Slot, power: Power }

// A buyer's call on a standby commitment.
pub data Call { direction: Direction, slot: Slot, power: Power }

// A pattern of calls, by the id of the commitment. A standby that's left out isn't called.
pub type Calls = Map<Text, Call>

// Returns the least and the most that this commitment can add to its slot's net power.
internal fn Commitment.range(self) -> (Watts, Watts) {
  watts = @power.units
  match (@kind, @direction) {
    (:firm, :charge) => (watts, watts)
    (:firm, :discharge) => (-watts, -watts)
    (:standby, :charge) => (0, watts)
    (:standby, :discharge) => (-watts, 0)
  }
}

internal fn Commitment.full_call(self) -> Call {
  Call { direction: @direction, slot: @slot, power: @power }
}
