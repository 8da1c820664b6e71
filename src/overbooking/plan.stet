// What the library decides.
import json { Json }
import time { Date }
import ./situation { Money }

pub data Plan {
  outcomes: List<Outcome>,  // One for each stay, in the same order.
  total_cost: Money,
  is_surely_best: Bool,  // It's false if there were too many plans to rule them all out.
}

pub data Outcome {
  booking: Text,
  placement: Placement,
  back: Back? = none,  // When a relocated guest returns, if they do.
  change: Change?,     // This is none if the guest keeps what they booked.
}

pub type Placement = housed(OwnRoom) | relocated(NearbyRoom) | unresolved

pub data OwnRoom { room_type: Text }
pub data NearbyRoom { hotel: Text, room_type: Text }

// A guest's first night here, and the room type that they have from then on.
pub data Back { date: Date, room_type: Text }

// What a change costs, and the night that forced it, on which `full_room_type` has no room left.
pub data Change { cost: Money, night: Date, full_room_type: Text, cause: Cause }

pub type Cause =
  | oversold  // More rooms of the guest's type were sold than are open.
  | chain     // The guest makes room for somebody who's upgraded into their type.
  | party     // The guest is relocated with their party, though their own room is free.

pub Placement is Json { tag = :member("status") }
Plan is Json

pub fn Plan.unresolved_count(self) -> Int {
  @outcomes.count(outcome => outcome.placement is :unresolved)
}
