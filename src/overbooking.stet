// Decides which guests keep their room type, which are upgraded and which move to another hotel.
// overbooking/situation has the types that go in, and overbooking/plan those that come out.
pub module

import ./overbooking/checks/audit
import ./overbooking/mistakes
import ./overbooking/plan
import ./overbooking/search/separate
import ./overbooking/situation

pub type Situation = situation.Situation
pub type RoomType = situation.RoomType
pub type Closure = situation.Closure
pub type Upgrade = situation.Upgrade
pub type Stay = situation.Stay
pub type Hotel = situation.Hotel
pub type Offer = situation.Offer
pub type Spare = situation.Spare
pub type Name = situation.Name
pub type Money = situation.Money
pub type Price = situation.Price

pub type Plan = plan.Plan
pub type Outcome = plan.Outcome
pub type Placement = plan.Placement
pub type OwnRoom = plan.OwnRoom
pub type NearbyRoom = plan.NearbyRoom
pub type Back = plan.Back
pub type Change = plan.Change
pub type Cause = plan.Cause

pub type Mistake = mistakes.Mistake

// The same situation always gets the same plan.
pub fn resolve(situation: Situation) -> Plan fails Mistake uses nothing {
  claim if succeeds { mistakes.names_are_distinct(situation) }
  claim if succeeds { audit.is_sound(situation, result) }

  mistakes.check(situation)
  plan = separate.plan_each_set(situation)
  audit.confirm(situation, plan)
  plan
}
