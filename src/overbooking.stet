// Decides which guests keep their room type, which are upgraded and which move to another hotel.
// overbooking/situation has the types that go in, and overbooking/plan those that come out.
pub module

import ./overbooking/audit
import ./overbooking/explain
import ./overbooking/mistakes
import ./overbooking/plan
import ./overbooking/search
import ./overbooking/situation

pub type Situation = situation.Situation
pub type RoomType = situation.RoomType
pub type Closure = situation.Closure
pub type Upgrade = situation.Upgrade
pub type Stay = situation.Stay
pub type Hotel = situation.Hotel
pub type Offer = situation.Offer
pub type Spare = situation.Spare
pub type Name = situation.Name
pub type Money = situation.Money
pub type Price = situation.Price

pub type Plan = plan.Plan
pub type Outcome = plan.Outcome
pub type Placement = plan.Placement
pub type OwnRoom = plan.OwnRoom
pub type NearbyRoom = plan.NearbyRoom
pub type Back = plan.Back
pub type Change = plan.Change
pub type Cause = plan.Cause

pub type Mistake = mistakes.Mistake

// The same situation always gets the same plan.
pub fn resolve(situation: Situation) -> Plan fails Mistake uses nothing {
  claim if succeeds { mistakes.names_are_distinct(situation) }
  claim if succeeds { audit.is_sound(situation, result) }

  mistakes.check(situation)
  solution = search.solve(situation)
  outcomes = explain.outcomes(situation, solution.problem, solution.board)
  total_cost = outcomes.sum(outcome => outcome.change?.cost else 0)
  plan = Plan { outcomes, total_cost, is_surely_best: solution.is_surely_best }
  audit.confirm(situation, plan)
  plan
}
