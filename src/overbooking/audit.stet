// All that a plan has to pass before it's returned. Each rule is stated in the module that checks
// it.
import ./costs
import ./forced
import ./ledger { Ledger }
import ./parties
import ./plan { Plan }
import ./ranks
import ./rules
import ./situation { Situation }

pub spec fn is_sound(situation: Situation, plan: Plan) -> Bool {
  placed = plan.outcomes.map(outcome => outcome.placement)
  rules.keeps_the_rules(situation, plan.outcomes)
    and costs.are_right(situation, plan)
    and parties.fare_alike(situation, placed)
    and forced.explains_each_change(situation, plan.outcomes)
    and ranks.are_respected(situation, placed)
}

pub type Flaw = broken_rule | wrong_cost | divided_party | wrong_night | rank_ignored

pub fn find_flaw(situation: Situation, plan: Plan) -> Flaw? {
  claim if result is none { is_sound(situation, plan) }

  if not rules.passes(situation, plan.outcomes) { return :broken_rule }
  if not costs.pass(situation, plan) { return :wrong_cost }
  placed = plan.outcomes.map(outcome => outcome.placement)
  companions = parties.list_companions(situation)
  if not parties.pass(situation, placed, companions) { return :divided_party }
  ledger = Ledger(situation, placed)
  if not forced.pass(ledger, plan.outcomes, companions) { return :wrong_night }
  if not ranks.pass(ledger, companions) { return :rank_ignored }
  none
}
