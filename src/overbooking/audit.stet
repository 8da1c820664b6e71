// All that a plan has to pass before it's returned. Each rule is stated in the module that checks
// it.
import ./costs
import ./forced
import ./ledger { Ledger }
import ./needless
import ./parties
import ./plan { Plan }
import ./ranks
import ./rules
import ./situation { Situation }

pub spec fn is_sound(situation: Situation, plan: Plan) -> Bool {
  placed = plan.outcomes.map(outcome => outcome.placement)
  rules.keeps_the_rules(situation, plan.outcomes)
    and costs.are_right(situation, plan)
    and parties.fare_alike(situation, placed)
    and forced.explains_each_change(situation, plan.outcomes)
    and ranks.are_respected(situation, placed)
    and needless.sends_nobody_away_lightly(situation, placed)
}

// Panics if the plan isn't sound, which would be a bug in the search or in explain.stet.
pub fn confirm(situation: Situation, plan: Plan) {
  claim is_sound(situation, plan)

  if not rules.passes(situation, plan.outcomes) { panic("the plan breaks a rule") }
  if not costs.pass(situation, plan) { panic("a change is missing, or has the wrong cost") }
  placed = plan.outcomes.map(outcome => outcome.placement)
  companions = parties.list_companions(situation)
  if not parties.pass(situation, placed, companions) { panic("a party is divided") }
  ledger = Ledger(situation, placed)
  if not forced.pass(ledger, plan.outcomes, companions) { panic("a change names the wrong night") }
  if not ranks.pass(ledger, companions) { panic("a guest is unresolved in favor of lower ranks") }
  if not needless.pass(ledger, companions) { panic("a guest is sent away without need") }
}
