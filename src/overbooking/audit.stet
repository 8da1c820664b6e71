// All that a plan has to pass before it's returned. Each rule is stated in the module that checks
// it.
import ./costs
import ./forced
import ./holds
import ./ledger { Ledger }
import ./mistakes
import ./needless
import ./options
import ./parties
import ./plan { Plan }
import ./ranks
import ./rules
import ./situation { Situation }

pub spec fn is_sound(situation: Situation, plan: Plan) -> Bool {
  placed = plan.outcomes.map(outcome => outcome.placement)
  rules.keeps_the_rules(situation, plan.outcomes)
    and holds.are_honored(situation, placed)
    and costs.are_right(situation, plan)
    and parties.fare_alike(situation, placed)
    and forced.explains_each_change(situation, plan.outcomes)
    and forced.only_changes_if_oversold(situation, plan.outcomes)
    and ranks.are_respected(situation, placed)
    and needless.sends_nobody_away_lightly(situation, placed)
}

// Panics if the plan isn't sound, which would be a bug in the search or in explain.stet.
pub fn confirm(situation: Situation, plan: Plan) {
  claim is_sound(situation, plan)

  if not rules.passes(situation, plan.outcomes) { panic("the plan breaks a rule") }
  if not costs.pass(situation, plan) { panic("a change is missing, or has the wrong cost") }
  placed = plan.outcomes.map(outcome => outcome.placement)
  companions = parties.list_companions(situation)
  if not parties.pass(situation, placed, companions) { panic("a party is divided") }
  ledger = Ledger(situation, placed)
  if not holds.pass(ledger) { panic("an occupied room is given away") }
  if not forced.pass(ledger, plan.outcomes, companions) {
    panic("a change wasn't forced as it says")
  }

  if not ranks.pass(ledger, companions) { panic("a guest is unresolved in favor of lower ranks") }
  if not needless.pass(ledger, companions) { panic("a guest is sent away without need") }
}

// The rules on ranks and needless moves say that another plan would overfill a room. That would
// mean nothing if it were also true of the plan itself.
pub proof fn no_room_is_overfilled(situation: Situation, plan: Plan) {
  require mistakes.names_are_distinct(situation), is_sound(situation, plan)
  claim not options.overfills_a_room(situation, plan.outcomes.map(outcome => outcome.placement))
}

// A guest who has checked in only loses their room to others who have checked in too.
pub proof fn checked_in_guests_come_first(situation: Situation, plan: Plan, at: Int) {
  require mistakes.names_are_distinct(situation), is_sound(situation, plan)
  require 0 <= at < situation.stays.size
  require situation.stays[at].checked_in, plan.outcomes[at].placement is not :housed(_)

  spec placed = plan.outcomes.map(outcome => outcome.placement)
  claim any night: Int {
    ranks.is_full_of_checked_in_guests(situation, placed, situation.stays[at], night)
  }

  no_room_is_overfilled(situation, plan)
  ranks.only_yields_to_checked_in_guests(situation, placed, at)
}
