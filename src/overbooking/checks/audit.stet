// All that a plan has to pass before it's returned. Each rule is stated in the module that checks
// it.
import ../itinerary { Itinerary, itinerary_of, throughout }
import ../mistakes
import ../plan { Placement, Plan }
import ../situation { Situation }
import ./capacity { needs_room }
import ./costs
import ./forced
import ./holds
import ./ledger { Ledger, rooms_left }
import ./needless
import ./options
import ./parties
import ./ranks
import ./returns
import ./rules

pub spec fn is_sound(situation: Situation, plan: Plan) -> Bool {
  placed = plan.outcomes.map(itinerary_of)
  rules.keeps_the_rules(situation, plan.outcomes)
    and holds.are_honored(situation, placed)
    and costs.are_right(situation, plan)
    and forced.explains_each_change(situation, plan.outcomes)
    and forced.only_changes_if_oversold(situation, plan.outcomes)
    and ranks.are_respected(situation, placed)
    and needless.sends_nobody_away_lightly(situation, placed)
    and returns.overlook_none(situation, plan.outcomes)
}

// Panics if the plan isn't sound, which would be a bug in the search or in explain.stet.
pub fn confirm(situation: Situation, plan: Plan) {
  claim is_sound(situation, plan)

  if not rules.passes(situation, plan.outcomes) { panic("the plan breaks a rule") }
  if not costs.pass(situation, plan) { panic("a change is missing, or has the wrong cost") }
  placed = plan.outcomes.map(itinerary_of)
  companions = parties.list_companions(situation)
  ledger = Ledger(situation, placed)
  if not holds.pass(ledger) { panic("an occupied room is given away") }
  if not forced.pass(ledger, plan.outcomes, companions) {
    panic("a change wasn't forced as it says")
  }

  if not ranks.pass(ledger, companions) { panic("a guest is unresolved in favor of lower ranks") }
  if not needless.pass(ledger, companions) { panic("a guest is sent away without need") }
  if not returns.pass(ledger, plan.outcomes) { panic("a return is overlooked") }
}

// The rules on ranks and needless moves say that another plan would overfill a room. That would
// mean nothing if it were also true of the plan itself.
pub proof fn no_room_is_overfilled(situation: Situation, plan: Plan) {
  require mistakes.names_are_distinct(situation), is_sound(situation, plan)
  claim not options.overfills_a_room(situation, plan.outcomes.map(itinerary_of))

  placed = plan.outcomes.map(itinerary_of)
  prove every room: Placement {
    every night: Int { rooms_left(situation, placed, room, night) >= 0 }
  } by {
    prove capacity.guests(situation, placed, room, night)
      <= ledger.rooms_open(situation, room, night)
    holds.leave_enough(situation, placed, room, night)
  }
}

// A guest who has checked in only loses their room to others who have checked in too.
pub proof fn checked_in_guests_come_first(situation: Situation, plan: Plan, at: Int) {
  require mistakes.names_are_distinct(situation), is_sound(situation, plan)
  require 0 <= at < situation.stays.size
  require situation.stays[at].checked_in, plan.outcomes[at].placement is not :housed(_)

  spec placed = plan.outcomes.map(itinerary_of)
  claim any night: Int {
    ranks.is_full_of_checked_in_guests(situation, placed, situation.stays[at], night)
  }

  no_room_is_overfilled(situation, plan)
  ranks.only_yields_to_checked_in_guests(situation, placed, at)
}

// Whether or not they have a party, nobody is unresolved while a room that they may have is free
// here for their whole stay.
pub proof fn no_free_room_is_withheld(situation: Situation, plan: Plan, at: Int, room: Placement) {
  require mistakes.names_are_distinct(situation), is_sound(situation, plan)
  require 0 <= at < situation.stays.size, plan.outcomes[at].placement is :unresolved
  require room is :housed(_), rules.respects_guest(situation, situation.stays[at], room)

  spec placed = plan.outcomes.map(itinerary_of)
  claim any night: Int {
    needs_room(situation, situation.stays[at], night)
      and rooms_left(situation, placed, room, night) <= 0
  }

  no_room_is_overfilled(situation, plan)
  needless.finds_no_free_room(situation, placed, at, room)
}

// A guest with no party who didn't volunteer is only relocated if no one volunteer could go in
// their place, with or without a return, and so free a room here for their whole stay.
pub proof fn volunteers_go_first(
  situation: Situation,
  plan: Plan,
  at: Int,
  room: Placement,
  other: Int,
  next: Itinerary,
) {
  require is_sound(situation, plan)
  require 0 <= at < situation.stays.size, plan.outcomes[at].placement is :relocated(_)
  require situation.stays[at].party is none, not situation.stays[at].volunteer
  require room is :housed(_), rules.respects_guest(situation, situation.stays[at], room)
  require 0 <= other < situation.stays.size, situation.stays[other].volunteer
  require parties.travels_alone(situation, situation.stays[other])
  require needless.may_leave_for(situation, situation.stays[other], next)

  spec placed = plan.outcomes.map(itinerary_of)
  claim options.overfills_a_room(
    situation,
    placed.with_item_at(at, throughout(room)).with_item_at(other, next),
  )

  prove parties.companions(situation, at) == [at]
  prove options.may_go(situation, [at], :all_in(room))
  prove ledger.moved(situation, placed, [at], :all_in(room))
    == placed.with_item_at(at, throughout(room))
}

// A guest who isn't unresolved has a room on every night, and once it's here, it stays that room.
pub proof fn nobody_is_sent_away_midway(
  situation: Situation,
  plan: Plan,
  at: Int,
  night: Int,
  later: Int,
) {
  require is_sound(situation, plan), 0 <= at < situation.stays.size, night <= later

  spec own = itinerary_of(plan.outcomes[at])
  claim (own.on(night) is :unresolved) == (plan.outcomes[at].placement is :unresolved)
  claim if own.on(night) is :housed(_) { own.on(later) == own.on(night) }
}

// On any night, the members of a party who have a room are all in one hotel.
pub proof fn no_party_sleeps_apart(
  situation: Situation,
  plan: Plan,
  at: Int,
  other: Int,
  night: Int,
) {
  require is_sound(situation, plan)
  require 0 <= at < situation.stays.size, 0 <= other < situation.stays.size
  require situation.stays[at].party is not none,
    situation.stays[at].party == situation.stays[other].party
  require needs_room(situation, situation.stays[at], night)
  require needs_room(situation, situation.stays[other], night)
  claim if itinerary_of(plan.outcomes[at]).on(night) is :relocated(room) {
    itinerary_of(plan.outcomes[other]).on(night) is :relocated(other_room)
      and other_room.hotel == room.hotel
  }
}
