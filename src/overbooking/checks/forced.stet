// The rule that each change names a night that forced it, and its check.
import ../itinerary { Itinerary, itinerary_of, throughout }
import ../plan { Change, Outcome, OwnRoom, Placement }
import ../situation { Situation }
import ./capacity { needs_room }
import ./ledger { Ledger, all_as_booked, all_rooms, moved, rooms_left }
import ./options { overfills_a_room }
import ./parties { Companions, lists_companions, moving_with }

pub spec fn explains_each_change(situation: Situation, outcomes: [Outcome]) -> Bool {
  placed = outcomes.map(itinerary_of)
  outcomes.size == situation.stays.size and every at, outcome in outcomes {
    if outcome.change is some(change) { explains(situation, placed, at, change) }
  }
}

// If everybody fits in the room that they booked, nobody moves.
pub spec fn only_changes_if_oversold(situation: Situation, outcomes: [Outcome]) -> Bool {
  overfills_a_room(situation, all_as_booked(situation))
    or every outcome in outcomes { outcome.change is none }
}

// Taking the change back would overfill the room type that it names, on the night that it names.
spec fn explains(situation: Situation, placed: [Itinerary], at: Int, change: Change) -> Bool {
  require 0 <= at < placed.size, placed.size == situation.stays.size

  night = change.night.day_number()
  full: Placement = :housed(OwnRoom { room_type: change.full_room_type })
  movers = moving_with(situation, placed, at)
  was_oversold = rooms_left(situation, all_as_booked(situation), full, night) < 0
  rooms_left(situation, moved(situation, placed, movers, :as_booked), full, night) < 0
    and match change.cause {
      :oversold => booked_that(situation, at, change) and was_oversold
      :chain => booked_that(situation, at, change) and not was_oversold
      :party => any other in movers { other != at and booked_that(situation, other, change) }
    }
}

// Whether this booking is for the room type and the night that the change names.
spec fn booked_that(situation: Situation, at: Int, change: Change) -> Bool {
  0 <= at < situation.stays.size
    and situation.stays[at].room_type == change.full_room_type
    and needs_room(situation, situation.stays[at], change.night.day_number())
}

pub fn pass(ledger: Ledger, outcomes: [Outcome], lists: Companions) -> Bool {
  proved require ledger.placed == outcomes.map(itinerary_of)
  proved require lists_companions(ledger.situation, lists)
  claim if result { explains_each_change(ledger.situation, outcomes) }
  claim if result { only_changes_if_oversold(ledger.situation, outcomes) }

  booked =
    ledger.situation.stays.map(stay => throughout(:housed(OwnRoom { room_type: stay.room_type })))
  sold = Ledger(ledger.situation, booked)
  for at, outcome in outcomes {
    if outcome.change is some(change) and not is_explained(ledger, sold, lists, at, change) {
      return false
    }
  }

  outcomes.all(outcome => outcome.change is none) or is_oversold(sold)
}

fn is_oversold(sold: Ledger) -> Bool {
  claim if result { overfills_a_room(sold.situation, sold.placed) }

  all_rooms(sold.situation).any(room => sold.nights.any(night => sold.left_on(room, night) < 0))
}

fn is_explained(ledger: Ledger, sold: Ledger, lists: Companions, at: Int, change: Change) -> Bool {
  require 0 <= at < ledger.placed.size
  proved require sold.situation == ledger.situation
  proved require sold.placed == all_as_booked(ledger.situation)
  proved require lists_companions(ledger.situation, lists)
  claim if result { explains(ledger.situation, ledger.placed, at, change) }

  night = change.night.day_number()
  full: Placement = :housed(OwnRoom { room_type: change.full_room_type })
  alone = [at]
  movers: [Int] = if ledger.placed[at].placement is :relocated(_) {
    lists[at][..]
  } else {
    alone[..]
  }

  if ledger.left_after(movers, :as_booked, full, night) >= 0 { return false }
  if change.cause is :party {
    return movers.any(other => other != at and is_named(ledger, other, change))
  }

  is_named(ledger, at, change) and (change.cause is :oversold) == (sold.left_on(full, night) < 0)
}

fn is_named(ledger: Ledger, at: Int, change: Change) -> Bool {
  ledger.situation.stays[at].room_type == change.full_room_type
    and ledger.is_staying(at, change.night.day_number())
}
