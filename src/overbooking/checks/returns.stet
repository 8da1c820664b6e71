// The rule that no simple return is overlooked, and its check. Nights and dates are day numbers.
import ../itinerary { Itinerary, itinerary_of, room_on_return }
import ../plan { Back, Outcome, Placement }
import ../situation { Situation }
import ./capacity { first_night, first_night_left, needs_room }
import ./costs { cents_in, is_price_of_return }
import ./ledger { Ledger, all_rooms, rooms_left }
import ./rules { may_come_back, respects_guest }

// A guest with no party isn't unresolved if they have a return that only uses free rooms, and isn't
// away at more than its price.
pub spec fn overlook_none(situation: Situation, outcomes: [Outcome]) -> Bool {
  outcomes.size == situation.stays.size and every at, stay in situation.stays {
    if stay.party is none and outcomes[at].placement is not :housed(_) {
      every away: Placement {
        every back: Back {
          gains_nothing(
            situation,
            outcomes.map(itinerary_of),
            at,
            cents_in(outcomes[at]),
            away,
            back,
          )
        }
      }
    }
  }
}

spec fn gains_nothing(
  situation: Situation,
  placed: [Itinerary],
  at: Int,
  cost: Int,
  away: Placement,
  back: Back,
) -> Bool {
  require 0 <= at < placed.size, placed.size == situation.stays.size

  stay = situation.stays[at]
  offered = Itinerary { placement: away, back }
  if respects_guest(situation, stay, away)
      and may_come_back(situation, stay, away, back)
      and every night: Int {
        not is_taken(situation, placed, at, offered.on(night), night)
      } {
    placed[at].placement is :relocated(_) and every cents: Int {
      if is_price_of_return(situation, stay, away, back, cents) { cost <= cents }
    }
  }
}

// Whether this is one of the guest's nights, and the room type is neither free nor theirs already.
spec fn is_taken(
  situation: Situation,
  placed: [Itinerary],
  at: Int,
  room: Placement,
  night: Int,
) -> Bool {
  require 0 <= at < placed.size, placed.size == situation.stays.size

  needs_room(situation, situation.stays[at], night)
    and placed[at].on(night) != room
    and rooms_left(situation, placed, room, night) <= 0
}

pub fn pass(ledger: Ledger, outcomes: [Outcome]) -> Bool {
  proved require ledger.placed == outcomes.map(itinerary_of)
  claim if result { overlook_none(ledger.situation, outcomes) }

  if ledger.situation.return_cost is none { return true }
  for at, stay in ledger.situation.stays {
    if stay.party is not none or stay.no_return or outcomes[at].placement is :housed(_) { continue }
    if not has_no_better_return(ledger, at, outcomes[at].change?.cost.units else 0) { return false }
  }

  true
}

fn has_no_better_return(ledger: Ledger, at: Int, cost: Int) -> Bool {
  require 0 <= at < ledger.placed.size
  claim if result {
    every away: Placement {
      every back: Back {
        gains_nothing(ledger.situation, ledger.placed, at, cost, away, back)
      }
    }
  }

  stay = ledger.situation.stays[at]
  rooms = all_rooms(ledger.situation)
  for here in rooms {
    if here is :housed(_)
        and rules.suits(ledger.situation, stay, here)
        and not is_no_use(ledger, at, cost, rooms, here) {
      return false
    }
  }

  prove every room: Placement {
    if room is not :unresolved and respects_guest(ledger.situation, stay, room) { rooms.has(room) }
  }

  true
}

// Whether the guest gains nothing by returning to this room type from any of the others.
fn is_no_use(ledger: Ledger, at: Int, cost: Int, rooms: [Placement], here: Placement) -> Bool {
  require 0 <= at < ledger.placed.size, here is :housed(_)
  claim every away in rooms {
    every back: Back {
      if result and room_on_return(back) == here {
        gains_nothing(ledger.situation, ledger.placed, at, cost, away, back)
      }
    }
  }

  earliest = earliest_return(ledger, at, here)
  for away in rooms {
    if rules.suits(ledger.situation, ledger.situation.stays[at], away)
        and not is_no_better(ledger, at, cost, away, here, earliest) {
      return false
    }
  }

  true
}

fn is_no_better(
  ledger: Ledger,
  at: Int,
  cost: Int,
  away: Placement,
  here: Placement,
  earliest: Int,
) -> Bool {
  require 0 <= at < ledger.placed.size
  proved require rules_out_earlier(ledger, at, here, earliest)
  claim if result {
    every back: Back {
      if room_on_return(back) == here {
        gains_nothing(ledger.situation, ledger.placed, at, cost, away, back)
      }
    }
  }

  :relocated(nearby) = away else return true
  latest = latest_return(ledger, at, away)
  if latest < earliest { return true }
  ledger.placed[at].placement is :relocated(_)
    and costs.no_return_is_cheaper(
      ledger.situation,
      ledger.situation.stays[at],
      nearby,
      here,
      earliest,
      latest,
      cost,
    )
}

// No return can be earlier, since it would have no night away or the room here would be taken.
spec fn rules_out_earlier(ledger: Ledger, at: Int, here: Placement, date: Int) -> Bool {
  require 0 <= at < ledger.placed.size

  date == first_night(ledger.situation, ledger.situation.stays[at]) + 1
    or is_taken(ledger.situation, ledger.placed, at, here, date - 1)
}

fn earliest_return(ledger: Ledger, at: Int, here: Placement) -> Int {
  require 0 <= at < ledger.placed.size
  claim rules_out_earlier(ledger, at, here, result)

  stay = ledger.situation.stays[at]
  var date: Int = stay.departure.day_number()
  for night in reverse ledger.nights_of([at]) {
    // The nights `night..date` are alike, and the ledger is quicker to count the first of them.
    if is_full(ledger, at, here, night) and is_full(ledger, at, here, date - 1) { return date }
    date = night
  }

  first_night_left(ledger.situation, stay) + 1
}

// No return can be later, since it would have no night here or the room nearby would be taken.
fn latest_return(ledger: Ledger, at: Int, away: Placement) -> Int {
  require 0 <= at < ledger.placed.size
  claim result < ledger.situation.stays[at].departure.day_number()
  claim result == ledger.situation.stays[at].departure.day_number() - 1
    or is_taken(ledger.situation, ledger.placed, at, away, result)

  for night in ledger.nights_of([at]) {
    if is_full(ledger, at, away, night) { return night }
  }

  ledger.situation.stays[at].departure.day_number() - 1
}

fn is_full(ledger: Ledger, at: Int, room: Placement, night: Int) -> Bool {
  require 0 <= at < ledger.placed.size
  claim result == is_taken(ledger.situation, ledger.placed, at, room, night)

  ledger.is_staying(at, night)
    and not ledger.placed[at].is_in(room, night)
    and ledger.left_on(room, night) <= 0
}
