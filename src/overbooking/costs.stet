// The rule that a plan lists just the bookings that move, each at the right cost, and its check.
// The prices are worked out afresh from what staff supplied, and not taken from the search.
import ./capacity { first_night }
import ./itinerary { room_on_return }
import ./plan { Back, Outcome, Placement, Plan }
import ./situation { Situation, Spare, Stay }

pub spec fn are_right(situation: Situation, plan: Plan) -> Bool {
  plan.outcomes.size == situation.stays.size
    and every at, stay in situation.stays { is_priced(situation, stay, plan.outcomes[at]) }
    and plan.total_cost.units == plan.outcomes.sum(outcome => cents_in(outcome))
}

spec fn cents_in(outcome: Outcome) -> Int {
  if outcome.change is some(change) { change.cost.units } else { 0 }
}

// A booking has a change exactly if it isn't housed in the room type that was booked.
spec fn is_priced(situation: Situation, stay: Stay, outcome: Outcome) -> Bool {
  is_as_booked = outcome.placement is :housed(room) and room.room_type == stay.room_type
  change = outcome.change else return is_as_booked
  first = first_night(situation, stay)
  last = stay.departure.day_number() - 1
  not is_as_booked
    and if outcome.back is some(back) {
      is_price_of_return(situation, stay, outcome.placement, back, change.cost.units)
    } else {
      price_for(situation, stay, outcome.placement, first, last) == change.cost.units
    }
}

// The nights away, the return itself, and any upgrade for the nights here.
pub spec fn is_price_of_return(
  situation: Situation,
  stay: Stay,
  from: Placement,
  back: Back,
  cents: Int,
) -> Bool {
  date = back.date.day_number()
  last = stay.departure.day_number() - 1
  price_for(situation, stay, from, first_night(situation, stay), date - 1) is some(away)
    and situation.return_cost is some(fetching)
    and price_for(situation, stay, room_on_return(back), date, last) is some(here)
    and cents == away + fetching.units + here
}

// What a room costs from the first night to the last, or none if staff listed no such room.
pub spec fn price_for(
  situation: Situation,
  stay: Stay,
  room: Placement,
  first: Int,
  last: Int,
) -> Int? {
  match room {
    :housed(own) => {
      if own.room_type == stay.room_type { return 0 }
      booked = try situation.room_types.first_where(each => each.name == stay.room_type)
      upgrade = try booked.upgrades.first_where(each => each.to == own.room_type)
      upgrade.cost_per_night.units * nights(first, last)
    }
    :relocated(other) => {
      hotel = try situation.nearby.first_where(each => each.name == other.hotel)
      offer = try hotel.offers.first_where(each => each.room_type == other.room_type)
      offer.spare.sum(spare => cents_within(spare, first, last))
    }
    :unresolved => 0
  }
}

spec fn cents_within(spare: Spare, first: Int, last: Int) -> Int {
  spare.price_per_night.units
    * nights(max(first, spare.first_night.day_number()), min(last, spare.last_night.day_number()))
}

spec fn nights(first: Int, last: Int) -> Int { max(last - first + 1, 0) }

pub fn pass(situation: Situation, plan: Plan) -> Bool {
  claim if result { are_right(situation, plan) }

  if plan.outcomes.size != situation.stays.size { return false }
  for at, stay in situation.stays {
    if not has_its_price(situation, stay, plan.outcomes[at]) { return false }
  }

  plan.total_cost.units == plan.outcomes.sum(outcome => outcome.change?.cost.units else 0)
}

fn has_its_price(situation: Situation, stay: Stay, outcome: Outcome) -> Bool {
  claim if result { is_priced(situation, stay, outcome) }

  if outcome.placement is :housed(room) and room.room_type == stay.room_type {
    return outcome.change is none
  }

  change = outcome.change else return false
  if outcome.back is some(back) {
    return price_of_return(situation, stay, outcome.placement, back) == change.cost.units
  }

  from = max(situation.today.day_number(), stay.arrival.day_number())
  price_of(situation, stay, outcome.placement, from, stay.departure.day_number())
    == change.cost.units
}

fn price_of_return(situation: Situation, stay: Stay, away: Placement, back: Back) -> Int? {
  claim if result is some(cents) { is_price_of_return(situation, stay, away, back, cents) }

  from = max(situation.today.day_number(), stay.arrival.day_number())
  date = back.date.day_number()
  before = try price_of(situation, stay, away, from, date)
  after = try price_of(situation, stay, room_on_return(back), date, stay.departure.day_number())
  before + (try situation.return_cost).units + after
}

// Returns the price in cents, or none if staff listed no such upgrade or nearby room.
fn price_of(situation: Situation, stay: Stay, placement: Placement, from: Int, until: Int) -> Int? {
  claim result == price_for(situation, stay, placement, from, until - 1)

  match placement {
    :housed(room) => {
      if room.room_type == stay.room_type { return 0 }
      booked = try situation.room_types.first_where(each => each.name == stay.room_type)
      upgrade = try booked.upgrades.first_where(each => each.to == room.room_type)
      upgrade.cost_per_night.units * max(until - from, 0)
    }
    :relocated(room) => {
      hotel = try situation.nearby.first_where(each => each.name == room.hotel)
      offer = try hotel.offers.first_where(each => each.room_type == room.room_type)
      offer.spare.sum(spare => price_within(spare, from, until))
    }
    :unresolved => 0
  }
}

fn price_within(spare: Spare, from: Int, until: Int) -> Int {
  claim result == cents_within(spare, from, until - 1)

  start = max(from, spare.first_night.day_number())
  end = min(until, spare.last_night.day_number() + 1)
  spare.price_per_night.units * max(end - start, 0)
}
