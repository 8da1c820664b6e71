// The rule that a plan lists just the bookings that move, each at the right cost, and its check.
// The prices are worked out afresh from what staff supplied, and not taken from the search.
import ../itinerary { room_on_return }
import ../plan { Back, NearbyRoom, Outcome, Placement, Plan }
import ../situation { Situation, Spare, Stay }
import ./capacity { first_night, first_night_left }

pub spec fn are_right(situation: Situation, plan: Plan) -> Bool {
  plan.outcomes.size == situation.stays.size
    and every at, stay in situation.stays { is_priced(situation, stay, plan.outcomes[at]) }
    and plan.total_cost.units == plan.outcomes.sum(outcome => cents_in(outcome))
}

pub spec fn cents_in(outcome: Outcome) -> Int {
  if outcome.change is some(change) { change.cost.units } else { 0 }
}

// A booking has a change exactly if it isn't housed in the room type that was booked.
spec fn is_priced(situation: Situation, stay: Stay, outcome: Outcome) -> Bool {
  is_as_booked = outcome.placement is :housed(room) and room.room_type == stay.room_type
  change = outcome.change else return is_as_booked
  first = first_night(situation, stay)
  last = stay.departure.day_number() - 1
  not is_as_booked
    and if outcome.back is some(back) {
      is_price_of_return(situation, stay, outcome.placement, back, change.cost.units)
    } else {
      price_for(situation, stay, outcome.placement, first, last) == change.cost.units
    }
}

// The nights away, the return itself, and any upgrade for the nights here.
pub spec fn is_price_of_return(
  situation: Situation,
  stay: Stay,
  from: Placement,
  back: Back,
  cents: Int,
) -> Bool {
  date = back.date.day_number()
  last = stay.departure.day_number() - 1
  price_for(situation, stay, from, first_night(situation, stay), date - 1) is some(away)
    and situation.return_cost is some(fetching)
    and price_for(situation, stay, room_on_return(back), date, last) is some(here)
    and cents == away + fetching.units + here
}

// What a room costs from the first night to the last, or none if staff listed no such room.
spec fn price_for(
  situation: Situation,
  stay: Stay,
  room: Placement,
  first: Int,
  last: Int,
) -> Int? {
  match room {
    :housed(own) => {
      if own.room_type == stay.room_type { return 0 }
      booked = try situation.room_types.first_where(each => each.name == stay.room_type)
      upgrade = try booked.upgrades.first_where(each => each.to == own.room_type)
      upgrade.cost_per_night.units * nights(first, last)
    }
    :relocated(other) => {
      hotel = try situation.nearby.first_where(each => each.name == other.hotel)
      offer = try hotel.offers.first_where(each => each.room_type == other.room_type)
      offer.spare.sum(spare => cents_within(spare, first, last))
    }
    :unresolved => 0
  }
}

spec fn cents_within(spare: Spare, first: Int, last: Int) -> Int {
  spare.price_per_night.units
    * nights(max(first, spare.first_night.day_number()), min(last, spare.last_night.day_number()))
}

spec fn nights(first: Int, last: Int) -> Int { max(last - first + 1, 0) }

pub fn pass(situation: Situation, plan: Plan) -> Bool {
  claim if result { are_right(situation, plan) }

  if plan.outcomes.size != situation.stays.size { return false }
  for at, stay in situation.stays {
    if not has_its_price(situation, stay, plan.outcomes[at]) { return false }
  }

  plan.total_cost.units == plan.outcomes.sum(outcome => outcome.change?.cost.units else 0)
}

fn has_its_price(situation: Situation, stay: Stay, outcome: Outcome) -> Bool {
  claim if result { is_priced(situation, stay, outcome) }

  if outcome.placement is :housed(room) and room.room_type == stay.room_type {
    return outcome.change is none
  }

  change = outcome.change else return false
  if outcome.back is some(back) {
    return price_of_return(situation, stay, outcome.placement, back) == change.cost.units
  }

  from = first_night_left(situation, stay)
  price_of(situation, stay, outcome.placement, from, stay.departure.day_number())
    == change.cost.units
}

fn price_of_return(situation: Situation, stay: Stay, away: Placement, back: Back) -> Int? {
  claim if result is some(cents) { is_price_of_return(situation, stay, away, back, cents) }

  from = first_night_left(situation, stay)
  date = back.date.day_number()
  before = try price_of(situation, stay, away, from, date)
  after = try price_of(situation, stay, room_on_return(back), date, stay.departure.day_number())
  before + (try situation.return_cost).units + after
}

// Returns the price in cents, or none if staff listed no such upgrade or nearby room.
fn price_of(situation: Situation, stay: Stay, placement: Placement, from: Int, until: Int) -> Int? {
  claim result == price_for(situation, stay, placement, from, until - 1)

  match placement {
    :housed(room) => {
      if room.room_type == stay.room_type { return 0 }
      booked = try situation.room_types.first_where(each => each.name == stay.room_type)
      upgrade = try booked.upgrades.first_where(each => each.to == room.room_type)
      upgrade.cost_per_night.units * max(until - from, 0)
    }
    :relocated(room) => {
      hotel = try situation.nearby.first_where(each => each.name == room.hotel)
      offer = try hotel.offers.first_where(each => each.room_type == room.room_type)
      offer.spare.sum(spare => price_within(spare, from, until))
    }
    :unresolved => 0
  }
}

fn price_within(spare: Spare, from: Int, until: Int) -> Int {
  claim result == cents_within(spare, from, until - 1)

  start = max(from, spare.first_night.day_number())
  end = min(until, spare.last_night.day_number() + 1)
  spare.price_per_night.units * max(end - start, 0)
}

// Whether every return on the dates `earliest..=latest` costs at least `cost`. Only the dates on
// which a price changes are tried, so a long stay costs no extra time.
pub fn no_return_is_cheaper(
  situation: Situation,
  stay: Stay,
  away: NearbyRoom,
  here: Placement,
  earliest: Int,
  latest: Int,
  cost: Int,
) -> Bool {
  require here is :housed(_), latest < stay.departure.day_number()
  claim every back: Back {
    every cents: Int {
      if result
          and room_on_return(back) == here
          and earliest <= back.date.day_number() <= latest
          and is_price_of_return(situation, stay, :relocated(away), back, cents) {
        cost <= cents
      }
    }
  }

  hotel = situation.nearby.first_where(each => each.name == away.hotel) else return false
  offer = hotel.offers.first_where(each => each.room_type == away.room_type) else return false
  fetching = situation.return_cost else return false
  prices = ReturnPrices {
    spare: offer.spare,
    upgrade: price_of(situation, stay, here, 0, 1) else return false,
    from: first_night_left(situation, stay),
    until: stay.departure.day_number(),
  }

  prove every back: Back {
    every cents: Int {
      if room_on_return(back) == here
          and back.date.day_number() <= latest
          and is_price_of_return(situation, stay, :relocated(away), back, cents) {
        cents == prices.total(back.date.day_number()) + fetching.units
      }
    }
  }

  prices.are_at_least(cost - fetching.units, earliest, latest)
}

// The nightly prices on each side of a return, for a stay of the nights `from..until`.
data ReturnPrices { spare: [Spare], upgrade: Int, from: Int, until: Int }

spec fn ReturnPrices.total(self, date: Int) -> Int {
  @spare.sum(spare => cents_within(spare, @from, date - 1)) + @upgrade * (@until - date)
}

spec fn ReturnPrices.change_on(self, date: Int) -> Bool {
  date == @from or any spare in @spare {
    date == spare.first_night.day_number() or date == spare.last_night.day_number() + 1
  }
}

fn ReturnPrices.are_at_least(self, least: Int, earliest: Int, latest: Int) -> Bool {
  claim if result {
    every date in earliest..=latest { least <= @total(date) }
  }

  dates = [earliest, latest, @from]
    + @spare.map(spare => Int(spare.first_night.day_number()))
    + @spare.map(spare => spare.last_night.day_number() + 1)
  for at, date in dates {
    invariant every done in dates[..at] {
      if earliest <= done <= latest { least <= @total(done) }
    }

    if not earliest <= date <= latest { continue }
    away = @spare.sum(spare => price_within(spare, @from, date))
    if away + @upgrade * (@until - date) < least { return false }
  }

  prove every date in earliest..=latest { least <= @total(date) } by {
    is_straight(self, date)
    step = if @total(date + 1) <= @total(date) { 1 } else { -1 }
    falls_to_a_change(self, least, earliest, latest, date, step)
  }

  true
}

// Between the dates on which a price changes, each later return adds the same amount.
proof fn is_straight(prices: ReturnPrices, date: Int) {
  claim if not prices.change_on(date) {
    prices.total(date - 1) + prices.total(date + 1) == 2 * prices.total(date)
  }
}

// So going downhill from any date leads to one that was tried.
proof fn falls_to_a_change(
  prices: ReturnPrices,
  least: Int,
  earliest: Int,
  latest: Int,
  date: Int,
  step: Int,
) {
  require earliest <= date <= latest, step == 1 or step == -1
  require every tried in earliest..=latest {
    if tried == earliest or tried == latest or prices.change_on(tried) {
      least <= prices.total(tried)
    }
  }

  require prices.change_on(date) or prices.total(date + step) <= prices.total(date)
  decreases if step == 1 { latest - date } else { date - earliest }
  claim least <= prices.total(date)

  if earliest < date < latest and not prices.change_on(date) {
    // Unless a price changes on the next date, the slope beyond it is the same.
    is_straight(prices, date + step)
    falls_to_a_change(prices, least, earliest, latest, date + step, step)
  }
}
