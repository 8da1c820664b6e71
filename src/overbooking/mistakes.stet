// Finds the mistakes in a situation that its types can't rule out.
import time { Date }
import ./situation { Hotel, Money, RoomType, Situation }

pub type Mistake =
  | repeated(what: Text, name: Text)
  | unknown_room_type(named_by: Text, name: Text)
  | upgrade_to_itself(room_type: Text)
  | too_many_closed(room_type: Text, night: Date)
  | overlapping_spare(hotel: Text, room_type: Text, night: Date)
  | booked_inaccessible(booking: Text, room_type: Text)
  | prices_too_large

Mistake is Shown {
  fn text(self) -> Text {
    match self {
      :repeated(what, name) => "{what} '{name}' is listed twice"
      :unknown_room_type(named_by, name) => "{named_by} names an unknown room type, '{name}'"
      :upgrade_to_itself(room_type) => "room type '{room_type}' has an upgrade to itself"
      :too_many_closed(room_type, night) =>
        "room type '{room_type}' has more rooms closed on {night} than it has"
      :overlapping_spare(hotel, room_type, night) =>
        "hotel '{hotel}' lists spare '{room_type}' rooms twice for {night}"
      :booked_inaccessible(booking, room_type) =>
        "booking '{booking}' needs an accessible room, but room type '{room_type}' isn't accessible"
      :prices_too_large => "the prices are too large to add up"
    }
  }
}

// The rules find a room type or an upgrade by its name, so a name has to mean just one.
pub spec fn names_are_distinct(situation: Situation) -> Bool {
  are_distinct(situation.room_types.map(room_type => room_type.name))
    and are_distinct(situation.nearby.map(hotel => hotel.name))
    and every room_type in situation.room_types {
      are_distinct(room_type.upgrades.map(each => each.to))
    }
    and every hotel in situation.nearby { are_distinct(hotel.offers.map(offer => offer.room_type)) }
}

spec fn are_distinct(names: [Text]) -> Bool {
  every at, name in names {
    every earlier in 0..at { names[earlier] != name }
  }
}

// Fails with the first mistake, if there is one.
pub fn check(situation: Situation) {
  claim if succeeds { names_are_distinct(situation) }

  check_distinct("room type", situation.room_types.map(room_type => room_type.name))
  check_distinct("booking", situation.stays.map(stay => stay.id))
  check_distinct("hotel", situation.nearby.map(hotel => hotel.name))
  for room_type in situation.room_types { check_room_type(situation, room_type) }
  for hotel in situation.nearby { check_hotel(situation, hotel) }
  for stay in situation.stays {
    booked = find_room_type(situation, stay.room_type, "booking '{stay.id}'")
    if stay.needs_accessible and not booked.accessible {
      fail Mistake.booked_inaccessible(stay.id, stay.room_type)
    }
  }

  check_prices(situation)
}

fn check_distinct(what: Str, names: [Text]) {
  claim succeeds == are_distinct(names)

  var seen = Set<Text>()
  for name in names {
    if not seen.add(name) { fail Mistake.repeated(what, name) }
  }
}

fn find_room_type(situation: Situation, name: Str, named_by: Str) -> read RoomType {
  situation.room_types.first_where(room_type => room_type.name == name)
    else fail Mistake.unknown_room_type(named_by, name)
}

fn check_room_type(situation: Situation, room_type: RoomType) {
  claim if succeeds { are_distinct(room_type.upgrades.map(each => each.to)) }

  check_distinct("the upgrade from '{room_type.name}' to", room_type.upgrades.map(each => each.to))
  for upgrade in room_type.upgrades {
    if upgrade.to == room_type.name { fail Mistake.upgrade_to_itself(room_type.name) }
    _ = find_room_type(situation, upgrade.to, "an upgrade from '{room_type.name}'")
  }

  for closure in room_type.closures {
    if room_type.open_rooms(closure.first_night) < 0 {
      fail Mistake.too_many_closed(room_type.name, closure.first_night)
    }
  }
}

fn check_hotel(situation: Situation, hotel: Hotel) {
  claim if succeeds { are_distinct(hotel.offers.map(offer => offer.room_type)) }

  check_distinct("in '{hotel.name}', room type", hotel.offers.map(offer => offer.room_type))
  for offer in hotel.offers {
    if offer.replaces is some(names) {
      for name in names { _ = find_room_type(situation, name, "hotel '{hotel.name}'") }
    }

    // Two entries for one night would leave its price in doubt.
    entries = offer.spare.sorted_by(spare => spare.first_night)
    for at in 1..entries.size {
      if entries[at].first_night <= entries[at - 1].last_night {
        fail Mistake.overlapping_spare(hotel.name, offer.room_type, entries[at].first_night)
      }
    }
  }
}

// No total can overflow if every night that's booked could be paid for at the highest price, and
// every booking fetched back as well.
fn check_prices(situation: Situation) {
  return_cost: Money = situation.return_cost else 0
  var highest = return_cost
  for room_type in situation.room_types {
    for upgrade in room_type.upgrades { highest = max(highest, upgrade.cost_per_night) }
  }

  for hotel in situation.nearby {
    for offer in hotel.offers {
      for spare in offer.spare { highest = max(highest, spare.price_per_night) }
    }
  }

  nights = situation.stays.sum(stay => time.days_between(stay.arrival, stay.departure))
  for_nights = highest.units.checked_mul(nights) else fail Mistake.prices_too_large
  for_returns = return_cost.units * situation.stays.size
  if for_nights.checked_add(for_returns) is none { fail Mistake.prices_too_large }
}
