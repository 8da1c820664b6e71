// Short ways to write a situation in a test. Day 1 is March 1, 2027.
import time { Date }
import ../itinerary { Itinerary }
import ../plan { Back, NearbyRoom, OwnRoom, Placement }
import ../situation { Closure, Hotel, Offer, Price, RoomType, Situation, Spare, Stay, Upgrade }

pub fn day(number: Int) -> Date {
  Date.of(2027, 3, 1)?.plus_days(number - 1) else panic("a test names a real date")
}

pub fn hotel_with(
  room_types: [RoomType],
  stays: [Stay],
  nearby: [Hotel] = [],
  return_cost: Price? = none,
) -> Situation {
  Situation { today: day(1), room_types, stays, nearby, return_cost }
}

pub fn rooms(
  name: Str,
  count: u32,
  upgrades: [Upgrade] = [],
  closures: [Closure] = [],
  accessible: Bool = false,
) -> RoomType {
  RoomType { name, rooms: count, upgrades, closures, accessible }
}

pub fn upgrade(to: Str, cost_per_night: Price = 0) -> Upgrade { Upgrade { to, cost_per_night } }

pub fn closed(count: u32, first: Int, last: Int) -> Closure {
  Closure { rooms: count, first_night: day(first), last_night: day(last) }
}

pub fn stay(
  id: Str,
  room_type: Str,
  arrival: Int,
  departure: Int,
  priority: Int = 0,
  party: Str? = none,
  checked_in: Bool = false,
  needs_accessible: Bool = false,
  volunteer: Bool = false,
) -> Stay {
  Stay {
    id,
    room_type,
    arrival: day(arrival),
    departure: day(departure),
    priority,
    party,
    checked_in,
    needs_accessible,
    volunteer,
  }
}

pub fn spare(count: u32, first: Int, last: Int, price_per_night: Price) -> Spare {
  Spare { rooms: count, first_night: day(first), last_night: day(last), price_per_night }
}

// A nearby hotel that has one room type, "double", to spare all month.
pub fn inn(name: Str, count: u32, price: Price, accessible: Bool = false) -> Hotel {
  Hotel {
    name,
    offers: [Offer { room_type: "double", accessible, spare: [spare(count, 1, 31, price)] }],
  }
}

pub fn housed(room_type: Str) -> Placement { :housed(OwnRoom { room_type }) }

pub fn sent_to(hotel: Str) -> Placement { :relocated(NearbyRoom { hotel, room_type: "double" }) }

// The guest is at the Inn, and then here from this day on.
pub fn back_on(number: Int, room_type: Str) -> Itinerary {
  Itinerary { placement: sent_to("Inn"), back: Back { date: day(number), room_type } }
}
