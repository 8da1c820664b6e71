// What staff supply: the hotel's rooms, its bookings, and what nearby hotels have to spare.
// A night is named by the date on which it begins.
import json { Json }
import time { Date }

pub type Name = Text where not it.is_empty(), "can't be empty"
pub type Money = Decimal(2)
pub type Price = Money where it >= 0, "can't be negative"

pub data Situation {
  today: Date,  // The first night to plan. Earlier nights are over, and are ignored.
  room_types: List<RoomType>,
  stays: List<Stay>,
  nearby: List<Hotel> = [],
  return_cost: Price? = none,  // For fetching one booking back. Without it, nobody returns.
}

pub data RoomType {
  name: Name,
  rooms: u32,
  accessible: Bool = false,
  closures: List<Closure> = [],
  upgrades: List<Upgrade> = [],
}

// Rooms that are out of use. Closures that overlap are of different rooms, so they add up.
pub data Closure { rooms: u32, first_night: Date, last_night: Date }
  where first_night <= last_night, "last_night is before first_night"

// A room type that may be given in place of this one, and what that costs the hotel.
pub data Upgrade { to: Name, cost_per_night: Price = 0 }

// One booking, for one room.
pub data Stay {
  id: Name,
  room_type: Name,
  arrival: Date,
  departure: Date,
  priority: Int = 0,  // A guest with a higher number is moved later.
  party: Name? = none,
  checked_in: Bool = false,
  needs_accessible: Bool = false,
  no_return: Bool = false,  // The guest won't change hotels midway.
  volunteer: Bool = false,  // The guest wouldn't mind going nearby, and so goes before others.
} where arrival < departure, "departure must be after arrival"

pub data Hotel { name: Name, offers: List<Offer> }

// One of a nearby hotel's room types.
pub data Offer {
  room_type: Name,
  accessible: Bool = false,
  replaces: List<Name>? = none,  // Which of our room types it may replace, if not all of them.
  spare: List<Spare>,
}

pub data Spare { rooms: u32, first_night: Date, last_night: Date, price_per_night: Price }
  where first_night <= last_night, "last_night is before first_night"

Situation is Json

pub fn Stay.is_over(self, today: Date) -> Bool { @departure <= today }

// A guest who has left is no longer part of their party.
pub fn Stay.party_on(self, today: Date) -> Text? {
  if @is_over(today) { none } else { @party }
}

fn Closure.covers(self, night: Date) -> Bool { @first_night <= night <= @last_night }

fn Spare.covers(self, night: Date) -> Bool { @first_night <= night <= @last_night }

pub fn RoomType.open_rooms(self, night: Date) -> Int {
  Int(@rooms) - @closures.sum(closure => if closure.covers(night) { Int(closure.rooms) } else { 0 })
}

pub fn Offer.spare_on(self, night: Date) -> read Spare? {
  @spare.first_where(spare => spare.covers(night))
}

pub fn Offer.may_replace(self, room_type: Str) -> Bool {
  if @replaces is some(names) { names.any(name => name == room_type) } else { true }
}
