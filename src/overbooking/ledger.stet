// How many rooms a plan leaves on each night, and how many it would leave if some guests moved.
// The checks use this, and not the search's board. Nights are day numbers, as in capacity.stet.
import ./capacity { closed_rooms, guests, needs_room, sleeps, spare_rooms }
import ./plan { NearbyRoom, OwnRoom, Placement }
import ./situation { Closure, Situation, Spare, Stay }

// This is negative if the room type is overfilled.
pub spec fn rooms_left(
  situation: Situation,
  placed: [Placement],
  room: Placement,
  night: Int,
) -> Int {
  rooms_open(situation, room, night) - guests(situation, placed, room, night)
}

pub spec fn rooms_open(situation: Situation, room: Placement, night: Int) -> Int {
  match room {
    :housed(own) => {
      room_type = situation.room_types.first_where(each => each.name == own.room_type) else return 0
      room_type.rooms - room_type.closures.sum(closure => closed_rooms(closure, night))
    }
    :relocated(other) => {
      hotel = situation.nearby.first_where(each => each.name == other.hotel) else return 0
      offer = hotel.offers.first_where(each => each.room_type == other.room_type) else return 0
      offer.spare.sum(spare => spare_rooms(spare, night))
    }
    :unresolved => situation.stays.size  // There's no limit on how many are unresolved.
  }
}

pub spec fn booked_room(stay: Stay) -> Placement { :housed(OwnRoom { room_type: stay.room_type }) }

// Where some guests might move to.
pub type Destination = as_booked | all_in(Placement)

pub spec fn room_at(destination: Destination, stay: Stay) -> Placement {
  if destination is :all_in(room) { room } else { booked_room(stay) }
}

// The plan after the bookings at the positions `movers` have moved, and no others.
pub spec fn moved(
  situation: Situation,
  placed: [Placement],
  movers: [Int],
  to: Destination,
) -> [Placement] {
  require placed.size == situation.stays.size

  range_list(0, placed.size)
    .map(at => if movers.has(at) { room_at(to, situation.stays[at]) } else { placed[at] })
}

// Whether these are positions of stays, in ascending order.
pub spec fn are_bookings(situation: Situation, movers: [Int]) -> Bool {
  every at, mover in movers {
    0 <= mover < situation.stays.size and every earlier in 0..at { movers[earlier] < mover }
  }
}

// The nights `from..until`, on which a stay still needs a room.
data Span { from: Int, until: Int }

pub type Ledger {
  pub readonly situation: read Situation,
  pub readonly placed: [Placement],
  spans: List<Span>,                    // For each stay.
  pub readonly nights: List<Int>,       // The turning nights, in order.
  left: Map<Placement, Map<Int, Int>>,  // For each room type, on those nights.
}
  claim @placed.size == @situation.stays.size and @spans.size == @situation.stays.size
  claim every at, span in @spans {
    every night: Int {
      (span.from <= night < span.until) == needs_room(@situation, @situation.stays[at], night)
    }
  }
  claim every room, by_night in @left {
    every night, count in by_night { count == rooms_left(@situation, @placed, room, night) }
  }

pub fn Ledger.new(situation: Situation, placed: [Placement]) -> Ledger {
  require placed.size == situation.stays.size
  claim result.situation == situation and result.placed == placed

  nights = turning_nights(situation)
  var left = Map<Placement, Map<Int, Int>>()
  for room in all_rooms(situation) { left[room] = count_left(situation, placed, room, nights) }
  today = situation.today.day_number()
  spans = situation.stays.map(stay => Span {
    from: max(today, stay.arrival.day_number()),
    until: stay.departure.day_number(),
  })

  Ledger { situation, placed, spans, nights, left }
}

// The turning nights from the first of these bookings' arrivals to the last of their departures.
pub fn Ledger.nights_of(self, bookings: [Int]) -> [Int] {
  from self

  first = bookings.map(at => @spans[at].from).min() else return []
  end = bookings.map(at => @spans[at].until).max() else return []
  later = @nights[@nights.partition_point(night => night < first)..]
  later[..later.partition_point(night => night < end)]
}

pub fn Ledger.is_staying(self, at: Int, night: Int) -> Bool {
  require 0 <= at < @placed.size
  claim result == needs_room(@situation, @situation.stays[at], night)

  @spans[at].from <= night < @spans[at].until
}

pub fn Ledger.left_on(self, room: Placement, night: Int) -> Int {
  claim result == rooms_left(@situation, @placed, room, night)

  if @left.get(room) is some(by_night) and by_night.get(night) is some(count) { return count }
  count_left(@situation, @placed, room, [night])[night]
}

pub fn Ledger.left_after(self, movers: [Int], to: Destination, room: Placement, night: Int) -> Int {
  proved require are_bookings(@situation, movers)
  claim result == rooms_left(@situation, moved(@situation, @placed, movers, to), room, night)

  var left = @left_on(room, night)
  prove moved(@situation, @placed, movers[..0], to) == @placed
  for done, mover in movers {
    invariant left
      == rooms_left(@situation, moved(@situation, @placed, movers[..done], to), room, night)

    stay = @situation.stays[mover]
    spec before = moved(@situation, @placed, movers[..done], to)
    prove not movers[..done].has(mover)
    prove before[mover] == @placed[mover]
    prove moved(@situation, @placed, movers[..done + 1], to)
      == before.with_item_at(mover, room_at(to, stay))
    proof one_moves(@situation, before, mover, room_at(to, stay), room, night)
    if not @is_staying(mover, night) { continue }
    if @placed[mover] == room { left += 1 }
    if leads_to(to, stay, room) { left -= 1 }
  }

  left
}

// A booking that moves frees a room of one type and takes one of another, on each of its nights.
pub proof fn one_moves(
  situation: Situation,
  placed: [Placement],
  mover: Int,
  to: Placement,
  room: Placement,
  night: Int,
) {
  require 0 <= mover < placed.size, placed.size == situation.stays.size
  claim rooms_left(situation, placed.with_item_at(mover, to), room, night)
    == rooms_left(situation, placed, room, night)
      + if needs_room(situation, situation.stays[mover], night) {
        Int(placed[mover] == room) - Int(to == room)
      } else {
        0
      }
}

pub fn leads_to(destination: Destination, stay: Stay, room: Placement) -> Bool {
  claim result == (room_at(destination, stay) == room)

  match destination {
    :as_booked => room is :housed(own) and own.room_type == stay.room_type
    :all_in(shared) => shared == room
  }
}

pub fn all_rooms(situation: Situation) -> List<Placement> {
  claim every each in situation.room_types { result.has(:housed(OwnRoom { room_type: each.name })) }
  claim every hotel in situation.nearby {
    every offer in hotel.offers {
      result.has(:relocated(NearbyRoom { hotel: hotel.name, room_type: offer.room_type }))
    }
  }

  var rooms = situation.room_types.map(each => Placement.housed(OwnRoom { room_type: each.name }))
  for hotel in situation.nearby {
    for offer in hotel.offers {
      rooms.push(:relocated(NearbyRoom { hotel: hotel.name, room_type: offer.room_type }))
    }
  }

  rooms
}

// The nights from today on when a stay, a closure or a run of spare rooms begins or has just ended.
// Any other night is like the one before it.
fn turning_nights(situation: Situation) -> List<Int> {
  today = situation.today.day_number()
  var nights = Set<Int>()
  nights.add(today)
  for stay in situation.stays {
    nights.extend([stay.arrival.day_number(), stay.departure.day_number()])
  }

  for closure in situation.room_types.flat_map(room_type => room_type.closures) {
    nights.extend([closure.first_night.day_number(), closure.last_night.day_number() + 1])
  }

  for spare in situation.nearby.flat_map(hotel => hotel.offers).flat_map(offer => offer.spare) {
    nights.extend([spare.first_night.day_number(), spare.last_night.day_number() + 1])
  }

  nights.keys().filter(night => night >= today).sorted()
}

fn count_left(
  situation: Situation,
  placed: [Placement],
  room: Placement,
  nights: [Int],
) -> Map<Int, Int> {
  require placed.size == situation.stays.size
  claim every night, count in result { count == rooms_left(situation, placed, room, night) }

  uses = capacity.stays_in(situation, placed, room)
  var by_night = Map<Int, Int>()
  for night in nights {
    by_night[night] = count_open(situation, room, night) - uses.sum(use => use.rooms_on(night))
  }

  by_night
}

fn count_open(situation: Situation, room: Placement, night: Int) -> Int {
  claim result == rooms_open(situation, room, night)

  match room {
    :housed(own) => {
      room_type = situation.room_types.first_where(each => each.name == own.room_type) else return 0
      Int(room_type.rooms) - room_type.closures.sum(closure => {
        if closure.first_night.day_number() <= night <= closure.last_night.day_number() {
          Int(closure.rooms)
        } else {
          0
        }
      })
    }
    :relocated(other) => {
      hotel = situation.nearby.first_where(each => each.name == other.hotel) else return 0
      offer = hotel.offers.first_where(each => each.room_type == other.room_type) else return 0
      offer.spare.sum(spare => {
        if spare.first_night.day_number() <= night <= spare.last_night.day_number() {
          Int(spare.rooms)
        } else {
          0
        }
      })
    }
    :unresolved => situation.stays.size
  }
}
