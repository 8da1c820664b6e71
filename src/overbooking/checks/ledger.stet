// How many rooms a plan leaves on each night, and how many it would leave if some guests moved.
// The checks use this, and not the search's board. Nights are day numbers, as in capacity.stet.
//
// A room type's *residents* are the guests who booked it and have checked in. One who is unresolved
// is a *holder*: they still hold a room, which only another resident may have in their place.
import ../itinerary { Itinerary, throughout }
import ../plan { NearbyRoom, OwnRoom, Placement }
import ../situation { Closure, Situation, Spare, Stay }
import ./capacity {
  Use, closed_rooms, first_night_left, guests, in_use, needs_room, sleeps, spare_rooms,
}

// The rooms that are neither taken nor held. This is negative if the room type is overfilled, as it
// is if a held room has been given away.
pub spec fn rooms_left(
  situation: Situation,
  placed: [Itinerary],
  room: Placement,
  night: Int,
) -> Int {
  rooms_open(situation, room, night)
    - guests(situation, placed, room, night)
    - rooms_held(situation, placed, room, night)
}

// Each holder has a room, for as long as the residents who are housed leave any open.
spec fn rooms_held(situation: Situation, placed: [Itinerary], room: Placement, night: Int) -> Int {
  min(
    residents(situation, placed, room, :unresolved, night),
    max(rooms_open(situation, room, night) - residents(situation, placed, room, room, night), 0),
  )
}

// How many of a room type's residents have this placement on this night.
pub spec fn residents(
  situation: Situation,
  placed: [Itinerary],
  room: Placement,
  placement: Placement,
  night: Int,
) -> Int {
  range_list(0, placed.size).count(at => {
    sleeps(situation, placed, at, placement, night) and is_resident(situation.stays[at], room)
  })
}

pub spec fn is_resident(stay: Stay, room: Placement) -> Bool {
  stay.checked_in and booked_room(stay) == room
}

pub spec fn rooms_open(situation: Situation, room: Placement, night: Int) -> Int {
  match room {
    :housed(own) => {
      room_type = situation.room_types.first_where(each => each.name == own.room_type) else return 0
      room_type.rooms - room_type.closures.sum(closure => closed_rooms(closure, night))
    }
    :relocated(other) => {
      hotel = situation.nearby.first_where(each => each.name == other.hotel) else return 0
      offer = hotel.offers.first_where(each => each.room_type == other.room_type) else return 0
      offer.spare.sum(spare => spare_rooms(spare, night))
    }
    :unresolved => situation.stays.size  // There's no limit on how many are unresolved.
  }
}

pub spec fn booked_room(stay: Stay) -> Placement { :housed(OwnRoom { room_type: stay.room_type }) }

pub spec fn all_as_booked(situation: Situation) -> [Itinerary] {
  situation.stays.map(stay => throughout(booked_room(stay)))
}

// Where some guests might move to, for their whole stay.
pub type Destination = as_booked | all_in(Placement)

pub spec fn room_at(destination: Destination, stay: Stay) -> Placement {
  if destination is :all_in(room) { room } else { booked_room(stay) }
}

// The plan after the bookings at the positions `movers` have moved, and no others.
pub spec fn moved(
  situation: Situation,
  placed: [Itinerary],
  movers: [Int],
  to: Destination,
) -> [Itinerary] {
  require placed.size == situation.stays.size

  range_list(0, placed.size).map(at => if movers.has(at) {
    throughout(room_at(to, situation.stays[at]))
  } else {
    placed[at]
  })
}

// Whether these are positions of stays, in ascending order.
pub spec fn are_bookings(situation: Situation, movers: [Int]) -> Bool {
  every at, mover in movers {
    0 <= mover < situation.stays.size and every earlier in 0..at { movers[earlier] < mover }
  }
}

// The nights `from..until`, on which a stay still needs a room.
data Span { from: Int, until: Int }

// One room type on one night.
pub data Tally { open: Int, guests: Int, housed_residents: Int, holders: Int }

pub spec fn Tally.is_of(
  self,
  situation: Situation,
  placed: [Itinerary],
  room: Placement,
  night: Int,
) -> Bool {
  @open == rooms_open(situation, room, night)
    and @guests == guests(situation, placed, room, night)
    and @housed_residents == residents(situation, placed, room, room, night)
    and @holders == residents(situation, placed, room, :unresolved, night)
}

pub fn Tally.left(self) -> Int {
  @open - @guests - min(@holders, max(@open - @housed_residents, 0))
}

// Counts a move by a guest who is staying on the tally's night.
pub fn Tally.move(
  edit self,
  room: Placement,
  night: Int,
  stay: Stay,
  now: Itinerary,
  to: Destination,
) {
  arriving = Int(leads_to(to, stay, room)) - Int(now.is_in(room, night))
  @guests += arriving
  if stay.checked_in and leads_to(:as_booked, stay, room) {
    @housed_residents += arriving
    @holders += Int(to is :all_in(:unresolved)) - Int(now.is_in(:unresolved, night))
  }
}

pub type Ledger {
  pub readonly situation: read Situation,
  pub readonly placed: [Itinerary],
  spans: List<Span>,                         // For each stay.
  pub readonly nights: List<Int>,            // The turning nights, in order.
  tallies: Map<Placement, Map<Int, Tally>>,  // For each room type, on those nights.
}
  claim @placed.size == @situation.stays.size and @spans.size == @situation.stays.size
  claim every at, span in @spans {
    every night: Int {
      (span.from <= night < span.until) == needs_room(@situation, @situation.stays[at], night)
    }
  }
  claim every room, by_night in @tallies {
    every night, tally in by_night { tally.is_of(@situation, @placed, room, night) }
  }
  claim has_turning_nights(@situation, @placed, @nights)

pub fn Ledger.new(situation: Situation, placed: [Itinerary]) -> Ledger {
  require placed.size == situation.stays.size
  claim result.situation == situation and result.placed == placed

  nights = turning_nights(situation, placed)
  var tallies = Map<Placement, Map<Int, Tally>>()
  for room in all_rooms(situation) { tallies[room] = count_rooms(situation, placed, room, nights) }
  spans = situation.stays.map(stay => Span {
    from: first_night_left(situation, stay),
    until: stay.departure.day_number(),
  })

  Ledger { situation, placed, spans, nights, tallies }
}

// The turning nights from the first of these bookings' arrivals to the last of their departures.
pub fn Ledger.nights_of(self, bookings: [Int]) -> [Int] {
  from self

  first = bookings.map(at => @spans[at].from).min() else return []
  end = bookings.map(at => @spans[at].until).max() else return []
  later = @nights[@nights.partition_point(night => night < first)..]
  later[..later.partition_point(night => night < end)]
}

pub fn Ledger.is_staying(self, at: Int, night: Int) -> Bool {
  require 0 <= at < @placed.size
  claim result == needs_room(@situation, @situation.stays[at], night)

  @spans[at].from <= night < @spans[at].until
}

pub fn Ledger.left_on(self, room: Placement, night: Int) -> Int {
  claim result == rooms_left(@situation, @placed, room, night)

  @tally_on(room, night).left()
}

fn Ledger.tally_on(self, room: Placement, night: Int) -> Tally {
  claim result.is_of(@situation, @placed, room, night)

  if @tallies.get(room) is some(by_night) and by_night.get(night) is some(tally) { return tally }
  count_rooms(@situation, @placed, room, [night])[night]
}

pub fn Ledger.is_never_short(self, room: Placement) -> Bool {
  claim if result and room is :housed(_) {
    every night: Int {
      if @situation.today.day_number() <= night {
        rooms_left(@situation, @placed, room, night) >= 0
      }
    }
  }

  for night in @nights {
    if @left_on(room, night) < 0 { return false }
  }

  prove every night: Int {
    if room is :housed(_) and @situation.today.day_number() <= night {
      rooms_left(@situation, @placed, room, night) >= 0
    }
  } by {
    lasts_between_turns(@situation, @placed, @nights, room, night)
  }

  true
}

pub fn Ledger.left_after(self, movers: [Int], to: Destination, room: Placement, night: Int) -> Int {
  proved require are_bookings(@situation, movers)
  claim result == rooms_left(@situation, moved(@situation, @placed, movers, to), room, night)

  @tally_after(movers, to, room, night).left()
}

pub fn Ledger.tally_after(
  self,
  movers: [Int],
  to: Destination,
  room: Placement,
  night: Int,
) -> Tally {
  proved require are_bookings(@situation, movers)
  claim result.is_of(@situation, moved(@situation, @placed, movers, to), room, night)

  var tally = @tally_on(room, night)
  prove moved(@situation, @placed, movers[..0], to) == @placed
  for done, mover in movers {
    invariant tally.is_of(@situation, moved(@situation, @placed, movers[..done], to), room, night)

    stay = @situation.stays[mover]
    spec before = moved(@situation, @placed, movers[..done], to)
    prove before[mover] == @placed[mover]
    prove moved(@situation, @placed, movers[..done + 1], to)
      == before.with_item_at(mover, throughout(room_at(to, stay)))
    proof one_moves(@situation, before, mover, throughout(room_at(to, stay)), room, night)
    if @is_staying(mover, night) { tally.move(room, night, stay, @placed[mover], to) }
  }

  tally
}

// A booking that moves leaves one placement and joins another, on each of its nights.
pub proof fn one_moves(
  situation: Situation,
  placed: [Itinerary],
  mover: Int,
  to: Itinerary,
  room: Placement,
  night: Int,
) {
  require 0 <= mover < placed.size, placed.size == situation.stays.size

  spec after = placed.with_item_at(mover, to)
  spec is_guest = needs_room(situation, situation.stays[mover], night)
  spec resides = is_guest and is_resident(situation.stays[mover], room)
  spec arriving = Int(to.on(night) == room) - Int(placed[mover].on(night) == room)
  claim guests(situation, after, room, night)
    == guests(situation, placed, room, night) + if is_guest { arriving } else { 0 }
  claim residents(situation, after, room, room, night)
    == residents(situation, placed, room, room, night) + if resides { arriving } else { 0 }
  claim residents(situation, after, room, :unresolved, night)
    == residents(situation, placed, room, :unresolved, night)
      + if resides {
        Int(to.on(night) is :unresolved) - Int(placed[mover].on(night) is :unresolved)
      } else {
        0
      }
}

pub fn leads_to(destination: Destination, stay: Stay, room: Placement) -> Bool {
  claim result == (room_at(destination, stay) == room)

  match destination {
    :as_booked => room is :housed(own) and own.room_type == stay.room_type
    :all_in(shared) => shared == room
  }
}

pub fn all_rooms(situation: Situation) -> List<Placement> {
  claim every each in situation.room_types { result.has(:housed(OwnRoom { room_type: each.name })) }
  claim every hotel in situation.nearby {
    every offer in hotel.offers {
      result.has(:relocated(NearbyRoom { hotel: hotel.name, room_type: offer.room_type }))
    }
  }

  var rooms = situation.room_types.map(each => Placement.housed(OwnRoom { room_type: each.name }))
  for hotel in situation.nearby {
    for offer in hotel.offers {
      rooms.push(:relocated(NearbyRoom { hotel: hotel.name, room_type: offer.room_type }))
    }
  }

  rooms
}

// The nights from today on when a stay, a closure or a run of spare rooms begins or has just ended,
// or a guest returns. Any other night is like the one before it.
fn turning_nights(situation: Situation, placed: [Itinerary]) -> List<Int> {
  claim has_turning_nights(situation, placed, result)

  today = situation.today.day_number()
  closures = situation.room_types.flat_map(room_type => room_type.closures)
  spares = situation.nearby.flat_map(hotel => hotel.offers).flat_map(offer => offer.spare)
  nights: List<Int> = [today]
    + situation.stays.map(stay => stay.arrival.day_number())
    + situation.stays.map(stay => stay.departure.day_number())
    + closures.map(closure => closure.first_night.day_number())
    + closures.map(closure => closure.last_night.day_number() + 1)
    + spares.map(spare => spare.first_night.day_number())
    + spares.map(spare => spare.last_night.day_number() + 1)
    + placed.map(each => each.back?.date.day_number() else today)

  prove every night: Int {
    if is_turning(situation, placed, night) { nights.has(night) }
  }

  in_order_from(today, nights)
}

fn in_order_from(first: Int, nights: [Int]) -> List<Int> {
  claim every night in nights {
    if first <= night { result.has(night) }
  }

  Set.of(nights).keys().filter(night => night >= first).sorted()
}

// Whether the list has every night from today on that may differ, here, from the one before.
spec fn has_turning_nights(situation: Situation, placed: [Itinerary], nights: [Int]) -> Bool {
  every night: Int {
    if situation.today.day_number() <= night and is_turning(situation, placed, night) {
      nights.has(night)
    }
  }
}

spec fn is_turning(situation: Situation, placed: [Itinerary], night: Int) -> Bool {
  night == situation.today.day_number()
    or (any each in placed { each.back is some(back) and night == back.date.day_number() })
    or (any stay in situation.stays {
      night == stay.arrival.day_number() or night == stay.departure.day_number()
    })
    or any room_type in situation.room_types {
      any closure in room_type.closures {
        night == closure.first_night.day_number() or night == closure.last_night.day_number() + 1
      }
    }
}

proof fn lasts_between_turns(
  situation: Situation,
  placed: [Itinerary],
  nights: [Int],
  room: Placement,
  night: Int,
) {
  require has_turning_nights(situation, placed, nights)
  require every turn in nights { rooms_left(situation, placed, room, turn) >= 0 }
  require room is :housed(_), situation.today.day_number() <= night
  decreases night - situation.today.day_number()
  claim rooms_left(situation, placed, room, night) >= 0

  if not is_turning(situation, placed, night) {
    lasts_between_turns(situation, placed, nights, room, night - 1)
    prove guests(situation, placed, room, night) == guests(situation, placed, room, night - 1)
    prove every placement: Placement {
      residents(situation, placed, room, placement, night)
        == residents(situation, placed, room, placement, night - 1)
    }
  }
}

fn count_rooms(
  situation: Situation,
  placed: [Itinerary],
  room: Placement,
  nights: [Int],
) -> Map<Int, Tally> {
  require placed.size == situation.stays.size
  claim every night, tally in result { tally.is_of(situation, placed, room, night) }

  taken = capacity.stays_in(situation, placed, room)
  housed = stays_of_residents(situation, placed, room, room)
  held = stays_of_residents(situation, placed, room, :unresolved)
  var by_night = Map<Int, Tally>()
  for night in nights {
    by_night[night] = Tally {
      open: count_open(situation, room, night),
      guests: taken.sum(use => use.rooms_on(night)),
      housed_residents: housed.sum(use => use.rooms_on(night)),
      holders: held.sum(use => use.rooms_on(night)),
    }
  }

  by_night
}

fn stays_of_residents(
  situation: Situation,
  placed: [Itinerary],
  room: Placement,
  placement: Placement,
) -> List<Use> {
  require placed.size == situation.stays.size
  claim every night: Int {
    in_use(result, night) == residents(situation, placed, room, placement, night)
  }

  var uses = List<Use>()
  for at, stay in situation.stays {
    invariant every night: Int {
      in_use(uses, night) == range_list(0, at).count(done => {
        sleeps(situation, placed, done, placement, night)
          and is_resident(situation.stays[done], room)
      })
    }

    if stay.checked_in and leads_to(:as_booked, stay, room) {
      capacity.add_uses(edit uses, situation, stay, placed[at], placement)
    }
  }

  uses
}

fn count_open(situation: Situation, room: Placement, night: Int) -> Int {
  claim result == rooms_open(situation, room, night)

  match room {
    :housed(own) => {
      room_type = situation.room_types.first_where(each => each.name == own.room_type) else return 0
      Int(room_type.rooms) - room_type.closures.sum(closure => {
        if closure.first_night.day_number() <= night <= closure.last_night.day_number() {
          Int(closure.rooms)
        } else {
          0
        }
      })
    }
    :relocated(other) => {
      hotel = situation.nearby.first_where(each => each.name == other.hotel) else return 0
      offer = hotel.offers.first_where(each => each.room_type == other.room_type) else return 0
      offer.spare.sum(spare => {
        if spare.first_night.day_number() <= night <= spare.last_night.day_number() {
          Int(spare.rooms)
        } else {
          0
        }
      })
    }
    :unresolved => situation.stays.size
  }
}
