// The rule that no room type is overfilled, and its check. Nights are day numbers here, and
// `placed` has an itinerary for each stay.
import ../itinerary { Itinerary, room_on_return }
import ../plan { Placement }
import ../situation { Closure, Offer, RoomType, Situation, Spare, Stay }

pub spec fn overfills_nothing(situation: Situation, placed: [Itinerary]) -> Bool {
  placed.size == situation.stays.size
    and every room_type in situation.room_types { fits_here(situation, placed, room_type) }
    and every hotel in situation.nearby {
      every offer in hotel.offers { fits_nearby(situation, placed, hotel.name, offer) }
    }
}

spec fn fits_here(situation: Situation, placed: [Itinerary], room_type: RoomType) -> Bool {
  every night: Int {
    guests(situation, placed, :housed(plan.OwnRoom { room_type: room_type.name }), night)
      <= room_type.rooms - room_type.closures.sum(closure => closed_rooms(closure, night))
  }
}

spec fn fits_nearby(situation: Situation, placed: [Itinerary], hotel: Text, offer: Offer) -> Bool {
  every night: Int {
    guests(
      situation,
      placed,
      :relocated(plan.NearbyRoom { hotel, room_type: offer.room_type }),
      night,
    ) <= offer.spare.sum(spare => spare_rooms(spare, night))
  }
}

// How many bookings have this placement on this night.
pub spec fn guests(
  situation: Situation,
  placed: [Itinerary],
  placement: Placement,
  night: Int,
) -> Int {
  range_list(0, placed.size).count(at => sleeps(situation, placed, at, placement, night))
}

pub spec fn sleeps(
  situation: Situation,
  placed: [Itinerary],
  at: Int,
  placement: Placement,
  night: Int,
) -> Bool {
  0 <= at < min(placed.size, situation.stays.size)
    and placed[at].on(night) == placement
    and needs_room(situation, situation.stays[at], night)
}

pub spec fn needs_room(situation: Situation, stay: Stay, night: Int) -> Bool {
  situation.today.day_number() <= night
    and stay.arrival.day_number() <= night < stay.departure.day_number()
}

// The first night on which a stay still needs a room, unless it's over.
pub spec fn first_night(situation: Situation, stay: Stay) -> Int {
  max(situation.today.day_number(), stay.arrival.day_number())
}

pub fn first_night_left(situation: Situation, stay: Stay) -> Int {
  claim result == first_night(situation, stay)

  max(situation.today, stay.arrival).day_number()
}

pub spec fn closed_rooms(closure: Closure, night: Int) -> Int {
  if closure.first_night.day_number() <= night <= closure.last_night.day_number() {
    closure.rooms
  } else {
    0
  }
}

pub spec fn spare_rooms(spare: Spare, night: Int) -> Int {
  if spare.first_night.day_number() <= night <= spare.last_night.day_number() {
    spare.rooms
  } else {
    0
  }
}

pub fn has_room_for_all(situation: Situation, placed: [Itinerary]) -> Bool {
  require placed.size == situation.stays.size
  claim if result { overfills_nothing(situation, placed) }

  situation.room_types.all(room_type => has_room_here(situation, placed, room_type))
    and situation.nearby.all(hotel => {
      hotel.offers.all(offer => has_room_nearby(situation, placed, hotel.name, offer))
    })
}

fn has_room_here(situation: Situation, placed: [Itinerary], room_type: RoomType) -> Bool {
  require placed.size == situation.stays.size
  claim if result { fits_here(situation, placed, room_type) }

  var uses = stays_in(situation, placed, :housed(plan.OwnRoom { room_type: room_type.name }))
  spec stays = uses
  for at, closure in room_type.closures {
    invariant every night: Int {
      in_use(uses, night)
        == in_use(stays, night) + room_type.closures[..at].sum(each => closed_rooms(each, night))
    }

    uses.push(Use {
      from: closure.first_night.day_number(),
      until: closure.last_night.day_number() + 1,
      rooms: closure.rooms,
    })
  }

  never_exceeds(uses, room_type.rooms)
}

fn has_room_nearby(situation: Situation, placed: [Itinerary], hotel: Text, offer: Offer) -> Bool {
  require placed.size == situation.stays.size
  claim if result { fits_nearby(situation, placed, hotel, offer) }

  var uses =
    stays_in(situation, placed, :relocated(plan.NearbyRoom { hotel, room_type: offer.room_type }))
  spec stays = uses
  for at, spare in offer.spare {
    invariant every night: Int {
      in_use(uses, night)
        == in_use(stays, night) - offer.spare[..at].sum(each => spare_rooms(each, night))
    }

    uses.push(Use {
      from: spare.first_night.day_number(),
      until: spare.last_night.day_number() + 1,
      rooms: -Int(spare.rooms),
    })
  }

  never_exceeds(uses, 0)
}

// Rooms that are taken on the nights `from..until`, or that are offered if the number is negative.
pub data Use { from: Int, until: Int, rooms: Int }

pub fn Use.rooms_on(self, night: Int) -> Int {
  if @from <= night < @until { @rooms } else { 0 }
}

pub spec fn in_use(uses: [Use], night: Int) -> Int {
  uses.sum(use => if use.from <= night < use.until { use.rooms } else { 0 })
}

pub fn stays_in(situation: Situation, placed: [Itinerary], placement: Placement) -> List<Use> {
  require placed.size == situation.stays.size
  claim every night: Int {
    in_use(result, night) == guests(situation, placed, placement, night)
  }

  var uses = List<Use>()
  for at, stay in situation.stays {
    invariant every night: Int {
      in_use(uses, night)
        == range_list(0, at).count(done => sleeps(situation, placed, done, placement, night))
    }

    add_uses(edit uses, situation, stay, placed[at], placement)
  }

  uses
}

// Adds the nights on which the guest sleeps in this room type.
pub fn add_uses(
  edit uses: List<Use>,
  situation: Situation,
  stay: Stay,
  itinerary: Itinerary,
  room: Placement,
) {
  claim every night: Int {
    in_use(uses, night)
      == in_use(old uses, night)
        + Int(itinerary.on(night) == room and needs_room(situation, stay, night))
  }

  from = first_night_left(situation, stay)
  var until: Int = stay.departure.day_number()
  if itinerary.back is some(back) {
    date = back.date.day_number()
    if room_on_return(back) == room { uses.push(Use { from: max(from, date), until, rooms: 1 }) }
    until = min(until, date)
  }

  if itinerary.placement == room { uses.push(Use { from, until, rooms: 1 }) }
}

// Only looks at the nights on which something begins or ends, so a long stay costs no extra time.
fn never_exceeds(uses: [Use], limit: u32) -> Bool {
  claim if result {
    every night: Int { in_use(uses, night) <= limit }
  }

  var changes = Set<Int>()
  for at, use in uses {
    invariant every done in uses[..at] { changes.has(done.from) and changes.has(done.until) }

    changes.add(use.from)
    changes.add(use.until)
  }

  if changes.any(night => uses.sum(use => use.rooms_on(night)) > limit) { return false }

  prove every night: Int { in_use(uses, night) <= limit } by {
    holds_between_changes(uses, limit, night)
  }

  true
}

// A night on which nothing begins or ends is like the night before it.
proof fn holds_between_changes(uses: [Use], limit: u32, night: Int) {
  require every use in uses {
    in_use(uses, use.from) <= limit and in_use(uses, use.until) <= limit
  }

  decreases uses.sum(use => max(night - use.from + 1, 0))
  claim in_use(uses, night) <= limit

  if every use in uses { night < use.from } {
    // This is where the induction starts: before anything begins, no room is in use.
    prove in_use(uses, night) == 0
  } else if every use in uses { use.from != night and use.until != night } {
    holds_between_changes(uses, limit, night - 1)
  }
}
