// Hotels and plans that are drawn at random.
import random { Rng }
import time { Date }
import ../itinerary { Itinerary }
import ../plan { Back, NearbyRoom, OwnRoom }
import ../search/board { Board, Move, sends_from }
import ../search/explain
import ../search/problem { Problem }
import ../situation { Closure, Hotel, Offer, Price, RoomType, Situation, Spare, Stay }
import ./samples { closed, day, inn, rooms, spare, stay, upgrade }

fn some_price(edit rng: Rng) -> Price { Price.units(250 * rng.below(4)) }

fn some_room_type(edit rng: Rng, number: Int, size: Int) -> RoomType {
  count = rng.below(size + 1)
  var room_type = rooms("t{number}", u32(count), accessible: rng.chance(0.4))
  first = rng.below(6)
  room_type.closures.push(closed(u32(rng.below(count + 1)), first, first + rng.below(2)))
  for other in 0..3 {
    if other != number and rng.chance(0.45) {
      room_type.upgrades.push(upgrade("t{other}", some_price(edit rng)))
    }
  }

  room_type
}

fn some_offer(edit rng: Rng, number: Int, size: Int) -> Offer {
  middle = 1 + rng.below(4)
  Offer {
    room_type: "t{number}",
    accessible: rng.chance(0.4),
    replaces: if rng.chance(0.3) { ["t{rng.below(3)}"] } else { none },
    spare: [
      spare(u32(rng.below(size + 1)), middle + 1, 7, some_price(edit rng)),
      spare(u32(1 + rng.below(size)), rng.below(2), middle, some_price(edit rng)),
    ],
  }
}

fn some_stay(edit rng: Rng, number: Int, room_types: [RoomType], party_count: Int) -> Stay {
  room_type = room_types[rng.below(3)]
  arrival = rng.below(5)
  var made = stay("g{number}", room_type.name, arrival, arrival + 1 + rng.below(3), rng.below(2))
  made.checked_in = arrival <= 1 and rng.chance(0.4)
  made.needs_accessible = room_type.accessible and rng.chance(0.3)
  if rng.chance(0.4) { made.party = "p{rng.below(party_count)}" }
  made
}

// `size` is the most rooms that a room type has.
pub fn some_situation(seed: u32, stay_count: Int, size: Int) -> Situation {
  var rng = random.new(seed)
  room_types = List.filled_by(3, number => some_room_type(edit rng, number, size))
  stays = List.filled_by(stay_count, number => some_stay(edit rng, number, room_types, size))
  nearby = List.filled_by(rng.below(3), hotel => Hotel {
    name: "h{hotel}",
    offers: List.filled_by(1 + rng.below(2), number => some_offer(edit rng, number, size)),
  })

  Situation { today: day(1), room_types, stays, nearby }
}

// A hotel in which so many guests have checked in that closures leave some of them unresolved.
pub fn occupied_hotel(seed: u32, stay_count: Int, size: Int) -> Situation {
  var situation = some_situation(seed, stay_count, size), rng = random.new(~seed)
  for edit guest in situation.stays { guest.checked_in = rng.chance(0.6) }
  situation
}

// A hotel in which most guests travel in parties of a few.
fn touring_hotel(seed: u32, stay_count: Int, size: Int) -> Situation {
  var situation = some_situation(seed, stay_count, size), rng = random.new(~seed)
  for edit guest in situation.stays {
    if rng.chance(0.7) { guest.party = "p{rng.below(1 + stay_count / 4)}" }
  }

  situation
}

// A hotel of one of the other sorts, in which many guests have volunteered.
fn willing_hotel(seed: u32, stay_count: Int, size: Int) -> Situation {
  var rng = random.new(seed ^ 0x3333)
  sorts: [Sort; 4] = [:usual, :usual, :occupied, :touring]
  var situation = sorts[rng.below(sorts.size)].draw(seed, stay_count, size)
  for edit guest in situation.stays { guest.volunteer = rng.chance(0.4) }
  situation
}

// Lets most guests return. Half of these hotels have each night drawn out to two, so that some
// return dates are in the middle of a period.
pub fn with_returns(take situation: Situation, seed: u32) -> Situation {
  var rng = random.new(seed ^ 0x5555)
  situation.return_cost = Price.units(100 * rng.below(3))
  for edit guest in situation.stays { guest.no_return = rng.chance(0.15) }
  if rng.chance(0.5) { with_dates(situation, doubled) } else { situation }
}

fn doubled(date: Date) -> Date { day(1 + 2 * time.days_between(day(1), date)) }

// The same stays, closures and spare rooms, so many days later and for other parties.
pub fn postponed(take situation: Situation, days: Int) -> Situation {
  for edit guest in situation.stays {
    guest.id = "{guest.id}+{days}"
    guest.party = guest.party.map(name => "{name}+{days}")
  }

  with_dates(situation, date => later(date, days))
}

// Moves each date on which a stay, a closure or a run of spare rooms begins or has just ended.
fn with_dates(take situation: Situation, moved: fn(Date) -> Date) -> Situation {
  for edit guest in situation.stays {
    guest = Stay { ..guest, arrival: moved(guest.arrival), departure: moved(guest.departure) }
  }

  for edit room_type in situation.room_types {
    for edit each in room_type.closures {
      last_night = later(moved(later(each.last_night, 1)), -1)
      each = Closure { ..each, first_night: moved(each.first_night), last_night }
    }
  }

  for edit hotel in situation.nearby {
    for edit offer in hotel.offers {
      for edit each in offer.spare {
        last_night = later(moved(later(each.last_night, 1)), -1)
        each = Spare { ..each, first_night: moved(each.first_night), last_night }
      }
    }
  }

  situation
}

fn later(date: Date, days: Int) -> Date { date.plus_days(days) else panic("it's a date in 2027") }

// One hotel over both stretches of time. They have to have the same room types and offers.
pub fn joined(take situation: Situation, other: Situation) -> Situation {
  situation.stays.extend(other.stays)
  for at, room_type in other.room_types {
    situation.room_types[at].closures.extend(room_type.closures)
  }

  for at, hotel in other.nearby {
    for each, offer in hotel.offers { situation.nearby[at].offers[each].spare.extend(offer.spare) }
  }

  situation
}

// So many of every room and every stay, as one whole set of stays after another. Each set has its
// own parties.
pub fn multiplied(take situation: Situation, times: u32) -> Situation {
  situation.stays = List
    .filled_by(times, at => at)
    .flat_map(at => situation.stays.map(guest => Stay {
      ..guest,
      id: "{guest.id}*{at}",
      party: guest.party.map(name => "{name}*{at}"),
    }))

  for edit room_type in situation.room_types {
    room_type.rooms *= times
    for edit closure in room_type.closures { closure.rooms *= times }
  }

  for edit hotel in situation.nearby {
    for edit offer in hotel.offers {
      for edit nights in offer.spare { nights.rooms *= times }
    }
  }

  situation
}

pub type Sort = usual | occupied | touring | willing

pub fn Sort.draw(self, seed: u32, stay_count: Int, size: Int) -> Situation {
  match self {
    :usual => some_situation(seed, stay_count, size)
    :occupied => occupied_hotel(seed, stay_count, size)
    :touring => touring_hotel(seed, stay_count, size)
    :willing => willing_hotel(seed, stay_count, size)
  }
}

pub fn Sort.draw_either(
  self,
  seed: u32,
  stay_count: Int,
  size: Int,
  may_return: Bool,
) -> Situation {
  situation = @draw(seed, stay_count, size)
  if may_return { with_returns(situation, seed) } else { situation }
}

// Five types of five rooms, each upgradable to the next. Every room is taken on each of 14 nights,
// but 40% of the guests above the lowest type booked the type below. So upgrades can keep
// everybody.
pub fn full_hotel(seed: u32) -> Situation {
  var rng = random.new(seed), room_types = List<RoomType>(), stays = List<Stay>()
  for level in 0..5 {
    room_types.push(rooms("t{level}", 5))
    if level < 4 { room_types[level].upgrades.push(upgrade("t{level + 1}", 10)) }
    for _ in 0..5 {
      var arrival = 1 - rng.below(3)
      while arrival <= 14 {
        departure = arrival + [1, 1, 2, 2, 3, 3, 4, 5, 7][rng.below(9)]
        booked = if level > 0 and rng.chance(0.4) { level - 1 } else { level }
        priority = max(rng.below(5) - 2, 0)
        stays.push(
          stay("g{stays.size}", "t{booked}", arrival, departure, priority, checked_in: arrival < 1)
        )
        arrival = departure
      }
    }
  }

  rng.shuffle(edit stays)
  Situation { today: day(1), room_types, stays, nearby: [inn("Inn", 5, 80)] }
}

// A full hotel in which nobody needs an upgrade until eight of the lowest rooms close. The guests
// have one priority, and some are in parties or have volunteered.
pub fn closed_floor(seed: u32) -> Situation {
  var rng = random.new(seed), room_types = List<RoomType>(), stays = List<Stay>()
  for level, count in [30, 15, 5] {
    room_types.push(rooms("t{level}", u32(count)))
    if level < 2 { room_types[level].upgrades.push(upgrade("t{level + 1}", 20)) }
    for _ in 0..count {
      var arrival = 1
      while arrival < 7 {
        var guest = stay("g{stays.size}", "t{level}", arrival, arrival + 1 + rng.below(4))
        if rng.chance(0.1) { guest.party = "p{arrival}" }
        guest.volunteer = rng.chance(0.02)
        arrival += time.days_between(guest.arrival, guest.departure)
        stays.push(guest)
      }
    }
  }

  room_types[0].closures.push(closed(8, 2, 4))
  Situation { today: day(1), room_types, stays, nearby: [inn("Inn", u32(6 + rng.below(9)), 80)] }
}

// A party whose rooms here are all closed. Each member was dealt one of a nearby hotel's four room
// types, and that hotel has just those rooms to spare. So they can all be relocated.
pub fn stranded_party(seed: u32, size: Int) -> Situation {
  var rng = random.new(seed), stays = List<Stay>(), dealt = List.filled(4, List.filled(8, u32(0)))
  for number in 0..size {
    arrival = 1 + rng.below(4)
    departure = arrival + 1 + rng.below(4)
    stays.push(stay("g{number}", "single", arrival, departure, party: "p"))
    level = rng.below(dealt.size)
    for night in arrival..departure { dealt[level][night] += 1 }
  }

  offers = List.filled_by(dealt.size, level => Offer {
    room_type: "t{level}",
    spare: List.filled_by(
      8,
      night => spare(dealt[level][night], night, night, some_price(edit rng)),
    ),
  })

  nearby = [Hotel { name: "Inn", offers }]
  Situation { today: day(1), room_types: [rooms("single", 0)], stays, nearby }
}

// A full hotel with a party on top, and a plan in which only the party moves. Each member was dealt
// one of a nearby hotel's three room types, and perhaps a room here from day 3 on. Those rooms are
// the only ones that are free. The party ranks lowest or has volunteered, so that plan is hard to
// beat.
pub fn crowding_party(seed: u32, size: Int, returns: Bool) -> (Situation, List<Itinerary>) {
  var rng = random.new(seed), stays = List<Stay>()
  for room in 0..30 {
    var arrival = 1
    while arrival < 7 {
      departure = min(arrival + 1 + rng.below(4), 7)
      stays.push(stay("g{stays.size}", "t{room % 3}", arrival, departure, rng.below(3)))
      arrival = departure
    }
  }

  var placed =
    stays.map(guest => Itinerary { placement: :housed(OwnRoom { room_type: guest.room_type }) })

  var away = List.filled(3, List.filled(7, u32(0))), here = List.filled(3, List.filled(7, u32(0)))
  volunteer = rng.chance(0.5)
  for number in 0..size {
    (level, offer, arrival) = (rng.below(3), rng.below(3), 1 + rng.below(2))
    departure = arrival + 1 + rng.below(4)
    priority = if volunteer { rng.below(3) } else { -1 }
    stays.push(
      stay("p{number}", "t{level}", arrival, departure, priority, "p", volunteer: volunteer)
    )
    back_level = min(level + rng.below(2), 2)
    for night in arrival..departure {
      if returns and night >= 3 { here[back_level][night] += 1 } else { away[offer][night] += 1 }
    }

    back = Back { date: day(3), room_type: "t{back_level}" }
    placed.push(Itinerary {
      placement: :relocated(NearbyRoom { hotel: "Inn", room_type: "t{offer}" }),
      back: if returns and departure > 3 { back } else { none },
    })
  }

  room_types = List.filled_by(
    3,
    level => rooms(
      "t{level}",
      u32(10 + size),
      if level < 2 { [upgrade("t{level + 1}", some_price(edit rng))] } else { [] },
      List.filled_by(7, night => closed(u32(size) - here[level][night], night, night)),
    ),
  )

  offers = List.filled_by(3, offer => Offer {
    room_type: "t{offer}",
    spare: List.filled_by(
      7,
      night => spare(away[offer][night], night, night, some_price(edit rng)),
    ),
  })

  nearby = [Hotel { name: "Inn", offers }]
  return_cost: Price? = if returns { some_price(edit rng) } else { none }
  (Situation { today: day(1), room_types, stays, nearby, return_cost }, placed)
}

// Each way that a booking may move, by itself or with its group.
pub fn moves_of(problem: Problem, board: Board, booking: Int) -> List<Move> {
  group = problem.bookings[booking].group
  var moves = board.shifts_of(problem, booking)
    + sends_from(problem, group, board.choice_of(problem, booking).site)
  if board.is_unresolved(problem, booking) and problem.groups[group].members.size > 1 {
    moves.push(:shift(booking, 0))
  }

  moves
}

// A plan that overfills nothing, but is made with no regard for harm.
pub fn some_board(problem: Problem, seed: u32) -> Board {
  var rng = random.new(seed), board = Board(problem)
  for _ in 0..8 * problem.bookings.size {
    booking = rng.below(problem.bookings.size)
    moves = moves_of(problem, board, booking)
    move = moves[rng.below(moves.size)]
    if move is :send(_, :nowhere) { continue }
    board.play(problem, move)
    if board.overfull.is_empty() { board.keep(problem) } else { board.undo_to(problem, 0) }
  }

  board
}

pub fn careless_plan(situation: Situation, seed: u32) -> List<Itinerary> {
  problem = Problem(situation)
  explain.itineraries(situation, problem, some_board(problem, seed))
}
