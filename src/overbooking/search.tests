// These try the limited search alone, since the exhaustive search and the remedies would cover for
// its slips in a hotel that's small enough to test.
import random
import ./drawn { full_hotel, some_situation }
import ./explain
import ./model
import ./plan { OwnRoom, Placement }
import ./samples { day, inn }
import ./situation { Situation, Stay }

fn placements(situation: Situation) -> List<Placement> {
  problem = Problem(situation)
  explain.placements(situation, problem, limited_search(problem).board)
}

// Without reshuffle.stet, about one of these in thirty lost a guest.
test "upgrades keep everybody in a hotel that's full on every night" {
  set_time_limit(120s)
  expect placements(full_hotel(u32(each(0..150)))).all(placement => placement is :housed(_))
}

// It's a limited search, and as of now it misses in 1 of these 500.
test "the limited search nearly always loses the same ranks as the best plan does" {
  set_time_limit(120s)
  var missed = List<Int>()
  for seed in 0..500 {
    situation = some_situation(u32(seed), 6, 2)
    best = model.least_badness(situation) else panic("everybody can be unresolved")
    losses = 2 * situation.stays.size
    if model.badness(situation, placements(situation))[..losses] != best[..losses] {
      missed.push(seed)
    }
  }

  expect missed.size <= 1
}

// If no two guests have the same rank, the best plan serves them one by one from the highest down.
// So it's known for a hotel of any size, wherever there's an easy way to tell who fits.
fn ranked_hotel(seed: u32, stay_count: Int, size: Int) -> Situation {
  var situation = some_situation(seed, stay_count, size), rng = random.new(seed)
  var priorities = List.filled_by(stay_count, at => at - 50)
  rng.shuffle(edit priorities)
  for at, priority in priorities { situation.stays[at].priority = priority }
  situation
}

fn highest_first(stays: [Stay]) -> List<Int> {
  List
    .filled_by(stays.size, at => at)
    .sorted_by(at => (stays[at].checked_in, stays[at].needs_accessible, stays[at].priority))
    .reversed()
}

test "with no upgrades, guests and parties keep their rooms strictly in order of rank" {
  set_time_limit(120s)
  var situation = ranked_hotel(u32(each(0..8)), 200, 40)
  for edit room_type in situation.room_types { room_type.upgrades.clear() }
  for edit stay in situation.stays {
    if stay.checked_in { stay.party = none }
  }

  situation.nearby = [inn("Inn", each(0, 200), 80, accessible: true)]
  var expected = List.filled(situation.stays.size, Placement.unresolved)
  for at in highest_first(situation.stays) {
    var with_them = copy expected
    members = model.bound_to(situation, at)
    for member in members { with_them[member] = model.as_booked(situation.stays[member]) }
    if members.all(member => has_room(situation, with_them, member)) { expected = with_them }
  }

  expect expected.has(:unresolved)
  expect placements(situation).map(is_housed) == expected.map(is_housed)
}

fn is_housed(placement: Placement) -> Bool { placement is :housed(_) }

fn has_room(situation: Situation, placed: [Placement], at: Int) -> Bool {
  model.nights_left(situation, situation.stays[at])
    .all(night => model.rooms_left(situation, placed, placed[at], night) >= 0)
}

test "on one night, guests are housed and then relocated strictly in order of rank" {
  set_time_limit(120s)
  var situation = ranked_hotel(u32(each(0..12)), 150, 50)
  for edit stay in situation.stays {
    stay = Stay { ..stay, arrival: day(1), departure: day(2), party: none }
  }

  spare_rooms = each(0, 20)
  situation.nearby = [inn("Inn", u32(spare_rooms), 80, accessible: true)]
  var housed = List<Stay>(), relocated = 0
  found = placements(situation)
  for at in highest_first(situation.stays) {
    stay = situation.stays[at]
    if all_fit(situation, housed + [stay]) {
      housed.push(stay)
      expect found[at] is :housed(_)
    } else if relocated < spare_rooms and not stay.checked_in {
      relocated += 1
      expect found[at] is :relocated(_)
    } else {
      expect found[at] is :unresolved
    }
  }
}

// By Hall's theorem, they fit on day 1 unless some set of room types has fewer rooms than guests
// who can only have those types.
fn all_fit(situation: Situation, guests: [Stay]) -> Bool {
  types = situation.room_types.map(each => Placement.housed(OwnRoom { room_type: each.name }))
  permitted =
    guests.map(guest => model.options(situation, guest).map(option => option.0).filter(is_housed))
  var sets: List<List<Placement>> = [[]]
  for room in types { sets.append(sets.map(set => set + [room])) }
  sets.all(set => {
    permitted.count(rooms => rooms.all(room => set.has(room)))
      <= set.sum(room => model.rooms_for(situation, room, day(1)))
  })
}
