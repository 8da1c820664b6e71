// These try the limited search alone, since the exhaustive search and the remedies would cover for
// its slips in a hotel that's small enough to test.
import random
import ../itinerary { Itinerary }
import ../plan { OwnRoom, Placement }
import ../situation { Hotel, Offer, Price, Situation, Stay }
import ../testing/drawn { Sort, full_hotel, some_situation, stranded_party }
import ../testing/model { no_room }
import ../testing/plans { placements }
import ../testing/samples { back_on, closed, day, hotel_with, inn, rooms, spare, stay }
import ./explain
import ./separate { plan_for }
import ./strategy { Solution }

// What the limited search makes of a hotel, with no other method's help.
fn searched(situation: Situation, max_work: Int = usual_max_work) -> List<Itinerary> {
  whole_stays = Problem(Situation { ..situation, return_cost: none })
  board = from_scratch(whole_stays, max_work).board
  if situation.return_cost is none { return explain.itineraries(situation, whole_stays, board) }
  problem = Problem(situation)
  first = Solution { problem: whole_stays, board, is_surely_best: false }
  explain.itineraries(situation, problem, resume(problem, first.board_for(problem), max_work).board)
}

// Without reshuffle.stet, about one of these in thirty lost a guest.
test "upgrades keep everybody in a hotel that's full on every night" {
  set_time_limit(120s)
  expect searched(full_hotel(u32(each(0..150)))).all(is_housed)
}

test "a party that just fits in a nearby hotel goes there, however much work is left" {
  set_time_limit(120s)
  max_work = each(usual_max_work, 0)
  var unresolved = List<Int>()
  for seed in 0..300 {
    problem = Problem(stranded_party(u32(seed), 10 + seed % 60))
    if from_scratch(problem, max_work).board.site_of(problem, 0) != :nearby(0) {
      unresolved.push(seed)
    }
  }

  expect unresolved == []
}

test "a party that just fits nearby goes there, although some of it could be housed" {
  set_time_limit(120s)
  (seed, max_work) = (each(0..60), each(usual_max_work, 0))
  var situation = stranded_party(u32(seed), 10 + seed)
  situation.room_types[0].rooms = u32(situation.stays.size / 8)
  problem = Problem(situation)
  expect from_scratch(problem, max_work).board.site_of(problem, 0) == :nearby(0)
}

// With one room type and one rank, serving the earliest departures first houses the most guests.
test "parties are divided if that houses more guests" {
  set_time_limit(120s)
  var rng = random.new(u32(each(0..12)))
  stays = List.filled_by(100, at => {
    arrival = 1 + rng.below(8)
    stay("g{at}", "single", arrival, arrival + 1 + rng.below(4), party: "p{rng.below(30)}")
  })

  situation = hotel_with([rooms("single", 15)], stays)
  var best = List.filled(stays.size, no_room)
  for at in List.filled_by(stays.size, each => each).sorted_by(each => stays[each].departure) {
    best[at] = model.unchanged(stays[at])
    if not has_room(situation, best, at) { best[at] = no_room }
  }

  expect searched(situation).count(is_housed) == best.count(is_housed)
}

test "no party is divided while enough guests of its rank travel alone" {
  set_time_limit(120s)
  (seed, have_arrived) = (each(0..8), each(false, true))
  var rng = random.new(u32(seed))
  var stays = List.filled_by(25, at => stay("alone{at}", "single", 2, 3))
  for at in 0..80 {
    stays.push(stay("g{at}", "single", 2, 3, party: "p{at % 20}"))
  }

  for at in 0..20 {
    stays.push(stay("leader{at}", "single", 1, 2, party: "p{at}", checked_in: have_arrived))
  }

  rng.shuffle(edit stays)
  situation = hotel_with([rooms("single", u32(80 + 3 * seed))], stays)
  found = searched(situation)
  expect found.count(each => each == no_room) == 25 - 3 * seed
  expect model.divided_parties(situation, found) == 0
}

test "a search that's out of work relocates a party before lower ranks take its rooms" {
  seed = each(23, 55, 58, 97, 101)
  var situation = stranded_party(u32(seed), 10 + seed % 60)
  situation.stays.push(stay("low", "single", 3, 4, priority: -1))
  problem = Problem(situation)
  expect from_scratch(problem, max_work: 0).board.site_of(problem, 0) == :nearby(0)
}

// The limits are what it achieves today, so that a change which makes it worse is noticed.
test "the limited search nearly always finds the best plan" {
  set_time_limit(120s)
  sort = each(Sort.all)
  var worse = List<Int>(), worse_losses = List<Int>()
  for seed in 0..500 {
    situation = sort.draw(u32(seed), 6, 2)
    best = model.least_badness(situation) else panic("everybody can be unresolved")
    found = model.badness(situation, searched(situation))
    losses = 2 * situation.stays.size + 2  // The unresolved, divided parties and the relocated.
    if found != best { worse.push(seed) }
    if found[..losses] != best[..losses] { worse_losses.push(seed) }
  }

  expect worse_losses.size <= 1
  expect worse.size <= 2
}

// The whole search says what's best here, since the model is too slow for ten stays.
test "the limited search nearly always finds the best plan with returns" {
  set_time_limit(120s)
  sort = each(Sort.all)
  var worse = List<Int>(), with_a_return = 0
  for seed in 0..300 {
    situation = sort.draw_either(u32(seed), 10, 3, true)
    plan = plan_for(situation)
    expect plan.is_surely_best
    best = placements(plan)
    if best.any(each => each.back is not none) { with_a_return += 1 }
    found = searched(situation)
    if model.badness(situation, found) != model.badness(situation, best) { worse.push(seed) }
  }

  expect with_a_return >= 15
  expect worse.size <= 3
}

// The party's own rooms open on day 7, for the last night of its longest stays.
test "a party that just fits nearby until its rooms open goes there, and returns" {
  set_time_limit(120s)
  (seed, may_stay_away, max_work) = (each(0..60), each(false, true), each(usual_max_work, 0))
  var situation = stranded_party(u32(seed), 10 + seed)
  size = u32(situation.stays.size)
  situation.room_types = [rooms("single", size, closures: [closed(size, 1, 6)])]
  situation.return_cost = 0
  for edit offer in situation.nearby[0].offers {
    for edit nights in offer.spare { nights.price_per_night = 80 }
    if not may_stay_away { offer.spare.retain(nights => nights.last_night < day(7)) }
  }

  for at, found in searched(situation, max_work) {
    expect found.placement is :relocated(_)
    expect found.back?.date == if day(7) < situation.stays[at].departure { day(7) } else { none }
  }
}

test "the limited search sends the guests whom a return suits, in place of shorter stays" {
  // The inn only has day 2. The stays that begin on day 1 can't go there, and a night is cheaper
  // than a night and a return.
  var stays = List.filled_by(30, at => stay("early{at}", "single", 1, 3))
  stays.append(List.filled_by(30, at => stay("week{at}", "single", 2, 5 + at % 5)))
  stays.append(List.filled_by(5, at => stay("night{at}", "single", 2, 3)))
  var rng = random.new(u32(each(0..3)))
  rng.shuffle(edit stays)
  offer = Offer { room_type: "double", spare: [spare(20, 2, each(2, 9), 100)] }
  room_types = [rooms("single", 65, closures: [closed(20, 2, 2)])]
  situation = Situation {
    ..hotel_with(room_types, stays, [Hotel { name: "Inn", offers: [offer] }]),
    return_cost: 25,
  }

  found = searched(situation)
  expect not found.has(no_room) and found.count(is_housed) == 45
  expect found.count(each => each == back_on(3, "single")) == 15
}

test "guests are housed by their party's highest rank, and then by its last departure" {
  stays = [
    stay("late", "single", 1, 9),
    stay("early", "single", 1, 3),
    stay("aide", "single", 1, 2, priority: -1, party: "p"),
    stay("envoy", "single", 1, 9, priority: 1, party: "p"),
    stay("in", "single", 0, 9, priority: -1, checked_in: true),
  ]

  problem = Problem(hotel_with([rooms("single", 1)], stays))
  expect housing_order(problem).map(group => problem.groups[group].members)
    == [[4], [2, 3], [1], [0]]
}

test "a relocated guest changes places with one of the same rank who costs less to relocate" {
  stays = [stay("long", "single", 1, 9), stay("short", "single", 2, 3)]
  problem = Problem(hotel_with([rooms("single", 1)], stays, [inn("Inn", 1, 80)]))

  // Choice 0 is the booked room, and choice 1 the inn.
  var board = Board(problem)
  for booking, choice in [1, 0] { board.choose(problem, booking, choice) }
  board.keep(problem)

  var search = LimitedSearch { board, order: [0, 1], tried_at: [-1, -1], max_work: usual_max_work }
  search.refine(problem)
  expect search.board.chosen == [0, 1]
}

// If no two guests have the same rank, the best plan serves them one by one from the highest down.
// So it's known for a hotel of any size, wherever there's an easy way to tell who fits.
fn ranked_hotel(seed: u32, stay_count: Int, size: Int) -> Situation {
  var situation = some_situation(seed, stay_count, size), rng = random.new(seed)
  var priorities = List.filled_by(stay_count, at => at - 50)
  rng.shuffle(edit priorities)
  for at, priority in priorities { situation.stays[at].priority = priority }
  situation
}

fn highest_first(stays: [Stay]) -> List<Int> {
  List
    .filled_by(stays.size, at => at)
    .sorted_by(at => (stays[at].checked_in, stays[at].needs_accessible, stays[at].priority))
    .reversed()
}

test "with no upgrades, guests and parties keep their rooms strictly in order of rank" {
  set_time_limit(120s)
  var situation = ranked_hotel(u32(each(0..8)), 200, 40)
  for edit room_type in situation.room_types { room_type.upgrades.clear() }
  for edit guest in situation.stays {
    if guest.checked_in { guest.party = none }
  }

  // With no room nearby, the members of a party are served one by one.
  has_inn = each(false, true)
  situation.nearby = [inn("Inn", if has_inn { 200 } else { 0 }, 80, accessible: true)]
  var expected = List.filled(situation.stays.size, no_room)
  for at in highest_first(situation.stays) {
    var with_them = copy expected
    members: List<Int> = if has_inn { model.bound_to(situation, at) } else { [at] }
    for member in members { with_them[member] = model.unchanged(situation.stays[member]) }
    if members.all(member => has_room(situation, with_them, member)) { expected = with_them }
  }

  expect expected.has(no_room)
  expect searched(situation).map(is_housed) == expected.map(is_housed)
}

// Volunteers can always make way, so the others are housed as if there were none.
test "with room nearby, volunteers cost no other guest their room" {
  set_time_limit(120s)
  seed = u32(each(0..8))
  var situation = full_hotel(seed), rng = random.new(seed)
  situation.nearby = [inn("Inn", 99, 80)]

  // Upgrades can keep everybody but these.
  for at in 0..60 {
    arrival = 1 + rng.below(14)
    situation.stays.push(
      stay("v{at}", "t{rng.below(5)}", arrival, arrival + 1 + rng.below(3), 9, volunteer: true)
    )
  }

  for at, found in searched(situation) {
    expect is_housed(found) or (situation.stays[at].volunteer and found != no_room)
  }
}

test "on one night, volunteers go first, but keep their rank in who is unresolved" {
  set_time_limit(120s)
  (seed, spare_rooms) = (each(0..4), each(10, 40, 90))
  var rng = random.new(u32(seed))
  var stays =
    List.filled_by(150, at => stay("g{at}", "single", 1, 2, at, volunteer: rng.chance(0.2)))
  rng.shuffle(edit stays)
  found = searched(hotel_with([rooms("single", 90)], stays, [inn("Inn", u32(spare_rooms), 80)]))

  without_a_bed = max(60 - spare_rooms, 0)
  leaving = stays
    .filter(guest => guest.priority >= without_a_bed)
    .sorted_by(guest => (not guest.volunteer, guest.priority))[..60 - without_a_bed]
  for at, guest in stays {
    expect (found[at] == no_room) == (guest.priority < without_a_bed)
    if not guest.volunteer {
      expect (found[at].placement is :relocated(_)) == leaving.has(guest)
    }
  }

  expect found.count(is_housed) == 90
}

fn is_housed(itinerary: Itinerary) -> Bool { itinerary.placement is :housed(_) }

fn has_room(situation: Situation, placed: [Itinerary], at: Int) -> Bool {
  model.nights_left(situation, situation.stays[at])
    .all(night => not model.is_overfilled(situation, placed, placed[at].placement, night))
}

test "on one night, guests are housed and then relocated strictly in order of rank" {
  set_time_limit(120s)
  var situation = ranked_hotel(u32(each(0..12)), 150, 50)
  for edit guest in situation.stays {
    guest = Stay { ..guest, arrival: day(1), departure: day(2), party: none }
  }

  spare_rooms = each(0, 20)
  situation.nearby = [inn("Inn", u32(spare_rooms), 80, accessible: true)]
  var housed = List<Stay>(), relocated = 0
  found = searched(situation)
  for at in highest_first(situation.stays) {
    guest = situation.stays[at]
    if all_fit(situation, housed + [guest]) {
      housed.push(guest)
      expect found[at].placement is :housed(_)
    } else if relocated < spare_rooms and not guest.checked_in {
      relocated += 1
      expect found[at].placement is :relocated(_)
    } else {
      expect found[at].placement is :unresolved
    }
  }
}

// By Hall's theorem, they fit on day 1 unless some set of room types has fewer rooms than guests
// who can only have those types.
fn all_fit(situation: Situation, guests: [Stay]) -> Bool {
  types = situation.room_types.map(each => Placement.housed(OwnRoom { room_type: each.name }))
  permitted =
    guests.map(guest => model.options(situation, guest).map(option => option.0).filter(is_housed))
  var sets: List<List<Placement>> = [[]]
  for room in types { sets.append(sets.map(set => set + [room])) }
  sets.all(set => {
    permitted.count(mine => mine.all(room => set.has(room.placement)))
      <= set.sum(room => model.rooms_for(situation, room, day(1)))
  })
}
