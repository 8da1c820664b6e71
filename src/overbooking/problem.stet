// A situation as the search sees it, with numbers in place of names and dates.
//
// A *pool* is a room type, here or nearby. A *period* is a run of nights in which nothing begins or
// ends, so that a long stay is no more work than a short one. A *cell* is one pool in one period.
import time { Date }
import ./situation { Offer, Situation, Stay }

pub type Site = here | nearby(hotel: Int) | nowhere

pub data Problem {
  pools: List<Pool>,  // Our own room types come first, in the situation's order.
  periods: List<Period>,
  rooms: List<Int>,         // For each cell.
  bookings: List<Booking>,  // For each stay, in the same order.
  groups: List<Group>,
  parties: List<List<Int>>,  // The bookings of each party that has several with a night left.
  rank_count: Int,
}

pub data Pool { site: Site, room_type: Text }
pub data Period { first_night: Date, nights: Int, bookings: List<Int> = [] }

pub data Booking {
  first_period: Int,
  end_period: Int,
  group: Int,
  party: Int? = none,
  kind: Int,  // Bookings of one kind can stand in for each other, so only one has to be tried.
  rank: Int,  // Rank 0 is the last to lose a room.
  priorities_above: Int,  // How many different priorities are higher than the guest's.
  checked_in: Bool,
  // The booked room comes first, and being unresolved last. Each nearby hotel's rooms are in order
  // of their cost.
  choices: List<Choice>,
}

pub data Choice { site: Site, pool: Int?, cents: Int }

// Bookings that are only relocated together, and the sites that have a choice for all of them.
// Unless they're relocated, each of them is here or nowhere.
pub data Group { members: List<Int>, sites: List<Site> }

pub fn Problem.cell(self, pool: Int, period: Int) -> Int { period * @pools.size + pool }

pub fn Problem.pool_of(self, cell: Int) -> Int { cell % @pools.size }

pub fn Problem.period_of(self, cell: Int) -> Int { cell / @pools.size }

// A group ranks as its highest member does.
pub fn Problem.rank_of(self, group: Int) -> Int {
  @groups[group].members.map(member => @bookings[member].rank).min()
    else panic("a group has a member")
}

pub fn Booking.booked_pool(self) -> Int {
  @choices[0].pool else panic("the first choice is the booked room")
}

// Whether the guest has checked in, and this choice has or holds the room that they booked.
pub fn Booking.resides_by(self, choice: Int) -> Bool {
  @checked_in and (choice == 0 or choice == @unresolved_choice())
}

pub fn Booking.unresolved_choice(self) -> Int { @choices.size - 1 }

pub fn Booking.first_choice_at(self, site: Site) -> Int {
  @choices.find_where(choice => choice.site == site)
    else panic("a group's site has a choice for each member")
}

// The situation has to be free of mistakes.
pub fn Problem.new(situation: Situation) -> Problem {
  var problem = Problem {
    pools: situation.room_types.map(room_type => Pool { site: :here, room_type: room_type.name }),
    periods: periods_of(situation),
    rooms: [],
    bookings: [],
    groups: [],
    parties: [],
    rank_count: 0,
  }

  for at, hotel in situation.nearby {
    for offer in hotel.offers {
      problem.pools.push(Pool { site: :nearby(at), room_type: offer.room_type })
    }
  }

  offers = situation.nearby.flat_map(hotel => hotel.offers)
  for period in problem.periods {
    night = period.first_night
    for room_type in situation.room_types { problem.rooms.push(room_type.open_rooms(night)) }
    for offer in offers { problem.rooms.push(offer.spare_on(night)?.rooms else 0) }
  }

  problem.add_bookings(situation, offers)
  problem.find_parties(situation)
  problem.find_kinds()
  problem
}

fn periods_of(situation: Situation) -> List<Period> {
  var days = Set<Int>()
  for stay in situation.stays {
    days.extend([stay.arrival.day_number(), stay.departure.day_number()])
  }

  last_departure = days.keys().max() else return []
  for room_type in situation.room_types {
    for closure in room_type.closures {
      days.extend([closure.first_night.day_number(), closure.last_night.day_number() + 1])
    }
  }

  for hotel in situation.nearby {
    for spare in hotel.offers.flat_map(offer => offer.spare) {
      days.extend([spare.first_night.day_number(), spare.last_night.day_number() + 1])
    }
  }

  today = situation.today.day_number()
  days.add(today)
  edges = days.keys().filter(day => today <= day <= last_departure).sorted()
  var periods = List<Period>()
  for at in 1..edges.size {
    first_night = Date.from_day_number(edges[at - 1])
    periods.push(Period { first_night, nights: edges[at] - edges[at - 1] })
  }

  periods
}

// A guest with a greater standing keeps a room ahead of one with less.
fn standing(stay: Stay) -> (Bool, Bool, Int) {
  (stay.checked_in, stay.needs_accessible, stay.priority)
}

fn Problem.add_bookings(edit self, situation: Situation, offers: [Offer]) {
  standings = Set.of(situation.stays.map(standing)).keys().sorted().reversed()
  priorities = Set.of(situation.stays.map(stay => stay.priority)).keys().sorted().reversed()
  @rank_count = standings.size

  var arrived_parties = Set<Text>(), party_groups = Map<Text, Int>()
  for stay in situation.stays {
    if stay.checked_in and stay.party_on(situation.today) is some(party) {
      arrived_parties.add(party)
    }
  }

  for at, stay in situation.stays {
    first_period = @periods.partition_point(period => period.first_night < stay.arrival)
    end_period = @periods.partition_point(period => period.first_night < stay.departure)
    for period in first_period..end_period { @periods[period].bookings.push(at) }

    // A party that has begun to check in can't leave, so its members needn't move as a group.
    var group = @groups.size, must_stay = stay.checked_in or stay.is_over(situation.today)
    if stay.party_on(situation.today) is some(party) {
      must_stay = arrived_parties.has(party)
      if not must_stay { group = party_groups.get_or_insert(party, group) }
    }

    periods = @periods[first_period..end_period]
    var choices = choices_here(situation, stay, periods.sum(period => period.nights))
    if not must_stay { choices.append(@choices_nearby(offers, stay, periods)) }
    choices.push(Choice { site: :nowhere, pool: none, cents: 0 })

    @join_group(group, at, choices)
    @bookings.push(Booking {
      first_period,
      end_period,
      group,
      kind: at,
      rank: standings.partition_point(other => other > standing(stay)),
      priorities_above: priorities.partition_point(other => other > stay.priority),
      checked_in: stay.checked_in,
      choices,
    })
  }
}

fn Problem.find_parties(edit self, situation: Situation) {
  var by_name = Map<Text, List<Int>>()
  for at, stay in situation.stays {
    if stay.party_on(situation.today) is some(name) { by_name.get_or_insert(name, []).push(at) }
  }

  @parties = by_name.values().filter(members => members.size > 1)
  for party, members in @parties {
    for member in members { @bookings[member].party = party }
  }
}

// What two bookings of one kind have in common.
data Traits { booked_pool: Int, periods: (Int, Int), rank: Int, party: Int? }

// A kind is named after its first booking.
fn Problem.find_kinds(edit self) {
  var kinds = Map<Traits, Int>()
  for at in 0..@bookings.size {
    edit booking = @bookings[at]
    traits = Traits {
      booked_pool: booking.booked_pool(),
      periods: (booking.first_period, booking.end_period),
      rank: booking.rank,
      party: booking.party,
    }

    booking.kind = kinds.get_or_insert(traits, at)
  }
}

fn Problem.join_group(edit self, group: Int, booking: Int, choices: [Choice]) {
  if group == @groups.size {
    var sites = choices.map(choice => choice.site)
    sites.dedup()
    @groups.push(Group { members: [], sites })
  }

  @groups[group].members.push(booking)
  @groups[group].sites.retain(site => choices.any(choice => choice.site == site))
}

fn choices_here(situation: Situation, stay: Stay, nights: Int) -> List<Choice> {
  booked = find_pool(situation, stay.room_type)
  var choices: List<Choice> = [Choice { site: :here, pool: booked, cents: 0 }]
  for upgrade in situation.room_types[booked].upgrades {
    pool = find_pool(situation, upgrade.to)
    if stay.needs_accessible and not situation.room_types[pool].accessible { continue }
    choices.push(Choice { site: :here, pool, cents: upgrade.cost_per_night.units * nights })
  }

  choices
}

fn find_pool(situation: Situation, name: Str) -> Int {
  situation.room_types.find_where(room_type => room_type.name == name)
    else panic("an unknown room type is a mistake")
}

fn Problem.choices_nearby(self, offers: [Offer], stay: Stay, periods: [Period]) -> List<Choice> {
  var choices = List<Choice>()
  for at, offer in offers {
    if stay.needs_accessible and not offer.accessible { continue }
    if not offer.may_replace(stay.room_type) { continue }
    pool = @pools.size - offers.size + at
    cents = cost_of(offer, periods) else continue
    choices.push(Choice { site: @pools[pool].site, pool, cents })
  }

  choices
    .chunks_by(choice => choice.site)
    .flat_map(hotel => hotel.sorted_by(choice => choice.cents))
}

// Returns none if there's a night with no room to spare.
fn cost_of(offer: Offer, periods: [Period]) -> Int? {
  var cents = 0
  for period in periods {
    spare = try offer.spare_on(period.first_night)
    if spare.rooms == 0 { return none }
    cents += spare.price_per_night.units * period.nights
  }

  cents
}
