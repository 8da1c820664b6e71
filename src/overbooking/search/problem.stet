// A situation as the search sees it, with numbers in place of names and dates.
//
// A *pool* is a room type, here or nearby. A *period* is a run of nights in which nothing begins or
// ends, so that a long stay is no more work than a short one. A *cell* is one pool in one period.
import time { Date }
import ../situation { Offer, Price, Situation, Stay }

pub type Site =
  | here
  | nearby(hotel: Int)
  | returning(hotel: Int, period: Int)  // Nearby, and then here from that period on.
  | nowhere

pub data Problem {
  pools: List<Pool>,  // Our own room types come first, in the situation's order.
  periods: List<Period>,
  rooms: List<Int>,         // For each cell.
  bookings: List<Booking>,  // For each stay, in the same order.
  groups: List<Group>,
  parties: List<List<Int>>,  // The bookings of each party that has several with a night left.
  rank_count: Int,
}

pub data Pool { site: Site, room_type: Text }
pub data Period { first_night: Date, nights: Int, bookings: List<Int> = [] }

pub data Booking {
  first_period: Int,
  end_period: Int,
  group: Int,
  party: Int? = none,
  kind: Int,  // Bookings of one kind can stand in for each other, so only one has to be tried.
  rank: Int,  // Rank 0 is the last to lose a room.
  priorities_above: Int,  // How many different priorities are higher than the guest's.
  checked_in: Bool,
  may_return: Bool,
  volunteer: Bool,
  // The booked room comes first, returns come after whole stays, and being unresolved is last. A
  // site's choices are together, and those that are away are in order of their harm.
  choices: List<Choice>,
}

// At a site that returns, a member of a party who has left by then has no `back`.
pub data Choice { site: Site, pool: Int?, cents: Int, back: Return? = none }

pub data Return { period: Int, pool: Int, nights_away: Int }

// Bookings that are only relocated together, and the sites that have a choice for all of them.
// Unless they're relocated, each of them is here or nowhere.
pub data Group { members: List<Int>, sites: List<Site>, earliest_return: Int? = none }

pub fn Site.is_away(self) -> Bool { self is :nearby(_) | :returning(_, _) }

// The period has to be one of the booking's.
pub fn Choice.pool_in(self, period: Int) -> Int? {
  if @back is some(back) and back.period <= period { back.pool } else { @pool }
}

pub fn Choice.takes(self, problem: Problem, cell: Int) -> Bool {
  @pool_in(problem.period_of(cell)) == problem.pool_of(cell)
}

pub fn Problem.cell(self, pool: Int, period: Int) -> Int { period * @pools.size + pool }

pub fn Problem.pool_of(self, cell: Int) -> Int { cell % @pools.size }

pub fn Problem.period_of(self, cell: Int) -> Int { cell / @pools.size }

// A group ranks as its highest member does.
pub fn Problem.rank_of(self, group: Int) -> Int {
  @groups[group].members.map(member => @bookings[member].rank).min()
    else panic("a group has a member")
}

pub fn Booking.booked_pool(self) -> Int {
  @choices[0].pool else panic("the first choice is the booked room")
}

// Whether the guest has checked in, and this choice has or holds the room that they booked.
pub fn Booking.resides_by(self, choice: Int) -> Bool {
  @checked_in and (choice == 0 or choice == @unresolved_choice())
}

pub fn Booking.unresolved_choice(self) -> Int { @choices.size - 1 }

pub fn Booking.first_choice_at(self, site: Site) -> Int {
  match site {
    :here => 0
    :nearby(_) => @choices.find_where(choice => choice.site == site)
      else panic("a group's site has a choice for each member")

    // A long stay has thousands of these, in order of period and then of hotel.
    :returning(hotel, period) => @choices.partition_point(choice => match choice.site {
      :here | :nearby(_) => true
      :returning(other_hotel, other_period) => (other_period, other_hotel) < (period, hotel)
      :nowhere => false
    })
    :nowhere => @unresolved_choice()
  }
}

// The choices at the same site as this one are those in `first..end`.
pub fn Booking.choices_beside(self, choice: Int) -> (Int, Int) {
  site = @choices[choice].site
  var first = choice, end = choice + 1
  while first > 0 and @choices[first - 1].site == site { first -= 1 }
  while end < @choices.size and @choices[end].site == site { end += 1 }
  (first, end)
}

// The situation has to be free of mistakes.
pub fn Problem.new(situation: Situation) -> Problem {
  var problem = Problem {
    pools: situation.room_types.map(room_type => Pool { site: :here, room_type: room_type.name }),
    periods: periods_of(situation),
    rooms: [],
    bookings: [],
    groups: [],
    parties: [],
    rank_count: 0,
  }

  for at, hotel in situation.nearby {
    for offer in hotel.offers {
      problem.pools.push(Pool { site: :nearby(at), room_type: offer.room_type })
    }
  }

  offers = situation.nearby.flat_map(hotel => hotel.offers)
  for period in problem.periods {
    night = period.first_night
    for room_type in situation.room_types { problem.rooms.push(room_type.open_rooms(night)) }
    for offer in offers { problem.rooms.push(offer.spare_on(night)?.rooms else 0) }
  }

  problem.add_bookings(situation, offers)
  if situation.return_cost is some(cost) {
    for group in 0..problem.groups.size {
      problem.add_returns(situation, offers, group, cost)
      problem.drop_small_sites(group)
    }
  }

  problem.find_parties(situation)
  problem.find_kinds()
  problem
}

fn periods_of(situation: Situation) -> List<Period> {
  var days = Set<Int>()
  for stay in situation.stays {
    days.extend([stay.arrival.day_number(), stay.departure.day_number()])
  }

  last_departure = days.keys().max() else return []
  for room_type in situation.room_types {
    for closure in room_type.closures {
      days.extend([closure.first_night.day_number(), closure.last_night.day_number() + 1])
    }
  }

  for hotel in situation.nearby {
    for spare in hotel.offers.flat_map(offer => offer.spare) {
      days.extend([spare.first_night.day_number(), spare.last_night.day_number() + 1])
    }
  }

  today = situation.today.day_number()
  days.add(today)

  // A return needs a night away before it. Any other return in the middle of a period fits and
  // costs no more on that night, or at one of the period's ends.
  if situation.return_cost is not none {
    for stay in situation.stays { days.add(max(today, stay.arrival.day_number()) + 1) }
  }

  edges = days.keys().filter(day => today <= day <= last_departure).sorted()
  var periods = List<Period>()
  for at in 1..edges.size {
    first_night = Date.from_day_number(edges[at - 1])
    periods.push(Period { first_night, nights: edges[at] - edges[at - 1] })
  }

  periods
}

// A guest with a greater standing keeps a room ahead of one with less.
fn standing(stay: Stay) -> (Bool, Bool, Int) {
  (stay.checked_in, stay.needs_accessible, stay.priority)
}

fn Problem.add_bookings(edit self, situation: Situation, offers: [Offer]) {
  standings = Set.of(situation.stays.map(standing)).keys().sorted().reversed()
  priorities = Set.of(situation.stays.map(stay => stay.priority)).keys().sorted().reversed()
  @rank_count = standings.size

  var arrived_parties = Set<Text>(), party_groups = Map<Text, Int>()
  for stay in situation.stays {
    if stay.checked_in and stay.party_on(situation.today) is some(party) {
      arrived_parties.add(party)
    }
  }

  for at, stay in situation.stays {
    first_period = @periods.partition_point(period => period.first_night < stay.arrival)
    end_period = @periods.partition_point(period => period.first_night < stay.departure)
    for period in first_period..end_period { @periods[period].bookings.push(at) }

    // A party that has begun to check in can't leave, so its members needn't move as a group.
    var group = @groups.size, must_stay = stay.checked_in or stay.is_over(situation.today)
    if stay.party_on(situation.today) is some(party) {
      must_stay = arrived_parties.has(party)
      if not must_stay { group = party_groups.get_or_insert(party, group) }
    }

    periods = @periods[first_period..end_period]
    var choices = choices_here(situation, stay, periods.sum(period => period.nights))
    if not must_stay { choices.append(@choices_nearby(offers, stay, periods)) }
    choices.push(Choice { site: :nowhere, pool: none, cents: 0 })

    @join_group(group, at, choices)
    @bookings.push(Booking {
      first_period,
      end_period,
      group,
      kind: at,
      rank: standings.partition_point(other => other > standing(stay)),
      priorities_above: priorities.partition_point(other => other > stay.priority),
      checked_in: stay.checked_in,
      may_return: situation.return_cost is not none and not must_stay and not stay.no_return,
      volunteer: stay.volunteer,
      choices,
    })
  }
}

fn Problem.find_parties(edit self, situation: Situation) {
  var by_name = Map<Text, List<Int>>()
  for at, stay in situation.stays {
    if stay.party_on(situation.today) is some(name) { by_name.get_or_insert(name, []).push(at) }
  }

  @parties = by_name.values().filter(members => members.size > 1)
  for party, members in @parties {
    for member in members { @bookings[member].party = party }
  }
}

// What two bookings of one kind have in common.
data Traits {
  booked_pool: Int,
  periods: (Int, Int),
  rank: Int,
  party: Int?,
  may_return: Bool,
  volunteer: Bool,
}

// A kind is named after its first booking.
fn Problem.find_kinds(edit self) {
  var kinds = Map<Traits, Int>()
  for at in 0..@bookings.size {
    edit booking = @bookings[at]
    traits = Traits {
      booked_pool: booking.booked_pool(),
      periods: (booking.first_period, booking.end_period),
      rank: booking.rank,
      party: booking.party,
      may_return: booking.may_return,
      volunteer: booking.volunteer,
    }

    booking.kind = kinds.get_or_insert(traits, at)
  }
}

fn Problem.join_group(edit self, group: Int, booking: Int, choices: [Choice]) {
  if group == @groups.size {
    var sites = choices.map(choice => choice.site)
    sites.dedup()
    @groups.push(Group { members: [], sites })
  }

  @groups[group].members.push(booking)
  @groups[group].sites.retain(site => choices.any(choice => choice.site == site))
}

fn choices_here(situation: Situation, stay: Stay, nights: Int) -> List<Choice> {
  booked = find_pool(situation, stay.room_type)
  var choices: List<Choice> = [Choice { site: :here, pool: booked, cents: 0 }]
  for upgrade in situation.room_types[booked].upgrades {
    pool = find_pool(situation, upgrade.to)
    if stay.needs_accessible and not situation.room_types[pool].accessible { continue }
    choices.push(Choice { site: :here, pool, cents: upgrade.cost_per_night.units * nights })
  }

  choices
}

fn find_pool(situation: Situation, name: Str) -> Int {
  situation.room_types.find_where(room_type => room_type.name == name)
    else panic("an unknown room type is a mistake")
}

fn Problem.choices_nearby(self, offers: [Offer], stay: Stay, periods: [Period]) -> List<Choice> {
  var choices = List<Choice>()
  for at, offer in offers {
    if stay.needs_accessible and not offer.accessible { continue }
    if not offer.may_replace(stay.room_type) { continue }
    pool = @pools.size - offers.size + at
    cents = cost_of(offer, periods) else continue
    choices.push(Choice { site: @pools[pool].site, pool, cents })
  }

  choices
    .chunks_by(choice => choice.site)
    .flat_map(hotel => hotel.sorted_by(choice => choice.cents))
}

// Returns none if there's a night with no room to spare.
fn cost_of(offer: Offer, periods: [Period]) -> Int? {
  var cents = 0
  for period in periods {
    spare = try offer.spare_on(period.first_night)
    if spare.rooms == 0 { return none }
    cents += spare.price_per_night.units * period.nights
  }

  cents
}

// A group returns after each member's first night, and after the last of any who won't return.
fn Problem.add_returns(edit self, situation: Situation, offers: [Offer], group: Int, cost: Price) {
  members = copy @groups[group].members
  var earliest = 0, end = 0
  for member in members {
    booking = @bookings[member]
    earliest =
      max(earliest, if booking.may_return { booking.first_period + 1 } else { booking.end_period })
    end = max(end, booking.end_period)
  }

  if earliest >= end { return }
  @groups[group].earliest_return = earliest
  var sites = List<Site>()
  for at, member in members {
    returns = @returns_of(situation, offers, member, (earliest, end), cost)
    own_sites = Set.of(returns.map(choice => choice.site))
    if at == 0 { sites = own_sites.keys() } else { sites.retain(site => own_sites.has(site)) }
    edit choices = @bookings[member].choices
    choices.append(returns + choices.split_off(choices.size - 1))
  }

  edit all_sites = @groups[group].sites
  all_sites.append(sites + all_sites.split_off(all_sites.size - 1))
}

// A booking's choices if its group returns in one of the periods `earliest..end`.
fn Problem.returns_of(
  self,
  situation: Situation,
  offers: [Offer],
  at: Int,
  periods: (Int, Int),
  cost: Price,
) -> List<Choice> {
  (earliest, end) = periods
  (stay, booking) = (situation.stays[at], @bookings[at])
  nights = @periods[booking.first_period..booking.end_period].sum(period => period.nights)
  var found = List<Choice>(), away = @choices_nearby(offers, stay, []), nights_away = 0
  for period in booking.first_period + 1..end {
    if period <= booking.end_period {
      away = away.filter_map(choice => @prolonged(offers, choice, period - 1))
      nights_away += @periods[period - 1].nights
    }

    if period < earliest { continue }
    here = choices_here(situation, stay, nights - nights_away)
    for rooms in away.chunks_by(choice => choice.site) {
      :nearby(hotel) = rooms[0].site else panic("these rooms are nearby")
      var choices = rooms.map(room => Choice { ..room, site: :returning(hotel, period) })
      if period < booking.end_period {
        choices = here.flat_map(own => choices.map(room => Choice {
          ..room,
          cents: room.cents + cost.units + own.cents,
          back: Return { period, pool: own.pool else panic("it's a room here"), nights_away },
        }))
      }

      found.append(choices.sorted_by(choice => choice.cents))
    }
  }

  found
}

// A nearby room for one more period, unless there's none to spare then.
fn Problem.prolonged(self, offers: [Offer], choice: Choice, period: Int) -> Choice? {
  offer = offers[(try choice.pool) - (@pools.size - offers.size)]
  Choice { ..choice, cents: choice.cents + try cost_of(offer, @periods[period..period + 1]) }
}

// The search takes long to give up on a hotel that's too small for a large party, and it would do
// so for each return date. Without returns it still tries, since its limits count that work.
fn Problem.drop_small_sites(edit self, group: Int) {
  if @groups[group].members.size == 1 { return }
  var present = List.filled(@periods.size, 0)
  for member in @groups[group].members {
    booking = @bookings[member]
    for period in booking.first_period..booking.end_period { present[period] += 1 }
  }

  sites = @groups[group].sites.filter(site => match site {
    :here | :nowhere => true
    :nearby(hotel) => @could_hold(hotel, present)
    :returning(hotel, period) => @could_hold(hotel, present[..period])
  })

  @groups[group].sites = sites
}

// Whether an empty nearby hotel has a room for this many guests in each of the first periods.
fn Problem.could_hold(self, hotel: Int, guests: [Int]) -> Bool {
  for period, count in guests {
    if count == 0 { continue }
    var rooms = 0
    for at, pool in @pools {
      if pool.site == :nearby(hotel) { rooms += @rooms[@cell(at, period)] }
    }

    if rooms < count { return false }
  }

  true
}
