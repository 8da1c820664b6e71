// A slow and obvious planner, which works night by night and calls nothing of the library's.
import time { Date }
import ../itinerary { Itinerary }
import ../plan { Back, NearbyRoom, OwnRoom, Placement }
import ../situation { Situation, Stay }

pub fn nights_left(situation: Situation, stay: Stay) -> List<Date> {
  stay.arrival.through(stay.departure).filter(night => situation.today <= night < stay.departure)
}

pub fn as_booked(stay: Stay) -> Placement { :housed(OwnRoom { room_type: stay.room_type }) }

pub fn unchanged(stay: Stay) -> Itinerary { Itinerary { placement: as_booked(stay) } }

pub const no_room = Itinerary { placement: :unresolved }

fn room_on(itinerary: Itinerary, night: Date) -> Placement {
  if itinerary.back is some(back) and back.date <= night {
    :housed(OwnRoom { room_type: back.room_type })
  } else {
    itinerary.placement
  }
}

// How many rooms a placement has on a night.
pub fn rooms_for(situation: Situation, placement: Placement, night: Date) -> Int {
  var total = 0
  for room_type in situation.room_types {
    if placement != :housed(OwnRoom { room_type: room_type.name }) { continue }
    total += room_type.rooms
    for closure in room_type.closures {
      if closure.first_night <= night <= closure.last_night { total -= closure.rooms }
    }
  }

  for hotel in situation.nearby {
    for offer in hotel.offers {
      if placement != :relocated(NearbyRoom { hotel: hotel.name, room_type: offer.room_type }) {
        continue
      }

      for spare in offer.spare {
        if spare.first_night <= night <= spare.last_night { total += spare.rooms }
      }
    }
  }

  total
}

// How many rooms are left on a night, once the first few stays have these itineraries.
pub fn rooms_left(
  situation: Situation,
  placed: [Itinerary],
  placement: Placement,
  night: Date,
) -> Int {
  var left = rooms_for(situation, placement, night)
  for at, other in placed {
    stay = situation.stays[at]
    if stay.arrival <= night < stay.departure and room_on(other, night) == placement { left -= 1 }
  }

  left
}

pub fn has_checked_into(stay: Stay, room: Placement) -> Bool {
  stay.checked_in and as_booked(stay) == room
}

// How many unresolved guests hold a room of this type on a night.
pub fn holders(situation: Situation, placed: [Itinerary], room: Placement, night: Date) -> Int {
  var count = 0
  for at, each in placed {
    stay = situation.stays[at]
    is_staying = stay.arrival <= night < stay.departure
    if each.placement is :unresolved and is_staying and has_checked_into(stay, room) { count += 1 }
  }

  count
}

// Whether there are too many guests, or one has a held room who didn't check into that type.
pub fn is_overfilled(
  situation: Situation,
  placed: [Itinerary],
  room: Placement,
  night: Date,
) -> Bool {
  left = rooms_left(situation, placed, room, night)
  if left < 0 { return true }
  if left >= holders(situation, placed, room, night) { return false }
  for at, each in placed {
    stay = situation.stays[at]
    is_staying = stay.arrival <= night < stay.departure
    if is_staying and room_on(each, night) == room and not has_checked_into(stay, room) {
      return true
    }
  }

  false
}

// Each placement that a guest may have, with its cost in cents for these nights.
pub fn rooms_permitted(situation: Situation, stay: Stay, nights: [Date]) -> List<(Placement, Int)> {
  var found: List<(Placement, Int)> = [(as_booked(stay), 0), (:unresolved, 0)]
  for booked in situation.room_types.filter(each => each.name == stay.room_type) {
    for upgrade in booked.upgrades {
      is_accessible = situation.room_types.any(each => each.name == upgrade.to and each.accessible)
      if stay.needs_accessible and not is_accessible { continue }
      found.push(
        (:housed(OwnRoom { room_type: upgrade.to }), upgrade.cost_per_night.units * nights.size)
      )
    }
  }

  if stay.checked_in { return found }
  for hotel in situation.nearby {
    for offer in hotel.offers {
      if stay.needs_accessible and not offer.accessible { continue }
      if offer.replaces is some(names) and not names.has(stay.room_type) { continue }
      cents = offer.spare.sum(spare => {
        spare.price_per_night.units
          * nights.count(night => spare.first_night <= night <= spare.last_night)
      })

      found.push((:relocated(NearbyRoom { hotel: hotel.name, room_type: offer.room_type }), cents))
    }
  }

  found
}

// Each itinerary that a guest may have, with its cost in cents.
pub fn options(situation: Situation, stay: Stay) -> List<(Itinerary, Int)> {
  nights = nights_left(situation, stay)
  var found = rooms_permitted(situation, stay, nights)
    .map(((placement, cents)) => (Itinerary { placement }, cents))
  return_cost = situation.return_cost else return found
  if stay.no_return { return found }
  for away in 1..nights.size {
    for (placement, before) in rooms_permitted(situation, stay, nights[..away]) {
      if placement is not :relocated(_) { continue }
      for (room, after) in rooms_permitted(situation, stay, nights[away..]) {
        :housed(own) = room else continue
        back = Back { date: nights[away], room_type: own.room_type }
        found.push((Itinerary { placement, back }, before + return_cost.units + after))
      }
    }
  }

  found
}

pub fn cents_for(situation: Situation, stay: Stay, itinerary: Itinerary) -> Int {
  (options(situation, stay).first_where(option => option.0 == itinerary)
    else panic("it's permitted")).1
}

pub fn travel_together(situation: Situation, a: Stay, b: Stay) -> Bool {
  a.party is not none and a.party == b.party and situation.today < min(a.departure, b.departure)
}

fn whereabouts(placement: Placement) -> Text {
  match placement {
    :housed(_) => "here"
    :relocated(room) => "at {room.hotel}"
    :unresolved => "nowhere"
  }
}

fn nearby_hotel(placement: Placement) -> Text? {
  if placement is :relocated(room) { room.hotel } else { none }
}

// Whether a member of a party fits in with another's return, if that one returns.
fn keeps_up_with(situation: Situation, stay: Stay, own: Itinerary, other: Itinerary) -> Bool {
  date = other.back?.date else return true
  nights = nights_left(situation, stay)
  nights[0] < date and own.back?.date == if nights.has(date) { date } else { none }
}

// Whether the next stay may have an itinerary, once those before it have theirs.
pub fn may_add(situation: Situation, placed: [Itinerary], next: Itinerary) -> Bool {
  stay = situation.stays[placed.size]
  placement = next.placement
  if situation.stays.any(other => other.checked_in and travel_together(situation, stay, other)) {
    if placement is :relocated(_) { return false }
  } else {
    for at, other in placed {
      if not travel_together(situation, stay, situation.stays[at]) { continue }
      if nearby_hotel(other.placement) != nearby_hotel(placement)
          or not keeps_up_with(situation, stay, next, other)
          or not keeps_up_with(situation, situation.stays[at], other, next) {
        return false
      }
    }
  }

  if placement is :unresolved and not stay.checked_in { return true }
  taken = if placement is :unresolved { unchanged(stay) } else { next }
  after = placed + [next]
  not nights_left(situation, stay)
    .any(night => is_overfilled(situation, after, room_on(taken, night), night))
}

// The order of preference in README.md, as a list in which less is better.
pub fn badness(situation: Situation, placed: [Itinerary]) -> List<Int> {
  stays = situation.stays
  standings = stays.map(stay => (stay.checked_in, stay.needs_accessible, stay.priority))
  priorities = Set.of(stays.map(stay => stay.priority))
  var unresolved = List.filled(stays.size, 0), relocated = List.filled(stays.size, 0)
  var volunteers = 0
  var repacking = 0, cents = 0, returns = 0, nights_away = 0, upgrades = 0, passed_over = 0
  for at, each in placed {
    if each == unchanged(stays[at]) { continue }
    ahead = standings.count(other => other > standings[at])
    cents += cents_for(situation, stays[at], each)
    match each.placement {
      :unresolved => unresolved[ahead] += 1
      :relocated(_) if stays[at].volunteer => volunteers += 1
      :relocated(_) => relocated[ahead] += 1
      :housed(_) => if stays[at].checked_in { repacking += 1 }
    }

    if each.back is some(back) {
      returns += 1
      nights_away += nights_left(situation, stays[at]).count(night => night < back.date)
    }

    last_room = room_on(each, stays[at].departure)
    if last_room is :housed(_) and last_room != as_booked(stays[at]) {
      upgrades += 1
      passed_over += priorities.count(other => other > stays[at].priority)
    }
  }

  unresolved
    + [divided_parties(situation, placed)]
    + relocated
    + [volunteers, repacking, cents, returns, nights_away, upgrades, passed_over]
}

pub fn divided_parties(situation: Situation, placed: [Itinerary]) -> Int {
  var housed = Set<Text>(), unresolved = Set<Text>()
  for at, stay in situation.stays {
    if stay.departure <= situation.today { continue }
    party = stay.party else continue
    if placed[at].placement is :housed(_) { housed.add(party) }
    if placed[at].placement is :unresolved { unresolved.add(party) }
  }

  housed.intersection(unresolved).size
}

// The badness of the best plan that begins with `placed`, if there's one.
pub fn least_badness(situation: Situation, placed: [Itinerary] = []) -> List<Int>? {
  stay = situation.stays.get(placed.size) else return badness(situation, placed)
  options(situation, stay)
    .filter(option => may_add(situation, placed, option.0))
    .filter_map(option => least_badness(situation, placed + [option.0]))
    .min()
}

// The same, of the plans in which these stays go nearby and no other moves.
pub fn least_badness_sending(
  situation: Situation,
  members: [Int],
  placed: [Itinerary] = [],
) -> List<Int>? {
  stay = situation.stays.get(placed.size) else return badness(situation, placed)
  goes = members.has(placed.size)
  options(situation, stay)
    .map(option => option.0)
    .filter(own => if goes { own.placement is :relocated(_) } else { own == unchanged(stay) })
    .filter(own => may_add(situation, placed, own))
    .filter_map(own => least_badness_sending(situation, members, placed + [own]))
    .min()
}

pub fn is_possible(situation: Situation, placed: [Itinerary]) -> Bool {
  positions(situation).all(at => may_add(situation, placed[..at], placed[at]))
}

fn positions(situation: Situation) -> List<Int> { List.filled_by(situation.stays.size, at => at) }

// The stays that can only be relocated, or housed here instead, together with this one.
pub fn bound_to(situation: Situation, at: Int) -> List<Int> {
  stays = situation.stays
  party = positions(situation).filter(other => travel_together(situation, stays[at], stays[other]))
  if party.is_empty() or party.any(member => stays[member].checked_in) { [at] } else { party }
}

fn top_standing(situation: Situation, members: [Int]) -> (Bool, Bool, Int) {
  stays = members.map(member => situation.stays[member])
  stays.map(stay => (stay.checked_in, stay.needs_accessible, stay.priority)).max()
    else panic("there's a member")
}

// The plans in which a stay gets another room, alone or with those bound to it. They may not be
// possible.
fn offers_to(situation: Situation, placed: [Itinerary], at: Int) -> List<List<Itinerary>> {
  together = offers_to_all(situation, placed, bound_to(situation, at))
  if placed[at].placement is :relocated(_) { return together }
  together + offers_to_all(situation, placed, [at]).filter(plan => plan[at].placement is :housed(_))
}

// They get what they booked, or all get one room type, for their whole stay.
fn offers_to_all(
  situation: Situation,
  placed: [Itinerary],
  members: [Int],
) -> List<List<Itinerary>> {
  var as_they_booked = copy placed
  for member in members { as_they_booked[member] = unchanged(situation.stays[member]) }
  var plans: List<List<Itinerary>> = [as_they_booked]
  for (room, _) in options(situation, situation.stays[members[0]]) {
    suits_all =
      members.all(member => options(situation, situation.stays[member]).any(each => each.0 == room))
    if room.placement is :unresolved or room.back is not none or not suits_all { continue }
    plans.push(positions(situation)
      .map(each => if members.has(each) { room } else { placed[each] }))
  }

  plans
}

// Whether somebody is unresolved who would fit if the guests of lower rank were turned out: all of
// them, or all but the upgraded ones who have checked in, and so would hold another room.
pub fn ignores_rank(situation: Situation, placed: [Itinerary]) -> Bool {
  is_helped_by_clearing(situation, placed, (cleared, at) => offers_to(situation, cleared, at))
}

// The same, for a guest with no party who would fit by returning.
pub fn ignores_rank_in_returns(situation: Situation, placed: [Itinerary]) -> Bool {
  is_helped_by_clearing(situation, placed, (cleared, at) => returns_for(situation, cleared, at))
}

// The plans in which a guest with no party has one of their returns. They may not be possible.
fn returns_for(situation: Situation, placed: [Itinerary], at: Int) -> List<List<Itinerary>> {
  if situation.stays[at].party is not none { return [] }
  options(situation, situation.stays[at])
    .filter(option => option.0.back is not none)
    .map(option => {
      var changed = copy placed
      changed[at] = option.0
      changed
    })
}

fn is_helped_by_clearing(
  situation: Situation,
  placed: [Itinerary],
  offers: fn([Itinerary], Int) -> List<List<Itinerary>>,
) -> Bool {
  standings = positions(situation).map(at => {
    top_standing(
      situation,
      if placed[at].placement is :relocated(_) { bound_to(situation, at) } else { [at] },
    )
  })

  for at in positions(situation).filter(each => placed[each].placement is :unresolved) {
    for spares_upgraded in [false, true] {
      var cleared = copy placed
      for other, stay in situation.stays {
        if spares_upgraded and stay.checked_in and placed[other] != unchanged(stay) { continue }
        if standings[other] < standings[at] { cleared[other] = no_room }
      }

      if offers(cleared, at).any(plan => is_possible(situation, plan)) { return true }
    }
  }

  false
}

// Whether somebody who isn't housed would do better if they moved, and at most one other stay did.
pub fn overlooks_a_way_in(situation: Situation, placed: [Itinerary]) -> Bool {
  for at, own in placed {
    placement = own.placement
    if placement is :housed(_) { continue }
    unwilling = bound_to(situation, at).filter(member => not situation.stays[member].volunteer)
    for plan in offers_to(situation, placed, at) {
      if placement is :relocated(_) and plan[at].placement is :relocated(_) { continue }
      if is_possible(situation, plan) { return true }
      for other, stay in situation.stays {
        is_outranked = not unwilling.is_empty()
          and top_standing(situation, [other]) < top_standing(situation, unwilling)
        may_leave = stay.party is none
          and (placement is :unresolved or is_outranked or plan[other].back is not none)
        goes_first = placement is :relocated(_)
          and stay.volunteer
          and situation.stays.count(each => travel_together(situation, stay, each)) <= 1
          and (not unwilling.is_empty() or bound_to(situation, at).size > 1)
        for (room, _) in options(situation, stay) {
          if room.placement is :unresolved { continue }
          if not (may_leave and room.back is none)
              and not (goes_first and room.placement is :relocated(_))
              and not changes_one_room(plan[other], room) {
            continue
          }

          var changed = copy plan
          changed[other] = room
          if is_possible(situation, changed) { return true }
        }
      }
    }
  }

  false
}

// Whether the guest keeps their hotels and dates, and at most one of their rooms is another.
fn changes_one_room(before: Itinerary, after: Itinerary) -> Bool {
  whereabouts(before.placement) == whereabouts(after.placement)
    and before.back?.date == after.back?.date
    and (before.placement == after.placement or before.back == after.back)
}

// Whether a guest with no party has a return that moves nobody else, and gives them a bed or costs
// less.
pub fn overlooks_a_return(situation: Situation, placed: [Itinerary]) -> Bool {
  for at, stay in situation.stays {
    if placed[at].placement is :housed(_) { continue }
    cost = cents_for(situation, stay, placed[at])
    for plan in returns_for(situation, placed, at) {
      is_better = placed[at] == no_room or cents_for(situation, stay, plan[at]) < cost
      if is_better and is_possible(situation, plan) { return true }
    }
  }

  false
}
