// The rule that nobody goes without a room that guests of lower rank are keeping, and its check.
import ../itinerary { Itinerary, throughout }
import ../plan { Placement }
import ../situation { Situation, Stay }
import ./capacity { needs_room }
import ./ledger {
  Destination, Ledger, all_rooms, are_bookings, booked_room, leads_to, moved, one_moves, residents,
  rooms_left, rooms_open,
}
import ./options { may_go, overfills_a_room }
import ./parties { Companions, companions, lists_companions, moving_with }

pub spec fn outranks(stay: Stay, other: Stay) -> Bool {
  if stay.checked_in != other.checked_in { return stay.checked_in }
  if stay.needs_accessible != other.needs_accessible { return stay.needs_accessible }
  stay.priority > other.priority
}

pub spec fn are_respected(situation: Situation, placed: [Itinerary]) -> Bool {
  placed.size == situation.stays.size and every at, each in placed {
    if each.placement is :unresolved {
      have_no_room(situation, placed, [at])
        and have_no_room(situation, placed, companions(situation, at))
    }
  }
}

// Which guests of lower rank give up their rooms. One who has checked in then holds the type that
// they booked. If they had been upgraded, that alone may overfill it, so both ways are tried.
pub type Clearing = sparing_upgraded_residents | everybody

// These guests wouldn't fit anywhere, even if those of lower rank gave up their rooms.
spec fn have_no_room(situation: Situation, placed: [Itinerary], movers: [Int]) -> Bool {
  require placed.size == situation.stays.size

  gain_nothing(situation, placed, movers, :everybody)
    and gain_nothing(situation, placed, movers, :sparing_upgraded_residents)
}

spec fn gain_nothing(
  situation: Situation,
  placed: [Itinerary],
  movers: [Int],
  clearing: Clearing,
) -> Bool {
  require placed.size == situation.stays.size

  every to: Destination {
    if may_go(situation, movers, to) {
      overfills_a_room(
        situation,
        moved(situation, cleared_for(situation, placed, movers, clearing), movers, to),
      )
    }
  }
}

spec fn cleared_for(
  situation: Situation,
  placed: [Itinerary],
  movers: [Int],
  clearing: Clearing,
) -> [Itinerary] {
  require placed.size == situation.stays.size

  range_list(0, placed.size).map(at => {
    if gives_way(situation, placed, at, movers, clearing) {
      throughout(:unresolved)
    } else {
      placed[at]
    }
  })
}

spec fn gives_way(
  situation: Situation,
  placed: [Itinerary],
  at: Int,
  movers: [Int],
  clearing: Clearing,
) -> Bool {
  0 <= at < placed.size
    and placed.size == situation.stays.size
    and (clearing is :everybody
      or not situation.stays[at].checked_in
      or placed[at].placement == booked_room(situation.stays[at]))
    and ranks_below(situation, placed, at, movers)
}

// The movers rank as the highest of them who is unresolved, and a relocated party as its highest
// member.
spec fn ranks_below(situation: Situation, placed: [Itinerary], at: Int, movers: [Int]) -> Bool {
  require 0 <= at < placed.size, placed.size == situation.stays.size

  any mover in movers {
    0 <= mover < placed.size
      and placed[mover].placement is :unresolved
      and every other in moving_with(situation, placed, at) {
        0 <= other < placed.size and outranks(situation.stays[mover], situation.stays[other])
      }
  }
}

pub fn pass(ledger: Ledger, lists: Companions) -> Bool {
  proved require lists_companions(ledger.situation, lists)
  claim if result { are_respected(ledger.situation, ledger.placed) }

  situation = ledger.situation
  placed = ledger.placed
  for at, list in lists {
    invariant every done in 0..at {
      if lists[done].size > 1 and placed[done].placement is :unresolved {
        have_no_room(situation, placed, [done])
      }
    }

    invariant every done in 0..at {
      if lists[done][0] == done
          and any each in lists[done] { placed[each].placement is :unresolved } {
        have_no_room(situation, placed, lists[done])
      }
    }

    if list.size > 1 and not are_served_in_turn(ledger, lists, [at]) { return false }

    // A whole party is checked once, at its first member.
    if list[0] == at and not are_served_in_turn(ledger, lists, list) { return false }
  }

  prove every at, list in lists { lists[list[0]] == list } by { parties.are_mutual(situation, at) }

  true
}

fn are_served_in_turn(ledger: Ledger, lists: Companions, movers: [Int]) -> Bool {
  proved require lists_companions(ledger.situation, lists), are_bookings(ledger.situation, movers)
  claim if result and any mover in movers { ledger.placed[mover].placement is :unresolved } {
    have_no_room(ledger.situation, ledger.placed, movers)
  }

  highest = highest_unresolved(ledger, movers) else return true
  fit_nowhere(ledger, lists, movers, highest, :everybody)
    and fit_nowhere(ledger, lists, movers, highest, :sparing_upgraded_residents)
}

fn fit_nowhere(
  ledger: Ledger,
  lists: Companions,
  movers: [Int],
  highest: Int,
  clearing: Clearing,
) -> Bool {
  proved require is_highest_unresolved(ledger, movers, highest)
  proved require lists_companions(ledger.situation, lists), are_bookings(ledger.situation, movers)
  claim if result {
    gain_nothing(ledger.situation, ledger.placed, movers, clearing)
  }

  leavers = list_giving_way(ledger, lists, movers, highest, clearing)
  for to in options.destinations(ledger.situation, lists, movers) {
    if not still_overfills(ledger, leavers, movers, to) { return false }
    prove moved(
      ledger.situation,
      cleared_for(ledger.situation, ledger.placed, movers, clearing),
      movers,
      to,
    ) == exchanged(ledger.situation, ledger.placed, leavers, movers, to)
  }

  true
}

fn list_giving_way(
  ledger: Ledger,
  lists: Companions,
  movers: [Int],
  highest: Int,
  clearing: Clearing,
) -> List<Int> {
  proved require is_highest_unresolved(ledger, movers, highest)
  proved require lists_companions(ledger.situation, lists), are_bookings(ledger.situation, movers)
  claim are_bookings(ledger.situation, result)
  claim every at in 0..ledger.placed.size {
    result.has(at)
      == (gives_way(ledger.situation, ledger.placed, at, movers, clearing) and not movers.has(at))
  }

  stays = ledger.situation.stays
  var leavers = List<Int>()
  for at, stay in stays {
    invariant are_bookings(ledger.situation, leavers) and every each in leavers { each < at }
    invariant every done in 0..at {
      leavers.has(done)
        == (gives_way(ledger.situation, ledger.placed, done, movers, clearing)
          and not movers.has(done))
    }

    is_spared = clearing is :sparing_upgraded_residents
      and stay.checked_in
      and not leads_to(:as_booked, stay, ledger.placed[at].placement)
    is_below = if ledger.placed[at].placement is :relocated(_) {
      lists[at].all(other => is_above(stays[highest], stays[other]))
    } else {
      is_above(stays[highest], stay)
    }

    prove is_below == ranks_below(ledger.situation, ledger.placed, at, movers)
    if is_below and not is_spared and not movers.has(at) { leavers.push(at) }
  }

  leavers
}

spec fn is_highest_unresolved(ledger: Ledger, movers: [Int], at: Int) -> Bool {
  are_bookings(ledger.situation, movers)
    and movers.has(at)
    and ledger.placed[at].placement is :unresolved
    and every mover in movers {
      if ledger.placed[mover].placement is :unresolved {
        not outranks(ledger.situation.stays[mover], ledger.situation.stays[at])
      }
    }
}

fn highest_unresolved(ledger: Ledger, movers: [Int]) -> Int? {
  proved require are_bookings(ledger.situation, movers)
  claim if result is some(at) {
    is_highest_unresolved(ledger, movers, at)
  } else {
    every mover in movers { ledger.placed[mover].placement is not :unresolved }
  }

  stays = ledger.situation.stays
  var highest = try movers.first_where(mover => ledger.placed[mover].placement is :unresolved)
  for mover in movers {
    if ledger.placed[mover].placement is :unresolved and is_above(stays[mover], stays[highest]) {
      highest = mover
    }
  }

  highest
}

pub fn is_above(stay: Stay, other: Stay) -> Bool {
  claim result == outranks(stay, other)

  (stay.checked_in, stay.needs_accessible, stay.priority)
    > (other.checked_in, other.needs_accessible, other.priority)
}

// The plan in which the leavers are unresolved, and the movers have moved.
spec fn exchanged(
  situation: Situation,
  placed: [Itinerary],
  leavers: [Int],
  movers: [Int],
  to: Destination,
) -> [Itinerary] {
  require placed.size == situation.stays.size

  moved(situation, moved(situation, placed, leavers, :all_in(:unresolved)), movers, to)
}

fn still_overfills(ledger: Ledger, leavers: [Int], movers: [Int], to: Destination) -> Bool {
  proved require are_bookings(ledger.situation, leavers), are_bookings(ledger.situation, movers)
  proved require every each in leavers { not movers.has(each) }
  claim if result {
    overfills_a_room(
      ledger.situation,
      exchanged(ledger.situation, ledger.placed, leavers, movers, to),
    )
  }

  for each in options.shortages(ledger, movers, to) {
    if left_after_exchange(ledger, leavers, movers, to, each.room, each.night) < 0 { return true }
  }

  // Seldom, the only shortage is of a room that a leaver now holds.
  for room in all_rooms(ledger.situation) {
    for night in ledger.nights {
      if left_after_exchange(ledger, leavers, movers, to, room, night) < 0 { return true }
    }
  }

  false
}

fn left_after_exchange(
  ledger: Ledger,
  leavers: [Int],
  movers: [Int],
  to: Destination,
  room: Placement,
  night: Int,
) -> Int {
  proved require are_bookings(ledger.situation, leavers), are_bookings(ledger.situation, movers)
  proved require every each in leavers { not movers.has(each) }
  claim result == rooms_left(
    ledger.situation,
    exchanged(ledger.situation, ledger.placed, leavers, movers, to),
    room,
    night,
  )

  situation = ledger.situation
  placed = ledger.placed
  var tally = ledger.tally_after(movers, to, room, night)
  prove exchanged(situation, placed, leavers[..0], movers, to)
    == moved(situation, placed, movers, to)
  for done, leaver in leavers {
    invariant tally.is_of(
      situation,
      exchanged(situation, placed, leavers[..done], movers, to),
      room,
      night,
    )

    spec before = exchanged(situation, placed, leavers[..done], movers, to)
    prove not leavers[..done].has(leaver)
    prove before[leaver] == placed[leaver]
    prove exchanged(situation, placed, leavers[..done + 1], movers, to)
      == before.with_item_at(leaver, throughout(:unresolved))
    proof one_moves(situation, before, leaver, throughout(:unresolved), room, night)
    if ledger.is_staying(leaver, night) {
      tally.move(room, night, situation.stays[leaver], placed[leaver], :all_in(:unresolved))
    }
  }

  tally.left()
}

// Whether this is one of the stay's nights, and its booked type is filled by guests who booked that
// type too and have checked in.
pub spec fn is_full_of_checked_in_guests(
  situation: Situation,
  placed: [Itinerary],
  stay: Stay,
  night: Int,
) -> Bool {
  room = booked_room(stay)
  needs_room(situation, stay, night)
    and rooms_open(situation, room, night) <= residents(situation, placed, room, room, night)
}

pub proof fn only_yields_to_checked_in_guests(situation: Situation, placed: [Itinerary], at: Int) {
  require placed.size == situation.stays.size, not overfills_a_room(situation, placed)
  require 0 <= at < placed.size,
    situation.stays[at].checked_in,
    placed[at] == throughout(:unresolved)
  require overfills_a_room(situation, moved(situation, placed, [at], :as_booked))
  claim any night: Int {
    is_full_of_checked_in_guests(situation, placed, situation.stays[at], night)
  }

  stay = situation.stays[at]
  trial = moved(situation, placed, [at], :as_booked)
  prove trial == placed.with_item_at(at, throughout(booked_room(stay)))
  prove every room: Placement {
    every night: Int {
      if rooms_left(situation, trial, room, night) < 0 {
        is_full_of_checked_in_guests(situation, placed, stay, night)
      }
    }
  } by {
    one_moves(situation, placed, at, throughout(booked_room(stay)), room, night)
  }
}
