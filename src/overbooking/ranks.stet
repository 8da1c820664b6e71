// The rule that nobody goes without a room that guests of lower rank are keeping, and its check.
import ./capacity { needs_room, sleeps }
import ./ledger { Destination, Ledger, are_bookings, booked_room, moved, rooms_left, rooms_open }
import ./options { Shortage, may_go, overfills_a_room }
import ./parties { Companions, companions, lists_companions }
import ./plan { Placement }
import ./situation { Situation, Stay }

pub spec fn outranks(stay: Stay, other: Stay) -> Bool {
  if stay.checked_in != other.checked_in { return stay.checked_in }
  if stay.needs_accessible != other.needs_accessible { return stay.needs_accessible }
  stay.priority > other.priority
}

pub spec fn are_respected(situation: Situation, placed: [Placement]) -> Bool {
  placed.size == situation.stays.size and every at, placement in placed {
    if placement is :unresolved { have_no_room(situation, placed, companions(situation, at)) }
  }
}

// These guests wouldn't fit anywhere, even if everybody of lower rank gave up their room.
spec fn have_no_room(situation: Situation, placed: [Placement], movers: [Int]) -> Bool {
  require placed.size == situation.stays.size

  every to: Destination {
    if may_go(situation, movers, to) {
      overfills_a_room(
        situation,
        moved(situation, cleared_for(situation, placed, movers), movers, to),
      )
    }
  }
}

spec fn cleared_for(situation: Situation, placed: [Placement], movers: [Int]) -> [Placement] {
  require placed.size == situation.stays.size

  range_list(0, placed.size)
    .map(at => if gives_way(situation, at, movers) { Placement.unresolved } else { placed[at] })
}

// A party ranks as its highest member does.
spec fn gives_way(situation: Situation, at: Int, movers: [Int]) -> Bool {
  0 <= at < situation.stays.size and any mover in movers {
    0 <= mover < situation.stays.size and every other in companions(situation, at) {
      0 <= other < situation.stays.size and outranks(situation.stays[mover], situation.stays[other])
    }
  }
}

pub fn pass(ledger: Ledger, lists: Companions) -> Bool {
  proved require lists_companions(ledger.situation, lists)
  proved require parties.fare_alike(ledger.situation, ledger.placed)
  claim if result { are_respected(ledger.situation, ledger.placed) }

  for at, placement in ledger.placed {
    invariant every done in 0..at {
      if ledger.placed[done] is :unresolved and lists[done][0] == done {
        have_no_room(ledger.situation, ledger.placed, lists[done])
      }
    }

    // A party is checked once, at its first member.
    if placement is :unresolved
        and lists[at][0] == at
        and not fit_nowhere(ledger, lists, lists[at]) {
      return false
    }
  }

  prove every at, list in lists { lists[list[0]] == list } by {
    parties.are_mutual(ledger.situation, at)
  }

  true
}

fn fit_nowhere(ledger: Ledger, lists: Companions, movers: [Int]) -> Bool {
  require not movers.is_empty()
  proved require lists_companions(ledger.situation, lists), are_bookings(ledger.situation, movers)
  claim if result { have_no_room(ledger.situation, ledger.placed, movers) }

  highest = highest_of(ledger.situation, movers)
  for to in options.destinations(ledger.situation, movers) {
    shortage = options.shortages(ledger, movers, to)
        .first_where(each => count_giving_way(ledger, lists, highest, each) < each.lacking)
      else return false
    proof clearing_frees(
      ledger.situation, ledger.placed, movers, to, highest, shortage.room, shortage.night,
    )
  }

  true
}

pub fn highest_of(situation: Situation, movers: [Int]) -> read Stay {
  from situation
  require not movers.is_empty()
  proved require are_bookings(situation, movers)
  claim every mover in movers { not outranks(situation.stays[mover], result) }

  var highest = movers[0]
  for mover in movers {
    if is_above(situation.stays[mover], situation.stays[highest]) { highest = mover }
  }

  situation.stays[highest]
}

pub fn is_above(stay: Stay, other: Stay) -> Bool {
  claim result == outranks(stay, other)

  (stay.checked_in, stay.needs_accessible, stay.priority)
    > (other.checked_in, other.needs_accessible, other.priority)
}

spec fn would_free(
  situation: Situation,
  placed: [Placement],
  highest: Stay,
  at: Int,
  room: Placement,
  night: Int,
) -> Bool {
  sleeps(situation, placed, at, room, night) and every other in companions(situation, at) {
    0 <= other < situation.stays.size and outranks(highest, situation.stays[other])
  }
}

fn count_giving_way(ledger: Ledger, lists: Companions, highest: Stay, shortage: Shortage) -> Int {
  proved require lists_companions(ledger.situation, lists)
  claim result == range_list(0, ledger.placed.size).count(
    at => would_free(ledger.situation, ledger.placed, highest, at, shortage.room, shortage.night)
  )

  situation = ledger.situation
  var count = 0
  for at, placement in ledger.placed {
    invariant count == range_list(0, at).count(
      done => would_free(situation, ledger.placed, highest, done, shortage.room, shortage.night)
    )

    if ledger.is_staying(at, shortage.night)
        and placement == shortage.room
        and lists[at].all(other => is_above(highest, situation.stays[other])) {
      count += 1
    }
  }

  count
}

// Clearing a room type frees no more rooms than it has guests of lower rank.
proof fn clearing_frees(
  situation: Situation,
  placed: [Placement],
  movers: [Int],
  to: Destination,
  highest: Stay,
  room: Placement,
  night: Int,
) {
  require placed.size == situation.stays.size, are_bookings(situation, movers)
  require every mover in movers { not outranks(situation.stays[mover], highest) }
  claim rooms_left(
    situation,
    moved(situation, cleared_for(situation, placed, movers), movers, to),
    room,
    night,
  )
    <= rooms_left(situation, moved(situation, placed, movers, to), room, night)
      + range_list(0, placed.size)
        .count(at => would_free(situation, placed, highest, at, room, night))

  before = moved(situation, placed, movers, to)
  after = moved(situation, cleared_for(situation, placed, movers), movers, to)
  prove every at in 0..placed.size {
    if sleeps(situation, before, at, room, night) {
      sleeps(situation, after, at, room, night)
        or would_free(situation, placed, highest, at, room, night)
    }
  }
}

// Whether this is one of the stay's nights, and guests who have checked in fill its booked type.
pub spec fn is_full_of_checked_in_guests(
  situation: Situation,
  placed: [Placement],
  stay: Stay,
  night: Int,
) -> Bool {
  needs_room(situation, stay, night)
    and rooms_open(situation, booked_room(stay), night)
      <= range_list(0, placed.size).count(other => {
        sleeps(situation, placed, other, booked_room(stay), night)
          and situation.stays[other].checked_in
      })
}

pub proof fn only_yields_to_checked_in_guests(situation: Situation, placed: [Placement], at: Int) {
  require are_respected(situation, placed), not overfills_a_room(situation, placed)
  require 0 <= at < placed.size, situation.stays[at].checked_in, placed[at] is :unresolved
  claim any night: Int {
    is_full_of_checked_in_guests(situation, placed, situation.stays[at], night)
  }

  stay = situation.stays[at]
  cleared = cleared_for(situation, placed, [at])
  trial = moved(situation, cleared, [at], :as_booked)
  prove trial == cleared.with_item_at(at, booked_room(stay))
  prove every room: Placement {
    every night: Int {
      if rooms_left(situation, trial, room, night) < 0 {
        is_full_of_checked_in_guests(situation, placed, stay, night)
      }
    }
  } by {
    ledger.one_moves(situation, cleared, at, booked_room(stay), room, night)
    clearing_leaves_checked_in_guests(situation, placed, at, room, night)
  }
}

proof fn clearing_leaves_checked_in_guests(
  situation: Situation,
  placed: [Placement],
  at: Int,
  room: Placement,
  night: Int,
) {
  require placed.size == situation.stays.size, 0 <= at < placed.size, situation.stays[at].checked_in

  spec staying = range_list(0, placed.size).count(
    other => sleeps(situation, placed, other, room, night) and situation.stays[other].checked_in
  )
  claim if room is not :unresolved {
    capacity.guests(situation, cleared_for(situation, placed, [at]), room, night)
      <= staying
      <= capacity.guests(situation, placed, room, night)
  }

  prove every other, stay in situation.stays {
    stay.checked_in or gives_way(situation, other, [at])
  }
}
