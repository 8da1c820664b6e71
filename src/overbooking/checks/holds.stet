// The rule that an occupied room isn't given away, and its check.
import ../itinerary { Itinerary, room_on_return }
import ../plan { Placement }
import ../situation { Situation }
import ./capacity { guests, needs_room, sleeps }
import ./ledger { Ledger, is_resident, residents, rooms_left, rooms_open }

pub spec fn are_honored(situation: Situation, placed: [Itinerary]) -> Bool {
  placed.size == situation.stays.size and every at in 0..placed.size {
    every night: Int { takes_no_held_room(situation, placed, at, night) }
  }
}

// Anybody but a resident only has a room type if it has a room open for every guest who is housed
// in it, and for every resident who is unresolved.
spec fn takes_no_held_room(situation: Situation, placed: [Itinerary], at: Int, night: Int) -> Bool {
  require 0 <= at < placed.size, placed.size == situation.stays.size

  stay = situation.stays[at]
  room = placed[at].on(night)
  if room is :housed(_) and not is_resident(stay, room) and needs_room(situation, stay, night) {
    guests(situation, placed, room, night) + residents(situation, placed, room, :unresolved, night)
      <= rooms_open(situation, room, night)
  }
}

pub fn pass(ledger: Ledger) -> Bool {
  claim if result { are_honored(ledger.situation, ledger.placed) }

  var rooms = Set<Placement>()
  for at, each in ledger.placed {
    invariant every done in ledger.placed[..at] {
      every night: Int { rooms.has(done.on(night)) }
    }

    rooms.add(each.placement)
    if each.back is some(back) { rooms.add(room_on_return(back)) }
  }

  for room in rooms {
    if not ledger.is_never_short(room) { return false }
  }

  prove every at in 0..ledger.placed.size {
    every night: Int {
      takes_no_held_room(ledger.situation, ledger.placed, at, night)
    }
  } by {
    holds_unless_short(ledger.situation, ledger.placed, at, night)
  }

  true
}

proof fn holds_unless_short(situation: Situation, placed: [Itinerary], at: Int, night: Int) {
  require 0 <= at < placed.size, placed.size == situation.stays.size
  claim if rooms_left(situation, placed, placed[at].on(night), night) >= 0 {
    takes_no_held_room(situation, placed, at, night)
  }

  room = placed[at].on(night)
  if sleeps(situation, placed, at, room, night) and not is_resident(situation.stays[at], room) {
    prove residents(situation, placed, room, room, night) < guests(situation, placed, room, night)
  }
}

pub proof fn leave_enough(situation: Situation, placed: [Itinerary], room: Placement, night: Int) {
  require are_honored(situation, placed)
  claim if guests(situation, placed, room, night) <= rooms_open(situation, room, night) {
    rooms_left(situation, placed, room, night) >= 0
  }

  if room is not :housed(_) {
    prove residents(situation, placed, room, :unresolved, night) == 0
  } else if every at, stay in situation.stays {
    if sleeps(situation, placed, at, room, night) { is_resident(stay, room) }
  } {
    // With only residents housed, the holders just have the rooms that are left over.
    prove residents(situation, placed, room, room, night) == guests(situation, placed, room, night)
  }
}
