// Where guests who have lost their room might go instead, and what would be short if they did.
import ../itinerary { Itinerary }
import ../plan { OwnRoom, Placement }
import ../situation { Situation }
import ./ledger { Destination, Ledger, are_bookings, moved, rooms_left }
import ./parties { Companions, companions, is_in_arrived_party, lists_companions }
import ./rules { respects_guest }

// They may always have the rooms that they booked, or else all one type that's permitted to each.
// They may only go nearby with all their companions.
pub spec fn may_go(situation: Situation, movers: [Int], to: Destination) -> Bool {
  if to is :all_in(room) {
    room is not :unresolved and every mover in movers {
      0 <= mover < situation.stays.size
        and respects_guest(situation, situation.stays[mover], room)
        and if room is :relocated(_) {
          not is_in_arrived_party(situation, situation.stays[mover])
            and companions(situation, mover) == movers
        }
    }
  }
}

pub spec fn overfills_a_room(situation: Situation, placed: [Itinerary]) -> Bool {
  any room: Placement {
    any night: Int { rooms_left(situation, placed, room, night) < 0 }
  }
}

// The movers have to be one booking, or its companions.
pub fn destinations(situation: Situation, lists: Companions, movers: [Int]) -> List<Destination> {
  require not movers.is_empty()
  proved require lists_companions(situation, lists), are_bookings(situation, movers)
  claim every to: Destination {
    if may_go(situation, movers, to) { result.has(to) }
  }

  must_stay =
    lists[movers[0]].size != movers.size or parties.must_stay(situation, situation.stays[movers[0]])
  rooms = ledger.all_rooms(situation)
  var found: List<Destination> = [:as_booked]
  for at, room in rooms {
    invariant found.has(:as_booked)
    invariant every done in rooms[..at] {
      if may_go(situation, movers, :all_in(done)) { found.has(:all_in(done)) }
    }

    if must_stay and room is :relocated(_) { continue }
    if movers.all(mover => rules.suits(situation, situation.stays[mover], room)) {
      found.push(:all_in(room))
    }
  }

  found
}

pub data Shortage { room: Placement, night: Int, lacking: Int }

// The room types and turning nights that the move would overfill, in order of night for each type.
pub fn shortages(ledger: Ledger, movers: [Int], to: Destination) -> List<Shortage> {
  proved require are_bookings(ledger.situation, movers)
  claim every each in result {
    each.lacking > 0
      and each.lacking == -rooms_left(
        ledger.situation,
        moved(ledger.situation, ledger.placed, movers, to),
        each.room,
        each.night,
      )
  }

  var found = List<Shortage>()
  nights = ledger.nights_of(movers)
  for room in rooms_at(ledger.situation, movers, to) {
    for night in nights {
      left = ledger.left_after(movers, to, room, night)
      if left < 0 { found.push(Shortage { room, night, lacking: -left }) }
    }
  }

  found
}

fn rooms_at(situation: Situation, movers: [Int], to: Destination) -> List<Placement> {
  if to is :all_in(room) { return [room] }
  booked = Set.of(movers.map(mover => situation.stays[mover].room_type))
  booked.map(room_type => Placement.housed(OwnRoom { room_type }))
}
