// The part of "nobody is moved without need" that holds at every size, and its check: nobody is
// relocated or unresolved if moving at most one other booking would make room for them.
import ./capacity
import ./ledger {
  Destination, Ledger, all_rooms, are_bookings, leads_to, moved, one_moves, rooms_left,
}
import ./options { Shortage, may_go, overfills_a_room }
import ./parties { Companions, companions, lists_companions }
import ./plan { Placement }
import ./ranks { outranks }
import ./rules { respects_guest }
import ./situation { Situation, Stay }

pub spec fn sends_nobody_away_lightly(situation: Situation, placed: [Placement]) -> Bool {
  placed.size == situation.stays.size and every at, placement in placed {
    if placement is not :housed(_) {
      have_no_way_back(situation, placed, companions(situation, at), placement is :unresolved)
    }
  }
}

// Guests who are relocated can't be housed here, and guests who are unresolved can't be placed
// anywhere, either as things stand or after one more move.
spec fn have_no_way_back(
  situation: Situation,
  placed: [Placement],
  movers: [Int],
  are_unresolved: Bool,
) -> Bool {
  require placed.size == situation.stays.size

  every to: Destination {
    if may_go(situation, movers, to) and (are_unresolved or to is not :all_in(:relocated(_))) {
      is_beyond_one_move(situation, moved(situation, placed, movers, to), movers, are_unresolved)
    }
  }
}

spec fn is_beyond_one_move(
  situation: Situation,
  trial: [Placement],
  movers: [Int],
  are_unresolved: Bool,
) -> Bool {
  require trial.size == situation.stays.size

  overfills_a_room(situation, trial) and every other, stay in situation.stays {
    every room: Placement {
      if may_make_way(situation, stay, trial[other], room, movers, are_unresolved) {
        overfills_a_room(situation, trial.with_item_at(other, room))
      }
    }
  }
}

// Anybody may be given another permitted room in the same hotel. A guest with no party may also be
// sent to another hotel, for guests who outrank them or who would otherwise have no room.
spec fn may_make_way(
  situation: Situation,
  stay: Stay,
  now: Placement,
  room: Placement,
  movers: [Int],
  are_unresolved: Bool,
) -> Bool {
  is_outranked = any mover in movers {
    0 <= mover < situation.stays.size and outranks(situation.stays[mover], stay)
  }

  room is not :unresolved
    and respects_guest(situation, stay, room)
    and (share_a_hotel(now, room) or (stay.party is none and (are_unresolved or is_outranked)))
}

spec fn share_a_hotel(a: Placement, b: Placement) -> Bool {
  (a is :housed(_) and b is :housed(_))
    or (a is :relocated(one) and b is :relocated(other) and one.hotel == other.hotel)
}

pub fn pass(ledger: Ledger, lists: Companions) -> Bool {
  proved require lists_companions(ledger.situation, lists)
  proved require parties.fare_alike(ledger.situation, ledger.placed)
  claim if result { sends_nobody_away_lightly(ledger.situation, ledger.placed) }

  for at, placement in ledger.placed {
    invariant every done in 0..at {
      if ledger.placed[done] is not :housed(_) and lists[done][0] == done {
        have_no_way_back(
          ledger.situation,
          ledger.placed,
          lists[done],
          ledger.placed[done] is :unresolved,
        )
      }
    }

    // A party is checked once, at its first member.
    if placement is :housed(_) or lists[at][0] != at { continue }
    if not cannot_return(ledger, lists[at], placement is :unresolved) { return false }
  }

  prove every at, list in lists { lists[list[0]] == list } by {
    parties.are_mutual(ledger.situation, at)
  }

  true
}

// A move that's being tried for guests who aren't housed.
data Trial { movers: [Int], to: read Destination, are_unresolved: Bool }

fn cannot_return(ledger: Ledger, movers: [Int], are_unresolved: Bool) -> Bool {
  require not movers.is_empty()
  proved require are_bookings(ledger.situation, movers)
  claim if result {
    have_no_way_back(ledger.situation, ledger.placed, movers, are_unresolved)
  }

  for to in options.destinations(ledger.situation, movers) {
    if not are_unresolved and to is :all_in(:relocated(_)) { continue }
    if not needs_more_moves(ledger, Trial { movers, to, are_unresolved }) { return false }
  }

  true
}

spec fn Trial.placed(self, ledger: Ledger) -> [Placement] {
  moved(ledger.situation, ledger.placed, @movers, @to)
}

// Whether the trial overfills a room wherever this booking may go to make way.
spec fn Trial.is_no_help(self, ledger: Ledger, other: Int) -> Bool {
  require 0 <= other < ledger.placed.size

  every room: Placement {
    if may_make_way(
      ledger.situation,
      ledger.situation.stays[other],
      @placed(ledger)[other],
      room,
      @movers,
      @are_unresolved,
    ) {
      overfills_a_room(ledger.situation, @placed(ledger).with_item_at(other, room))
    }
  }
}

fn needs_more_moves(ledger: Ledger, trial: Trial) -> Bool {
  require not trial.movers.is_empty()
  proved require are_bookings(ledger.situation, trial.movers)
  claim if result {
    is_beyond_one_move(ledger.situation, trial.placed(ledger), trial.movers, trial.are_unresolved)
  }

  shortages = options.shortages(ledger, trial.movers, trial.to)
  first = shortages.first() else return false
  rooms = all_rooms(ledger.situation)
  for other in 0..ledger.placed.size {
    invariant every done in 0..other { trial.is_no_help(ledger, done) }

    if shortages.first_where(each => not would_end(ledger, trial, other, each)) is some(lasting) {
      prove every room: Placement {
        rooms_left(
          ledger.situation,
          trial.placed(ledger).with_item_at(other, room),
          lasting.room,
          lasting.night,
        ) < 0
      } by {
        one_moves(ledger.situation, trial.placed(ledger), other, room, lasting.room, lasting.night)
      }

      continue
    }

    for at, room in rooms {
      invariant every done in rooms[..at] {
        if may_make_way(
          ledger.situation,
          ledger.situation.stays[other],
          first.room,
          done,
          trial.movers,
          trial.are_unresolved,
        ) {
          overfills_a_room(ledger.situation, trial.placed(ledger).with_item_at(other, done))
        }
      }

      if room == first.room {
        prove trial.placed(ledger).with_item_at(other, room) == trial.placed(ledger)
        continue
      }

      if may_move(ledger.situation, trial, ledger.situation.stays[other], first.room, room)
          and not is_full_for(ledger, trial, other, room) {
        return false
      }
    }
  }

  true
}

// Whether the shortage would be over if this booking left.
fn would_end(ledger: Ledger, trial: Trial, other: Int, shortage: Shortage) -> Bool {
  require 0 <= other < ledger.placed.size
  claim result
    == (shortage.lacking == 1
      and capacity.sleeps(
        ledger.situation,
        trial.placed(ledger),
        other,
        shortage.room,
        shortage.night,
      ))

  if shortage.lacking != 1 or not ledger.is_staying(other, shortage.night) { return false }

  if trial.movers.has(other) {
    leads_to(trial.to, ledger.situation.stays[other], shortage.room)
  } else {
    ledger.placed[other] == shortage.room
  }
}

fn may_move(
  situation: Situation,
  trial: Trial,
  stay: Stay,
  now: Placement,
  room: Placement,
) -> Bool {
  proved require are_bookings(situation, trial.movers)
  claim result == may_make_way(situation, stay, now, room, trial.movers, trial.are_unresolved)

  is_same_hotel = match room {
    :housed(_) => now is :housed(_)
    :relocated(other) => now is :relocated(present) and present.hotel == other.hotel
    :unresolved => return false
  }

  rules.suits(situation, stay, room)
    and (is_same_hotel
      or (stay.party is none
        and (trial.are_unresolved
          or trial.movers.any(mover => ranks.is_above(situation.stays[mover], stay)))))
}

fn is_full_for(ledger: Ledger, trial: Trial, other: Int, room: Placement) -> Bool {
  require 0 <= other < ledger.placed.size
  proved require are_bookings(ledger.situation, trial.movers), trial.placed(ledger)[other] != room
  claim if result {
    overfills_a_room(ledger.situation, trial.placed(ledger).with_item_at(other, room))
  }

  night = ledger.nights_of([other]).first_where(each => {
    ledger.is_staying(other, each) and ledger.left_after(trial.movers, trial.to, room, each) <= 0
  }) else return false

  proof one_moves(ledger.situation, trial.placed(ledger), other, room, room, night)
  true
}
