// The part of "nobody is moved without need" that holds at every size, and its check: nobody is
// relocated or unresolved if moving at most one other booking would make room for them.
import ../itinerary { Itinerary, room_on_return, throughout }
import ../plan { Back, OwnRoom, Placement }
import ../situation { Situation, Stay }
import ./capacity { first_night_left, needs_room, sleeps }
import ./ledger {
  Destination, Ledger, all_rooms, are_bookings, is_resident, leads_to, moved, one_moves, rooms_left,
}
import ./options { Shortage, may_go, overfills_a_room }
import ./parties { Companions, companions, lists_companions, travels_alone }
import ./ranks { outranks }
import ./rules { may_come_back, respects_guest }

pub spec fn sends_nobody_away_lightly(situation: Situation, placed: [Itinerary]) -> Bool {
  placed.size == situation.stays.size and every at, each in placed {
    match each.placement {
      :housed(_) => true
      :relocated(_) => have_no_way_in(situation, placed, companions(situation, at), false)
      :unresolved => have_no_way_in(situation, placed, [at], true)
        and have_no_way_in(situation, placed, companions(situation, at), true)
    }
  }
}

// A *way in* is a room for the whole stay. Guests who are relocated have none here, and guests of
// whom any are unresolved have none anywhere, either as things stand or after one more move.
spec fn have_no_way_in(
  situation: Situation,
  placed: [Itinerary],
  movers: [Int],
  are_unresolved: Bool,
) -> Bool {
  require placed.size == situation.stays.size

  every to: Destination {
    if may_go(situation, movers, to) and (are_unresolved or to is not :all_in(:relocated(_))) {
      is_beyond_one_move(situation, moved(situation, placed, movers, to), movers, are_unresolved)
    }
  }
}

spec fn is_beyond_one_move(
  situation: Situation,
  trial: [Itinerary],
  movers: [Int],
  are_unresolved: Bool,
) -> Bool {
  require trial.size == situation.stays.size

  overfills_a_room(situation, trial) and every other, stay in situation.stays {
    every next: Itinerary {
      if may_make_way(situation, stay, trial[other], next, movers, are_unresolved)
          or (not are_unresolved
            and goes_before(situation, stay, movers)
            and may_leave_for(situation, stay, next)) {
        overfills_a_room(situation, trial.with_item_at(other, next))
      }
    }
  }
}

// Anybody may be given another permitted room in the same hotel, on one side of any return. A guest
// with no party may also be sent to another hotel for their whole stay, if they were to return, or
// for a guest who outranks them and didn't volunteer, or for guests who would otherwise have no
// room.
spec fn may_make_way(
  situation: Situation,
  stay: Stay,
  now: Itinerary,
  next: Itinerary,
  movers: [Int],
  are_unresolved: Bool,
) -> Bool {
  is_outranked = any mover in movers {
    0 <= mover < situation.stays.size
      and not situation.stays[mover].volunteer
      and outranks(situation.stays[mover], stay)
  }

  may_leave = stay.party is none and (now.back is not none or are_unresolved or is_outranked)
  next.placement is not :unresolved
    and respects_guest(situation, stay, next.placement)
    and if next.back is some(back) {
      respects_guest(situation, stay, room_on_return(back)) and switches_one_room(now, next)
    } else {
      (now.back is none and share_a_hotel(now.placement, next.placement)) or may_leave
    }
}

// A volunteer who travels alone goes in place of a guest who didn't volunteer, or of a whole party.
spec fn goes_before(situation: Situation, stay: Stay, movers: [Int]) -> Bool {
  stay.volunteer
    and travels_alone(situation, stay)
    and (movers.size > 1 or any mover in movers {
      0 <= mover < situation.stays.size and not situation.stays[mover].volunteer
    })
}

// The guest may have this nearby room, for their whole stay or until they return.
pub spec fn may_leave_for(situation: Situation, stay: Stay, next: Itinerary) -> Bool {
  next.placement is :relocated(_)
    and respects_guest(situation, stay, next.placement)
    and if next.back is some(back) { may_come_back(situation, stay, next.placement, back) }
}

spec fn switches_one_room(now: Itinerary, next: Itinerary) -> Bool {
  now.back is some(before)
    and next.back is some(after)
    and before.date == after.date
    and next.placement is :relocated(_)
    and share_a_hotel(now.placement, next.placement)
    and (before == after or now.placement == next.placement)
}

spec fn share_a_hotel(a: Placement, b: Placement) -> Bool {
  (a is :housed(_) and b is :housed(_))
    or (a is :relocated(one) and b is :relocated(other) and one.hotel == other.hotel)
}

pub fn pass(ledger: Ledger, lists: Companions) -> Bool {
  proved require lists_companions(ledger.situation, lists)
  claim if result { sends_nobody_away_lightly(ledger.situation, ledger.placed) }

  situation = ledger.situation
  placed = ledger.placed
  for at, list in lists {
    invariant every done in 0..at {
      if lists[done].size > 1 and placed[done].placement is :unresolved {
        have_no_way_in(situation, placed, [done], true)
      }
    }

    invariant every done in 0..at {
      if lists[done][0] == done { have_no_way_in_together(situation, placed, lists[done]) }
    }

    if list.size > 1
        and placed[at].placement is :unresolved
        and not cannot_get_in(ledger, lists, [at], true) {
      return false
    }

    // A whole party is checked once, at its first member.
    if list[0] != at { continue }
    if list.any(each => placed[each].placement is :relocated(_))
        and not cannot_get_in(ledger, lists, list, false) {
      return false
    }

    if list.any(each => placed[each].placement is :unresolved)
        and not cannot_get_in(ledger, lists, list, true) {
      return false
    }
  }

  prove every at, list in lists { lists[list[0]] == list } by { parties.are_mutual(situation, at) }
  prove every at, list in lists {
    if list.size <= 1 { list == [at] }
  }

  true
}

spec fn have_no_way_in_together(situation: Situation, placed: [Itinerary], movers: [Int]) -> Bool {
  require placed.size == situation.stays.size

  every at, each in placed {
    if movers.has(at) and each.placement is not :housed(_) {
      have_no_way_in(situation, placed, movers, each.placement is :unresolved)
    }
  }
}

// A move that's being tried for guests who aren't housed.
data Trial { movers: [Int], to: read Destination, are_unresolved: Bool }

fn cannot_get_in(ledger: Ledger, lists: Companions, movers: [Int], are_unresolved: Bool) -> Bool {
  require not movers.is_empty()
  proved require lists_companions(ledger.situation, lists), are_bookings(ledger.situation, movers)
  claim if result {
    have_no_way_in(ledger.situation, ledger.placed, movers, are_unresolved)
  }

  for to in options.destinations(ledger.situation, lists, movers) {
    if not are_unresolved and to is :all_in(:relocated(_)) { continue }
    if not needs_more_moves(ledger, Trial { movers, to, are_unresolved }) { return false }
  }

  true
}

spec fn Trial.placed(self, ledger: Ledger) -> [Itinerary] {
  moved(ledger.situation, ledger.placed, @movers, @to)
}

// Whether the trial overfills a room wherever this booking may go to make way.
spec fn Trial.is_no_help(self, ledger: Ledger, other: Int) -> Bool {
  require 0 <= other < ledger.placed.size

  every next: Itinerary { @fails_with(ledger, other, next) }
    and if not @are_unresolved
        and goes_before(ledger.situation, ledger.situation.stays[other], @movers) {
          every next: Itinerary { @fails_without(ledger, other, next) }
        }
}

// Whether the trial overfills a room although this booking goes nearby, if it may.
spec fn Trial.fails_without(self, ledger: Ledger, other: Int, next: Itinerary) -> Bool {
  require 0 <= other < ledger.placed.size

  if may_leave_for(ledger.situation, ledger.situation.stays[other], next) {
    overfills_a_room(ledger.situation, @placed(ledger).with_item_at(other, next))
  }
}

spec fn Trial.fails_with(self, ledger: Ledger, other: Int, next: Itinerary) -> Bool {
  require 0 <= other < ledger.placed.size

  if may_make_way(
    ledger.situation,
    ledger.situation.stays[other],
    @placed(ledger)[other],
    next,
    @movers,
    @are_unresolved,
  ) {
    overfills_a_room(ledger.situation, @placed(ledger).with_item_at(other, next))
  }
}

fn needs_more_moves(ledger: Ledger, trial: Trial) -> Bool {
  require not trial.movers.is_empty()
  proved require are_bookings(ledger.situation, trial.movers)
  claim if result {
    is_beyond_one_move(ledger.situation, trial.placed(ledger), trial.movers, trial.are_unresolved)
  }

  shortages = options.shortages(ledger, trial.movers, trial.to)
  if shortages.is_empty() { return false }

  rooms = all_rooms(ledger.situation)
  whole_stays = rooms.map(throughout)
  for other in 0..ledger.placed.size {
    invariant every done in 0..other { trial.is_no_help(ledger, done) }

    if shortages.first_where(each => not might_end(ledger, trial, other, each)) is some(lasting) {
      prove every next: Itinerary {
        rooms_left(
          ledger.situation,
          trial.placed(ledger).with_item_at(other, next),
          lasting.room,
          lasting.night,
        ) < 0
      } by {
        frees_at_most_one(
          ledger.situation,
          trial.placed(ledger),
          other,
          next,
          lasting.room,
          lasting.night,
        )
      }

      continue
    }

    if not all_fail(ledger, trial, shortages, other, whole_stays) { return false }
    switches = switches_of(trial.itinerary_of(ledger, other), rooms)
    if not all_fail(ledger, trial, shortages, other, switches) { return false }
    if is_sent_first(ledger.situation, trial, ledger.situation.stays[other])
        and not has_nowhere_to_go(ledger, trial, other, rooms) {
      return false
    }
  }

  true
}

fn is_sent_first(situation: Situation, trial: Trial, stay: Stay) -> Bool {
  proved require are_bookings(situation, trial.movers)
  claim result == (not trial.are_unresolved and goes_before(situation, stay, trial.movers))

  stay.volunteer
    and not trial.are_unresolved
    and (trial.movers.size > 1 or trial.movers.any(mover => not situation.stays[mover].volunteer))
    and parties.is_alone(situation, stay)
}

// Whether each nearby room is short on one of the booking's nights, before they could be back here.
fn has_nowhere_to_go(ledger: Ledger, trial: Trial, other: Int, rooms: [Placement]) -> Bool {
  require 0 <= other < ledger.placed.size
  proved require are_bookings(ledger.situation, trial.movers)
  claim every next: Itinerary {
    if result
        and rooms.has(next.placement)
        and if next.back is some(back) { rooms.has(room_on_return(back)) } {
      trial.fails_without(ledger, other, next)
    }
  }

  stay = ledger.situation.stays[other]
  nights = ledger.nights_of([other])
  for away in rooms {
    if away is not :relocated(_) or not rules.suits(ledger.situation, stay, away) { continue }
    latest =
      nights.first_where(night => is_short(ledger, trial, other, away, night)) else return false
    if not cannot_be_back(ledger, trial, other, rooms, latest) { return false }
  }

  true
}

// Whether each return on the date `latest` or before it is forbidden, or overfills its room here.
fn cannot_be_back(
  ledger: Ledger,
  trial: Trial,
  other: Int,
  rooms: [Placement],
  latest: Int,
) -> Bool {
  require 0 <= other < ledger.placed.size
  proved require are_bookings(ledger.situation, trial.movers)
  claim every next: Itinerary {
    if result
        and next.back is some(back)
        and back.date.day_number() <= latest
        and rooms.has(room_on_return(back)) {
      trial.fails_without(ledger, other, next)
    }
  }

  stay = ledger.situation.stays[other]
  if ledger.situation.return_cost is none or stay.no_return { return true }
  if latest <= first_night_left(ledger.situation, stay) { return true }
  nights = ledger.nights_of([other])
  for here in rooms {
    if here is not :housed(_) or not rules.suits(ledger.situation, stay, here) { continue }
    if not nights.any(night => latest <= night and is_short(ledger, trial, other, here, night)) {
      return false
    }
  }

  true
}

// Whether the trial would overfill the room type if this booking had it on that night.
fn is_short(ledger: Ledger, trial: Trial, other: Int, room: Placement, night: Int) -> Bool {
  require 0 <= other < ledger.placed.size
  proved require are_bookings(ledger.situation, trial.movers)
  claim every next: Itinerary {
    if result and next.on(night) == room {
      overfills_a_room(ledger.situation, trial.placed(ledger).with_item_at(other, next))
    }
  }

  left = left_after_both(ledger, trial, other, throughout(room), room, night)
  prove every next: Itinerary {
    if next.on(night) == room {
      rooms_left(ledger.situation, trial.placed(ledger).with_item_at(other, next), room, night)
        == left
    }
  } by {
    one_moves(ledger.situation, trial.placed(ledger), other, throughout(room), room, night)
    one_moves(ledger.situation, trial.placed(ledger), other, next, room, night)
  }

  left < 0
}

// If the guest returns, each room in place of the one that they have on its side of the return.
fn switches_of(now: Itinerary, rooms: [Placement]) -> List<Itinerary> {
  claim every next: Itinerary {
    if switches_one_room(now, next)
        and rooms.has(next.placement)
        and next.back is some(back)
        and rooms.has(room_on_return(back)) {
      result.has(next)
    }
  }

  back = now.back else return []
  rooms.map(room => if room is :housed(own) {
    Itinerary { ..now, back: Back { date: back.date, room_type: own.room_type } }
  } else {
    Itinerary { ..now, placement: room }
  })
}

fn all_fail(
  ledger: Ledger,
  trial: Trial,
  shortages: [Shortage],
  other: Int,
  ways: [Itinerary],
) -> Bool {
  require 0 <= other < ledger.placed.size
  proved require are_bookings(ledger.situation, trial.movers)
  claim if result {
    every next in ways { trial.fails_with(ledger, other, next) }
  }

  now = trial.itinerary_of(ledger, other)
  for next in ways {
    if may_move(ledger.situation, trial, ledger.situation.stays[other], now, next)
        and not still_overfills(ledger, trial, shortages, other, next) {
      return false
    }
  }

  true
}

fn Trial.itinerary_of(self, ledger: Ledger, at: Int) -> Itinerary {
  require 0 <= at < ledger.placed.size
  claim result == @placed(ledger)[at]

  if not @movers.has(at) { return ledger.placed[at] }
  if @to is :all_in(room) { return throughout(room) }
  throughout(:housed(OwnRoom { room_type: ledger.situation.stays[at].room_type }))
}

// Whether the shortage might be over if this booking left.
fn might_end(ledger: Ledger, trial: Trial, other: Int, shortage: Shortage) -> Bool {
  require 0 <= other < ledger.placed.size
  claim if shortage.lacking == 1
      and has_or_holds(
        ledger.situation,
        trial.placed(ledger),
        other,
        shortage.room,
        shortage.night,
      ) {
    result
  }

  if shortage.lacking != 1 or not ledger.is_staying(other, shortage.night) { return false }
  stay = ledger.situation.stays[other]
  if stay.checked_in and leads_to(:as_booked, stay, shortage.room) { return true }
  if trial.movers.has(other) { return leads_to(trial.to, stay, shortage.room) }
  ledger.placed[other].is_in(shortage.room, shortage.night)
}

spec fn has_or_holds(
  situation: Situation,
  placed: [Itinerary],
  at: Int,
  room: Placement,
  night: Int,
) -> Bool {
  sleeps(situation, placed, at, room, night)
    or (sleeps(situation, placed, at, :unresolved, night)
      and is_resident(situation.stays[at], room))
}

proof fn frees_at_most_one(
  situation: Situation,
  placed: [Itinerary],
  mover: Int,
  to: Itinerary,
  room: Placement,
  night: Int,
) {
  require 0 <= mover < placed.size, placed.size == situation.stays.size
  claim rooms_left(situation, placed.with_item_at(mover, to), room, night)
    <= rooms_left(situation, placed, room, night)
      + Int(has_or_holds(situation, placed, mover, room, night))

  one_moves(situation, placed, mover, to, room, night)
}

fn may_move(
  situation: Situation,
  trial: Trial,
  stay: Stay,
  now: Itinerary,
  next: Itinerary,
) -> Bool {
  proved require are_bookings(situation, trial.movers)
  claim result == may_make_way(situation, stay, now, next, trial.movers, trial.are_unresolved)

  is_same_hotel = match next.placement {
    :housed(_) => now.placement is :housed(_)
    :relocated(other) => now.placement is :relocated(present) and present.hotel == other.hotel
    :unresolved => return false
  }

  if not rules.suits(situation, stay, next.placement) { return false }
  if next.back is some(after) {
    before = now.back else return false
    return is_same_hotel
      and next.placement is :relocated(_)
      and before.date == after.date
      and (before == after or now.placement == next.placement)
      and rules.suits(situation, stay, room_on_return(after))
  }

  if now.back is not none { return stay.party is none }
  is_same_hotel
    or (stay.party is none
      and (trial.are_unresolved or trial.movers.any(mover => {
        not situation.stays[mover].volunteer and ranks.is_above(situation.stays[mover], stay)
      })))
}

// Whether one of the trial's shortages lasts once this booking has moved, or its new room is short.
fn still_overfills(
  ledger: Ledger,
  trial: Trial,
  shortages: [Shortage],
  other: Int,
  next: Itinerary,
) -> Bool {
  require 0 <= other < ledger.placed.size
  proved require are_bookings(ledger.situation, trial.movers)
  claim if result {
    overfills_a_room(ledger.situation, trial.placed(ledger).with_item_at(other, next))
  }

  for night in ledger.nights_of([other]) {
    if left_after_both(ledger, trial, other, next, next.room_on(night), night) < 0 { return true }
  }

  for each in shortages {
    if left_after_both(ledger, trial, other, next, each.room, each.night) < 0 { return true }
  }

  false
}

fn left_after_both(
  ledger: Ledger,
  trial: Trial,
  other: Int,
  to: Itinerary,
  room: Placement,
  night: Int,
) -> Int {
  require 0 <= other < ledger.placed.size
  proved require are_bookings(ledger.situation, trial.movers)
  claim result
    == rooms_left(ledger.situation, trial.placed(ledger).with_item_at(other, to), room, night)

  var tally = ledger.tally_after(trial.movers, trial.to, room, night)
  proof one_moves(ledger.situation, trial.placed(ledger), other, to, room, night)
  if ledger.is_staying(other, night) {
    now = trial.itinerary_of(ledger, other)
    tally.move(room, night, ledger.situation.stays[other], now, :all_in(to.room_on(night)))
  }

  tally.left()
}

pub proof fn finds_no_free_room(
  situation: Situation,
  placed: [Itinerary],
  at: Int,
  room: Placement,
) {
  require sends_nobody_away_lightly(situation, placed), not overfills_a_room(situation, placed)
  require 0 <= at < placed.size, placed[at] == throughout(:unresolved)
  require room is :housed(_), respects_guest(situation, situation.stays[at], room)
  claim any night: Int {
    needs_room(situation, situation.stays[at], night)
      and rooms_left(situation, placed, room, night) <= 0
  }

  trial = moved(situation, placed, [at], :all_in(room))
  prove trial == placed.with_item_at(at, throughout(room))
  prove every short: Placement {
    every night: Int {
      if rooms_left(situation, trial, short, night) < 0 {
        needs_room(situation, situation.stays[at], night)
          and rooms_left(situation, placed, room, night) <= 0
      }
    }
  } by {
    one_moves(situation, placed, at, throughout(room), short, night)
    prove rooms_left(situation, placed, short, night) >= 0
  }
}
