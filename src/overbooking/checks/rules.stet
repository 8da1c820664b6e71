// The rules that every plan keeps, and the check that a plan has to pass before it's returned.
// They're stated on the names and dates that staff see, and share nothing with the search.
import time { Date }
import ../itinerary { itinerary_of, room_on_return }
import ../plan { Back, Outcome, Placement }
import ../situation { Hotel, Offer, RoomType, Situation, Stay }
import ./capacity { first_night }

// Each booking has exactly one outcome.
pub spec fn lists_each_booking_once(situation: Situation, outcomes: [Outcome]) -> Bool {
  outcomes.size == situation.stays.size
    and every at, stay in situation.stays { outcomes[at].booking == stay.id }
    and every at in 0..outcomes.size {
      every earlier in 0..at { outcomes[earlier].booking != outcomes[at].booking }
    }
}

pub spec fn respects_guest(situation: Situation, stay: Stay, placement: Placement) -> Bool {
  match placement {
    :housed(room) => any given in situation.room_types {
      given.name == room.room_type
        and (given.accessible or not stay.needs_accessible)
        and (given.name == stay.room_type or any booked in situation.room_types {
          booked.name == stay.room_type
            and any upgrade in booked.upgrades { upgrade.to == given.name }
        })
    }
    :relocated(room) => not stay.checked_in and any hotel in situation.nearby {
      hotel.name == room.hotel and any offer in hotel.offers {
        offer.room_type == room.room_type
          and (offer.accessible or not stay.needs_accessible)
          and if offer.replaces is some(names) { names.has(stay.room_type) }
      }
    }
    :unresolved => true
  }
}

// A guest has at least one night away, and then at least one here in a room that they may have.
pub spec fn may_come_back(situation: Situation, stay: Stay, from: Placement, back: Back) -> Bool {
  situation.return_cost is not none
    and not stay.no_return
    and from is :relocated(_)
    and first_night(situation, stay) < back.date.day_number() < stay.departure.day_number()
    and respects_guest(situation, stay, room_on_return(back))
}

// If one member of a party is relocated, all those with a night left go to the same hotel.
pub spec fn keeps_parties_together(situation: Situation, outcomes: [Outcome]) -> Bool {
  outcomes.size == situation.stays.size and every at, stay in situation.stays {
    every other_at, other in situation.stays {
      if stay.party is not none
          and stay.party == other.party
          and situation.today < stay.departure
          and situation.today < other.departure
          and outcomes[at].placement is :relocated(room) {
        outcomes[other_at].placement is :relocated(other_room) and other_room.hotel == room.hotel
      }
    }
  }
}

// If one member of a party returns, it's after the first night of each who has a night left, and
// all who haven't left by that date return on it.
pub spec fn returns_parties_together(situation: Situation, outcomes: [Outcome]) -> Bool {
  outcomes.size == situation.stays.size and every at, stay in situation.stays {
    every other_at, other in situation.stays {
      if stay.party is not none
          and stay.party == other.party
          and situation.today < other.departure
          and outcomes[at].back is some(back) {
        first_night(situation, other) < back.date.day_number()
          and (other.departure <= back.date or outcomes[other_at].back?.date == back.date)
      }
    }
  }
}

pub spec fn keeps_the_rules(situation: Situation, outcomes: [Outcome]) -> Bool {
  lists_each_booking_once(situation, outcomes)
    and every at, stay in situation.stays {
      respects_guest(situation, stay, outcomes[at].placement)
        and if outcomes[at].back is some(back) {
          may_come_back(situation, stay, outcomes[at].placement, back)
        }
    }
    and keeps_parties_together(situation, outcomes)
    and returns_parties_together(situation, outcomes)
    and capacity.overfills_nothing(situation, outcomes.map(itinerary_of))
}

pub fn passes(situation: Situation, outcomes: [Outcome]) -> Bool {
  claim if result { keeps_the_rules(situation, outcomes) }

  if not has_each_booking_once(situation, outcomes) { return false }
  for at, stay in situation.stays {
    if not suits(situation, stay, outcomes[at].placement) { return false }
    if outcomes[at].back is some(back)
        and not permits_return(situation, stay, outcomes[at].placement, back) {
      return false
    }
  }

  has_parties_together(situation, outcomes)
    and has_one_date_for_each_party(situation, outcomes)
    and capacity.has_room_for_all(situation, outcomes.map(itinerary_of))
}

fn has_each_booking_once(situation: Situation, outcomes: [Outcome]) -> Bool {
  claim if result { lists_each_booking_once(situation, outcomes) }

  if outcomes.size != situation.stays.size { return false }
  var seen = Set<Text>()
  for at, outcome in outcomes {
    if outcome.booking != situation.stays[at].id or seen.has(outcome.booking) { return false }
    seen.add(outcome.booking)
  }

  true
}

pub fn suits(situation: Situation, stay: Stay, placement: Placement) -> Bool {
  claim result == respects_guest(situation, stay, placement)

  match placement {
    :housed(room) => {
      is_permitted = room.room_type == stay.room_type or situation.room_types.any(booked => {
        booked.name == stay.room_type and booked.upgrades.any(each => each.to == room.room_type)
      })

      is_permitted and situation.room_types.any(given => {
        given.name == room.room_type and (given.accessible or not stay.needs_accessible)
      })
    }
    :relocated(room) => not stay.checked_in and situation.nearby.any(hotel => {
      hotel.name == room.hotel and hotel.offers.any(offer => {
        offer.room_type == room.room_type
          and (offer.accessible or not stay.needs_accessible)
          and offer.may_replace(stay.room_type)
      })
    })
    :unresolved => true
  }
}

fn permits_return(situation: Situation, stay: Stay, from: Placement, back: Back) -> Bool {
  claim result == may_come_back(situation, stay, from, back)

  if situation.return_cost is none or stay.no_return or from is not :relocated(_) { return false }
  has_night_before(situation, stay, back.date)
    and back.date < stay.departure
    and suits(situation, stay, room_on_return(back))
}

fn has_night_before(situation: Situation, stay: Stay, date: Date) -> Bool {
  claim result == (first_night(situation, stay) < date.day_number())

  situation.today < date and stay.arrival < date
}

fn has_parties_together(situation: Situation, outcomes: [Outcome]) -> Bool {
  require outcomes.size == situation.stays.size
  claim if result { keeps_parties_together(situation, outcomes) }

  var hotels = Map<Text, Text>()
  for at, stay in situation.stays {
    invariant every done in 0..at {
      if situation.stays[done].party_on(situation.today) is some(party)
          and outcomes[done].placement is :relocated(_) {
        hotels.has(party)
      }
    }

    party = stay.party_on(situation.today) else continue
    if outcomes[at].placement is :relocated(room) { hotels[party] = room.hotel }
  }

  for at, stay in situation.stays {
    party = stay.party_on(situation.today) else continue
    hotel = hotels.get(party) else continue
    if not (outcomes[at].placement is :relocated(room) and room.hotel == hotel) { return false }
  }

  true
}

fn has_one_date_for_each_party(situation: Situation, outcomes: [Outcome]) -> Bool {
  require outcomes.size == situation.stays.size
  claim if result { returns_parties_together(situation, outcomes) }

  var dates = Map<Text, Date>()
  for at, stay in situation.stays {
    invariant every done in 0..at {
      if situation.stays[done].party is some(party) and outcomes[done].back is some(back) {
        dates.get(party) == back.date
      }
    }

    party = stay.party else continue
    back = outcomes[at].back else continue
    if dates.get(party) is some(date) and date != back.date { return false }
    dates[party] = back.date
  }

  for at, stay in situation.stays {
    party = stay.party_on(situation.today) else continue
    date = dates.get(party) else continue
    if not has_night_before(situation, stay, date) { return false }
    if date < stay.departure and outcomes[at].back is none { return false }
  }

  true
}
