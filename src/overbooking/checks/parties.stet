// Which bookings are relocated as one.
import ../itinerary { Itinerary }
import ../situation { Situation, Stay }
import ./ledger { are_bookings }

// The bookings that can only be relocated together with the one at this position, including itself.
// Once a member of a party has checked in, the party stays here.
pub spec fn companions(situation: Situation, at: Int) -> [Int] {
  require 0 <= at < situation.stays.size

  party = situation.stays[at].party else return [at]
  if not belongs(situation, situation.stays[at], party) or has_arrived(situation, party) {
    return [at]
  }

  members(situation, party, situation.stays.size)
}

// A member of the guest's party has checked in, so the guest can't be relocated.
pub spec fn is_in_arrived_party(situation: Situation, stay: Stay) -> Bool {
  stay.party is some(party) and belongs(situation, stay, party) and has_arrived(situation, party)
}

pub fn must_stay(situation: Situation, stay: Stay) -> Bool {
  claim result == is_in_arrived_party(situation, stay)

  party = stay.party_on(situation.today) else return false
  situation.stays.any(
    other => other.checked_in and other.party == party and not other.is_over(situation.today)
  )
}

// The guest has no party, or no two of its members have a night left.
pub spec fn travels_alone(situation: Situation, stay: Stay) -> Bool {
  if stay.party is some(party) {
    situation.stays.count(other => belongs(situation, other, party)) <= 1
  }
}

pub fn is_alone(situation: Situation, stay: Stay) -> Bool {
  claim result == travels_alone(situation, stay)

  party = stay.party else return true
  situation.stays.count(other => other.party == party and not other.is_over(situation.today)) <= 1
}

spec fn has_arrived(situation: Situation, party: Text) -> Bool {
  any stay in situation.stays { stay.checked_in and belongs(situation, stay, party) }
}

// The members among the first `count` stays.
spec fn members(situation: Situation, party: Text, count: Int) -> [Int] {
  require 0 <= count <= situation.stays.size

  range_list(0, count).filter(at => belongs(situation, situation.stays[at], party))
}

// A guest who has left is no longer part of their party.
spec fn belongs(situation: Situation, stay: Stay, party: Text) -> Bool {
  stay.party == party and situation.today < stay.departure
}

// A relocated guest can only be housed here, or give up their room, with their companions. Anybody
// else has a room or not by themselves.
pub spec fn moving_with(situation: Situation, placed: [Itinerary], at: Int) -> [Int] {
  require 0 <= at < placed.size, placed.size == situation.stays.size

  if placed[at].placement is :relocated(_) { companions(situation, at) } else { [at] }
}

// The members of a party share one list.
pub type Companions = List<Frozen<List<Int>>>

pub spec fn lists_companions(situation: Situation, lists: Companions) -> Bool {
  lists.size == situation.stays.size and every at, list in lists {
    list == companions(situation, at) and are_bookings(situation, list) and list.has(at)
  }
}

pub fn list_companions(situation: Situation) -> Companions {
  claim lists_companions(situation, result)

  var by_party = Map<Text, List<Int>>(), arrived = Set<Text>()
  for at, stay in situation.stays {
    invariant every party: Text {
      (by_party.get(party) else []) == members(situation, party, at)
    }

    invariant every _, list in by_party {
      are_bookings(situation, list) and every each in list { each < at }
    }

    invariant every party: Text {
      arrived.has(party)
        == any done in situation.stays[..at] { done.checked_in and belongs(situation, done, party) }
    }

    party = stay.party_on(situation.today) else continue
    by_party.get_or_insert(party, []).push(at)
    if stay.checked_in { arrived.add(party) }
  }

  var shared = Map<Text, Frozen<List<Int>>>()
  var lists = Companions()
  for at, stay in situation.stays {
    invariant every party, list in shared { by_party.get(party) is some(all) and list == all }
    invariant lists.size == at
    invariant every done, list in lists {
      list == companions(situation, done) and are_bookings(situation, list) and list.has(done)
    }

    if stay.party_on(situation.today) is some(party) and not arrived.has(party) {
      if not shared.has(party) { shared[party] = Frozen.of(by_party[party]) }
      lists.push(shared[party])
    } else {
      lists.push(Frozen.of([at]))
    }
  }

  lists
}

pub proof fn are_mutual(situation: Situation, at: Int) {
  require 0 <= at < situation.stays.size
  claim every other in companions(situation, at) {
    0 <= other < situation.stays.size and companions(situation, other) == companions(situation, at)
  }
}
