// Hotels with too many plans to try one by one, in which staff see the best at a glance.
import ./overbooking { Hotel, Offer, Situation, Stay }
import ./overbooking/testing/plans { moves }
import ./overbooking/testing/samples { closed, hotel_with, rooms, spare, stay, upgrade }

// Every room is taken on days 1 to 3, when some of the standard rooms close. Just as many standard
// guests stay for exactly those nights.
fn with_closure(count: Int) -> Situation {
  room_types = [
    rooms("standard", 60, [upgrade("superior", 20)], [closed(u32(count), 1, 3)]),
    rooms("superior", 30, [upgrade("suite", 20)]),
    rooms("suite", 10),
  ]

  turnovers: List<List<Int>> = [[1, 2, 4], [1, 3, 5], [1, 5], [1, 2, 3, 6]]
  var stays = List<Stay>()
  for each in room_types {
    for room in 0..Int(each.rooms) {
      days: List<Int> = if room >= 60 - count { [1, 4] } else { turnovers[room % 4] }
      for at in 1..days.size {
        stays.push(stay("{each.name}{room}-{days[at - 1]}", each.name, days[at - 1], days[at]))
      }
    }
  }

  offer = Offer { room_type: "double", spare: [spare(50, 1, 9, 80)] }
  hotel_with(room_types, stays, [Hotel { name: "Inn", offers: [offer] }])
}

// The guests of these standard rooms spend days 1 to 3 at the inn.
fn sent_from_rooms(first: Int, end: Int) -> List<Text> {
  List.filled_by(end - first, at => "standard{first + at}-1 Inn/double 240.00")
}

test "nobody is upgraded if that keeps no guest here" {
  expect moves(with_closure(3)) == sent_from_rooms(57, 60)
}

test "one upgrade is made if just one keeps a guest here" {
  var situation = with_closure(10)
  situation.room_types[1].rooms = 31
  for edit guest in situation.stays { guest.priority = Int(guest.id == "standard59-1") }
  expect moves(situation) == sent_from_rooms(50, 59) + ["standard59-1 superior 60.00"]
}

// Day 32 is April 1.
fn with_clash_in_april(take situation: Situation) -> Situation {
  situation.room_types.append([rooms("family", 1), rooms("studio", 1)])
  situation.stays.append([
    stay("Abara", "studio", 32, 41),
    stay("Berg", "studio", 38, 44),
    stay("Chen", "family", 32, 38, priority: 1),
    stay("Diaz", "family", 35, 44),
  ])

  situation.nearby[0].offers[0].spare.append([spare(1, 32, 39, 50), spare(2, 40, 46, 120)])
  situation
}

const sent_in_april: List<Text> = ["Berg Inn/double 580.00", "Chen Inn/double 300.00"]

test "a closure in March costs nobody their bed in April" {
  expect moves(with_clash_in_april(with_closure(20))) == sent_from_rooms(40, 60) + sent_in_april
}

test "a clash in April sends no more guests away in March" {
  situation = with_clash_in_april(with_closure(2))
  expect moves(situation) == sent_from_rooms(58, 60) + sent_in_april
  expect overbooking.resolve(situation).is_surely_best
}

// The guests have booked these many rooms of each type, and each may be upgraded for nothing.
fn with_party(
  rooms_each: u32,
  booked: [Int],
  nights: fn(Int) -> Int,
  party: [Stay],
  offers: [Offer],
) -> Situation {
  room_types = [
    rooms("standard", rooms_each, [upgrade("superior")]),
    rooms("superior", rooms_each, [upgrade("suite")]),
    rooms("suite", rooms_each),
  ]

  var stays = List<Stay>()
  for level, count in booked {
    for at in 0..count {
      number = stays.size
      stays.push(stay("g{number}", room_types[level].name, 1, 1 + nights(number), at % 3))
    }
  }

  hotel_with(room_types, stays + party, [Hotel { name: "Inn", offers }])
}

test "a tour goes to the inn, so that everybody has a bed" {
  tour = List.filled_by(40, at => stay("p{at}", "standard", 1, 2, party: "tour"))
  offer = Offer { room_type: "double", spare: [spare(40, 1, 1, 80)] }
  situation =
    with_party(50, [50, 50, 50], at => if at < 20 { 1 } else { 2 + at % 3 }, tour, [offer])
  expect moves(situation) == tour.map(member => "{member.id} Inn/double 80.00")
}

test "a party of volunteers goes before other guests, although it needs two room types" {
  club = List.filled_by(
    10,
    at => stay("p{at}", "standard", 1, 2 + at / 5, party: "club", volunteer: true),
  )
  offers = [
    Offer { room_type: "double", spare: [spare(5, 1, 9, 80)] },
    Offer { room_type: "twin", spare: [spare(5, 1, 9, 70)] },
  ]

  expect moves(with_party(50, [45, 50, 50], at => 1 + at % 4, club, offers))
    == List.filled_by(10, at => if at < 5 {
      "p{at} Inn/double 80.00"
    } else {
      "p{at} Inn/twin 140.00"
    })
}

test "a party of volunteers goes before other guests, although it has to return" {
  club = List.filled_by(8, at => stay("p{at}", "standard", 1, 3, party: "club", volunteer: true))
  offer = Offer { room_type: "double", spare: [spare(8, 1, 1, 80)] }
  situation = with_party(30, [30, 30, 30], at => 1 + at % 4, club, [offer])
  expect moves(Situation { ..situation, return_cost: 25 })
    == club.map(member => "{member.id} Inn/double 105.00")
}

test "with many bookings of four kinds, as few have no bed as with one of each" {
  count = each(9, 10, 12, 20, 50)
  stays = List.filled_by(count, at => stay("A{at}", "standard", 1, 3))
    + List.filled_by(count, at => stay("B{at}", "standard", 1, 2))
    + List.filled_by(count, at => stay("C{at}", "superior", 2, 6, priority: 1))
    + List.filled_by(count, at => stay("D{at}", "superior", 1, 3, priority: 1))

  room_types = [
    rooms("standard", u32(count), [upgrade("superior", 20)]),
    rooms("superior", u32(count)),
  ]
  expect moves(hotel_with(room_types, stays))
    == List.filled_by(count, at => "B{at} superior 20.00")
      + List.filled_by(count, at => "D{at} unresolved 0.00")
}
