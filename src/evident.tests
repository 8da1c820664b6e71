// Hotels with too many plans to try one by one, in which staff see the best at a glance.
import ./overbooking { Hotel, Offer, Situation, Stay }
import ./overbooking/samples { closed, hotel_with, rooms, spare, stay, upgrade }

// Each change, as "booking destination cost".
fn changes(situation: Situation) -> List<Text> {
  overbooking.resolve(situation).outcomes.filter_map(outcome => {
    change = try outcome.change
    destination = match outcome.placement {
      :housed(room) => room.room_type
      :relocated(room) => "{room.hotel}/{room.room_type}"
      :unresolved => "unresolved"
    }

    "{outcome.booking} {destination} {change.cost}"
  })
}

// Every room is taken on days 1 to 3, when some of the standard rooms close. Just as many standard
// guests stay for exactly those nights.
fn with_closure(count: Int) -> Situation {
  room_types = [
    rooms("standard", 60, [upgrade("superior", 20)], [closed(u32(count), 1, 3)]),
    rooms("superior", 30, [upgrade("suite", 20)]),
    rooms("suite", 10),
  ]

  turnovers: List<List<Int>> = [[1, 2, 4], [1, 3, 5], [1, 5], [1, 2, 3, 6]]
  var stays = List<Stay>()
  for each in room_types {
    for room in 0..Int(each.rooms) {
      days: List<Int> = if room >= 60 - count { [1, 4] } else { turnovers[room % 4] }
      for at in 1..days.size {
        stays.push(stay("{each.name}{room}-{days[at - 1]}", each.name, days[at - 1], days[at]))
      }
    }
  }

  offer = Offer { room_type: "double", spare: [spare(50, 1, 9, 80)] }
  hotel_with(room_types, stays, [Hotel { name: "Inn", offers: [offer] }])
}

// The guests of these standard rooms spend days 1 to 3 at the inn.
fn sent_from_rooms(first: Int, end: Int) -> List<Text> {
  List.filled_by(end - first, at => "standard{first + at}-1 Inn/double 240.00")
}

// Day 32 is April 1.
fn with_clash_in_april(take situation: Situation) -> Situation {
  situation.room_types.append([rooms("family", 1), rooms("studio", 1)])
  situation.stays.append([
    stay("Abara", "studio", 32, 41),
    stay("Berg", "studio", 38, 44),
    stay("Chen", "family", 32, 38, priority: 1),
    stay("Diaz", "family", 35, 44),
  ])

  situation.nearby[0].offers[0].spare.append([spare(1, 32, 39, 50), spare(2, 40, 46, 120)])
  situation
}

const sent_in_april: List<Text> = ["Berg Inn/double 580.00", "Chen Inn/double 300.00"]

test "a closure in March costs nobody their bed in April" {
  expect changes(with_clash_in_april(with_closure(20))).last_items(2) == sent_in_april
}

test "a clash in April sends no more guests away in March" {
  situation = with_clash_in_april(with_closure(2))
  expect changes(situation) == sent_from_rooms(58, 60) + sent_in_april
  expect overbooking.resolve(situation).is_surely_best
}
