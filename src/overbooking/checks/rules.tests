import ../itinerary { Itinerary, throughout }
import ../testing/samples {
  back_on, closed, day, hotel_with, housed, inn, rooms, sent_to, spare, stay, upgrade,
}

fn outcome(booking: Str, placement: Placement) -> Outcome {
  Outcome { booking, placement, change: none }
}

fn allows(situation: Situation, placements: [Placement]) -> Bool {
  passes(
    situation,
    List.filled_by(placements.size, at => outcome(situation.stays[at].id, placements[at])),
  )
}

fn roomy(stays: [Stay]) -> Situation {
  suites_only = Offer { room_type: "double", replaces: ["suite"], spare: [spare(9, 1, 31, 300)] }
  hotel_with(
    [
      rooms("single", 9, [upgrade("double")], accessible: true),
      rooms("double", 9, [upgrade("suite")]),
      rooms("suite", 9),
    ],
    stays,
    [
      inn("Inn", 9, 80),
      inn("Lodge", 9, 90, accessible: true),
      Hotel { name: "Palace", offers: [suites_only] },
    ],
  )
}

test "a booking can't be left out, repeated or made up" {
  situation = roomy([stay("a", "single", 1, 2), stay("b", "single", 1, 2)])
  (a, b) = (outcome("a", :unresolved), outcome("b", :unresolved))
  expect passes(situation, [a, b])
  expect not passes(situation, [a])
  expect not passes(situation, [a, a])
  expect not passes(situation, [a, b, outcome("c", :unresolved)])
}

test "a guest only gets a room that's permitted" {
  situation = roomy([stay("a", "single", 1, 2)])
  expect allows(situation, [each(housed("single"), housed("double"), sent_to("Inn"))])
  expect not allows(situation, [
    each(housed("suite"), housed("loft"), sent_to("Palace"), sent_to("Motel")),
  ])
}

test "a guest who has checked in may be upgraded, but not relocated" {
  situation = roomy([stay("a", "single", 1, 2, checked_in: true)])
  expect allows(situation, [housed("double")])
  expect not allows(situation, [sent_to("Inn")])
}

test "an accessible room is only replaced by another" {
  situation = roomy([stay("a", "single", 1, 2, needs_accessible: true)])
  expect allows(situation, [sent_to("Lodge")])
  expect not allows(situation, [each(housed("double"), sent_to("Inn"))])
}

test "a party is relocated to one hotel, apart from members who have left" {
  situation = roomy([stay("a", "single", 1, 2, party: "p"), stay("b", "single", 1, 4, party: "p")])
  expect allows(situation, [sent_to("Inn"), sent_to("Inn")])
  expect not allows(situation, [
    each(housed("single"), sent_to("Lodge"), Placement.unresolved),
    sent_to("Inn"),
  ])
  expect allows(Situation { ..situation, today: day(2) }, [housed("single"), sent_to("Inn")])
}

test "a room is free again on the day its guest departs" {
  both = [housed("single"), housed("single")]
  first = stay("a", "single", 1, 3)
  expect allows(hotel_with([rooms("single", 1)], [first, stay("b", "single", 3, 5)]), both)
  expect not allows(hotel_with([rooms("single", 1)], [first, stay("b", "single", 2, 5)]), both)
}

test "a closure takes a room on each of its nights, unless they're over" (night: u8) {
  closure = closed(1, night, night)
  situation = hotel_with([rooms("single", 1, closures: [closure])], [stay("a", "single", 0, 4)])
  expect allows(situation, [housed("single")]) == not 1 <= night <= 3
}

test "a nearby room has to be spare on every night of the stay" {
  offer = Offer { room_type: "double", spare: [spare(1, 1, 2, 80), spare(1, 4, 5, 80)] }
  (arrival, nights) = (each(1..7), each(1..6))
  guest = stay("a", "single", arrival, arrival + nights)
  situation = hotel_with([rooms("single", 0)], [guest], [Hotel { name: "Inn", offers: [offer] }])
  expect allows(situation, [sent_to("Inn")])
    == ((arrival, nights) is (1, 1) | (1, 2) | (2, 1) | (4, 1) | (4, 2) | (5, 1))
}

fn allows_returns(situation: Situation, placed: [Itinerary]) -> Bool {
  passes(situation, List.filled_by(placed.size, at => Outcome {
    ..outcome(situation.stays[at].id, placed[at].placement),
    back: placed[at].back,
  }))
}

fn fetching(stays: [Stay]) -> Situation { Situation { ..roomy(stays), return_cost: 0 } }

test "a guest returns after a night away, counting from today, and before their last is over" {
  (arrival, date) = (each(-1, 2), each(0..7))
  expect allows_returns(fetching([stay("a", "single", arrival, 5)]), [back_on(date, "single")])
    == (max(arrival, 1) < date < 5)
}

test "a guest only returns from nearby, to a permitted room, if they and the staff allow it" {
  guest = stay("a", "single", 1, 5)
  expect allows_returns(fetching([guest]), [back_on(2, "double")])
  expect not allows_returns(fetching([guest]), [back_on(2, "suite")])
  expect not allows_returns(roomy([guest]), [back_on(2, "double")])
  expect not allows_returns(fetching([Stay { ..guest, no_return: true }]), [back_on(2, "double")])
  placement = each(housed("single"), Placement.unresolved)
  expect not allows_returns(fetching([guest]), [Itinerary { ..back_on(2, "double"), placement }])
}

test "a party returns on one date, after each first night, with all who haven't left" {
  stays = [stay("a", "single", 1, 7, party: "p"), stay("b", "single", 2, 5, party: "p")]
  (date, other_date): (Int, Int?) = (each(2..7), each(none, 3, 4))
  other = other_date.map(number => back_on(number, "double")) else throughout(sent_to("Inn"))
  expect allows_returns(fetching(stays), [back_on(date, "single"), other])
    == if other_date is none { date >= 5 } else { other_date == date }
}

test "no room type is overfilled on either side of a return" {
  date = each(2..7)
  offer = Offer { room_type: "double", spare: [spare(1, 1, 3, 80)] }
  room_types = [rooms("single", 1, closures: [closed(1, 2, 2)])]
  nearby = [Hotel { name: "Inn", offers: [offer] }]
  situation = Situation { ..fetching([stay("a", "single", 1, 7)]), room_types, nearby }
  expect allows_returns(situation, [back_on(date, "single")]) == (3 <= date <= 4)
}
