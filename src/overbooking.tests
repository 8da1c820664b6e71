import time { Date }
import ./overbooking/situation { Hotel, Offer, RoomType, Stay }
import ./overbooking/testing/plans { changes }
import ./overbooking/testing/samples { closed, day, hotel_with, inn, rooms, spare, stay, upgrade }

test "nothing changes if everybody fits" {
  expect resolve(hotel_with([], [])).outcomes.is_empty()
  stays = [stay("a", "single", 1, 3), stay("b", "single", 3, 5)]
  expect changes(hotel_with([rooms("single", 1)], stays, [inn("Inn", 1, 0)])).is_empty()
}

test "a mistake is refused" {
  expect resolve(hotel_with([], [stay("a", "loft", 1, 2)])) fails :unknown_room_type(_, "loft")
}

test "a closure forces an upgrade, even where another hotel is cheaper" {
  room_types = [rooms("single", 1, [upgrade("suite", 50)], [closed(1, 3, 3)]), rooms("suite", 1)]
  situation = hotel_with(room_types, [stay("a", "single", 1, 5)], [inn("Inn", 1, 10)])
  expect changes(situation) == ["a suite 200.00: 3 single oversold"]
  expect resolve(situation).total_cost == 200
}

test "the guest of lowest priority goes to the cheapest hotel" {
  stays = [stay("a", "single", 2, 4), stay("b", "single", 3, 4, priority: 1)]
  expect changes(hotel_with([rooms("single", 1)], stays, [inn("Inn", 1, 90), inn("Lodge", 1, 80)]))
    == ["a Lodge/double 160.00: 3 single oversold"]
}

test "a guest who has checked in stays, whatever another's priority" {
  stays = [stay("a", "single", 1, 2, priority: 9), stay("b", "single", -3, 2, checked_in: true)]
  expect changes(hotel_with([rooms("single", 1)], stays, [inn("Inn", 1, 90)]))
    == ["a Inn/double 90.00: 1 single oversold"]
}

test "a guest who has checked in is unresolved, and not relocated, if their floor closes" {
  room_types = [rooms("single", 1, closures: [closed(1, 2, 9)])]
  stays = [stay("a", "single", 0, 4, checked_in: true)]
  expect changes(hotel_with(room_types, stays, [inn("Inn", 1, 90)]))
    == ["a unresolved 0.00: 2 single oversold"]
}

test "nights that are over need no room and cost nothing" {
  room_types = [rooms("single", 0, [upgrade("suite", 10)]), rooms("suite", 1)]
  stays = [stay("left", "single", -4, 1), stay("a", "single", -4, 3, checked_in: true)]
  expect changes(hotel_with(room_types, stays)) == ["a suite 20.00: 1 single oversold"]
}

test "an accessible room is replaced by another, or the booking is unresolved" {
  room_types = [rooms("step-free", 0, [upgrade("suite")], accessible: true), rooms("suite", 1)]
  stays = [stay("a", "step-free", 1, 2, needs_accessible: true)]
  expect changes(hotel_with(room_types, stays, [inn("Inn", 1, 10), inn("Lodge", 1, 90, true)]))
    == ["a Lodge/double 90.00: 1 step-free oversold"]
  expect changes(hotel_with(room_types, stays, [inn("Inn", 1, 10)]))
    == ["a unresolved 0.00: 1 step-free oversold"]
}

test "a party goes to a hotel that has room for all of it, or else stays here" {
  room_types = [rooms("single", 1, closures: [closed(1, 2, 2)]), rooms("suite", 1)]
  stays = [stay("a", "single", 1, 3, party: "p"), stay("b", "suite", 1, 2, party: "p")]
  expect changes(hotel_with(room_types, stays, [inn("Inn", 1, 10), inn("Lodge", 2, 90)]))
    == ["a Lodge/double 180.00: 2 single oversold", "b Lodge/double 90.00: 2 single party"]
  expect changes(hotel_with(room_types, stays, [inn("Inn", 1, 10)]))
    == ["a unresolved 0.00: 2 single oversold"]
}

test "a party stays here once a member has checked in" {
  stays = [
    stay("a", "single", 1, 3, party: "p"),
    stay("b", "single", 1, 3, party: "p", checked_in: true),
  ]

  expect changes(hotel_with([rooms("single", 1)], stays, [inn("Inn", 2, 10)]))
    == ["a unresolved 0.00: 1 single oversold"]
}

test "a later arrival is kept here by its party, and freed by leaving that out" {
  (party, expected): (Str?, Str) = each(("p", "unresolved 0.00"), (none, "Inn/double 10.00"))
  stays = [
    stay("a", "single", 0, 2, party: "p", checked_in: true),
    stay("b", "single", 20, 21, party: party),
  ]

  room_types = [rooms("single", 1, closures: [closed(1, 20, 20)])]
  expect changes(hotel_with(room_types, stays, [inn("Inn", 2, 10)]))
    == ["b {expected}: 20 single oversold"]
}

test "a guest who has checked in before their arrival isn't relocated" {
  stays = [stay("a", "single", 5, 6, checked_in: true)]
  expect changes(hotel_with([rooms("single", 0)], stays, [inn("Inn", 1, 10)]))
    == ["a unresolved 0.00: 5 single oversold"]
}

test "a relocation names the night on which an upgrade couldn't help" {
  room_types = [rooms("single", 0, [upgrade("suite")]), rooms("suite", 1, [], [closed(1, 3, 3)])]
  expect changes(hotel_with(room_types, [stay("a", "single", 1, 5)], [inn("Inn", 1, 10)]))
    == ["a Inn/double 40.00: 3 single oversold"]
}

test "a stay of thousands of years is planned like any other" {
  room_types = [rooms("single", 1, [upgrade("suite", 1)], [closed(1, 9, 9)]), rooms("suite", 1)]
  expect changes(hotel_with(room_types, [stay("a", "single", 1, 2_900_001)]))
    == ["a suite 2900000.00: 9 single oversold"]
}

test "a closure or a spare room may last until the end of the calendar" {
  last_night = Date.of(9999, 12, 31) else panic("that's a date")
  var situation = hotel_with(
    [rooms("single", 1, closures: [closed(1, 2, 2)])],
    [stay("a", "single", 1, 3)],
    [inn("Inn", 1, 10)],
  )
  situation.room_types[0].closures[0].last_night = last_night
  situation.nearby[0].offers[0].spare[0].last_night = last_night
  expect changes(situation) == ["a Inn/double 20.00: 2 single oversold"]
}

test "a chain of upgrades runs through any number of room types" {
  top = each(1, 2, 80)
  var room_types: List<RoomType> = [rooms("t0", 0, [upgrade("t1")])]
  var stays = List<Stay>()
  for level in 1..top {
    room_types.push(rooms("t{level}", 1, [upgrade("t{level + 1}")]))
  }

  room_types.push(rooms("t{top}", 1))
  for level in reverse 0..top {
    stays.push(stay("g{level}", "t{level}", 1, 2, priority: level))
  }

  plan = resolve(hotel_with(room_types, stays, [inn("Inn", 9, 0)]))
  for at, outcome in plan.outcomes {
    expect outcome.placement is :housed(room) and room.room_type == "t{top - at}"
  }
}

test "one upgrade may need a different chain on each of its nights" {
  room_types = [
    rooms("single", 0, [upgrade("double", 1)]),
    rooms("double", 1, [upgrade("loft", 2), upgrade("suite", 3)]),
    rooms("loft", 1, closures: [closed(1, 3, 4)]),
    rooms("suite", 1, [upgrade("villa", 4)]),
    rooms("villa", 1),
  ]

  stays = [
    stay("long", "single", 1, 5),
    stay("early", "double", 1, 3),
    stay("late", "double", 3, 6),
    stay("later", "suite", 5, 7),
  ]

  expect changes(hotel_with(room_types, stays, [inn("Inn", 9, 0)])) == [
    "long double 4.00: 1 single oversold",
    "early loft 4.00: 1 double chain",
    "late suite 9.00: 3 double chain",
    "later villa 8.00: 5 suite chain",
  ]
}

test "an upgrade goes to the guest of highest priority who hasn't checked in" {
  room_types = [rooms("single", 2, [upgrade("suite")]), rooms("suite", 1)]
  stays = [
    stay("a", "single", 1, 2, priority: 9, checked_in: true),
    stay("b", "single", 1, 2, priority: 1),
    stay("c", "single", 1, 2),
  ]

  expect changes(hotel_with(room_types, stays)) == ["b suite 0.00: 1 single oversold"]
}

test "a large party is spread over a nearby hotel's room types" {
  stays = List.filled_by(60, at => stay("g{at}", "single", 1, 4, party: "tour"))
  offers = List.filled_by(3, at => Offer { room_type: "t{at}", spare: [spare(20, 1, 3, 10)] })
  plan = resolve(hotel_with([rooms("single", 59)], stays, [Hotel { name: "Inn", offers }]))
  expect plan.unresolved_count() == 0 and plan.total_cost == 1800
}

test "an arrival isn't given the room that an unresolved guest is sleeping in" {
  room_types = [rooms("standard", 1, closures: [closed(1, 7, 7)])]
  stays = [stay("A", "standard", 0, 9, checked_in: true), stay("B", "standard", 1, 3)]
  expect changes(hotel_with(room_types, stays, [inn("Inn", 1, 100)]))
    == ["A unresolved 0.00: 7 standard oversold", "B Inn/double 200.00: 1 standard oversold"]
}

test "a room is still held after the night that's short, until its guest departs" {
  stays = [
    stay("A", "standard", 0, 6, priority: 1, checked_in: true),
    stay("B", "standard", 0, 7, checked_in: true),
    stay("C", "standard", 4, 5, priority: 9),
    stay("D", "standard", 6, 8),
    stay("E", "standard", 7, 8),
  ]

  expect changes(hotel_with([rooms("standard", 2, closures: [closed(1, 3, 3)])], stays))
    == ["B unresolved 0.00: 3 standard oversold", "C unresolved 0.00: 4 standard oversold"]
}

test "an upgrade only gets a room beyond those that are held" {
  room_types = [
    rooms("standard", 1, [upgrade("suite", 20)]),
    rooms("suite", 2, closures: [closed(2, 5, 5)]),
  ]

  stays = [
    stay("A", "suite", 0, 7, checked_in: true),
    stay("B", "standard", 1, 4, priority: 1),
    stay("C", "standard", 1, 3, priority: 1),
    stay("D", "standard", 1, 3),
  ]

  expect changes(hotel_with(room_types, stays, [inn("Inn", 1, 100)])) == [
    "A unresolved 0.00: 5 suite oversold",
    "C suite 40.00: 1 standard oversold",
    "D Inn/double 200.00: 1 standard oversold",
  ]
}

test "a held room isn't an upgrade even for a checked-in guest of higher priority" {
  room_types = [
    rooms("standard", 1, [upgrade("suite", 20)], [closed(1, 2, 2)]),
    rooms("suite", 1, closures: [closed(1, 7, 7)]),
  ]

  stays = [
    stay("A", "standard", 0, 3, priority: 5, checked_in: true),
    stay("B", "suite", 0, 9, checked_in: true),
  ]

  expect changes(hotel_with(room_types, stays, [inn("Inn", 1, 100)]))
    == ["A unresolved 0.00: 2 standard oversold", "B unresolved 0.00: 7 suite oversold"]
}

test "one missing room leaves only one member of a party unresolved" {
  room_types = [
    rooms("standard", 3),
    rooms("step-free", 1, closures: [closed(1, 3, 3)], accessible: true),
  ]
  stays = [
    stay("T1", "standard", 2, 4, party: "tour"),
    stay("T2", "standard", 2, 4, party: "tour"),
    stay("T3", "standard", 2, 4, party: "tour"),
    stay("T4", "step-free", 2, 4, party: "tour", needs_accessible: true),
    stay("S", "standard", 2, 3),
  ]

  expect changes(hotel_with(room_types, stays, [inn("Inn", 1, 100)]))
    == ["T4 unresolved 0.00: 3 step-free oversold", "S Inn/double 100.00: 2 standard oversold"]
}

test "a party that fits in no hotel loses its lowest member, who isn't relocated alone" {
  stays = [
    stay("T1", "standard", 1, 3, priority: 1, party: "tour"),
    stay("T2", "standard", 1, 3, party: "tour"),
    stay("T3", "standard", 1, 3, priority: 1, party: "tour"),
  ]

  expect changes(hotel_with([rooms("standard", 2)], stays, [inn("Inn", 2, 100)]))
    == ["T2 unresolved 0.00: 1 standard oversold"]
}

test "each member of a party counts at their own rank in who is unresolved" {
  stays = [
    stay("T1", "standard", 1, 3, priority: 2, party: "tour"),
    stay("T2", "standard", 1, 3, party: "tour"),
    stay("S", "standard", 2, 3, priority: 1),
  ]

  expect changes(hotel_with([rooms("standard", 2)], stays))
    == ["T2 unresolved 0.00: 2 standard oversold"]
}

test "a guest with no party is unresolved before a party of the same rank is divided" {
  room_types = [rooms("standard", 1, [upgrade("suite", 20)]), rooms("suite", 1)]
  stays = [
    stay("S", "standard", 1, 2),
    stay("T1", "standard", 1, 4, party: "tour"),
    stay("T2", "standard", 1, 3, party: "tour"),
  ]

  expect changes(hotel_with(room_types, stays))
    == ["S unresolved 0.00: 1 standard oversold", "T2 suite 40.00: 1 standard oversold"]
}

test "a party that has begun to check in isn't divided to save a relocation" {
  stays = [
    stay("T1", "standard", 0, 2, party: "tour", checked_in: true),
    stay("T2", "standard", 2, 4, party: "tour"),
    stay("S", "standard", 2, 3),
    stay("long", "standard", 3, 40),
  ]

  expect changes(hotel_with([rooms("standard", 1)], stays, [inn("Inn", 1, 100)]))
    == ["S Inn/double 100.00: 2 standard oversold", "long unresolved 0.00: 3 standard oversold"]
}

test "a checked-in guest is upgraded so that an arrival has a room beyond the one that's held" {
  room_types = [
    rooms("step-free", 2, [upgrade("suite")], [closed(2, 5, 5)], accessible: true),
    rooms("suite", 1, closures: [closed(1, 5, 5)]),
  ]

  stays = [
    stay("holder", "step-free", 0, 7, checked_in: true),
    stay("resident", "step-free", 0, 3, checked_in: true),
    stay("arrival", "step-free", 2, 3, needs_accessible: true),
  ]

  expect changes(hotel_with(room_types, stays))
    == ["holder unresolved 0.00: 5 step-free oversold", "resident suite 0.00: 2 step-free oversold"]
}

test "a party is only relocated at the cost of a guest who ranks below its unresolved member" {
  (priority, expected): (Int, Str) = each((1, "low"), (-1, "other"))
  room_types = [rooms("single", 1), rooms("suite", 0)]
  stays = [
    stay("high", "single", 1, 2, priority: 2, party: "p"),
    stay("low", "single", 1, 2, party: "p"),
    stay("other", "suite", 1, 2, priority),
  ]

  outcomes = resolve(hotel_with(room_types, stays, [inn("Inn", 2, 80)])).outcomes
  expect outcomes.filter(each => each.placement is :unresolved).map(each => each.booking)
    == [expected]
}

test "every plan with returns is ruled out when a few of many long stays have to move" {
  stays = List.filled_by(12, at => stay("g{at}", "single", 1, 5 + at))
  room_types = [rooms("single", 12, closures: [closed(4, 1, 1)])]
  situation = hotel_with(room_types, stays, [inn("Inn", 2, 100), inn("Lodge", 9, 120)])
  plan = resolve(Situation { ..situation, return_cost: 25 })
  expect plan.is_surely_best and plan.total_cost == 2 * 125 + 2 * 145
}

test "at the same cost a guest stays away, or else returns as early as they can" {
  (return_cost, expected): (Price, Back?) =
    each((150, none), (149.99, Back { date: day(2), room_type: "suite" }))

  // Coming back on day 2 to a suite costs as much as on day 3 to a single.
  room_types = [
    rooms("single", 1, [upgrade("suite", 25)], [closed(1, 1, 2)]),
    rooms("suite", 1, closures: [closed(1, 1, 1)]),
  ]

  situation = hotel_with(room_types, [stay("a", "single", 1, 5)], [inn("Inn", 1, 75)])
  expect resolve(Situation { ..situation, return_cost }).outcomes[0].back == expected
}

test "a guest may return after thousands of years" {
  room_types = [rooms("single", 1, closures: [closed(1, 9, 1_000_000)])]
  spare_rooms = Offer { room_type: "double", spare: [spare(1, 1, 2_900_000, 1)] }
  stays = [stay("a", "single", 1, 2_900_001)]
  situation = hotel_with(room_types, stays, [Hotel { name: "Inn", offers: [spare_rooms] }])
  plan = resolve(Situation { ..situation, return_cost: 5 })
  expect plan.outcomes[0].back?.date == day(1_000_001) and plan.total_cost == 1_000_005
}

test "nobody goes just because they volunteered" {
  stays = [stay("a", "single", 1, 3, volunteer: true), stay("b", "single", 3, 5, volunteer: true)]
  expect changes(hotel_with([rooms("single", 1)], stays, [inn("Inn", 2, 0)])).is_empty()
}

test "a volunteer stays if they or their party have checked in" {
  has_checked_in = each(false, true)
  stays = [
    stay("a", "single", 1, 2, priority: 1, party: "p", checked_in: has_checked_in, volunteer: true),
    stay("friend", "suite", 1, 2, party: "p", checked_in: not has_checked_in, volunteer: true),
    stay("b", "single", 1, 2),
  ]

  expect changes(hotel_with([rooms("single", 1), rooms("suite", 1)], stays, [inn("Inn", 2, 80)]))
    == ["b Inn/double 80.00: 1 single oversold"]
}

test "each member of a party counts by their own answer" {
  volunteer = each(false, true)
  stays = [
    stay("a", "single", 1, 2, party: "p", volunteer: true),
    stay("friend", "suite", 1, 2, priority: 1, party: "p", volunteer: volunteer),
    stay("b", "single", 1, 2),
  ]

  expected: List<Text> = if volunteer {
    ["a Inn/double 80.00: 1 single oversold", "friend Inn/double 80.00: 1 single party"]
  } else {
    ["b Inn/double 80.00: 1 single oversold"]
  }

  expect changes(hotel_with([rooms("single", 1), rooms("suite", 1)], stays, [inn("Inn", 2, 80)]))
    == expected
}

test "a volunteer who needs an accessible room only goes to another" {
  accessible = each(false, true)
  stays = [
    stay("a", "step-free", 1, 2, needs_accessible: true, volunteer: true),
    stay("b", "step-free", 1, 2),
  ]

  room_types = [rooms("step-free", 1, accessible: true)]
  goes = if accessible { "a" } else { "b" }
  expect changes(hotel_with(room_types, stays, [inn("Inn", 1, 80, accessible)]))
    == ["{goes} Inn/double 80.00: 1 step-free oversold"]
}
