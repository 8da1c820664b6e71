import ../situation { Hotel }
import ../testing/samples { closed, day, hotel_with, inn, rooms, spare, stay, upgrade }

test "periods begin today, and break wherever something changes" {
  problem = Problem(
    hotel_with(
      [rooms("single", 3, closures: [closed(2, 4, 900)])],
      [stay("over", "single", -5, 1), stay("a", "single", -2, 3), stay("b", "single", 2, 400)],
    )
  )

  expect problem.periods.map(period => (period.first_night, period.nights))
    == [(day(1), 1), (day(2), 1), (day(3), 1), (day(4), 396)]
  expect problem.periods.map(period => period.bookings) == [[1], [1, 2], [2], [2]]
  expect problem.rooms == [3, 3, 3, 1]
}

test "a choice costs the price of each night that's left" {
  twin = Offer { room_type: "twin", spare: [spare(1, 1, 1, 100), spare(1, 2, 9, 70.50)] }
  cot = Offer { room_type: "cot", spare: [spare(1, 1, 9, 20)] }
  gone = Offer { room_type: "gone", spare: [spare(1, 1, 2, 1), spare(0, 3, 3, 1)] }
  problem = Problem(
    hotel_with(
      [rooms("single", 1, [upgrade("suite", 15)]), rooms("suite", 1)],
      [stay("a", "single", -1, 4)],
      [Hotel { name: "Inn", offers: [twin, cot, gone] }],
    )
  )

  expect problem.bookings[0].choices.map(choice => (choice.pool, choice.cents))
    == [(0, 0), (1, 4500), (3, 6000), (2, 24100), (none, 0)]
}

test "a party may go to the hotels that suit all its members, until one checks in" {
  problem = Problem(
    hotel_with(
      [rooms("single", 9, accessible: true)],
      [
        stay("a", "single", 1, 2, party: "coming"),
        stay("b", "single", 1, 2, party: "coming", needs_accessible: true),
        stay("c", "single", 2, 3, party: "arrived"),
        stay("d", "single", 1, 2, party: "arrived", checked_in: true),
      ],
      [inn("Inn", 9, 80), inn("Lodge", 9, 90, accessible: true)],
    )
  )

  expect problem.groups == [
    Group { members: [0, 1], sites: [:here, :nearby(1), :nowhere] },
    Group { members: [2], sites: [:here, :nowhere] },
    Group { members: [3], sites: [:here, :nowhere] },
  ]
}

test "checking in ranks above an accessible room, and that above any priority" {
  problem = Problem(
    hotel_with(
      [rooms("single", 9, accessible: true)],
      [
        stay("a", "single", 1, 2, priority: -3),
        stay("b", "single", 1, 2, priority: 99),
        stay("c", "single", 1, 2, needs_accessible: true),
        stay("d", "single", 1, 2, checked_in: true),
      ],
    )
  )

  expect problem.bookings.map(booking => booking.rank) == [3, 2, 1, 0]
}

test "a return costs the nights away, the return and any upgrade's nights" {
  twin = Offer { room_type: "twin", spare: [spare(1, 1, 2, 100), spare(1, 3, 3, 70.50)] }
  situation = hotel_with(
    [rooms("single", 1, [upgrade("suite", 15)]), rooms("suite", 1)],
    [stay("a", "single", -1, 9)],
    [Hotel { name: "Inn", offers: [twin] }],
  )

  problem = Problem(Situation { ..situation, return_cost: 5 })
  returns = problem.bookings[0].choices.filter_map(choice => {
    back = try choice.back
    (problem.periods[back.period].first_night.day, back.pool, choice.cents)
  })

  expect returns
    == [(2, 0, 10500), (2, 1, 21000), (3, 0, 20500), (3, 1, 29500), (4, 0, 27550), (4, 1, 35050)]
}

test "a party returns after each first night, and not while a member who won't has a night left" {
  no_return = each(false, true)
  stays = [
    stay("a", "single", 1, 6, party: "p"),
    Stay { ..stay("b", "single", 2, 5, party: "p"), no_return },
  ]

  situation = hotel_with([rooms("single", 0)], stays, [inn("Inn", 2, 80)])
  problem = Problem(Situation { ..situation, return_cost: 0 })
  dates = problem.groups[0].sites.filter_map(site => {
    :returning(_, period) = site else return none
    problem.periods[period].first_night
  })

  expected: List<Int> = if no_return { [5] } else { [3, 5] }
  expect dates == expected.map(day)
}

test "a party only returns from a hotel that could hold all who are away" {
  stays = [stay("a", "single", 1, 6, party: "p"), stay("b", "single", 1, 6, party: "p")]
  offer = Offer {
    room_type: "twin",
    spare: [spare(2, 1, 2, 80), spare(1, 3, 3, 80), spare(2, 4, 9, 80)],
  }

  situation = hotel_with([rooms("single", 0)], stays, [Hotel { name: "Inn", offers: [offer] }])
  expect Problem(Situation { ..situation, return_cost: 0 }).groups[0].sites
    == [:here, :returning(0, 1), :returning(0, 2), :nowhere]
}
