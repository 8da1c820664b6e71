import ../situation { Hotel, Offer, Price }
import ../testing/drawn { Sort, careless_plan }
import ../testing/model
import ../testing/samples {
  back_on, closed, hotel_with, housed, inn, rooms, sent_to, spare, stay, upgrade,
}

fn allows(situation: Situation, placed: [Placement]) -> Bool {
  allows_plan(situation, placed.map(throughout))
}

fn allows_plan(situation: Situation, placed: [Itinerary]) -> Bool {
  pass(Ledger(situation, placed), parties.list_companions(situation))
}

test "nobody is relocated while an upgrade is free on all their nights" {
  night = each(0..5)
  room_types = [
    rooms("single", 0, [upgrade("suite")]),
    rooms("suite", 1, [], [closed(1, night, night)]),
  ]
  situation = hotel_with(room_types, [stay("a", "single", 1, 4)], [inn("Inn", 1, 80)])
  expect allows(situation, [sent_to("Inn")]) == (1 <= night <= 3)
}

test "nobody is relocated if upgrading one other guest would make room" {
  suites = each(0, 1)
  room_types = [
    rooms("single", 0, [upgrade("double")]),
    rooms("double", 1, [upgrade("suite")]),
    rooms("suite", u32(suites)),
  ]

  stays = [stay("a", "single", 1, 4), stay("b", "double", 0, 3, checked_in: true)]
  situation = hotel_with(room_types, stays, [inn("Inn", 1, 80)])
  expect allows(situation, [sent_to("Inn"), housed("double")]) == (suites == 0)
}

test "a party isn't relocated if upgrading one member would keep it" {
  suites = each(0, 1)
  room_types = [rooms("single", 1, [upgrade("suite")]), rooms("suite", u32(suites))]
  stays = [stay("a", "single", 1, 4, party: "p"), stay("b", "single", 1, 4, party: "p")]
  situation = hotel_with(room_types, stays, [inn("Inn", 2, 80)])
  expect allows(situation, [sent_to("Inn"), sent_to("Inn")]) == (suites == 0)
}

test "nobody is relocated if they could change places with a guest of lower rank" {
  priority = each(-1, 0, 1)
  stays = [stay("a", "single", 1, 4), stay("b", "single", 1, 4, priority)]
  situation = hotel_with([rooms("single", 1)], stays, [inn("Inn", 1, 80)])
  expect allows(situation, [sent_to("Inn"), housed("single")]) == (priority >= 0)
}

test "a volunteer may be relocated although a guest of lower rank could go" {
  stays = [
    stay("a", "single", 1, 4, priority: 1, volunteer: true),
    stay("b", "single", 1, 4, volunteer: each(false, true)),
  ]

  situation = hotel_with([rooms("single", 1)], stays, [inn("Inn", 1, 80)])
  expect allows(situation, [sent_to("Inn"), housed("single")])
}

test "nobody else is relocated if a volunteer of any rank could go without a party" {
  (party, friend_leaves): (Str?, Int) = (each(none, "p"), each(1, 2))
  stays = [
    stay("a", "single", 1, 4),
    stay("b", "single", 1, 4, priority: 9, party: party, volunteer: true),
    stay("friend", "suite", 0, friend_leaves, party: "p"),
  ]

  situation = hotel_with([rooms("single", 1), rooms("suite", 1)], stays, [inn("Inn", 1, 80)])
  expect allows(situation, [sent_to("Inn"), housed("single"), housed("suite")])
    == (party is not none and friend_leaves == 2)
}

test "a party of volunteers isn't relocated if one volunteer could go in its place" {
  volunteer = each(false, true)
  stays = [
    stay("a", "single", 1, 2, party: "p", volunteer: true),
    stay("b", "single", 2, 3, party: "p", volunteer: true),
    stay("c", "single", 1, 3, volunteer: volunteer),
  ]

  situation = hotel_with([rooms("single", 1)], stays, [inn("Inn", 1, 80)])
  expect allows(situation, [sent_to("Inn"), sent_to("Inn"), housed("single")]) == not volunteer
}

test "nobody else is relocated if a volunteer could go until the room is free, and then return" {
  (first, last, no_return) = (each(1, 2), each(3, 4, 5), each(false, true))
  return_cost: Price? = each(none, 25)
  stays = [
    stay("a", "single", 3, 5),
    Stay { ..stay("b", "single", 1, 9, volunteer: true), no_return },
  ]

  // Only a may stay at the Inn, and the Lodge never has all of b's nights.
  var nearby: List<Hotel> = [
    inn("Inn", 1, 80),
    Hotel {
      name: "Lodge",
      offers: [Offer { room_type: "twin", spare: [spare(1, first, last, 80)] }],
    },
  ]

  nearby[0].offers[0].spare = [spare(1, 3, 4, 80)]
  situation = Situation { ..hotel_with([rooms("single", 1)], stays, nearby), return_cost }
  could_go = first == 1 and last >= 4 and not no_return and return_cost is not none
  expect allows(situation, [sent_to("Inn"), housed("single")]) == not could_go
}

test "nobody is unresolved if a guest of any priority could be relocated for them" {
  checked_in = each(false, true)
  stays = [
    stay("a", "single", 1, 40),
    stay("b", "single", 1, 4, priority: 9, checked_in: checked_in),
  ]
  situation = hotel_with([rooms("single", 1)], stays, [inn("Inn", 1, 80)])
  expect allows(situation, [:unresolved, housed("single")]) == checked_in
}

test "a member of a party isn't unresolved while their room is free" {
  stays = [stay("a", "single", 1, 4, party: "p"), stay("b", "suite", 1, 4, party: "p")]
  singles = each(0, 1)
  situation = hotel_with([rooms("single", u32(singles)), rooms("suite", 0)], stays)
  expect allows(situation, [:unresolved, :unresolved]) == (singles == 0)
}

test "a member isn't unresolved if the whole party could be relocated" {
  spare_rooms = each(1, 2)
  stays = [stay("a", "single", 1, 4, party: "p"), stay("b", "single", 1, 4, party: "p")]
  situation = hotel_with([rooms("single", 1)], stays, [inn("Inn", u32(spare_rooms), 80)])
  expect allows(situation, [housed("single"), :unresolved]) == (spare_rooms == 1)
}

test "the check agrees with the model on careless plans" {
  set_time_limit(120s)
  (sort, may_return) = (each(Sort.all), each(false, true))
  var allowed = 0
  for seed in 0..600 {
    situation = sort.draw_either(u32(seed), 7, 2, may_return)
    placed = careless_plan(situation, u32(seed))
    expect allows_plan(situation, placed) == not model.overlooks_a_way_in(situation, placed)
    if allows_plan(situation, placed) { allowed += 1 }
  }

  expect 100 < allowed < 500
}

test "nobody is relocated if a guest who returns could have another room, or stay away" {
  (suites, party): (Int, Str?) = (each(0, 1), each(none, "p"))
  room_types = [
    rooms("single", 1, [upgrade("suite")], [closed(1, 1, 1)]),
    rooms("suite", u32(suites), [], [closed(u32(suites), 1, 1), closed(u32(suites), 6, 6)]),
  ]

  stays = [stay("a", "single", 1, 5, priority: 1, party: party), stay("b", "single", 3, 7)]
  situation = hotel_with(room_types, stays, [inn("Inn", 2, 80)])
  placed = [back_on(2, "single"), throughout(sent_to("Inn"))]
  expect allows_plan(situation, placed) == (suites == 0 and party is not none)
}
