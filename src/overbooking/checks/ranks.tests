import ../situation { Hotel, Offer }
import ../testing/drawn { Sort, careless_plan }
import ../testing/model
import ../testing/samples {
  back_on, closed, hotel_with, housed, inn, rooms, sent_to, spare, stay, upgrade,
}

fn allows(situation: Situation, placed: [Placement]) -> Bool {
  allows_plan(situation, placed.map(throughout))
}

fn allows_plan(situation: Situation, placed: [Itinerary]) -> Bool {
  pass(Ledger(situation, placed), parties.list_companions(situation))
}

test "nobody is unresolved while a room that they may have is free" {
  (singles, suites, nearby) = (each(0, 1), each(0, 1), each(0, 1))
  situation = hotel_with(
    [
      rooms("single", u32(singles), [upgrade("suite")]),
      rooms("suite", u32(suites)),
      rooms("loft", 1),
    ],
    [stay("a", "single", 1, 3)],
    [inn("Inn", u32(nearby), 80)],
  )

  expect allows(situation, [:unresolved]) == (singles + suites + nearby == 0)
}

test "checking in outranks needing an accessible room, and that outranks any priority" {
  by_rank = [
    stay("a", "step-free", 1, 3, priority: Int.min_value(), checked_in: true),
    stay("b", "step-free", 1, 3, priority: -1, needs_accessible: true),
    stay("c", "step-free", 1, 3, priority: Int.max_value()),
    stay("d", "step-free", 1, 3),
  ]

  (keeps, loses) = (each(0..4), each(0..4))
  stays = [by_rank[keeps], Stay { ..by_rank[loses], id: "other" }]
  situation = hotel_with([rooms("step-free", 1, accessible: true)], stays)
  expect allows(situation, [housed("step-free"), :unresolved]) == (keeps <= loses)
}

test "any number of guests give way, even one who travels with somebody of as high a rank" {
  (own, companions) = (each(0, 1), each(0, 1))
  stays = [
    stay("long", "single", 1, 4, priority: 1),
    stay("a", "single", 1, 2),
    stay("b", "single", 2, 3),
    stay("c", "single", 3, 4, own, party: "p"),
    stay("d", "single", 8, 9, companions, party: "p"),
  ]

  placed = [Placement.unresolved] + List.filled(4, housed("single"))
  expect allows(hotel_with([rooms("single", 1)], stays), placed) == (own == 1)
}

test "a relocated party only gives way as a whole, at the rank of its highest member" {
  priority = each(0, 1)
  stays = [
    stay("a", "single", 1, 2, priority: 1),
    stay("b", "single", 1, 2, party: "p"),
    stay("c", "single", 8, 9, priority, party: "p"),
  ]

  situation = hotel_with([rooms("single", 0)], stays, [inn("Inn", 1, 80)])
  expect allows(situation, [:unresolved, sent_to("Inn"), sent_to("Inn")]) == (priority == 1)
}

test "a whole party takes the nearby rooms of those who rank below its unresolved member" {
  priority = each(0, 1)
  stays = [
    stay("a", "single", 1, 2, priority: 9, party: "p"),
    stay("b", "single", 1, 2, priority, party: "p"),
    stay("c", "single", 1, 2),
  ]

  situation = hotel_with([rooms("single", 1)], stays, [inn("Inn", 2, 80)])
  expect allows(situation, [housed("single"), :unresolved, sent_to("Inn")]) == (priority == 0)
}

test "a nearby room is given up too, but not to a guest who has to stay here" {
  checked_in = each(false, true)
  stays = [
    stay("a", "single", 1, 2, priority: 1, party: "p"),
    stay("b", "single", 1, 2, party: "p", checked_in: checked_in),
    stay("c", "single", 1, 2),
  ]

  situation = hotel_with([rooms("single", 0)], stays, [inn("Inn", 2, 80)])
  expect allows(situation, [:unresolved, :unresolved, sent_to("Inn")]) == checked_in
}

test "the check agrees with the model on careless plans" {
  set_time_limit(120s)
  (sort, may_return) = (each(Sort.all), each(false, true))
  var allowed = 0
  for seed in 0..300 {
    situation = sort.draw_either(u32(seed), 7, 2, may_return)
    placed = careless_plan(situation, u32(seed))
    expect allows_plan(situation, placed) == not model.ignores_rank(situation, placed)
    if allows_plan(situation, placed) { allowed += 1 }
  }

  expect 50 < allowed < 250
}

test "a guest who returns gives up their room on either side of the return" {
  (night, priority) = (each(1, 2), each(0, 1))
  offer = Offer { room_type: "double", spare: [spare(1, 1, 1, 80)] }
  stays = [stay("a", "single", night, night + 1, priority), stay("b", "single", 1, 3)]
  room_types = [rooms("single", 1, closures: [closed(1, 1, 1)])]
  situation = hotel_with(room_types, stays, [Hotel { name: "Inn", offers: [offer] }])
  placed = [throughout(:unresolved), back_on(2, "single")]
  expect allows_plan(situation, placed) == (priority == 0)
}
