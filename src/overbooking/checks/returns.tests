import ../itinerary { throughout }
import ../plan { Change }
import ../situation { Hotel, Money, Offer, Price }
import ../testing/drawn { Sort, careless_plan }
import ../testing/model
import ../testing/samples {
  back_on, closed, day, hotel_with, inn, rooms, sent_to, spare, stay, upgrade,
}

fn allows(situation: Situation, placed: [Itinerary]) -> Bool {
  outcomes = List.filled_by(placed.size, at => {
    cost = Money.units(model.cents_for(situation, situation.stays[at], placed[at]))
    change = Change { cost, night: day(1), full_room_type: "", cause: :oversold }
    Outcome { booking: "", placement: placed[at].placement, back: placed[at].back, change }
  })

  pass(Ledger(situation, placed), outcomes)
}

test "a guest isn't unresolved if a nearby room lasts until one is free here" {
  (last_closed, last_spare) = (each(1..9), each(0..8))
  offer = Offer { room_type: "double", spare: [spare(1, 0, last_spare, 80)] }
  situation = hotel_with(
    [rooms("single", 1, closures: [closed(1, last_closed, last_closed)])],
    [stay("a", "single", 0, 9)],
    [Hotel { name: "Inn", offers: [offer] }],
  )

  expect allows(situation, [throughout(:unresolved)])
  expect allows(Situation { ..situation, return_cost: 5 }, [throughout(:unresolved)])
    == (last_spare < last_closed)
}

test "a guest isn't away for longer than it pays to be" {
  return_cost: Price = each(239.99, 240)
  room_types = [rooms("single", 1, closures: [closed(1, 1, 2)])]
  situation = Situation {
    ..hotel_with(room_types, [stay("a", "single", 1, 6)], [inn("Inn", 1, 80)]),
    return_cost,
  }

  expect allows(situation, [throughout(sent_to("Inn"))]) == (return_cost == 240)
  date = each(3..6)
  expect allows(situation, [back_on(date, "single")]) == (date == 3)
}

test "the cheapest return to an upgrade may be on the day that the nearby price rises" {
  offer = Offer { room_type: "double", spare: [spare(1, 1, 4, 10), spare(1, 5, 9, 90)] }
  situation = hotel_with(
    [rooms("single", 0, [upgrade("suite", 50)]), rooms("suite", 1, [], [closed(1, 1, 1)])],
    [stay("a", "single", 1, 9)],
    [Hotel { name: "Inn", offers: [offer] }],
  )

  date = each(2..9)
  expect allows(Situation { ..situation, return_cost: 0 }, [back_on(date, "suite")]) == (date == 5)
}

test "the check agrees with the model on careless plans" {
  set_time_limit(120s)
  sort = each(Sort.all)
  var refused = 0
  for seed in 0..1000 {
    situation = sort.draw_either(u32(seed), 7, 3, true)
    placed = careless_plan(situation, u32(seed))
    expect allows(situation, placed) == not model.overlooks_a_return(situation, placed)
    if not allows(situation, placed) { refused += 1 }
  }

  expect 20 < refused < 500
}
