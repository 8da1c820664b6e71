import ../plan { Change }
import ../situation { Hotel, Money, Offer }
import ../testing/samples { back_on, day, hotel_with, housed, rooms, sent_to, spare, stay, upgrade }

// The guest has days 1, 2 and 3 left.
fn one_guest() -> Situation {
  offer = Offer {
    room_type: "double",
    spare: [spare(1, -5, 1, 100), spare(1, 2, 8, 70.50), spare(1, 9, 9, 999)],
  }

  hotel_with(
    [rooms("single", 1, [upgrade("suite", 15)]), rooms("suite", 1)],
    [stay("a", "single", -1, 4)],
    [Hotel { name: "Inn", offers: [offer] }],
  )
}

fn plan_with(placement: Placement, cost: Money?) -> Plan {
  change =
    cost.map(each => Change { cost: each, night: day(1), full_room_type: "single", cause: :chain })
  outcomes = [Outcome { booking: "a", placement, change }]
  Plan { outcomes, total_cost: cost else 0, is_surely_best: false }
}

test "a booking has a change if it moves, and only then" {
  expect pass(one_guest(), plan_with(housed("single"), none))
  expect not pass(one_guest(), plan_with(housed("single"), 0))
  moved = each(housed("suite"), sent_to("Inn"), Placement.unresolved)
  expect not pass(one_guest(), plan_with(moved, none))
}

test "a change costs the price of each night that's left, to the cent" {
  error = each(-1, 0, 1)
  (placement, cents) =
    each((housed("suite"), 4500), (sent_to("Inn"), 24100), (Placement.unresolved, 0))
  expect pass(one_guest(), plan_with(placement, Money.units(cents + error))) == (error == 0)
}

test "the total is the sum of the changes" {
  plan = plan_with(housed("suite"), 45)
  expect not pass(one_guest(), Plan { ..plan, total_cost: Money.units(each(0, 4499, 4501)) })
}

test "a return costs the nights away, the return and any upgrade's nights, to the cent" {
  error = each(-1, 0, 1)
  (date, room_type, cents) = each((2, "single", 10725), (3, "single", 17775), (2, "suite", 13725))
  var plan = plan_with(sent_to("Inn"), Money.units(cents + error))
  plan.outcomes[0].back = back_on(date, room_type).back
  expect pass(Situation { ..one_guest(), return_cost: 7.25 }, plan) == (error == 0)
}
