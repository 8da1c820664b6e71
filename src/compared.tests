// Compares the library with the model, on small hotels that are made at random.
import random { Rng }
import ./overbooking
import ./overbooking/explain
import ./overbooking/model
import ./overbooking/plan { OwnRoom, Placement, Plan }
import ./overbooking/problem { Problem }
import ./overbooking/samples { closed, day, rooms, spare, stay, upgrade }
import ./overbooking/search
import ./overbooking/situation { Hotel, Offer, Price, RoomType, Situation, Stay }

fn some_price(edit rng: Rng) -> Price { Price.units(250 * rng.below(4)) }

fn some_room_type(edit rng: Rng, number: Int, size: Int) -> RoomType {
  count = rng.below(size + 1)
  var room_type = rooms("t{number}", u32(count), accessible: rng.chance(0.4))
  first = rng.below(6)
  room_type.closures.push(closed(u32(rng.below(count + 1)), first, first + rng.below(2)))
  for other in 0..3 {
    if other != number and rng.chance(0.45) {
      room_type.upgrades.push(upgrade("t{other}", some_price(edit rng)))
    }
  }

  room_type
}

fn some_offer(edit rng: Rng, number: Int, size: Int) -> Offer {
  middle = 1 + rng.below(4)
  Offer {
    room_type: "t{number}",
    accessible: rng.chance(0.4),
    replaces: if rng.chance(0.3) { ["t{rng.below(3)}"] } else { none },
    spare: [
      spare(u32(rng.below(size + 1)), middle + 1, 7, some_price(edit rng)),
      spare(u32(1 + rng.below(size)), rng.below(2), middle, some_price(edit rng)),
    ],
  }
}

fn some_stay(edit rng: Rng, number: Int, room_types: [RoomType], party_count: Int) -> Stay {
  room_type = room_types[rng.below(3)]
  arrival = rng.below(5)
  var made = stay("g{number}", room_type.name, arrival, arrival + 1 + rng.below(3), rng.below(2))
  made.checked_in = arrival <= 1 and rng.chance(0.4)
  made.needs_accessible = room_type.accessible and rng.chance(0.3)
  if rng.chance(0.4) { made.party = "p{rng.below(party_count)}" }
  made
}

// `size` is the most rooms that a room type has.
fn some_situation(seed: u32, stay_count: Int, size: Int) -> Situation {
  var rng = random.new(seed)
  room_types = List.filled_by(3, number => some_room_type(edit rng, number, size))
  stays = List.filled_by(stay_count, number => some_stay(edit rng, number, room_types, size))
  nearby = List.filled_by(rng.below(3), hotel => Hotel {
    name: "h{hotel}",
    offers: List.filled_by(1 + rng.below(2), number => some_offer(edit rng, number, size)),
  })

  Situation { today: day(1), room_types, stays, nearby }
}

fn placements(plan: Plan) -> List<Placement> { plan.outcomes.map(outcome => outcome.placement) }

fn expect_sound(situation: Situation, plan: Plan) {
  placed = placements(plan)
  var cents = 0
  for at, guest in situation.stays {
    expect model.may_add(situation, placed[..at], placed[at])
    expect (plan.outcomes[at].change is none) == (placed[at] == model.as_booked(guest))
    change = plan.outcomes[at].change else continue
    expect change.cost.units == model.cents_for(situation, guest, placed[at])
    cents += change.cost.units

    // The guests who would have to come back together don't fit on the night that's named.
    full: Placement = :housed(OwnRoom { room_type: change.full_room_type })
    var restored = copy placed
    restored[at] = model.as_booked(guest)
    is_pinned = situation.stays.any(
      other => other.checked_in and model.travel_together(situation, guest, other)
    )
    for other_at, other in situation.stays {
      if placed[at] is not :housed(_)
          and not is_pinned
          and model.travel_together(situation, guest, other) {
        restored[other_at] = model.as_booked(other)
      }
    }

    expect model.rooms_left(situation, restored, full, change.night) < 0
    if change.cause is :party {
      expect guest.party is not none
      continue
    }

    expect full == model.as_booked(guest) and model.nights_left(situation, guest).has(change.night)
    unsold = model.rooms_left(situation, situation.stays.map(model.as_booked), full, change.night)
    expect (change.cause is :oversold) == (unsold < 0)
  }

  expect plan.total_cost.units == cents
}

test "a small hotel gets the best plan there is" (seed: u32) {
  situation = some_situation(seed, 6, 2)
  plan = overbooking.resolve(situation)
  expect_sound(situation, plan)
  expect plan.is_surely_best
  expect model.badness(situation, placements(plan)) == model.least_badness(situation)
}

test "a hotel with too many plans to try still gets a sound one" {
  set_time_limit(120s)
  situation = some_situation(u32(each(0..12)), 70, 9)
  expect_sound(situation, overbooking.resolve(situation))
}

test "a search that has run out of work still ends with a sound plan" {
  set_time_limit(120s)
  situation = some_situation(u32(each(0..6)), 70, 9)
  problem = Problem(situation)
  outcomes = explain.outcomes(situation, problem, search.solve(problem, max_work: 0).board)
  total_cost = outcomes.sum(outcome => outcome.change?.cost else 0)
  expect_sound(situation, Plan { outcomes, total_cost, is_surely_best: false })
}
