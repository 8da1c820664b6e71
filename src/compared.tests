// Compares the library with the model, on small hotels that are made at random.
import time { Date }
import ./overbooking
import ./overbooking/checks/audit
import ./overbooking/itinerary { Itinerary }
import ./overbooking/plan { OwnRoom, Placement, Plan }
import ./overbooking/search/separate { plan_for }
import ./overbooking/search/strategy { Effort }
import ./overbooking/situation { Price, Situation, Stay }
import ./overbooking/testing/drawn {
  Sort, closed_floor, crowding_party, joined, multiplied, postponed,
}
import ./overbooking/testing/model
import ./overbooking/testing/plans { least_effort, placements, without_counting }

// How little a night explains, by the rule in NOTES.md.
fn doubt(
  situation: Situation,
  placed: [Itinerary],
  guest: Stay,
  night: Date,
) -> (Bool, Bool, Bool, Date) {
  booked = model.as_booked(guest)
  is_only_held = guest.checked_in and model.rooms_left(situation, placed, booked, night) > 0
  has_free_upgrade = model.rooms_permitted(situation, guest, [night]).any(((room, _)) => {
    room is :housed(_)
      and room != booked
      and model.rooms_left(situation, placed, room, night)
        > model.holders(situation, placed, room, night)
  })

  unsold = model.rooms_left(situation, situation.stays.map(model.unchanged), booked, night)
  (is_only_held, has_free_upgrade, unsold >= 0, night)
}

fn expect_sound(situation: Situation, plan: Plan) {
  placed = placements(plan)
  var cents = 0
  for at, guest in situation.stays {
    expect model.may_add(situation, placed[..at], placed[at])
    expect (plan.outcomes[at].change is none) == (placed[at] == model.unchanged(guest))
    change = plan.outcomes[at].change else continue
    expect change.cost.units == model.cents_for(situation, guest, placed[at])
    cents += change.cost.units

    // The guests whose changes could only be undone together don't fit on the night that's named.
    full: Placement = :housed(OwnRoom { room_type: change.full_room_type })
    var restored = copy placed
    restored[at] = model.unchanged(guest)
    if placed[at].placement is :relocated(_) {
      for other in model.bound_to(situation, at) {
        restored[other] = model.unchanged(situation.stays[other])
      }
    }

    expect model.is_overfilled(situation, restored, full, change.night)
    short_nights = model.nights_left(situation, guest)
      .filter(night => model.is_overfilled(situation, restored, model.as_booked(guest), night))
    expect (change.cause is :party) == short_nights.is_empty()
    if change.cause is :party {
      expect guest.party is not none and placed[at].placement is :relocated(_)
      continue
    }

    expect full == model.as_booked(guest) and model.nights_left(situation, guest).has(change.night)
    expect change.night == short_nights.min_by(night => doubt(situation, placed, guest, night))
    unsold = model.rooms_left(situation, situation.stays.map(model.unchanged), full, change.night)
    expect (change.cause is :oversold) == (unsold < 0)
  }

  expect plan.total_cost.units == cents
}

test "a small hotel gets the best plan there is" (seed: u32) {
  set_time_limit(120s)
  situation = each(Sort.all).draw(seed, 6, 2)
  plan = overbooking.resolve(situation)
  expect_sound(situation, plan)
  expect plan.is_surely_best
  expect model.badness(situation, placements(plan)) == model.least_badness(situation)
}

test "a small hotel gets the best plan there is, with returns" (seed: u32) {
  set_time_limit(120s)
  situation = each(Sort.all).draw_either(seed, 5, 2, true)
  plan = overbooking.resolve(situation)
  expect_sound(situation, plan)
  expect plan.is_surely_best
  expect model.badness(situation, placements(plan)) == model.least_badness(situation)
}

// Without counting, only the exhaustive searches can rule plans out.
test "counting and trying every plan agree on the best" (seed: u32) {
  set_time_limit(120s)
  situation = each(Sort.all).draw_either(seed, 9, 3, each(false, true))
  (counted, tried) = (overbooking.resolve(situation), plan_for(situation, least_effort))
  expect counted.is_surely_best and tried.is_surely_best
  expect model.badness(situation, placements(counted))
    == model.badness(situation, placements(tried))
}

test "a hotel of 70 stays gets a sound plan" {
  set_time_limit(120s)
  situation = each(Sort.all).draw(u32(each(0..12)), 70, 9)
  expect_sound(situation, overbooking.resolve(situation))
}

test "a hotel of 70 stays gets a sound plan with returns, and no worse a one" {
  set_time_limit(120s)
  situation = each(Sort.all).draw_either(u32(each(0..4)), 70, 9, true)
  plan = overbooking.resolve(situation)
  expect_sound(situation, plan)
  without = overbooking.resolve(Situation { ..situation, return_cost: none })
  expect model.badness(situation, placements(plan)) <= model.badness(situation, placements(without))
}

// Counting solves nearly all of those hotels, so the next two tests do without it. Seed 9 is left
// out, since one of its hotels has few enough plans to try.
test "a hotel with too many plans to try still gets a sound one" {
  set_time_limit(120s)
  situation = each(Sort.all).draw(each(0, 1, 2, 3, 4, 5, 6, 7, 8, 10, 11, 12), 70, 9)
  plan = plan_for(situation, without_counting)
  expect not plan.is_surely_best
  expect_sound(situation, plan)
  audit.confirm(situation, plan)
}

test "a hotel with too many plans to try gets a sound one with returns, and no worse a one" {
  set_time_limit(120s)
  situation = each(Sort.all).draw_either(u32(each(0..4)), 70, 9, true)
  plan = plan_for(situation, without_counting)
  expect not plan.is_surely_best
  expect_sound(situation, plan)
  audit.confirm(situation, plan)
  without = plan_for(Situation { ..situation, return_cost: none }, without_counting)
  expect model.badness(situation, placements(plan)) <= model.badness(situation, placements(without))
}

test "giving return_cost gets no worse a plan, even with no work to spend" {
  set_time_limit(120s)
  situation = closed_floor(u32(each(0..3)))
  found = placements(plan_for(Situation { ..situation, return_cost: 25 }, least_effort))
  expect model.badness(Situation { ..situation, return_cost: 25 }, found)
    <= model.badness(situation, placements(plan_for(situation, least_effort)))
}

test "a search that has run out of work still ends with a sound plan" {
  set_time_limit(120s)
  situation = each(Sort.all).draw_either(u32(each(0..6)), 70, 9, each(false, true))
  plan = plan_for(situation, least_effort)
  expect_sound(situation, plan)
  audit.confirm(situation, plan)
}

test "bookings that share no night and no party get as good a plan as they would alone" {
  set_time_limit(120s)
  (sort, seed, may_return) = (each(Sort.all), u32(each(0..2)), each(false, true))
  drawn = sort.draw_either(seed, 12 * 16, 3, may_return)
  months = List.filled_by(12, month => {
    postponed(Situation { ..drawn, stays: drawn.stays[16 * month..16 * (month + 1)] }, 30 * month)
  })

  var year = copy months[0]
  for month in months[1..] { year = joined(year, month) }
  plan = overbooking.resolve(year)
  expect_sound(year, plan)
  for at, month in months {
    alone = Situation { ..year, stays: month.stays }
    expect model.badness(alone, placements(plan)[16 * at..16 * (at + 1)])
      <= model.badness(alone, placements(overbooking.resolve(alone)))
  }
}

test "no plan is worse than one in which a party goes nearby, and nobody else moves" (seed: u32) {
  set_time_limit(120s)
  (situation, party_away) = crowding_party(seed, 2 + Int(seed % 40), each(false, true))
  expect model.is_possible(situation, party_away)

  // The rule holds however little work the limited search may do.
  found = placements(plan_for(situation, least_effort))
  expect model.is_possible(situation, found)
  expect model.badness(situation, found) <= model.badness(situation, party_away)
}

// The rule holds however little work the limited search may do.
test "permitting upgrades never gets a worse plan than permitting none" {
  set_time_limit(120s)
  seed = u32(each(0..6))
  effort = each(least_effort, Effort { counting: 100_000, refining: 100_000 })
  return_cost: Price? = each(none, 25)
  situation = Situation { ..closed_floor(seed), return_cost }
  var without = copy situation
  for edit room_type in without.room_types { room_type.upgrades.clear() }
  found = placements(plan_for(situation, effort))
  expect model.is_possible(situation, found)
  expect model.badness(situation, found)
    <= model.badness(situation, placements(plan_for(without, effort)))
}

// Each copy could do just as the small hotel does.
test "a hotel with many times the rooms and stays of a small one does no worse for each" {
  set_time_limit(120s)
  (sort, may_return) = (each(Sort.all), each(false, true))
  for seed in 0..100 {
    small = sort.draw_either(u32(seed), 8, 2, may_return)
    large = multiplied(small, 12)
    best = placements(overbooking.resolve(small))
    found = placements(overbooking.resolve(large))
    copied = List.filled_by(large.stays.size, at => best[at % best.size])
    expect model.badness(large, found) <= model.badness(large, copied)
  }
}
