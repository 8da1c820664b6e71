import ../situation { Situation }
import ../testing/drawn { Sort, crowding_party, some_board }
import ../testing/model
import ./explain

// It begins with everybody unresolved.
fn badness_after_sending(situation: Situation) -> List<Int> {
  problem = Problem(situation)
  var board = Board(problem)
  try_sending_one_group(problem, edit board)
  placed = explain.itineraries(situation, problem, board)
  expect model.is_possible(situation, placed)
  model.badness(situation, placed)
}

test "the group that goes is the one that does the least harm, in its best rooms" {
  set_time_limit(120s)
  (sort, may_return) = (each(Sort.all), each(false, true))
  var with_a_plan = 0
  for seed in 0..200 {
    situation = sort.draw_either(u32(seed), 6, 4, may_return)
    best = List
        .filled_by(6, at => model.bound_to(situation, at))
        .filter(members => not situation.stays[members[0]].is_over(situation.today))
        .filter_map(members => model.least_badness_sending(situation, members))
        .min()
      else continue

    with_a_plan += 1
    expect badness_after_sending(situation) == best
  }

  expect with_a_plan >= 10
}

test "a party gets the cheapest mix of rooms, on both sides of a return" {
  set_time_limit(120s)
  (drawn, _) = crowding_party(u32(each(0..20)), 4, each(false, true))
  var situation = copy drawn
  for edit guest in situation.stays { guest.checked_in = guest.party is none }
  for edit nights in situation.nearby[0].offers[0].spare { nights.rooms += 1 }
  members = model.bound_to(situation, situation.stays.size - 1)
  expect badness_after_sending(situation) == model.least_badness_sending(situation, members)
}

test "plans without upgrades are ruled out just if none of them is better" {
  set_time_limit(120s)
  sort = each(Sort.all)
  var ruled_out = 0
  for seed in 0..100 {
    situation = sort.draw(u32(seed), 5, 2)
    var plain = copy situation
    for edit room_type in plain.room_types { room_type.upgrades.clear() }

    // Half of these plans are careless, and half are the best.
    problem = Problem(situation)
    var board = some_board(problem, u32(seed))
    if seed % 2 == 0 { expect improve(problem, edit board, unlimited) }
    own = model.badness(situation, explain.itineraries(situation, problem, board))
    is_ruled_out = rules_out(Problem(plain), problem, board, unlimited)
    expect is_ruled_out == (own <= (model.least_badness(plain) else panic("there's a plan")))
    expect not rules_out(Problem(plain), problem, board, 0)
    ruled_out += Int(is_ruled_out)
  }

  expect 50 <= ruled_out <= 90
}
