import ../checks/ledger { Ledger }
import ../checks/needless
import ../checks/parties
import ../checks/ranks
import ../situation { Hotel, Offer, Situation }
import ../testing/drawn { Sort, some_board }
import ../testing/model
import ../testing/samples { back_on, closed, hotel_with, rooms, spare, stay }
import ./explain

// resolve would panic if the remedies left anything that the audit looks for. The rest of the
// search seldom leaves them any work, so this starts from a careless plan.
test "the remedies make any plan less harmful until the audit accepts it" (seed: u32) {
  set_time_limit(120s)
  situation =
    each(Sort.all).draw_either(seed, 4 + Int(seed % 37), 2 + Int(seed % 4), each(false, true))
  problem = Problem(situation)
  var board = some_board(problem, seed)
  var placed = explain.itineraries(situation, problem, board)
  while improve(problem, edit board) {
    before = replace(edit placed, explain.itineraries(situation, problem, board))
    expect model.badness(situation, placed) < model.badness(situation, before)
  }

  expect model.is_possible(situation, placed)
  ledger = Ledger(situation, placed)
  companions = parties.list_companions(situation)
  expect ranks.pass(ledger, companions)
  expect needless.pass(ledger, companions)
  expect not model.overlooks_a_return(situation, placed)
  expect not model.ignores_rank_in_returns(situation, placed)
}

test "a party is relocated although one member can't have the room type that the others get" {
  twins = Offer { room_type: "twin", spare: [spare(2, 1, 1, 80)] }
  cot = Offer { room_type: "cot", spare: [spare(1, 1, 2, 10)] }
  long = each(0..3)
  stays =
    List.filled_by(3, at => stay("g{at}", "single", 1, if at == long { 3 } else { 2 }, party: "p"))
  problem =
    Problem(hotel_with([rooms("single", 0)], stays, [Hotel { name: "Inn", offers: [twins, cot] }]))
  var board = Board(problem)
  expect improve(problem, edit board)
  expect board.site_of(problem, 0) == :nearby(0)
}

test "guests of lower rank give up their rooms on both sides of a return" {
  party: Str? = each(none, "p")
  stays = [
    stay("high", "single", 1, 4, priority: 1, party: party),
    stay("a", "single", 1, 2),
    stay("b", "single", 2, 3),
    stay("c", "single", 3, 4),
    stay("friend", "suite", 1, 4, party: party),
  ]

  room_types = [rooms("single", 1, closures: [closed(1, 1, 1)]), rooms("suite", 1)]
  offer = Offer { room_type: "double", spare: [spare(if party is none { 1 } else { 2 }, 1, 1, 80)] }
  situation = Situation {
    ..hotel_with(room_types, stays, [Hotel { name: "Inn", offers: [offer] }]),
    return_cost: 0,
  }

  // Choice 0 is the booked room, and a's choice 1 is the inn.
  problem = Problem(situation)
  var board = Board(problem)
  for (booking, choice) in [(1, 1), (2, 0), (3, 0), (4, 0)] {
    board.choose(problem, booking, choice)
  }

  board.keep(problem)
  expect improve(problem, edit board)
  placed = explain.itineraries(situation, problem, board)
  expect placed[..4] == [back_on(2, "single"), model.no_room, model.no_room, model.no_room]
}
