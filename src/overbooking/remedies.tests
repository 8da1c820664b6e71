import ./drawn { Sort, some_board }
import ./explain
import ./ledger { Ledger }
import ./model
import ./needless
import ./parties
import ./ranks
import ./samples { hotel_with, rooms, spare, stay }
import ./situation { Hotel, Offer }

// resolve would panic if the remedies left anything that the audit looks for. The rest of the
// search seldom leaves them any work, so this starts from a careless plan.
test "the remedies make any plan less harmful until the audit accepts it" (seed: u32) {
  set_time_limit(120s)
  situation =
    each(Sort.all).draw_either(seed, 4 + Int(seed % 37), 2 + Int(seed % 4), each(false, true))
  problem = Problem(situation)
  var board = some_board(problem, seed)
  var placed = explain.itineraries(situation, problem, board)
  while improve(problem, edit board) {
    before = replace(edit placed, explain.itineraries(situation, problem, board))
    expect model.badness(situation, placed) < model.badness(situation, before)
  }

  expect model.is_possible(situation, placed)
  ledger = Ledger(situation, placed)
  companions = parties.list_companions(situation)
  expect ranks.pass(ledger, companions)
  expect needless.pass(ledger, companions)
  expect not model.overlooks_a_return(situation, placed)
}

test "a party is relocated although one member can't have the room type that the others get" {
  twins = Offer { room_type: "twin", spare: [spare(2, 1, 1, 80)] }
  cot = Offer { room_type: "cot", spare: [spare(1, 1, 2, 10)] }
  long = each(0..3)
  stays =
    List.filled_by(3, at => stay("g{at}", "single", 1, if at == long { 3 } else { 2 }, party: "p"))
  problem =
    Problem(hotel_with([rooms("single", 0)], stays, [Hotel { name: "Inn", offers: [twins, cot] }]))
  var board = Board(problem)
  expect improve(problem, edit board)
  expect board.site_of(problem, 0) == :nearby(0)
}
