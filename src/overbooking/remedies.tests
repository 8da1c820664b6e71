import ./drawn { some_board, some_situation }
import ./explain
import ./ledger { Ledger }
import ./model
import ./parties
import ./ranks

// resolve would panic if the remedies left anything that the audit looks for. The rest of the
// search seldom leaves them any work, so this starts from a careless plan.
test "the remedies make any plan less harmful until the audit accepts it" (seed: u32) {
  set_time_limit(120s)
  situation = some_situation(seed, 4 + Int(seed % 37), 2 + Int(seed % 4))
  problem = Problem(situation)
  var board = some_board(problem, seed)
  var placed = explain.placements(situation, problem, board)
  while improve(problem, edit board) {
    before = replace(edit placed, explain.placements(situation, problem, board))
    expect model.badness(situation, placed) < model.badness(situation, before)
  }

  expect model.is_possible(situation, placed)
  expect ranks.pass(Ledger(situation, placed), parties.list_companions(situation))
}
