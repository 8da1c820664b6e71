// Looks for the plan that does the least harm.
import ./board { Board }
import ./chains { Reach }
import ./exhaustive
import ./problem { Group, Problem }

// On the board, no single move does less harm without overfilling a cell.
pub data Solution { board: Board, is_surely_best: Bool }

pub fn solve(problem: Problem) -> Solution {
  var board = Board(problem)
  order = housing_order(problem)
  reach = Reach { steps: 50 + problem.pools.size }
  upgrades_only = Reach { ..reach, may_relocate: false }
  for group in order {
    _ = chains.try_opening(problem, edit board, [:send(group, :here)], upgrades_only)
  }

  while improve_each(problem, edit board, order, reach) {}
  is_surely_best = exhaustive.improve(problem, edit board)
  while not is_surely_best and improve_each(problem, edit board, order, reach) {}
  Solution { board, is_surely_best }
}

// Within a rank, taking the earliest departures first leaves room for the most guests.
fn housing_order(problem: Problem) -> List<Int> {
  List
    .filled_by(problem.groups.size, at => at)
    .sorted_by(at => precedence(problem, problem.groups[at]))
}

fn precedence(problem: Problem, group: Group) -> (Int, Int) {
  var rank = problem.rank_count, end_period = 0
  for member in group.members {
    rank = min(rank, problem.bookings[member].rank)
    end_period = max(end_period, problem.bookings[member].end_period)
  }

  (rank, end_period)
}

// Tries to do better for each booking that hasn't got what was booked. Returns whether any did.
fn improve_each(problem: Problem, edit board: Board, order: [Int], reach: Reach) -> Bool {
  var has_improved = false
  for group in order {
    for member in problem.groups[group].members {
      if board.chosen[member] == 0 { continue }
      for move in board.moves_of(problem, member) {
        if chains.try_opening(problem, edit board, [move], reach) {
          has_improved = true
          break
        }
      }
    }
  }

  has_improved
}
