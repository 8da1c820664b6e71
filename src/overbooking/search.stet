// Looks for the plan that does the least harm.
import ./board { Board, Move }
import ./harm { Harm }
import ./problem { Group, Problem }

// On the board that's returned, no single move does less harm without overfilling a cell.
pub fn solve(problem: Problem) -> Board {
  var board = Board(problem)
  order = housing_order(problem)
  for group in order { _ = try_move(problem, edit board, :send(group, :here)) }
  while improve_each(problem, edit board, order) {}
  board
}

// Within a rank, taking the earliest departures first leaves room for the most guests.
fn housing_order(problem: Problem) -> List<Int> {
  List
    .filled_by(problem.groups.size, at => at)
    .sorted_by(at => precedence(problem, problem.groups[at]))
}

fn precedence(problem: Problem, group: Group) -> (Int, Int) {
  var rank = problem.rank_count, end_period = 0
  for member in group.members {
    rank = min(rank, problem.bookings[member].rank)
    end_period = max(end_period, problem.bookings[member].end_period)
  }

  (rank, end_period)
}

// Tries to do better for each booking that hasn't got what was booked. Returns whether any did.
fn improve_each(problem: Problem, edit board: Board, order: [Int]) -> Bool {
  var has_improved = false
  for group in order {
    for member in problem.groups[group].members {
      if board.chosen[member] == 0 { continue }
      for move in board.moves_of(problem, member) {
        if try_move(problem, edit board, move) {
          has_improved = true
          break
        }
      }
    }
  }

  has_improved
}

// Plays the move, with one more if that overfills a cell, provided that they lessen the harm.
fn try_move(problem: Problem, edit board: Board, move: Move) -> Bool {
  board.play(problem, move)
  if keep_if_better(edit board) { return true }
  if board.overfull.min() is some(cell) {
    mark = board.mark()
    for way_out in board.occupants(problem, cell).flat_map(at => board.moves_of(problem, at)) {
      board.play(problem, way_out)
      if keep_if_better(edit board) { return true }
      board.undo_to(problem, mark)
    }
  }

  board.undo_to(problem, 0)
  false
}

fn keep_if_better(edit board: Board) -> Bool {
  is_better = board.overfull.is_empty() and board.harm.is_less_than(Harm.zero())
  if is_better { board.keep() }
  is_better
}
