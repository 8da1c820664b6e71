// A second way to make room for guests, for when the search for chains gives up. In a hotel that's
// full on every night, a way in can take dozens of moves, and there are too many chains that long.
//
// This follows just one, and never goes back. To get out of a dead end, it counts a cell for more
// each time that it works on it, and now and then makes a move at random.
import random
import ./board { Board, Move }
import ./problem { Problem }

const max_steps = 3000
const share_of_random_moves = 0.25

// Brings guests into a hotel, if moving guests between its room types makes everybody fit.
pub fn try_fitting(problem: Problem, edit board: Board, arrival: Move) -> Bool {
  board.play(problem, arrival)
  walk(problem, edit board)
  if not board.overfull.is_empty() {
    board.undo_to(problem, 0)
    return false
  }

  board.keep(problem)
  true
}

fn walk(problem: Problem, edit board: Board) {
  // The seed is the board's version, so that the same input gets the same plan.
  var rng = random.new(u64(board.version))
  var visits = List.filled(board.free.size, 0)
  for _ in 0..max_steps {
    cell = rng.choice(board.overfull) else return
    visits[cell] += 1
    var moves = ways_out(problem, board, cell)
    rng.shuffle(edit moves)
    if rng.chance(share_of_random_moves) { moves.truncate(1) }
    best = moves.min_by(move => shortage_after(problem, edit board, move, visits)) else return
    board.play(problem, best)
  }
}

fn ways_out(problem: Problem, board: Board, cell: Int) -> List<Move> {
  var moves = List<Move>(), kinds = Set<Int>()
  for booking in board.occupants(problem, cell) {
    if kinds.add(board.likeness(problem, booking)) {
      moves.append(board.shifts_of(problem, booking))
    }
  }

  moves
}

fn shortage_after(problem: Problem, edit board: Board, move: Move, visits: [Int]) -> Int {
  mark = board.mark()
  board.play(problem, move)
  shortage = board.overfull.sum(cell => -board.free[cell] * (1 + visits[cell]))
  board.undo_to(problem, mark)
  shortage
}
