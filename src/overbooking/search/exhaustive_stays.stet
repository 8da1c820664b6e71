// The exhaustive search for a problem with no returns, which only runs once counting has given up.
// It branches on who leaves an overfull cell and on where they go, so it's only practical if few
// guests have to move.
import ./board { Board, Move, sends_from, turning_out }
import ./exhaustive { GaveUp, Limits, Progress }
import ./problem { Problem }

const limits = Limits { max_work: 5_000_000, max_depth: 200 }

// What the moves on this branch have made final.
type Branch {
  has_final_room: List<Bool>,  // For each booking.
  has_final_site: List<Bool>,  // For each group, whether it may no longer be relocated.
}

// Leaves the best plan that it finds on the board, and returns whether there's surely none better.
pub fn improve(problem: Problem, edit board: Board) -> Bool {
  var branch = Branch {
    has_final_room: List.filled(problem.bookings.size, false),
    has_final_site: List.filled(problem.groups.size, false),
  }

  exhaustive.improve(problem, edit board, limits, (edit trial, edit progress) => {
    branch.explore(problem, edit trial, edit progress, 0)
  })
}

fn Branch.explore(
  edit self,
  problem: Problem,
  edit board: Board,
  edit progress: Progress,
  depth: Int,
) fails GaveUp {
  cell = progress.visit(problem, board, depth) else return

  // Each candidate is the first to leave in its own branch, and so stays put in the later ones.
  candidates = board.occupants(problem, cell).filter(booking => not @has_final_room[booking])
  had_final_site = candidates.map(booking => @has_final_site[problem.bookings[booking].group])
  var kinds_tried = Set<Int>()
  for at, booking in candidates {
    if candidates.size - at < -board.free[cell] { break }
    if kinds_tried.add(problem.bookings[booking].kind) {
      @try_moves(problem, edit board, edit progress, booking, depth)
    }

    @has_final_room[booking] = true
    @has_final_site[problem.bookings[booking].group] = true
  }

  for at, booking in candidates {
    @has_final_room[booking] = false
    @has_final_site[problem.bookings[booking].group] = had_final_site[at]
  }
}

fn Branch.try_moves(
  edit self,
  problem: Problem,
  edit board: Board,
  edit progress: Progress,
  booking: Int,
  depth: Int,
) fails GaveUp {
  group = problem.bookings[booking].group
  var moves = board.shifts_of(problem, booking)
  if not @has_final_site[group] {
    moves.append(sends_from(problem, group, :here).filter(move => move is :send(_, :nearby(_))))
  }

  if board.choice_of(problem, booking).site is :here { moves.push(turning_out(problem, booking)) }
  mark = board.mark()
  @has_final_site[group] = true
  for move in moves {
    // A guest who is sent takes a hotel's cheapest room, and may yet be shifted to another there.
    @has_final_room[booking] = move is :shift(_, _)
    board.play(problem, move)
    progress.add_work(board.mark() - mark)
    @explore(problem, edit board, edit progress, depth + 1)
    board.undo_to(problem, mark)
  }
}
