// Tries every plan that could beat the one on the board, which is only practical if few guests have
// to move. It starts with everybody in the room that they booked, and branches on who leaves an
// overfull cell. From there, no move lessens the harm, so a branch ends once it's no better.
import ./board { Board, Move, sends_from, turning_out }
import ./harm { Harm }
import ./problem { Problem }

// The search gives up after looking at this many bookings, or at this many moves in one plan.
const max_work = 5_000_000
const max_moves = 200

type Search {
  has_final_room: List<Bool>,  // For each booking.
  has_final_site: List<Bool>,  // For each group, whether it may no longer be relocated.
  best: List<Int>,
  best_harm: Harm = Harm.zero(),
  work: Int = 0,
}

data GaveUp {}

// Leaves the best plan that it finds on the board, and returns whether there's surely none better.
pub fn improve(problem: Problem, edit board: Board) -> Bool {
  var search = Search {
    has_final_room: List.filled(problem.bookings.size, false),
    has_final_site: List.filled(problem.groups.size, false),
    best: board.chosen,
  }

  for booking in 0..problem.bookings.size { board.choose(problem, booking, 0) }
  var is_complete = true
  search.explore(problem, edit board, 0) catch _ { is_complete = false }
  board.undo_to(problem, 0)
  board.choose_all(problem, search.best)
  board.keep(problem)
  is_complete
}

fn Search.explore(edit self, problem: Problem, edit board: Board, depth: Int) fails GaveUp {
  if not board.harm.is_less_than(@best_harm) { return }
  cell = board.overfull.min() else {
    @best = board.chosen
    @best_harm = board.harm
    return
  }

  @work += problem.periods[problem.period_of(cell)].bookings.size
  if @work > max_work or depth > max_moves { fail GaveUp {} }

  // Each candidate is the first to leave in its own branch, and so stays put in the later ones.
  candidates = board.occupants(problem, cell).filter(booking => not @has_final_room[booking])
  had_final_site = candidates.map(booking => @has_final_site[problem.bookings[booking].group])
  var kinds_tried = Set<Int>()
  for at, booking in candidates {
    if candidates.size - at < -board.free[cell] { break }
    if kinds_tried.add(problem.bookings[booking].kind) {
      @try_moves(problem, edit board, booking, depth)
    }

    @has_final_room[booking] = true
    @has_final_site[problem.bookings[booking].group] = true
  }

  for at, booking in candidates {
    @has_final_room[booking] = false
    @has_final_site[problem.bookings[booking].group] = had_final_site[at]
  }
}

fn Search.try_moves(edit self, problem: Problem, edit board: Board, booking: Int, depth: Int)
    fails GaveUp {
  group = problem.bookings[booking].group
  var moves = board.shifts_of(problem, booking)
  if not @has_final_site[group] {
    moves.append(sends_from(problem, group, :here).filter(move => move is :send(_, :nearby(_))))
  }

  if board.choice_of(problem, booking).site is :here { moves.push(turning_out(problem, booking)) }
  mark = board.mark()
  @has_final_site[group] = true
  for move in moves {
    // A guest who is sent takes a hotel's cheapest room, and may yet be shifted to another there.
    @has_final_room[booking] = move is :shift(_, _)
    board.play(problem, move)
    @work += board.mark() - mark
    @explore(problem, edit board, depth + 1)
    board.undo_to(problem, mark)
  }
}
