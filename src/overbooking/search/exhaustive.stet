// The frame of the two exhaustive searches, exhaustive_stays.stet and exhaustive_returns.stet. They
// only run once counting has given up, and try every plan that could beat the limited search's.
//
// Each starts with everybody in the room that they booked, and branches in its own way on who
// leaves an overfull cell. From there, no step lessens the harm, so a branch ends once it's no
// better.
import ./board { Board }
import ./harm { Harm }
import ./problem { Problem }

// A search gives up after looking at this many bookings, or at this many steps in one plan.
pub data Limits { max_work: Int, max_depth: Int }

pub type Progress { limits: Limits, best: List<Int>, best_harm: Harm = Harm.zero(), work: Int = 0 }

pub data GaveUp {}

// Leaves the best plan that `explore` finds on the board, and returns whether there's surely none
// better.
pub fn improve(
  problem: Problem,
  edit board: Board,
  limits: Limits,
  explore: fn(edit Board, edit Progress) fails GaveUp,
) -> Bool {
  var progress = Progress { limits, best: board.chosen }
  for booking in 0..problem.bookings.size { board.choose(problem, booking, 0) }
  var is_complete = true
  explore(edit board, edit progress) catch _ { is_complete = false }
  board.undo_to(problem, 0)
  board.choose_all(problem, progress.best)
  board.keep(problem)
  is_complete
}

// Returns the overfull cell to branch on, or none if the branch ends here. It ends if it's no
// better than the best plan so far, or if everybody fits, and then it becomes the best.
pub fn Progress.visit(edit self, problem: Problem, board: Board, depth: Int) -> Int? fails GaveUp {
  if not board.harm.is_less_than(@best_harm) { return none }
  cell = board.overfull.min() else {
    @best = board.chosen
    @best_harm = board.harm
    return none
  }

  @add_work(problem.periods[problem.period_of(cell)].bookings.size)
  if @work > @limits.max_work or depth > @limits.max_depth { fail GaveUp {} }
  cell
}

pub fn Progress.add_work(edit self, bookings: Int) { @work += bookings }
