// Looks for the plan that does the least harm.
import ./board { Board, Move }
import ./chains { Reach }
import ./exhaustive
import ./pairs
import ./problem { Group, Problem }

// On the board, no single move does less harm without overfilling a cell.
pub data Solution { board: Board, is_surely_best: Bool }

// The search looks furthest where a guest's room is at stake, and least where only money is.
const keeping_a_guest = Reach { steps: 2000, may_relocate: false }
const choosing_who_leaves = Reach { steps: 40, may_relocate: true }
const saving_money = Reach { steps: 10, may_relocate: false }

const rounds_of_pairs = 2  // Further rounds take as long, and gain little.

pub fn solve(problem: Problem) -> Solution {
  var board = Board(problem)
  order = housing_order(problem)
  for group in order {
    _ = chains.try_opening(problem, edit board, [:send(group, :here)], keeping_a_guest)
  }

  var tried_at = List.filled(problem.groups.size, -1)
  for _ in 0..rounds_of_pairs {
    while improve_each(problem, edit board, order, edit tried_at) {}
    if not pairs.improve(problem, edit board) { break }
  }

  is_surely_best = exhaustive.improve(problem, edit board)
  while not is_surely_best and improve_each(problem, edit board, order, edit tried_at) {}
  Solution { board, is_surely_best }
}

// Within a rank, taking the earliest departures first leaves room for the most guests.
fn housing_order(problem: Problem) -> List<Int> {
  List
    .filled_by(problem.groups.size, at => at)
    .sorted_by(at => precedence(problem, problem.groups[at]))
}

fn precedence(problem: Problem, group: Group) -> (Int, Int) {
  var rank = problem.rank_count, end_period = 0
  for member in group.members {
    rank = min(rank, problem.bookings[member].rank)
    end_period = max(end_period, problem.bookings[member].end_period)
  }

  (rank, end_period)
}

// Tries to do better for each group that hasn't got what was booked, unless nothing has changed
// on its nights since the version in `tried_at`. Returns whether any did better.
fn improve_each(
  problem: Problem,
  edit board: Board,
  order: [Int],
  edit tried_at: List<Int>,
) -> Bool {
  version = board.version
  for group in order {
    members = problem.groups[group].members
    if members.all(member => board.chosen[member] == 0) { continue }
    if members.any(member => board.has_changed_around(problem.bookings[member], tried_at[group])) {
      tried_at[group] = board.version
      improve(problem, edit board, group)
    }
  }

  board.version != version
}

fn improve(problem: Problem, edit board: Board, group: Int) {
  if board.site_of(problem, group) is not :here
      and not chains.try_opening(problem, edit board, [:send(group, :here)], keeping_a_guest) {
    try_until_better(problem, edit board, board.sends_of(problem, group), choosing_who_leaves)
  }

  for member in problem.groups[group].members {
    try_until_better(problem, edit board, board.shifts_of(problem, member), saving_money)
  }
}

fn try_until_better(problem: Problem, edit board: Board, openings: [Move], reach: Reach) {
  for opening in openings {
    if chains.try_opening(problem, edit board, [opening], reach) { return }
  }
}
