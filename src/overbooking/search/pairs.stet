// Looks for one long stay that could move in place of two short ones. A chain that begins with just
// one of the two gains nothing by it, so it's dropped before it gets that far.
import ./board { Board, Move }
import ./chains { Reach }
import ./problem { Problem }

const partners_to_try = 3
const steps = 5

// Returns whether it has lessened the harm.
pub fn improve(problem: Problem, edit board: Board, may_divide: Bool) -> Bool {
  version = board.version
  var upgraded = List.filled(problem.pools.size, List<Int>()), displaced = List<Int>()
  for at, booking in problem.bookings {
    if board.choice_of(problem, at).site is not :here {
      is_first = at == problem.groups[booking.group].members[0]
      if is_first or (may_divide and board.is_unresolved(problem, at)) { displaced.push(at) }
    } else if board.chosen[at] != 0 {
      upgraded[booking.booked_pool()].push(at)
    }
  }

  try_pairs(problem, edit board, displaced, Reach { steps, may_relocate: true, may_divide })
  for bookings in upgraded {
    try_pairs(problem, edit board, bookings, Reach { steps, may_relocate: false })
  }

  board.version != version
}

// Pairs each booking with the first few that arrive after it has left.
fn try_pairs(problem: Problem, edit board: Board, bookings: [Int], reach: Reach) {
  by_arrival = bookings.sorted_by(at => problem.bookings[at].first_period)
  for first in by_arrival {
    end_period = problem.bookings[first].end_period
    later = by_arrival.partition_point(at => problem.bookings[at].first_period < end_period)
    for second in by_arrival[later..].first_items(partners_to_try) {
      if board.chosen[first] == 0 or board.chosen[second] == 0 { continue }
      opening = [way_in(problem, board, first, reach), way_in(problem, board, second, reach)]
      _ = chains.try_opening(problem, edit board, opening, reach)
    }
  }
}

fn way_in(problem: Problem, board: Board, booking: Int, reach: Reach) -> Move {
  comes_alone = match board.choice_of(problem, booking).site {
    :here => true
    :nearby(_) | :returning(_, _) => false
    :nowhere => reach.may_divide
  }

  if comes_alone { :shift(booking, 0) } else { :send(problem.bookings[booking].group, :here) }
}
