// The simple ways to give guests a room back. The rest of the search gives up after so many steps,
// but these are always tried in full, since the audit refuses a plan that leaves one of them open.
import ./board { Board }
import ./problem { Problem }

// Returns whether it has lessened the harm.
pub fn improve(problem: Problem, edit board: Board) -> Bool {
  version = board.version
  ranks = List.filled_by(problem.groups.size, group => problem.rank_of(group))
  for group in 0..problem.groups.size {
    if board.site_of(problem, group) is :nowhere { remedy(problem, edit board, ranks, group) }
  }

  board.version != version
}

fn remedy(problem: Problem, edit board: Board, ranks: [Int], group: Int) {
  for choices in ways_back(problem, group) {
    for at, member in problem.groups[group].members { board.choose(problem, member, choices[at]) }
    if turn_out_lower_ranks(problem, edit board, ranks, group) {
      board.keep(problem)
      return
    }

    board.undo_to(problem, 0)
  }
}

// Each way has a choice for each member: the rooms that they booked, or else one pool for them all.
fn ways_back(problem: Problem, group: Int) -> List<List<Int>> {
  members = problem.groups[group].members
  var ways: List<List<Int>> = [List.filled(members.size, 0)]
  for choice in problem.bookings[members[0]].choices {
    pool = choice.pool else continue
    way = members.filter_map(
      member => problem.bookings[member].choices.find_where(each => each.pool == pool)
    )
    if way.size == members.size { ways.push_unique(way) }
  }

  ways
}

// Leaves groups that rank below this one unresolved, the lowest first, until everybody else fits.
// Returns false if that isn't enough.
fn turn_out_lower_ranks(problem: Problem, edit board: Board, ranks: [Int], group: Int) -> Bool {
  while board.overfull.min() is some(cell) {
    present = board.occupants(problem, cell).map(occupant => problem.bookings[occupant].group)
    lowest = present.max_by(each => ranks[each]) else panic("an overfull cell has an occupant")
    if ranks[lowest] <= ranks[group] { return false }
    board.play(problem, :send(lowest, :nowhere))
  }

  true
}
