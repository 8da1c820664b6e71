// A group has a site for each hotel and each date on which it might return, which is too many to
// follow a chain from each. This picks the sites that the limited search tries.
import ./board { Board, Move, sends_from }
import ./harm { Harm }
import ./problem { Problem }

const returns_to_try = 4

// The sends that might begin a better plan: each for the whole stay, and the returns that lessen
// the harm and leave the fewest rooms lacking.
pub fn openings(problem: Problem, edit board: Board, group: Int) -> List<Move> {
  sends = sends_from(problem, group, board.site_of(problem, group))
  var returns = List<(Int, Move)>()
  for send in sends.filter(is_return) {
    board.play(problem, send)
    if board.harm.is_less_than(Harm.zero()) { returns.push((board.rooms_lacking(), send)) }
    board.undo_to(problem, 0)
  }

  returns.sort_by(each => each.0)
  sends.filter(send => not is_return(send))
    + returns.first_items(returns_to_try).map(each => each.1)
}

fn is_return(move: Move) -> Bool { move is :send(_, :returning(_, _)) }

// The sends that might take an occupant out of an overfull cell, in a plan with less harm than
// `limit`. From a room here, it stays away for that period or for each in which the type is short.
// From a room nearby, it comes back in time or changes hotels.
pub fn ways_out(
  problem: Problem,
  board: Board,
  occupant: Int,
  cell: Int,
  limit: Harm,
) -> List<Move> {
  group = problem.bookings[occupant].group
  site = board.choice_of(problem, occupant).site
  earliest = problem.groups[group].earliest_return else return sends_from(problem, group, site)
  if site is :here and not is_worth_sending(problem, board, occupant, limit) { return [] }

  pool = problem.pool_of(cell)
  period = problem.period_of(cell)
  (back_in, or_back_in) = if problem.pools[pool].site is :here {
    last_short = board.overfull.filter(each => problem.pool_of(each) == pool).max()
      else panic("the cell is overfull")
    (max(period + 1, earliest), problem.period_of(last_short) + 1)
  } else {
    (period, if site is :returning(_, present) { present } else { period })
  }

  sends_from(problem, group, site).filter(send => {
    :send(_, :returning(_, each)) = send else return true
    each == back_in or each == or_back_in
  })
}

// Whether relocating a guest who travels alone would leave less harm than `limit`, if it were free.
fn is_worth_sending(problem: Problem, board: Board, at: Int, limit: Harm) -> Bool {
  booking = problem.bookings[at]
  if problem.groups[booking.group].members.size > 1 { return true }
  var least = copy board.harm
  least.add(problem, booking, board.chosen[at], -1)
  least.add_relocation(problem, booking, 1)
  least.is_less_than(limit)
}
