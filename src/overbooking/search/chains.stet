// Follows a move that overfills a room type with more moves, until everybody fits again.
import splitmix
import ./board { Board, Move, turning_out }
import ./harm { Harm }
import ./problem { Problem }
import ./sends

pub data Reach {
  steps: Int,  // How many unfinished chains to extend, beyond two for each room that's lacking.
  may_relocate: Bool,
  may_divide: Bool = false,  // Whether one member of a group may be left unresolved.
}

// Once a chain fits, the search only looks a little further for a better one.
const steps_after_success = 3

// A move, and the link before it. Chains share their earlier links, since a party's are long.
data Link { move: Move, previous: Int? }

// Moves that lessen the harm, but leave cells short of `lacking` rooms in all.
data Chain { last_link: Int, lacking: Int, harm: Harm }

type ChainSearch {
  // The bookings that the opening shifted. A chain that left one of two unresolved again would
  // crowd out those that house them both.
  newcomers: List<Int>,
  links: List<Link> = [],
  unfinished: Heap<Chain> = Heap(),
  least_harm_by_shortage: Map<u64, Harm> = Map(),
  best_last_link: Int? = none,
  best_harm: Harm = Harm.zero(),
}

pub type Attempt = improved | hopeless | not_found

// Keeps the best chain that's found to begin with `opening`, if one lessens the harm and fits.
pub fn try_opening(problem: Problem, edit board: Board, opening: [Move], reach: Reach) -> Attempt {
  require not opening.is_empty()

  newcomers = opening.filter_map(move => if move is :shift(booking, _) { booking } else { none })
  var search = ChainSearch { newcomers }, previous: Int? = none
  for move in opening[..opening.size - 1] { previous = search.add_link(Link { move, previous }) }
  for move in opening { board.play(problem, move) }
  if not is_worth_following(problem, board, reach) {
    board.undo_to(problem, 0)
    return :hopeless
  }

  search.consider(board, Link { move: opening[opening.size - 1], previous })
  var steps_left = reach.steps + 2 * board.rooms_lacking()
  board.undo_to(problem, 0)
  while steps_left > 0 and search.next_chain() is some(chain) {
    search.extend(problem, edit board, chain, reach)
    steps_left -= 1
    if search.best_last_link is not none { steps_left = min(steps_left, steps_after_success) }
  }

  search.replay(problem, edit board, search.best_last_link else return :not_found)
  board.keep(problem)
  :improved
}

fn is_worth_following(problem: Problem, board: Board, reach: Reach) -> Bool {
  if not board.harm.is_less_than(Harm.zero()) { return false }
  reach.may_relocate or not board.overfull.any(cell => is_hopeless(problem, board, cell))
}

// Whether the pools that shifts could lead to from this cell have too few rooms between them.
fn is_hopeless(problem: Problem, board: Board, cell: Int) -> Bool {
  period = problem.period_of(cell)
  var pools: List<Int> = [problem.pool_of(cell)], done = 0
  while done < pools.size {
    for occupant in board.occupants(problem, problem.cell(pools[done], period)) {
      (first, end) = board.choices_at_site(problem, occupant)
      for choice in problem.bookings[occupant].choices[first..end] {
        if choice.pool_in(period) is some(pool) { pools.push_unique(pool) }
      }
    }

    done += 1
  }

  pools.sum(pool => board.free[problem.cell(pool, period)]) < 0
}

fn is_more_promising(a: Chain, b: Chain) -> Bool {
  if a.lacking != b.lacking { a.lacking < b.lacking } else { a.harm.is_less_than(b.harm) }
}

fn ChainSearch.next_chain(edit self) -> Chain? {
  while @unfinished.pop(is_more_promising) is some(chain) {
    if chain.harm.is_less_than(@best_harm) { return chain }
  }

  none
}

fn ChainSearch.add_link(edit self, link: Link) -> Int {
  @links.push(link)
  @links.size - 1
}

fn ChainSearch.replay(self, problem: Problem, edit board: Board, last_link: Int) {
  var moves = List<Move>(), next: Int? = last_link
  while next is some(at) {
    moves.push(@links[at].move)
    next = @links[at].previous
  }

  for move in reverse moves { board.play(problem, move) }
}

// Somebody has to leave the earliest overfull cell, so this tries each way that anybody can.
fn ChainSearch.extend(edit self, problem: Problem, edit board: Board, chain: Chain, reach: Reach) {
  @replay(problem, edit board, chain.last_link)
  mark = board.mark()
  cell = board.overfull.min() else panic("an unfinished chain overfills a cell")
  var kinds_tried = Set<Int>(), groups_sent = Set<Int>()
  occupants = board.occupants(problem, cell)
  kinds_tried.reserve(occupants.size)
  for occupant in occupants {
    booking = problem.bookings[occupant]
    if not kinds_tried.add(board.likeness(problem, occupant)) { continue }
    site = board.choice_of(problem, occupant).site
    var moves = board.shifts_of(problem, occupant)
    if reach.may_relocate
        and not board.is_holder(problem, occupant)
        and groups_sent.add(booking.group) {
      moves.append(sends.ways_out(problem, board, occupant, cell, @best_harm))
    }

    if reach.may_divide and site is :here and problem.groups[booking.group].members.size > 1 {
      moves.push(turning_out(problem, occupant))
    }

    for move in moves {
      board.play(problem, move)
      if not @newcomers.any(each => board.is_unresolved(problem, each)) {
        @consider(board, Link { move, previous: chain.last_link })
      }

      board.undo_to(problem, mark)
    }
  }

  board.undo_to(problem, 0)
}

// Notes the chain that's on the board. Of those that leave the same shortage, only the least
// harmful is followed. That keeps the search small, though another might free more useful rooms.
fn ChainSearch.consider(edit self, board: Board, last_link: Link) {
  if not board.harm.is_less_than(@best_harm) { return }
  if board.overfull.is_empty() {
    @best_last_link = @add_link(last_link)
    @best_harm = board.harm
    return
  }

  shortage = shortage_hash(board)
  if @least_harm_by_shortage.get(shortage) is some(least) and not board.harm.is_less_than(least) {
    return
  }

  @least_harm_by_shortage[shortage] = board.harm
  chain = Chain {
    last_link: @add_link(last_link),
    lacking: board.rooms_lacking(),
    harm: board.harm,
  }

  @unfinished.push(chain, is_more_promising)
}

// A collision could only make the search overlook a chain.
fn shortage_hash(board: Board) -> u64 {
  var hash: u64 = 0
  for cell in board.overfull {
    hash = hash +% splitmix.mix(u64(cell) + 1) *% u64(-board.free[cell])
  }

  hash
}
