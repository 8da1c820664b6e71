// Follows a move that overfills a room type with more moves, until everybody fits again.
import splitmix
import ./board { Board, Move }
import ./harm { Harm }
import ./problem { Problem }

pub data Reach {
  steps: Int,  // How many unfinished chains to extend, beyond two for each room that's lacking.
  may_relocate: Bool,
}

// Once a chain fits, the search only looks a little further for a better one.
const steps_after_success = 3

// Moves that lessen the harm, but leave cells short of `lacking` rooms in all.
data Chain { moves: List<Move>, lacking: Int, harm: Harm }

type Search {
  unfinished: Heap<Chain> = Heap(),
  least_harm_by_shortage: Map<u64, Harm> = Map(),
  best_moves: List<Move> = [],
  best_harm: Harm = Harm.zero(),
}

// Keeps the best chain that's found to begin with `opening`, if one lessens the harm and fits.
pub fn try_opening(problem: Problem, edit board: Board, opening: [Move], reach: Reach) -> Bool {
  var search = Search {}
  for move in opening { board.play(problem, move) }
  if board.harm.is_less_than(Harm.zero())
      and (reach.may_relocate
        or not board.overfull.any(cell => is_hopeless(problem, board, cell))) {
    search.consider(board, opening)
  }

  var steps_left = reach.steps + 2 * rooms_lacking(board)
  board.undo_to(problem, 0)

  while steps_left > 0 and search.next_chain() is some(chain) {
    search.extend(problem, edit board, chain, reach)
    steps_left -= 1
    if not search.best_moves.is_empty() { steps_left = min(steps_left, steps_after_success) }
  }

  if search.best_moves.is_empty() { return false }
  for move in search.best_moves { board.play(problem, move) }
  board.keep(problem)
  true
}

// Whether the pools that upgrades could lead to from this cell have too few rooms between them.
fn is_hopeless(problem: Problem, board: Board, cell: Int) -> Bool {
  period = problem.period_of(cell)
  var pools: List<Int> = [problem.pool_of(cell)], done = 0
  while done < pools.size {
    for occupant in board.occupants(problem, problem.cell(pools[done], period)) {
      for choice in problem.bookings[occupant].choices {
        if choice.site is :here and choice.pool is some(pool) { pools.push_unique(pool) }
      }
    }

    done += 1
  }

  pools.sum(pool => board.free[problem.cell(pool, period)]) < 0
}

fn is_more_promising(a: Chain, b: Chain) -> Bool {
  if a.lacking != b.lacking { a.lacking < b.lacking } else { a.harm.is_less_than(b.harm) }
}

fn Search.next_chain(edit self) -> Chain? {
  while @unfinished.pop(is_more_promising) is some(chain) {
    if chain.harm.is_less_than(@best_harm) { return chain }
  }

  none
}

// Somebody has to leave the earliest overfull cell, so this tries each way that anybody can.
fn Search.extend(edit self, problem: Problem, edit board: Board, chain: Chain, reach: Reach) {
  var moves = chain.moves
  for move in moves { board.play(problem, move) }
  mark = board.mark()
  cell = board.overfull.min() else panic("an unfinished chain overfills a cell")
  var kinds_tried = Set<Int>()
  for occupant in board.occupants(problem, cell) {
    kind = problem.bookings[occupant].kind
    if kinds_tried.has(kind) { continue }
    kinds_tried.add(kind)
    for move in board.moves_of(problem, occupant) {
      if move is :send(_, _) and not reach.may_relocate { continue }
      board.play(problem, move)
      moves.push(move)
      @consider(board, moves)
      _ = moves.pop()
      board.undo_to(problem, mark)
    }
  }

  board.undo_to(problem, 0)
}

// Notes the chain that's on the board. Of those that leave the same shortage, only the least
// harmful is followed. That keeps the search small, though another might have freed more useful
// rooms.
fn Search.consider(edit self, board: Board, moves: [Move]) {
  if not board.harm.is_less_than(@best_harm) { return }
  if board.overfull.is_empty() {
    @best_moves = moves
    @best_harm = board.harm
    return
  }

  shortage = shortage_hash(board)
  if @least_harm_by_shortage.get(shortage) is some(least) and not board.harm.is_less_than(least) {
    return
  }

  @least_harm_by_shortage[shortage] = board.harm
  @unfinished.push(
    Chain { moves, lacking: rooms_lacking(board), harm: board.harm },
    is_more_promising,
  )
}

fn rooms_lacking(board: Board) -> Int { board.overfull.sum(cell => -board.free[cell]) }

// A collision could only make the search overlook a chain.
fn shortage_hash(board: Board) -> u64 {
  var hash: u64 = 0
  for cell in board.overfull {
    hash = hash +% splitmix.mix(u64(cell) + 1) *% u64(-board.free[cell])
  }

  hash
}
