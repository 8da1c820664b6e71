// Decides which method looks for the plan that does the least harm.
//
// Counting (counts.stet) usually finds the best plan and knows it. If it gives up, the limited
// search (limited.stet) finds a good one, and then an exhaustive search (exhaustive.stet) tries
// every plan that could beat that, unless there are too many.
import parallel
import ../situation { RoomType, Situation }
import ./board { Board }
import ./counts
import ./exhaustive_returns
import ./exhaustive_stays
import ./limited
import ./problem { Problem }

// On the board, no single move does less harm without overfilling a cell.
pub data Solution { problem: Problem, board: Board, is_surely_best: Bool }

// How much work two of the methods may do. Each has its own unit of work.
pub data Effort {
  counting: Int? = counts.usual_max_work,  // With none, the plans aren't counted at all.
  refining: Int = limited.usual_max_work,
}

// Returns are only tried once the plan without them is finished, so they can't lead to a worse one.
// Nor can upgrades, since each plan is compared with the *plain* one, which is found without them.
pub fn solve(situation: Situation, effort: Effort = Effort {}) -> Solution {
  whole_stays = Situation { ..situation, return_cost: none }
  var solution = try_each_method(whole_stays, effort), plain: Solution? = none
  if solution.might_lose_by_upgrades(whole_stays, effort) {
    rival = try_each_method(without_upgrades(whole_stays), effort)
    solution.compare_with(rival, effort)
    plain = rival
  }

  if situation.return_cost is none or solution.houses_everybody() { return solution }

  // If the plan without upgrades was needed once, it's likely to be again, so it's begun at once.
  (solution, plain) = parallel.both_complete(
    () => try_each_method(situation, effort, without_returns: solution),
    () => plain.map(each => {
      try_each_method(without_upgrades(situation), effort, without_returns: each)
    }),
  )

  if solution.might_lose_by_upgrades(situation, effort) {
    solution.compare_with(plain else solve(without_upgrades(situation), effort), effort)
  }

  solution
}

// If guests may return, each method goes on from the plan that was found without returns.
fn try_each_method(
  situation: Situation,
  effort: Effort,
  without_returns: read Solution? = none,
) -> Solution {
  require (situation.return_cost is none) == (without_returns is none)

  problem = Problem(situation)
  start = without_returns.map(former => former.board_for(problem))
  var counted = start else Board(problem)
  if effort.counting is some(max_work) and counts.improve(problem, edit counted, max_work) {
    return Solution { problem, board: counted, is_surely_best: true }
  }

  var search = match take start {
    none => limited.from_scratch(problem, effort.refining)
    some(board) => limited.resume(problem, board, effort.refining)
  }

  search.board.adopt_if_better(problem, counted)
  is_surely_best = if situation.return_cost is none {
    exhaustive_stays.improve(problem, edit search.board)
  } else {
    exhaustive_returns.improve(problem, edit search.board)
  }

  if not is_surely_best {
    counts.try_sending_one_group(problem, edit search.board)
    search.refine(problem)
  }

  search.remedy(problem)
  Solution { problem, board: search.board, is_surely_best }
}

fn without_upgrades(situation: Situation) -> Situation {
  room_types = situation.room_types.map(each => RoomType { ..each, upgrades: [] })
  Situation { ..situation, room_types }
}

fn Solution.might_lose_by_upgrades(self, situation: Situation, effort: Effort) -> Bool {
  if @is_surely_best or @houses_everybody() { return false }
  if situation.room_types.all(room_type => room_type.upgrades.is_empty()) { return false }
  max_work = effort.counting else return true
  not counts.rules_out(Problem(without_upgrades(situation)), @problem, @board, max_work)
}

// Adds the upgrades that help to a plan that has none, and takes that one if it's better. Housing
// guests by upgrades first can leave many in place that only make room for each other.
fn Solution.compare_with(edit self, plain: Solution, effort: Effort) {
  var rival = limited.resume(@problem, plain.board_for(@problem), effort.refining)
  rival.remedy(@problem)
  @board.adopt_if_better(@problem, rival.board)
}

fn Solution.houses_everybody(self) -> Bool { @board.houses_everybody(@problem) }

// The same plan, in a problem that has all its choices and more.
pub fn Solution.board_for(self, wider: Problem) -> Board {
  var board = Board(wider)
  for at, booking in wider.bookings {
    choice = booking.choices.find(@board.choice_of(@problem, at))
      else panic("returns and upgrades only add choices")
    board.choose(wider, at, choice)
  }

  board.keep(wider)
  board
}
