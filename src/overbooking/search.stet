// Looks for the plan that does the least harm. It houses all the guests that chains of upgrades
// can, and only then relocates the rest and refines the plan.
import ./board { Board, Move }
import ./chains { Reach }
import ./exhaustive
import ./pairs
import ./problem { Problem, Site }
import ./remedies
import ./reshuffle

// On the board, no single move does less harm without overfilling a cell.
pub data Solution { board: Board, is_surely_best: Bool }

// The search looks furthest where a guest's room is at stake, and least where only money is.
const keeping_a_guest = Reach { steps: 2000, may_relocate: false }
const finding_any_room = Reach { steps: 200, may_relocate: true }
const choosing_who_leaves = Reach { steps: 40, may_relocate: true }
const saving_money = Reach { steps: 10, may_relocate: false }

const rounds_of_pairs = 2           // Further rounds take as long, and gain little.
const usual_max_work = 200_000_000  // This takes ten seconds or so.

type Search {
  board: Board,
  order: List<Int>,
  tried_at: List<Int>,  // For each group, the board's version when it was last tried.
  max_work: Int,
}

// Once the board's work passes `max_work`, the plan is only refined by short chains. The search
// still looks as far as ever for a way to keep a guest here.
pub fn solve(problem: Problem, max_work: Int = usual_max_work) -> Solution {
  var search = limited_search(problem, max_work)
  is_surely_best = exhaustive.improve(problem, edit search.board)
  if not is_surely_best { search.refine(problem) }
  while remedies.improve(problem, edit search.board) { search.refine(problem) }
  Solution { board: search.board, is_surely_best }
}

// The part of the search that a hotel of a real size relies on.
fn limited_search(problem: Problem, max_work: Int = usual_max_work) -> Search {
  var search = Search {
    board: Board(problem),
    order: housing_order(problem),
    tried_at: List.filled(problem.groups.size, -1),
    max_work,
  }

  for at in 0..search.order.size {
    // A chain may have upgraded a holder already.
    group = search.order[at]
    if search.board.site_of(problem, group) is :nowhere { _ = search.fit_in(problem, group, :here) }
  }

  search.refine(problem)
  for _ in 0..rounds_of_pairs {
    if search.board.work > max_work or not pairs.improve(problem, edit search.board) { break }
    search.refine(problem)
  }

  for at in 0..search.order.size { search.rescue(problem, search.order[at]) }
  search.refine(problem)
  search
}

// Within a rank, taking the earliest departures first leaves room for the most guests.
fn housing_order(problem: Problem) -> List<Int> {
  groups = List.filled_by(problem.groups.size, at => at)
  groups.sorted_by(at => precedence(problem, at))
}

fn precedence(problem: Problem, group: Int) -> (Int, Int) {
  var end_period = 0
  for member in problem.groups[group].members {
    end_period = max(end_period, problem.bookings[member].end_period)
  }

  (problem.rank_of(group), end_period)
}

// Brings a group into a hotel, if moves between that hotel's room types can make room for it.
fn Search.fit_in(edit self, problem: Problem, group: Int, site: Site) -> Bool {
  match chains.try_opening(problem, edit @board, [:send(group, site)], keeping_a_guest) {
    :improved => true
    :hopeless => false
    :not_found => reshuffle.try_fitting(problem, edit @board, group, site)
  }
}

// If the group is unresolved, looks as far for room in each nearby hotel as for room here.
fn Search.rescue(edit self, problem: Problem, group: Int) {
  if @board.site_of(problem, group) is not :nowhere { return }
  for site in problem.groups[group].sites {
    if site is :nearby(_) and @fit_in(problem, group, site) { return }
  }
}

// Improves one group after another, until none does any better.
fn Search.refine(edit self, problem: Problem) {
  loop {
    version = @board.version
    for at in 0..@order.size {
      if @is_worth_trying(problem, @order[at]) { @improve(problem, @order[at]) }
    }

    if @board.version == version { return }
  }
}

fn Search.is_worth_trying(self, problem: Problem, group: Int) -> Bool {
  members = problem.groups[group].members
  members.any(member => @board.chosen[member] != 0)
    and members.any(member => @board.has_changed_around(problem.bookings[member], @tried_at[group]))
}

fn Search.improve(edit self, problem: Problem, group: Int) {
  @tried_at[group] = @board.version
  site = @board.site_of(problem, group)
  if site is not :here and not @fit_in(problem, group, :here) {
    reach = if site is :nowhere { finding_any_room } else { choosing_who_leaves }
    @try_until_better(problem, @board.sends_of(problem, group), reach)
  }

  // Short chains can't spread a party over a hotel, and by the end lower ranks may have its rooms.
  if @board.work > @max_work and problem.groups[group].members.size > 1 { @rescue(problem, group) }

  for member in problem.groups[group].members {
    @try_until_better(problem, @board.shifts_of(problem, member), saving_money)
  }
}

fn Search.try_until_better(edit self, problem: Problem, openings: [Move], full_reach: Reach) {
  reach = if @board.work > @max_work { Reach { ..full_reach, steps: 0 } } else { full_reach }
  for opening in openings {
    if chains.try_opening(problem, edit @board, [opening], reach) is :improved { return }
  }
}
