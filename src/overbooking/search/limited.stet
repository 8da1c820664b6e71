// The limited search, for a hotel that has too many plans to count or to try. It moves a few guests
// at a time, and never knows whether its plan is the best.
//
// It houses all the guests that chains of upgrades can, and only then relocates the rest and
// refines the plan. Parties are kept whole until all that has been tried, so that one which fits
// nearby gets there before other guests take its rooms.
import parallel
import ./board { Board, Move, turning_out }
import ./chains { Reach }
import ./pairs
import ./problem { Problem }
import ./remedies
import ./reshuffle
import ./sends

// The search looks furthest where a guest's room is at stake, and least where only money is.
const keeping_a_guest = Reach { steps: 2000, may_relocate: false }
const finding_any_room = Reach { steps: 200, may_relocate: true }
const choosing_who_leaves = Reach { steps: 40, may_relocate: true }
const saving_money = Reach { steps: 10, may_relocate: false }
const fitting_in_again = Reach { steps: 100, may_relocate: false }

pub const usual_max_work = 200_000_000  // This takes ten seconds or so.

const rounds_of_pairs = 2      // Further rounds take as long, and gain little.
const share_when_resumed = 10  // Going on from a finished plan gets a tenth as much again.

// How far to look for room in a hotel. The thorough way is slow, so it isn't repeated for a plan
// that has had it already.
type Fitting = thorough | brief

pub type LimitedSearch {
  pub board: Board,
  order: List<Int>,
  tried_at: List<Int>,  // For each group, the board's version when it was last tried.
  // Once the board's work passes this, the plan is only refined by short chains. The search still
  // looks as far as ever for a way to keep a guest here.
  max_work: Int,
  may_divide: Bool = false,
  fitting: Fitting = :thorough,
}

// Makes a first plan, for a problem that has no returns.
//
// Housing the volunteers last relocates fewer other guests, but can leave more unresolved if the
// nearby rooms run out. So both orders are tried.
pub fn from_scratch(problem: Problem, max_work: Int) -> LimitedSearch {
  order = housing_order(problem)
  other_order = volunteers_last(problem, order)
  if other_order == order { return search_in_order(problem, order, max_work) }
  var (search, other) = parallel.both_complete(
    () => search_in_order(problem, order, max_work),
    () => search_in_order(problem, other_order, max_work),
  )

  search.board.adopt_if_better(problem, other.board)
  search
}

// Goes on from a plan that was finished before the problem had its returns, or its upgrades.
pub fn resume(problem: Problem, take board: Board, max_work: Int) -> LimitedSearch {
  var search = LimitedSearch {
    board,
    order: housing_order(problem),
    tried_at: List.filled(problem.groups.size, -1),
    max_work: 0,
    may_divide: true,
    fitting: :brief,
  }

  // Short chains find most of what the new choices can save, so every group has its turn at those
  // first.
  search.refine(problem)
  search.max_work = search.board.work + max_work / share_when_resumed
  search.tried_at = List.filled(problem.groups.size, -1)
  search.polish(problem)
  search
}

// Leaves none of the simple moves open that the audit looks for.
pub fn LimitedSearch.remedy(edit self, problem: Problem) {
  while remedies.improve(problem, edit @board) { @refine(problem) }
}

fn search_in_order(problem: Problem, take order: List<Int>, max_work: Int) -> LimitedSearch {
  var search = LimitedSearch {
    board: Board(problem),
    order,
    tried_at: List.filled(problem.groups.size, -1),
    max_work,
  }

  for at in 0..search.order.size {
    // A chain may have upgraded a holder already.
    group = search.order[at]
    if search.board.site_of(problem, group) is :nowhere {
      _ = search.fit_in(problem, :send(group, :here), :thorough)
    }
  }

  search.polish(problem)
  search.divide_parties(problem)
  search
}

fn LimitedSearch.polish(edit self, problem: Problem) {
  @refine(problem)
  for _ in 0..rounds_of_pairs {
    if @board.work > @max_work or not pairs.improve(problem, edit @board, @may_divide) { break }
    @refine(problem)
  }

  for at in 0..@order.size { @rescue(problem, @order[at]) }
  @refine(problem)
}

// From here on, a member of a party may be housed or unresolved without the others.
fn LimitedSearch.divide_parties(edit self, problem: Problem) {
  @may_divide = true
  unresolved = @order.filter(group => @board.site_of(problem, group) is :nowhere)
  if unresolved.is_empty() or problem.groups.all(group => group.members.size == 1) { return }
  parties =
    unresolved.map(group => problem.groups[group].members).filter(members => members.size > 1)
  @house_one_by_one(problem, parties.flat_map(members => members))
  @try_housing_afresh(problem)
  for group in unresolved { @tried_at[group] = -1 }
  @polish(problem)
}

fn LimitedSearch.house_one_by_one(edit self, problem: Problem, bookings: [Int]) {
  in_order = bookings.sorted_by(at => (problem.bookings[at].rank, problem.bookings[at].end_period))
  for booking in in_order { _ = @fit_in(problem, :shift(booking, 0), @fitting) }
}

// Filling the gaps between whole parties divides few of them, but more guests may fit if all the
// arrivals who aren't relocated are housed again with no regard for their parties.
fn LimitedSearch.try_housing_afresh(edit self, problem: Problem) {
  arrivals = @order
    .filter(group => @board.site_of(problem, group) is not :nearby(_))
    .flat_map(group => problem.groups[group].members)
    .filter(booking => not problem.bookings[booking].checked_in)

  var trial = copy self
  for booking in arrivals { trial.board.play(problem, turning_out(problem, booking)) }
  trial.board.keep(problem)
  trial.house_one_by_one(problem, arrivals)
  @board.adopt_if_better(problem, trial.board)
}

// Within a rank, taking the earliest departures first leaves room for the most guests.
fn housing_order(problem: Problem) -> List<Int> {
  groups = List.filled_by(problem.groups.size, at => at)
  groups.sorted_by(at => precedence(problem, at))
}

fn precedence(problem: Problem, group: Int) -> (Int, Int) {
  var end_period = 0
  for member in problem.groups[group].members {
    end_period = max(end_period, problem.bookings[member].end_period)
  }

  (problem.rank_of(group), end_period)
}

// A group that may go nearby only ranks by its members who didn't volunteer.
fn volunteers_last(problem: Problem, order: [Int]) -> List<Int> {
  order.sorted_by(at => {
    (rank, end_period) = precedence(problem, at)
    group = problem.groups[at]
    if not group.sites.any(site => site.is_away()) { return (rank, end_period) }
    unwilling = group.members.filter(member => not problem.bookings[member].volunteer)
    highest = unwilling.map(member => problem.bookings[member].rank).min()
    (highest else problem.rank_count, end_period)
  })
}

// Brings guests into a hotel, if moves between that hotel's room types can make room for them.
fn LimitedSearch.fit_in(edit self, problem: Problem, arrival: Move, fitting: Fitting) -> Bool {
  match fitting {
    :brief => @try_opening(problem, [arrival], fitting_in_again)
    :thorough => match chains.try_opening(problem, edit @board, [arrival], keeping_a_guest) {
      :improved => true
      :hopeless => false
      :not_found => reshuffle.try_fitting(problem, edit @board, arrival)
    }
  }
}

// If a member is unresolved, looks as far for room in each nearby hotel as for room here.
fn LimitedSearch.rescue(edit self, problem: Problem, group: Int) {
  if @board.site_of(problem, group) is not :nowhere { return }
  for site in problem.groups[group].sites {
    // A party may only fit in one mix of a hotel's room types, and no first plan tried its returns.
    is_party_return = site is :returning(_, _) and problem.groups[group].members.size > 1
    fitting: Fitting = if is_party_return { :thorough } else { @fitting }
    if site.is_away() and @fit_in(problem, :send(group, site), fitting) { return }
  }
}

// Improves one group after another, until none does any better.
pub fn LimitedSearch.refine(edit self, problem: Problem) {
  loop {
    version = @board.version
    for at in 0..@order.size {
      if @is_worth_trying(problem, @order[at]) { @improve(problem, @order[at]) }
    }

    if @board.version == version { return }
  }
}

fn LimitedSearch.is_worth_trying(self, problem: Problem, group: Int) -> Bool {
  members = problem.groups[group].members
  members.any(member => @board.chosen[member] != 0)
    and members.any(member => @board.has_changed_around(problem.bookings[member], @tried_at[group]))
}

fn LimitedSearch.improve(edit self, problem: Problem, group: Int) {
  @tried_at[group] = @board.version
  remedies.take_free_rooms(problem, edit @board, problem.groups[group])
  site = @board.site_of(problem, group)
  if site is not :here and not @fit_in(problem, :send(group, :here), @fitting) {
    reach = if site is :nowhere { finding_any_room } else { choosing_who_leaves }
    @try_until_better(problem, sends.openings(problem, edit @board, group), reach)
  }

  // Short chains can't spread a party over a hotel, and by the end lower ranks may have its rooms.
  if @board.work > @max_work and problem.groups[group].members.size > 1 { @rescue(problem, group) }

  for member in problem.groups[group].members {
    if @board.is_unresolved(problem, member) { @house_member(problem, member) }
    @try_until_better(problem, @board.shifts_of(problem, member), saving_money)
  }
}

// Tries what the group's moves don't: one of its members alone, or all of a party that has begun to
// check in, whose members each have their own group.
fn LimitedSearch.house_member(edit self, problem: Problem, member: Int) {
  party = problem.bookings[member].party else return
  if problem.groups[problem.bookings[member].group].members.size == 1 {
    unresolved = problem.parties[party].filter(each => @board.is_unresolved(problem, each))
    if unresolved.size > 1 and unresolved[0] == member {
      _ = @try_opening(problem, unresolved.map(each => Move.shift(each, 0)), finding_any_room)
    }
  } else if @may_divide and not @fit_in(problem, :shift(member, 0), @fitting) {
    _ = @try_opening(problem, [:shift(member, 0)], finding_any_room)
  }
}

fn LimitedSearch.try_until_better(edit self, problem: Problem, openings: [Move], reach: Reach) {
  for opening in openings {
    if @try_opening(problem, [opening], reach) { return }
  }
}

fn LimitedSearch.try_opening(
  edit self,
  problem: Problem,
  opening: [Move],
  full_reach: Reach,
) -> Bool {
  reach = Reach {
    ..full_reach,
    steps: if @board.work > @max_work { 0 } else { full_reach.steps },
    may_divide: @may_divide and full_reach.may_relocate,
  }

  chains.try_opening(problem, edit @board, opening, reach) is :improved
}
