// Looks for the plan that does the least harm. counts.stet usually finds it, and the rest of this
// is for when that runs out of work.
//
// The limited search houses all the guests that chains of upgrades can, and only then relocates the
// rest and refines the plan. Parties are kept whole until all that has been tried, so that one
// which fits nearby gets there before other guests take its rooms.
import parallel
import ../situation { RoomType, Situation }
import ./board { Board, Move, turning_out }
import ./chains { Reach }
import ./counts
import ./exhaustive
import ./exhaustive_returns
import ./pairs
import ./problem { Problem }
import ./remedies
import ./reshuffle
import ./sends

// On the board, no single move does less harm without overfilling a cell.
pub data Solution { problem: Problem, board: Board, is_surely_best: Bool }

// The search looks furthest where a guest's room is at stake, and least where only money is.
const keeping_a_guest = Reach { steps: 2000, may_relocate: false }
const finding_any_room = Reach { steps: 200, may_relocate: true }
const choosing_who_leaves = Reach { steps: 40, may_relocate: true }
const saving_money = Reach { steps: 10, may_relocate: false }

// The long search for room is only made for the first plan.
const fitting_in_again = Reach { steps: 100, may_relocate: false }

const rounds_of_pairs = 2           // Further rounds take as long, and gain little.
const usual_max_work = 200_000_000  // This takes ten seconds or so.
const share_when_resumed = 10       // Going on from a finished plan gets a tenth as much again.

type Search {
  board: Board,
  order: List<Int>,
  tried_at: List<Int>,  // For each group, the board's version when it was last tried.
  max_work: Int,
  may_divide: Bool = false,
  is_resumed: Bool = false,
}

// Once the board's work passes `max_work`, the plan is only refined by short chains. The search
// still looks as far as ever for a way to keep a guest here. Counting has that limit too.
//
// Returns are only tried once the plan without them is finished, so they can't lead to a worse one.
// Nor can upgrades, since each plan is compared with the *plain* one, which is found without them.
pub fn solve(situation: Situation, max_work: Int = usual_max_work) -> Solution {
  whole_stays = Situation { ..situation, return_cost: none }
  var solution = solve_whole_stays(whole_stays, max_work), plain: Solution? = none
  if solution.might_lose_by_upgrades(whole_stays, max_work) {
    rival = solve_whole_stays(without_upgrades(whole_stays), max_work)
    solution.compare_with(rival, max_work)
    plain = rival
  }

  if situation.return_cost is none or solution.houses_everybody() { return solution }

  // If the plan without upgrades was needed once, it's likely to be again, so it's begun at once.
  (solution, plain) = parallel.both_complete(
    () => solution.with_returns(situation, max_work),
    () => plain.map(each => each.with_returns(without_upgrades(situation), max_work)),
  )

  if solution.might_lose_by_upgrades(situation, max_work) {
    solution.compare_with(plain else solve(without_upgrades(situation), max_work), max_work)
  }

  solution
}

fn solve_whole_stays(situation: Situation, max_work: Int) -> Solution {
  problem = Problem(situation)
  var counted = Board(problem)
  if counts.improve(problem, edit counted, max_work) {
    return Solution { problem, board: counted, is_surely_best: true }
  }

  var search = limited_search(problem, max_work)
  search.board.adopt_if_better(problem, counted)
  is_surely_best = exhaustive.improve(problem, edit search.board)
  search.finish(problem, is_surely_best)
  Solution { problem, board: search.board, is_surely_best }
}

fn Solution.with_returns(self, situation: Situation, max_work: Int) -> Solution {
  problem = Problem(situation)
  var search = resumed(@problem, @board, problem), counted = copy search.board
  if counts.improve(problem, edit counted, max_work) {
    return Solution { problem, board: counted, is_surely_best: true }
  }

  search.go_on(problem, max_work / share_when_resumed)
  search.board.adopt_if_better(problem, counted)
  is_surely_best = exhaustive_returns.improve(problem, edit search.board)
  search.finish(problem, is_surely_best)
  Solution { problem, board: search.board, is_surely_best }
}

fn without_upgrades(situation: Situation) -> Situation {
  room_types = situation.room_types.map(each => RoomType { ..each, upgrades: [] })
  Situation { ..situation, room_types }
}

fn Solution.might_lose_by_upgrades(self, situation: Situation, max_work: Int) -> Bool {
  not @is_surely_best
    and not @houses_everybody()
    and situation.room_types.any(room_type => not room_type.upgrades.is_empty())
    and not counts.rules_out(Problem(without_upgrades(situation)), @problem, @board, max_work)
}

// Adds the upgrades that help to a plan that has none, and takes that one if it's better. Housing
// guests by upgrades first can leave many in place that only make room for each other.
fn Solution.compare_with(edit self, plain: Solution, max_work: Int) {
  var rival = resumed(plain.problem, plain.board, @problem)
  rival.go_on(@problem, max_work / share_when_resumed)
  rival.remedy(@problem)
  @board.adopt_if_better(@problem, rival.board)
}

fn Solution.houses_everybody(self) -> Bool { @board.houses_everybody(@problem) }

// A search that begins with a finished plan, in a problem that has all its choices and more.
fn resumed(former: Problem, finished: Board, problem: Problem) -> Search {
  var board = Board(problem)
  for at, booking in problem.bookings {
    choice = booking.choices.find(finished.choice_of(former, at))
      else panic("returns and upgrades only add choices")
    board.choose(problem, at, choice)
  }

  board.keep(problem)
  order = housing_order(problem)
  tried_at = List.filled(problem.groups.size, -1)
  Search { board, order, tried_at, max_work: 0, may_divide: true, is_resumed: true }
}

// Short chains find most of what the new choices can save, so every group has its turn at those
// first.
fn Search.go_on(edit self, problem: Problem, max_work: Int) {
  @refine(problem)
  @max_work = @board.work + max_work
  @tried_at = List.filled(problem.groups.size, -1)
  @polish(problem)
}

fn Search.finish(edit self, problem: Problem, is_surely_best: Bool) {
  if not is_surely_best {
    counts.try_sending_one_group(problem, edit @board)
    @refine(problem)
  }

  @remedy(problem)
}

fn Search.remedy(edit self, problem: Problem) {
  while remedies.improve(problem, edit @board) { @refine(problem) }
}

// The part of the search that a hotel relies on if it has too many plans to count or to try.
//
// Housing the volunteers last relocates fewer other guests, but can leave more unresolved if the
// nearby rooms run out. So both orders are tried.
fn limited_search(problem: Problem, max_work: Int = usual_max_work) -> Search {
  order = housing_order(problem)
  other_order = volunteers_last(problem, order)
  if other_order == order { return search_in_order(problem, order, max_work) }
  var (search, other) = parallel.both_complete(
    () => search_in_order(problem, order, max_work),
    () => search_in_order(problem, other_order, max_work),
  )

  search.board.adopt_if_better(problem, other.board)
  search
}

fn search_in_order(problem: Problem, take order: List<Int>, max_work: Int) -> Search {
  var search = Search {
    board: Board(problem),
    order,
    tried_at: List.filled(problem.groups.size, -1),
    max_work,
  }

  for at in 0..search.order.size {
    // A chain may have upgraded a holder already.
    group = search.order[at]
    if search.board.site_of(problem, group) is :nowhere {
      _ = search.fit_in(problem, :send(group, :here))
    }
  }

  search.polish(problem)
  search.divide_parties(problem)
  search
}

fn Search.polish(edit self, problem: Problem) {
  @refine(problem)
  for _ in 0..rounds_of_pairs {
    if @board.work > @max_work or not pairs.improve(problem, edit @board, @may_divide) { break }
    @refine(problem)
  }

  for at in 0..@order.size { @rescue(problem, @order[at]) }
  @refine(problem)
}

// From here on, a member of a party may be housed or unresolved without the others.
fn Search.divide_parties(edit self, problem: Problem) {
  @may_divide = true
  unresolved = @order.filter(group => @board.site_of(problem, group) is :nowhere)
  if unresolved.is_empty() or problem.groups.all(group => group.members.size == 1) { return }
  parties =
    unresolved.map(group => problem.groups[group].members).filter(members => members.size > 1)
  @house_one_by_one(problem, parties.flat_map(members => members))
  @try_housing_afresh(problem)
  for group in unresolved { @tried_at[group] = -1 }
  @polish(problem)
}

fn Search.house_one_by_one(edit self, problem: Problem, bookings: [Int]) {
  in_order = bookings.sorted_by(at => (problem.bookings[at].rank, problem.bookings[at].end_period))
  for booking in in_order { _ = @fit_in(problem, :shift(booking, 0)) }
}

// Filling the gaps between whole parties divides few of them, but more guests may fit if all the
// arrivals who aren't relocated are housed again with no regard for their parties.
fn Search.try_housing_afresh(edit self, problem: Problem) {
  arrivals = @order
    .filter(group => @board.site_of(problem, group) is not :nearby(_))
    .flat_map(group => problem.groups[group].members)
    .filter(booking => not problem.bookings[booking].checked_in)

  var trial = copy self
  for booking in arrivals { trial.board.play(problem, turning_out(problem, booking)) }
  trial.board.keep(problem)
  trial.house_one_by_one(problem, arrivals)
  @board.adopt_if_better(problem, trial.board)
}

// Within a rank, taking the earliest departures first leaves room for the most guests.
fn housing_order(problem: Problem) -> List<Int> {
  groups = List.filled_by(problem.groups.size, at => at)
  groups.sorted_by(at => precedence(problem, at))
}

fn precedence(problem: Problem, group: Int) -> (Int, Int) {
  var end_period = 0
  for member in problem.groups[group].members {
    end_period = max(end_period, problem.bookings[member].end_period)
  }

  (problem.rank_of(group), end_period)
}

// A group that may go nearby only ranks by its members who didn't volunteer.
fn volunteers_last(problem: Problem, order: [Int]) -> List<Int> {
  order.sorted_by(at => {
    (rank, end_period) = precedence(problem, at)
    group = problem.groups[at]
    if not group.sites.any(site => site.is_away()) { return (rank, end_period) }
    unwilling = group.members.filter(member => not problem.bookings[member].volunteer)
    highest = unwilling.map(member => problem.bookings[member].rank).min()
    (highest else problem.rank_count, end_period)
  })
}

// Brings guests into a hotel, if moves between that hotel's room types can make room for them.
fn Search.fit_in(edit self, problem: Problem, arrival: Move) -> Bool {
  // A party may only fit in one mix of a hotel's room types, and its returns haven't been tried
  // yet.
  is_new = arrival is :send(group, :returning(_, _)) and problem.groups[group].members.size > 1
  if @is_resumed and not is_new { return @try_opening(problem, [arrival], fitting_in_again) }
  match chains.try_opening(problem, edit @board, [arrival], keeping_a_guest) {
    :improved => true
    :hopeless => false
    :not_found => reshuffle.try_fitting(problem, edit @board, arrival)
  }
}

// If a member is unresolved, looks as far for room in each nearby hotel as for room here.
fn Search.rescue(edit self, problem: Problem, group: Int) {
  if @board.site_of(problem, group) is not :nowhere { return }
  for site in problem.groups[group].sites {
    if site.is_away() and @fit_in(problem, :send(group, site)) { return }
  }
}

// Improves one group after another, until none does any better.
fn Search.refine(edit self, problem: Problem) {
  loop {
    version = @board.version
    for at in 0..@order.size {
      if @is_worth_trying(problem, @order[at]) { @improve(problem, @order[at]) }
    }

    if @board.version == version { return }
  }
}

fn Search.is_worth_trying(self, problem: Problem, group: Int) -> Bool {
  members = problem.groups[group].members
  members.any(member => @board.chosen[member] != 0)
    and members.any(member => @board.has_changed_around(problem.bookings[member], @tried_at[group]))
}

fn Search.improve(edit self, problem: Problem, group: Int) {
  @tried_at[group] = @board.version
  remedies.take_free_rooms(problem, edit @board, problem.groups[group])
  site = @board.site_of(problem, group)
  if site is not :here and not @fit_in(problem, :send(group, :here)) {
    reach = if site is :nowhere { finding_any_room } else { choosing_who_leaves }
    @try_until_better(problem, sends.openings(problem, edit @board, group), reach)
  }

  // Short chains can't spread a party over a hotel, and by the end lower ranks may have its rooms.
  if @board.work > @max_work and problem.groups[group].members.size > 1 { @rescue(problem, group) }

  for member in problem.groups[group].members {
    if @board.is_unresolved(problem, member) { @house_member(problem, member) }
    @try_until_better(problem, @board.shifts_of(problem, member), saving_money)
  }
}

// Tries what the group's moves don't: one of its members alone, or all of a party that has begun to
// check in, whose members each have their own group.
fn Search.house_member(edit self, problem: Problem, member: Int) {
  party = problem.bookings[member].party else return
  if problem.groups[problem.bookings[member].group].members.size == 1 {
    unresolved = problem.parties[party].filter(each => @board.is_unresolved(problem, each))
    if unresolved.size > 1 and unresolved[0] == member {
      _ = @try_opening(problem, unresolved.map(each => Move.shift(each, 0)), finding_any_room)
    }
  } else if @may_divide and not @fit_in(problem, :shift(member, 0)) {
    _ = @try_opening(problem, [:shift(member, 0)], finding_any_room)
  }
}

fn Search.try_until_better(edit self, problem: Problem, openings: [Move], reach: Reach) {
  for opening in openings {
    if @try_opening(problem, [opening], reach) { return }
  }
}

fn Search.try_opening(edit self, problem: Problem, opening: [Move], full_reach: Reach) -> Bool {
  reach = Reach {
    ..full_reach,
    steps: if @board.work > @max_work { 0 } else { full_reach.steps },
    may_divide: @may_divide and full_reach.may_relocate,
  }

  chains.try_opening(problem, edit @board, opening, reach) is :improved
}
