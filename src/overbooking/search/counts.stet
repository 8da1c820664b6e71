// Finds a best plan by counting how many bookings of each kind take each choice. The searches that
// move one booking at a time get lost among many that are alike, but this is no harder for them.
import ./board { Board }
import ./census { Census }
import ./harm { Harm }
import ./problem { Problem, Site }

pub const usual_max_work = 200_000_000
const unlimited = Int.max_value()

// Cuts help to choose which parties go, but only slow down choosing the rooms for one.
const usual_max_cuts = 100

// An input may have hundreds of small sets of bookings, so each only gets its share of the time.
const work_per_booking = 100_000  // This takes a millisecond or so.

// Showing that a plan can't be beaten only saves time, so it gets a quarter as much.
const share_for_ruling_out = 4

// It isn't even begun without this much work for each period of each choice.
const least_work_per_term = 20

type Counting {
  as_booked: Board,
  best: List<Int>,  // Each booking's choice in the best plan so far.
  best_harm: Harm,
}

// Leaves the best plan that it finds on the board, and returns whether there's surely none better.
pub fn improve(problem: Problem, edit board: Board, max_work: Int) -> Bool {
  var counting = Counting(problem, board)
  is_complete = counting.solve_all(problem, share_of(problem, max_work))
  board.choose_all(problem, counting.best)
  board.keep(problem)
  is_complete
}

// Whether it's sure that no plan for `other`, which has the same bookings, beats the board's.
pub fn rules_out(other: Problem, problem: Problem, board: Board, max_work: Int) -> Bool {
  own_harm = board.total_harm(problem)
  var counting = Counting { ..Counting(other, Board(other)), best_harm: own_harm }
  counting.solve_all(other, share_of(other, max_work) / share_for_ruling_out)
    and counting.best_harm == own_harm
}

// Makes the plan no worse than any in which one group goes nearby, and nobody else moves.
pub fn try_sending_one_group(problem: Problem, edit board: Board) {
  var counting = Counting(problem, board), kinds_tried = Set<Int>()
  for group in problem.groups {
    is_new = kinds_tried.add(problem.bookings[group.members[0]].kind)
    if not is_new or not counting.is_relieved_by(problem, group.members) { continue }
    for site in group.sites {
      if not site.is_away() or not counting.might_gain(problem, group.members, site) { continue }
      plans = census.of_sending(problem, counting.as_booked, group.members, site)
      _ = counting.solve(problem, plans, unlimited, max_cuts: 0)
    }
  }

  board.choose_all(problem, counting.best)
  board.keep(problem)
}

fn share_of(problem: Problem, max_work: Int) -> Int {
  min(max_work, work_per_booking * problem.bookings.size)
}

fn term_count(problem: Problem) -> Int {
  var count = 0
  for at, booking in problem.bookings {
    if booking.kind != at { continue }
    count += booking.choices.size * (booking.end_period - booking.first_period)
  }

  count
}

fn Counting.new(problem: Problem, board: Board) -> Counting {
  var as_booked = copy board
  for booking in 0..problem.bookings.size { as_booked.choose(problem, booking, 0) }
  Counting { as_booked, best: board.chosen, best_harm: board.total_harm(problem) }
}

fn Counting.solve_all(edit self, problem: Problem, max_work: Int) -> Bool {
  term_count(problem) * least_work_per_term < max_work
    and @solve(problem, census.of_everybody(problem, @as_booked), max_work, usual_max_cuts)
}

// Returns whether none of the plans is better than the best so far, after this.
fn Counting.solve(
  edit self,
  problem: Problem,
  plans: Census,
  max_work: Int,
  max_cuts: Int,
) -> Bool {
  answer = plans.puzzle.solve(@best_harm.amounts(problem), max_work, max_cuts)
  if answer.best is some(solution) {
    @best = plans.choices_for(problem, solution.values)
    @best_harm = Harm.of_amounts(problem, solution.costs)
  }

  answer.is_complete
}

// Whether everybody else would fit as booked without these bookings.
fn Counting.is_relieved_by(self, problem: Problem, bookings: [Int]) -> Bool {
  @as_booked.overfull.all(cell => {
    -@as_booked.free[cell] <= bookings.count(at => {
      booking = problem.bookings[at]
      booking.booked_pool() == problem.pool_of(cell)
        and booking.first_period <= problem.period_of(cell) < booking.end_period
    })
  })
}

// Whether it would be a better plan if each of them could have their cheapest choice at the site.
fn Counting.might_gain(self, problem: Problem, bookings: [Int], site: Site) -> Bool {
  var least = Harm.zero()
  for at in bookings {
    booking = problem.bookings[at]
    least.add_relocation(problem, booking, 1)
    least.add_cents(booking.choices[booking.first_choice_at(site)].cents)
  }

  least.is_less_than(@best_harm)
}
