// Finds a best plan by counting how many bookings of each kind take each choice. The searches that
// move one booking at a time get lost among many that are alike, but this is no harder for them.
import ./board { Board }
import ./harm { Harm }
import ./problem { Problem, Site }
import ./tableau { Term }
import ./whole_numbers { Puzzle }

const unlimited = Int.max_value()

// Bookings of one kind. A variable counts those that take each choice, and the rest stay as booked.
data Batch { bookings: List<Int>, counts: List<Count> }
data Count { choice: Int, variable: Int }

type Tally {
  free: List<Int>,       // For each cell, if everybody had the room that they booked.
  oversold: List<Int>,   // The cells where that's negative.
  best: List<Int>,       // Each booking's choice in the best plan so far.
  best_harm: List<Int>,  // That plan's, for each measure.
}

// Makes the plan no worse than any in which one group goes nearby, and nobody else moves.
pub fn try_sending_one_group(problem: Problem, edit board: Board) {
  var tally = Tally(problem, edit board), kinds_tried = Set<Int>()
  for group in problem.groups {
    is_new = kinds_tried.add(problem.bookings[group.members[0]].kind)
    if not is_new or not tally.is_relieved_by(problem, group.members) { continue }
    for site in group.sites {
      if site.is_away() and tally.might_gain(problem, group.members, site) {
        tally.improve(problem, group.members, site)
      }
    }
  }

  board.choose_all(problem, tally.best)
  board.keep(problem)
}

fn Tally.new(problem: Problem, edit board: Board) -> Tally {
  for booking in 0..problem.bookings.size { board.choose(problem, booking, 0) }
  (free, oversold) = (copy board.free, copy board.overfull)
  best_harm = amounts(problem, board.harm).map(amount => -amount)
  board.undo_to(problem, 0)
  Tally { free, oversold, best: board.chosen, best_harm }
}

fn amounts(problem: Problem, added: Harm) -> List<Int> {
  var amounts = List.filled(harm.measure_count(problem), 0)
  for (at, amount) in added.measures(problem) { amounts[at] = amount }
  amounts
}

// Whether everybody else would fit as booked without these bookings.
fn Tally.is_relieved_by(self, problem: Problem, bookings: [Int]) -> Bool {
  @oversold.all(cell => {
    -@free[cell] <= bookings.count(at => {
      booking = problem.bookings[at]
      booking.booked_pool() == problem.pool_of(cell)
        and booking.first_period <= problem.period_of(cell) < booking.end_period
    })
  })
}

// Whether it would be a better plan if each of them could have their cheapest choice at the site.
fn Tally.might_gain(self, problem: Problem, bookings: [Int], site: Site) -> Bool {
  var least = Harm.zero()
  for at in bookings {
    booking = problem.bookings[at]
    least.add_relocation(problem, booking, 1)
    least.add_cents(booking.choices[booking.first_choice_at(site)].cents)
  }

  amounts(problem, least) < @best_harm
}

// Looks for a better plan in which these bookings are at the site, and the rest as booked.
fn Tally.improve(edit self, problem: Problem, bookings: [Int], site: Site) {
  var puzzle = Puzzle(harm.measure_count(problem)), batches = List<Batch>()
  for _, alike in bookings.group_by(at => problem.bookings[at].kind) {
    booking = problem.bookings[alike[0]]
    (first, end) = booking.choices_beside(booking.first_choice_at(site))
    counts = List.filled_by(end - first, at => {
      var added = Harm.zero()
      added.add(problem, booking, first + at, 1)
      Count { choice: first + at, variable: puzzle.add_variable(added.measures(problem)) }
    })

    puzzle.at_most(counts.map(count => Term { variable: count.variable, times: 1 }), alike.size)
    puzzle.at_most(counts.map(count => Term { variable: count.variable, times: -1 }), -alike.size)
    batches.push(Batch { bookings: alike, counts })
  }

  @limit_rooms(problem, edit puzzle, batches)
  if puzzle.solve(@best_harm, unlimited).best is some(solution) {
    @best = choices_for(problem, batches, solution.values)
    @best_harm = solution.costs
  }
}

fn Tally.limit_rooms(self, problem: Problem, edit puzzle: Puzzle, batches: [Batch]) {
  var changes = Map.of(@oversold, cell => (cell, List<Term>()))
  for batch in batches {
    booking = problem.bookings[batch.bookings[0]]
    booked = booking.booked_pool()
    for Count { choice, variable } in batch.counts {
      for period in booking.first_period..booking.end_period {
        pool = booking.choices[choice].pool_in(period)
        if pool == booked { continue }
        changes.get_or_insert(problem.cell(booked, period), []).push(Term { variable, times: -1 })
        if pool is some(other) {
          changes.get_or_insert(problem.cell(other, period), []).push(Term { variable, times: 1 })
        }
      }
    }
  }

  for cell, terms in changes { puzzle.at_most(terms, @free[cell]) }
}

fn choices_for(problem: Problem, batches: [Batch], values: [Int]) -> List<Int> {
  var chosen = List.filled(problem.bookings.size, 0)
  for batch in batches {
    choices = batch.counts.flat_map(count => List.filled(values[count.variable], count.choice))
    for at, choice in choices { chosen[batch.bookings[at]] = choice }
  }

  chosen
}
