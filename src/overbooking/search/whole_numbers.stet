// Finds the whole numbers that keep to some limits at the least cost. It solves for fractions, and
// then tries rounding one of them each way, for as long as that could cost less.
import ./tableau { GaveUp, Tableau, Term }

const max_scale_to_cut = 1000  // Cutting finer fractions makes the numbers grow quickly.

pub type Puzzle {
  costs: List<List<Term>>,  // Each outweighs any amount of those after it.
  limits: List<Limit> = [],
  variable_count: Int = 0,
}

data Limit { terms: List<Term>, most: Int }

pub data Solution { values: List<Int>, costs: List<Int> }

pub data Answer {
  best: Solution?,
  is_complete: Bool,  // Whether there's surely none that's cheaper.
}

pub fn Puzzle.new(cost_count: Int) -> Puzzle { Puzzle { costs: List.filled(cost_count, []) } }

// Adds a number that's 0 or more. Each of its prices says which cost it adds to, and how much.
// Those that are added last are rounded first, so they should be the ones that decide the most.
pub fn Puzzle.add_variable(edit self, prices: [(Int, Int)]) -> Int {
  require prices.all(price => price.1 >= 0)

  variable = @variable_count
  for (cost, times) in prices {
    if times > 0 { @costs[cost].push(Term { variable, times }) }
  }

  @variable_count += 1
  variable
}

// A variable may only be in the sum once.
pub fn Puzzle.at_most(edit self, terms: [Term], most: Int) {
  @limits.push(Limit {
    terms: terms.filter(term => term.times != 0).sorted_by(term => term.variable),
    most,
  })
}

// Only looks for solutions that cost less than `limit`, which has an amount for each cost.
//
// A cut shows at once that, say, couples can't fill three rooms, where rounding would try each
// couple in turn. But it makes the equations longer.
pub fn Puzzle.solve(self, limit: [Int], max_work: Int, max_cuts: Int = 0) -> Answer {
  var rounding = Rounding {
    tableau: Tableau(@variable_count, @costs, max_work),
    limit,
    cuts_left: max_cuts,
  }

  for each in @limits { rounding.tableau.add(each.terms, each.most) }
  var is_complete = true
  rounding.explore(self) catch _ { is_complete = false }
  Answer { best: rounding.best, is_complete }
}

type Rounding { tableau: Tableau, limit: List<Int>, cuts_left: Int, best: Solution? = none }

fn Rounding.explore(edit self, puzzle: Puzzle) fails GaveUp {
  if not @tableau.settle(@limit) { return }
  (at, is_up_first) = @to_round(puzzle) else return @keep(puzzle)
  if @cuts_left > 0 and @tableau.equations[at].scale <= max_scale_to_cut {
    @cuts_left -= 1
    @tableau.cut(at)
    return @explore(puzzle)
  }

  below = @tableau.equations[at].total.floor_div(@tableau.equations[at].scale)
  mark = @tableau.mark()
  for is_up in [is_up_first, not is_up_first] {
    @tableau.undo_to(mark)
    if is_up { @tableau.bound(at, -1, -below - 1) } else { @tableau.bound(at, 1, below) }
    @explore(puzzle)
  }
}

// The equation whose fraction to round next, and whether to try rounding it up first. If a cost
// counts things, rounding it up at once saves trying each way to get half of one.
fn Rounding.to_round(self, puzzle: Puzzle) -> (Int, Bool)? {
  equations = @tableau.equations
  if equations[..puzzle.costs.size].find_where(cost => not cost.is_whole()) is some(at)
      and puzzle.costs[at].all(term => term.times == 1) {
    return (at, true)
  }

  var last: Int? = none
  for at, each in equations {
    if each.basic >= puzzle.variable_count or each.is_whole() { continue }
    if last is some(other) and each.basic < equations[other].basic { continue }
    last = at
  }

  at = try last
  remainder = equations[at].total % equations[at].scale
  (at, remainder >= equations[at].scale - remainder)
}

fn Rounding.keep(edit self, puzzle: Puzzle) {
  var values = List.filled(puzzle.variable_count, 0)
  for at, equation in @tableau.equations {
    value = equation.total / equation.scale
    if at < @limit.size { @limit[at] = value }
    if equation.basic < values.size { values[equation.basic] = value }
  }

  @best = Solution { values, costs: @limit }
}
