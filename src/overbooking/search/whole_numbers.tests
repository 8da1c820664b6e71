import random

// Each variable is 0 to 3. The limits have mixed signs, so most of the solutions in fractions
// aren't whole, and many puzzles have no solution.
fn some_puzzle(seed: u32) -> Puzzle {
  var rng = random.new(seed), puzzle = Puzzle(3)
  for _ in 0..4 {
    variable = puzzle.add_variable([(0, rng.below(2)), (1, rng.below(9)), (2, rng.below(2))])
    puzzle.at_most([Term { variable, times: 1 }], 3)
  }

  for _ in 0..3 {
    terms = List.filled_by(4, variable => Term { variable, times: rng.below(9) - 5 })
    puzzle.at_most(terms.filter(term => term.times != 0), rng.below(12) - 9)
  }

  puzzle
}

fn sum_of(terms: [Term], values: [Int]) -> Int {
  terms.sum(term => term.times * values[term.variable])
}

// It's none if the values break a limit.
fn costs_of(puzzle: Puzzle, values: [Int]) -> List<Int>? {
  if puzzle.limits.any(limit => sum_of(limit.terms, values) > limit.most) { return none }
  puzzle.costs.map(cost => sum_of(cost, values))
}

test "no whole numbers cost less than those that are found" (seed: u32) {
  puzzle = some_puzzle(seed +% u32(each(0..10)) *% 1000)
  least = List
    .filled_by(256, at => [at % 4, at / 4 % 4, at / 16 % 4, at / 64])
    .filter_map(values => costs_of(puzzle, values))
    .min()

  answer = puzzle.solve([99, 0, 0], 1_000_000, max_cuts: each(0, 2, 100))
  expect answer.is_complete and (answer.best is none) == (least is none)
  Solution { values, costs } = answer.best else return
  expect costs == least and costs_of(puzzle, values) == least
  expect puzzle.solve(costs, 1_000_000) == Answer { best: none, is_complete: true }
  expect puzzle.solve([costs[0], costs[1], costs[2] + 1], 1_000_000).best is not none
}

test "forty couples aren't tried in turn to see that they can't fill an odd number of rooms" {
  var puzzle = Puzzle(1)
  couples = List.filled_by(40, _ => puzzle.add_variable([(0, 3)]))
  for variable in couples { puzzle.at_most([Term { variable, times: 1 }], 1) }
  for sign in [1, -1] {
    puzzle.at_most(couples.map(variable => Term { variable, times: 2 * sign }), 21 * sign)
  }

  expect puzzle.solve([999], 1_000_000, max_cuts: 100) == Answer { best: none, is_complete: true }
}

test "it says so if it runs out of work, or its numbers grow too large" {
  (price, max_work) = each((1, 0), (Int.max_value(), 1_000_000))
  var puzzle = Puzzle(2)
  variable = puzzle.add_variable([(1, price)])
  puzzle.at_most([Term { variable, times: -1 }], -2)
  expect puzzle.solve([1, 0], max_work) == Answer { best: none, is_complete: false }
}
