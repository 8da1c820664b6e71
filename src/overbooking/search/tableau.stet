// Linear equations in variables that can't be negative, solved for the least costs by the dual
// simplex method. The arithmetic is exact, and each step can be undone.
//
// Each equation has a *basic* variable, which is in no other. All the other variables are 0.
import splitmix

pub data Term { variable: Int, times: Int }

// There was too much work, or a number outgrew an Int.
pub data GaveUp {}

// The terms add up to `total`. They're in order of variable, and the basic one's is `scale`.
pub type Equation {
  pub readonly basic: Int,
  pub readonly scale: Int = 1,
  pub readonly total: Int,
  terms: List<Term>,
}

pub type Tableau {
  // The costs come first, and each outweighs those after it. One more breaks their ties.
  pub readonly equations: List<Equation> = [],
  cost_count: Int,
  variable_count: Int,  // Not counting the one that each equation brings.
  work_left: Int,
  history: List<Step> = [],
}

type Step = added | pivoted(equation: Int, former_basic: Int)

// Each cost is a sum of terms, of which none is negative.
pub fn Tableau.new(variable_count: Int, costs: [List<Term>], max_work: Int) -> Tableau {
  var tableau = Tableau { cost_count: costs.size + 1, variable_count, work_left: max_work }

  // The method may go round in circles among equal costs, so these arbitrary weights part them.
  weights = List.filled_by(variable_count, variable => Term {
    variable,
    times: 1 + Int(splitmix.mix(u64(variable) + 1) % 1000),
  })

  for cost in costs + [weights] {
    tableau.add(cost.map(term => Term { ..term, times: -term.times }), 0)
  }

  tableau
}

// Keeps a sum to at most `total`. Its variables have to be in order, and not basic.
pub fn Tableau.add(edit self, take terms: List<Term>, total: Int) {
  basic = @variable_count + @equations.size
  terms.push(Term { variable: basic, times: 1 })
  @equations.push(Equation { basic, total, terms })
  @history.push(:added)
}

// Keeps `times` an equation's basic variable to at most `total`.
pub fn Tableau.bound(edit self, equation: Int, times: Int, total: Int) fails GaveUp {
  @add([Term { variable: @equations[equation].basic, times }], total)
  last = @equations.size - 1
  @equations[last] = @equations[last].without(@equations[equation], times)
}

// Rules out the present fraction of an equation's basic variable, but no solution in whole numbers.
// This is Gomory's cut: the equation, with each of its numbers rounded down.
pub fn Tableau.cut(edit self, at: Int) fails GaveUp {
  equation = copy @equations[at]
  terms = equation.terms.map(term => Term { ..term, times: term.times.floor_div(equation.scale) })
  @add(terms.filter(term => term.times != 0), equation.total.floor_div(equation.scale))
  last = @equations.size - 1
  @equations[last] = @equations[last].without(equation, 1)
}

// The present state, for `undo_to`.
pub fn Tableau.mark(self) -> Int { @history.size }

pub fn Tableau.undo_to(edit self, mark: Int) fails GaveUp {
  while @history.size > mark and @history.pop() is some(step) {
    match step {
      :added => _ = @equations.pop()
      :pivoted(equation, former_basic) => @pivot(equation, former_basic)
    }
  }
}

// Finds the least costs, in fractions. Returns false if there's no solution, or as soon as they're
// sure not to be less than `limit`.
pub fn Tableau.settle(edit self, limit: [Int]) -> Bool fails GaveUp {
  while @may_cost_less(limit) {
    at = @most_negative() else return true
    entering = @cheapest_to_raise(@equations[at]) else return false
    @history.push(:pivoted(at, @equations[at].basic))
    @pivot(at, entering)
  }

  false
}

// The costs only rise from here, and those of a solution in whole numbers are whole.
fn Tableau.may_cost_less(self, limit: [Int]) -> Bool {
  for at, most in limit {
    cost = @equations[at]
    least = cost.total.ceil_div(cost.scale)
    if least != most { return least < most }
    if not cost.is_whole() { return true }
  }

  false
}

pub fn Equation.is_whole(self) -> Bool { @scale == 1 or @total % @scale == 0 }

// An equation counts for less the more multiples of the first ones it's made of ("steepest edge").
fn Tableau.most_negative(self) -> Int? {
  var worst: Int? = none, most = 0.0
  for at in @cost_count..@equations.size {
    equation = @equations[at]
    if equation.total >= 0 { continue }
    brought =
      equation.terms[equation.terms.partition_point(term => term.variable < @variable_count)..]
    weight = F64(equation.total).powi(2) / brought.sum(term => F64(term.times).powi(2))
    if weight > most { (worst, most) = (at, weight) }
  }

  worst
}

// The variable that raises an equation's basic one for the least cost.
fn Tableau.cheapest_to_raise(edit self, equation: Equation) -> Int? {
  raising = equation.terms.filter(term => term.times < 0)
  var rates = Map.of(raising, term => (term.variable, -term.times))
  for cost in @equations[..@cost_count] {
    if rates.size <= 1 { break }
    @work_left -= min(cost.terms.size, rates.size)
    keep_cheapest(edit rates, cost)
  }

  rates.keys().min()
}

// `rates` says how much each variable raises the basic one. There can be a cost for each guest, so
// this is quick for a cost that has few of them.
fn keep_cheapest(edit rates: Map<Int, Int>, cost: Equation) {
  prices = if cost.terms.size < rates.size {
    cost.terms.filter(term => rates.has(term.variable))
  } else {
    rates.map((variable, _) => Term { variable, times: cost.times(variable) })
  }

  // A term that's negative adds to the cost, and the variables that have none are free.
  if prices.size < rates.size and prices.all(price => price.times < 0) {
    for price in prices { _ = rates.swap_remove(price.variable) }
    return
  }

  var cheapest = List<(Int, Int)>(), least = 0
  for price in prices {
    rate = rates[price.variable]
    if cheapest.first() is some((_, rival_rate)) {
      (own, rival) = (i128(-price.times) * rival_rate, i128(least) * rate)
      if own > rival { continue }
      if own < rival { cheapest.clear() }
    }

    if cheapest.is_empty() { least = -price.times }
    cheapest.push((price.variable, rate))
  }

  rates = Map.of_pairs(cheapest)
}

// Makes a variable the basic one of an equation.
fn Tableau.pivot(edit self, at: Int, variable: Int) fails GaveUp {
  solved = @equations[at].solved_for(variable)
  @work_left -= 3 * @equations.size
  for other, edit equation in @equations {
    times = equation.times(variable)
    if times == 0 or other == at { continue }
    @work_left -= equation.terms.size + solved.terms.size
    if @work_left < 0 { fail GaveUp {} }
    equation = equation.without(solved, times)
  }

  @equations[at] = solved
}

fn Equation.times(self, variable: Int) -> Int {
  at = @terms.partition_point(term => term.variable < variable)
  if at < @terms.size and @terms[at].variable == variable { @terms[at].times } else { 0 }
}

fn Equation.solved_for(self, variable: Int) -> Equation {
  sign = @times(variable).sign()
  Equation {
    basic: variable,
    scale: sign * @times(variable),
    total: sign * @total,
    terms: @terms.map(term => Term { ..term, times: sign * term.times }),
  }
}

// Takes out the other equation's basic variable, which this one has `times` of.
fn Equation.without(self, other: Equation, times: Int) -> Equation fails GaveUp {
  common = times.gcd(other.scale)
  (own, theirs) = (other.scale / common, -times / common)
  var terms = List<Term>(), next = 0
  terms.reserve(@terms.size + other.terms.size)
  for term in other.terms {
    while next < @terms.size and @terms[next].variable < term.variable {
      terms.push(Term { ..@terms[next], times: fitted(i128(@terms[next].times) * own) })
      next += 1
    }

    var sum = i128(term.times) * theirs
    if next < @terms.size and @terms[next].variable == term.variable {
      sum += i128(@terms[next].times) * own
      next += 1
    }

    if sum != 0 { terms.push(Term { ..term, times: fitted(sum) }) }
  }

  for term in @terms[next..] {
    terms.push(Term { ..term, times: fitted(i128(term.times) * own) })
  }

  total = fitted(i128(@total) * own + i128(other.total) * theirs)
  Equation { basic: @basic, scale: fitted(i128(@scale) * own), total, terms }.in_lowest_terms()
}

inline fn fitted(number: i128) -> Int fails GaveUp {
  if number < -Int.max_value() or number > Int.max_value() { fail GaveUp {} }
  Int(number)
}

fn Equation.in_lowest_terms(take self) -> Equation {
  var common = @scale.gcd(@total)
  for term in @terms {
    if common == 1 { return self }
    if term.times % common != 0 { common = common.gcd(term.times) }
  }

  for edit term in @terms { term.times /= common }
  @scale /= common
  @total /= common
  self
}
