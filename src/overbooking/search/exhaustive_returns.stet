// The exhaustive search for a problem with returns, which only runs once counting has given up.
// exhaustive_stays.stet branches on where each guest goes, and with a site for each date there are
// too many of those.
//
// This only branches on who leaves an overfull cell. Each group then takes the least harmful
// choices that keep to what's been decided, so no decision lessens the harm.
import ./board { Board }
import ./exhaustive { GaveUp, Limits, Progress }
import ./harm { Harm }
import ./problem { Choice, Problem, Site }

const limits = Limits { max_work: 25_000_000, max_depth: 1000 }

// The cells that a booking has been decided to leave, and to keep.
data Terms { leaves: List<Int> = [], keeps: List<Int> = [] }

type Decisions {
  terms: List<Terms>,  // For each booking.
}

// Leaves the best plan that it finds on the board, and returns whether there's surely none better.
pub fn improve(problem: Problem, edit board: Board) -> Bool {
  var decisions = Decisions { terms: List.filled(problem.bookings.size, Terms {}) }
  exhaustive.improve(problem, edit board, limits, (edit trial, edit progress) => {
    decisions.explore(problem, edit trial, edit progress, 0)
  })
}

fn Decisions.explore(
  edit self,
  problem: Problem,
  edit board: Board,
  edit progress: Progress,
  depth: Int,
) fails GaveUp {
  cell = progress.visit(problem, board, depth) else return

  // A holder has nowhere else to go, or they'd be there.
  candidates = board.occupants(problem, cell).filter(booking => {
    not board.is_holder(problem, booking) and not @terms[booking].must_keep(problem, cell)
  })

  // Each candidate is the first to leave in its own branch, and so keeps the cell in the later
  // ones.
  var tried = Set<(Int, Terms)>()
  for at, booking in candidates {
    if candidates.size - at >= -board.free[cell]
        and tried.add((problem.bookings[booking].kind, @terms[booking])) {
      @terms[booking].leaves.push(cell)
      mark = board.mark()
      if @settle(problem, edit board, edit progress, problem.bookings[booking].group) {
        @explore(problem, edit board, edit progress, depth + 1)
      }

      board.undo_to(problem, mark)
      _ = @terms[booking].leaves.pop()
    }

    @terms[booking].keeps.push(cell)
  }

  for booking in candidates { _ = @terms[booking].keeps.pop() }
}

// A guest has a room here until they depart, and a room nearby from their first night.
fn Terms.must_keep(self, problem: Problem, cell: Int) -> Bool {
  pool = problem.pool_of(cell)
  is_here = problem.pools[pool].site is :here
  @keeps.any(
    kept => problem.pool_of(kept) == pool and if is_here { kept <= cell } else { cell <= kept }
  )
}

fn Terms.allow(self, problem: Problem, choice: Choice) -> Bool {
  @leaves.all(cell => not choice.takes(problem, cell))
    and @keeps.all(cell => choice.takes(problem, cell))
}

// Gives the group the least harmful choices that its terms allow, if there are any.
fn Decisions.settle(
  self,
  problem: Problem,
  edit board: Board,
  edit progress: Progress,
  group: Int,
) -> Bool {
  members = problem.groups[group].members
  var best: (List<Int>, Harm)? = none
  for site in problem.groups[group].sites {
    progress.add_work(members.size)
    choices = members.filter_map(member => @best_at(problem, member, site))
    if choices.size < members.size { continue }
    var harm = Harm.zero()
    for at, member in members { harm.add(problem, problem.bookings[member], choices[at], 1) }
    if best is some((_, least)) and not harm.is_less_than(least) { continue }
    best = (choices, harm)

    // Nothing nearby beats a room here for each member.
    if site is :here and not harm.has_losses() { break }
  }

  (choices, _) = best else return false
  for at, member in members {
    if board.chosen[member] != choices[at] { board.choose(problem, member, choices[at]) }
  }

  true
}

// A member of a group that stays here is unresolved if the terms allow them no room.
fn Decisions.best_at(self, problem: Problem, at: Int, site: Site) -> Int? {
  booking = problem.bookings[at]
  (first, end) = booking.choices_beside(booking.first_choice_at(site))
  var best: Int? = none
  for choice in first..end {
    if best is some(cheapest) and booking.choices[cheapest].cents <= booking.choices[choice].cents {
      continue
    }

    if @terms[at].allow(problem, booking.choices[choice]) { best = choice }
  }

  if best is none and site is :here { @best_at(problem, at, :nowhere) } else { best }
}
