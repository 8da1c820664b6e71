// Turns a finished board into outcomes, and finds the night that forced each change.
import ../itinerary { Itinerary }
import ../plan { Back, Cause, Change, NearbyRoom, Outcome, OwnRoom, Placement }
import ../situation { Money, Situation }
import ./board { Board }
import ./problem { Booking, Choice, Problem }

// Nobody on the board may be able to move straight into the room that they booked.
pub fn outcomes(situation: Situation, problem: Problem, board: Board) -> List<Outcome> {
  var outcomes = List<Outcome>()
  for at, each in itineraries(situation, problem, board) {
    booking = situation.stays[at].id
    outcomes.push(Outcome { booking, placement: each.placement, back: each.back, change: none })
  }

  sold = rooms_sold(problem)
  var trial = copy board
  for moved in moved_together(problem, board) {
    overfull = overfilled_as_booked(problem, edit trial, moved)
    shortages = moved.map(at => shortage_for(problem, board, problem.bookings[at], sold, overfull))
    first_shortage = shortages.filter_map(shortage => shortage).min()
      else panic("the search leaves nobody out of a booked room that's free")

    for member, at in moved {
      cell = shortages[member] else first_shortage
      cause: Cause = if shortages[member] is none {
        :party
      } else if is_oversold(problem, sold, cell) {
        :oversold
      } else {
        :chain
      }

      outcomes[at].change = Change {
        cost: Money.units(board.choice_of(problem, at).cents),
        night: problem.periods[problem.period_of(cell)].first_night,
        full_room_type: problem.pools[problem.pool_of(cell)].room_type,
        cause,
      }
    }
  }

  outcomes
}

pub fn itineraries(situation: Situation, problem: Problem, board: Board) -> List<Itinerary> {
  List.filled_by(
    situation.stays.size,
    at => itinerary_for(situation, problem, board.choice_of(problem, at)),
  )
}

fn itinerary_for(situation: Situation, problem: Problem, choice: Choice) -> Itinerary {
  back = choice.back.map(each => Back {
    date: problem.periods[each.period].first_night,
    room_type: problem.pools[each.pool].room_type,
  })

  Itinerary { placement: placement_of(situation, problem, choice), back }
}

fn placement_of(situation: Situation, problem: Problem, choice: Choice) -> Placement {
  pool = choice.pool else return :unresolved
  room_type = problem.pools[pool].room_type
  if problem.pools[pool].site is :nearby(hotel) {
    :relocated(NearbyRoom { hotel: situation.nearby[hotel].name, room_type })
  } else {
    :housed(OwnRoom { room_type })
  }
}

// The bookings that have changed, in the sets whose changes could only be undone together.
fn moved_together(problem: Problem, board: Board) -> List<List<Int>> {
  var sets = List<List<Int>>()
  for at, group in problem.groups {
    if board.site_of(problem, at).is_away() {
      sets.push(group.members)
      continue
    }

    for member in group.members {
      if board.chosen[member] != 0 { sets.push([member]) }
    }
  }

  sets
}

// The cells that would be overfull if these bookings had the rooms that they booked.
fn overfilled_as_booked(problem: Problem, edit board: Board, bookings: [Int]) -> Set<Int> {
  mark = board.mark()
  for booking in bookings { board.choose(problem, booking, 0) }
  cells = Set.of(board.overfull)
  board.undo_to(problem, mark)
  cells
}

// How many rooms were booked in each cell.
fn rooms_sold(problem: Problem) -> Map<Int, Int> {
  var counts = Map<Int, Int>()
  for booking in problem.bookings {
    for period in booking.first_period..booking.end_period {
      counts.increment(problem.cell(booking.booked_pool(), period))
    }
  }

  counts
}

fn is_oversold(problem: Problem, sold: Map<Int, Int>, cell: Int) -> Bool {
  (sold.get(cell) else 0) > problem.rooms[cell]
}

// A cell of the booked room that would be overfull. If there are several, a night on which no
// upgrade is free either explains the most, and then one that's oversold. A held room doesn't count
// against a resident, so a night that has one is only named for them if there's no other.
fn shortage_for(
  problem: Problem,
  board: Board,
  booking: Booking,
  sold: Map<Int, Int>,
  overfull: Set<Int>,
) -> Int? {
  var cells = List<Int>()
  for period in booking.first_period..booking.end_period {
    cell = problem.cell(booking.booked_pool(), period)
    if overfull.has(cell) { cells.push(cell) }
  }

  cells.min_by(
    cell => (
      booking.checked_in and board.rooms_held(cell) > 0,
      has_free_upgrade(problem, board, booking, problem.period_of(cell)),
      not is_oversold(problem, sold, cell),
    )
  )
}

fn has_free_upgrade(problem: Problem, board: Board, booking: Booking, period: Int) -> Bool {
  booking.choices[1..].any(choice => {
    choice.site is :here
      and choice.pool is some(pool)
      and board.free[problem.cell(pool, period)] > 0
  })
}
