// States the rules for a plan as limits on how many bookings of each kind take each choice.
import ./board { Board }
import ./harm { Harm }
import ./problem { Booking, Problem, Site }
import ./tableau { Term }
import ./whole_numbers { Puzzle }

pub type Census { pub readonly puzzle: Puzzle, batches: List<Batch> = [] }

// Bookings of one kind. A variable counts those that take each choice, and the rest stay as booked.
data Batch { bookings: List<Int>, counts: List<Count> }
data Count { choice: Int, site: Site, variable: Int }

// What the counts add to a cell: for its residents who are upgraded, for those who only hold a
// room, and for all other guests.
data Traffic { upgraded: List<Term> = [], holders: List<Term> = [], others: List<Term> = [] }

// Has every plan there is. On the board, everybody has to have the room that they booked.
pub fn of_everybody(problem: Problem, as_booked: Board) -> Census {
  var census = Census { puzzle: Puzzle(harm.measure_count(problem)) }
  for alike in by_kind(problem, List.filled_by(problem.bookings.size, at => at)) {
    census.add_batch(problem, alike, problem.groups[problem.bookings[alike[0]].group].sites)
  }

  by_party = census.batches.group_by(batch => problem.bookings[batch.bookings[0]].party)
  for party, batches in by_party {
    if party is none { continue }
    for site in problem.groups[problem.bookings[batches[0].bookings[0]].group].sites {
      if site.is_away() { census.send_all_or_none(batches, site) }
    }

    census.charge_for_dividing(problem, batches)
  }

  census.limit_rooms(problem, as_booked)
  census
}

// Has the plans in which these bookings are at the site, and no other moves.
pub fn of_sending(problem: Problem, as_booked: Board, bookings: [Int], site: Site) -> Census {
  var census = Census { puzzle: Puzzle(harm.measure_count(problem)) }
  for alike in by_kind(problem, bookings) { census.add_batch(problem, alike, [site]) }
  for batch in census.batches {
    census.puzzle.at_most(batch.terms_at(site, -1), -batch.size())
  }

  census.limit_rooms(problem, as_booked)
  census
}

// Each booking's choice, given the value of each variable.
pub fn Census.choices_for(self, problem: Problem, values: [Int]) -> List<Int> {
  var chosen = List.filled(problem.bookings.size, 0)
  for batch in @batches {
    choices = batch.counts.flat_map(count => List.filled(values[count.variable], count.choice))
    for at, booking in batch.bookings.last_items(choices.size) { chosen[booking] = choices[at] }
  }

  chosen
}

fn by_kind(problem: Problem, bookings: [Int]) -> List<List<Int>> {
  bookings.group_by(at => problem.bookings[at].kind).values()
}

fn Batch.size(self) -> Int { @bookings.size }

fn Batch.terms_at(self, site: Site, times: Int) -> List<Term> {
  @counts.filter(count => count.site == site).map(count => Term { variable: count.variable, times })
}

fn Census.add_batch(edit self, problem: Problem, bookings: [Int], sites: [Site]) {
  booking = problem.bookings[bookings[0]]
  var counts = List<Count>()
  for site in sites {
    (first, end) = booking.choices_beside(booking.first_choice_at(site))
    for choice in max(first, 1)..end {
      var added = Harm.zero()
      added.add(problem, booking, choice, 1)
      counts.push(Count { choice, site, variable: @puzzle.add_variable(added.measures(problem)) })
    }
  }

  @puzzle.at_most(counts.map(count => Term { variable: count.variable, times: 1 }), bookings.size)
  @batches.push(Batch { bookings, counts })
}

fn Census.send_all_or_none(edit self, party: [Batch], site: Site) {
  goes = @puzzle.add_variable([])
  for batch in party {
    @puzzle.at_most(batch.terms_at(site, -1) + [Term { variable: goes, times: batch.size() }], 0)
  }

  all = Term { variable: goes, times: -party.sum(batch => batch.size()) }
  @puzzle.at_most(party.flat_map(batch => batch.terms_at(site, 1)) + [all], 0)
}

// A member is only unresolved if they all are, or if the party counts as divided.
fn Census.charge_for_dividing(edit self, problem: Problem, party: [Batch]) {
  var added = Harm.zero()
  added.add_divided_party(problem, 1)
  is_divided = @puzzle.add_variable(added.measures(problem))
  has_no_room = @puzzle.add_variable([])
  for batch in party {
    excuses = [is_divided, has_no_room].map(variable => Term { variable, times: -batch.size() })
    @puzzle.at_most(batch.terms_at(:nowhere, 1) + excuses, 0)
    all = Term { variable: has_no_room, times: batch.size() }
    @puzzle.at_most(batch.terms_at(:nowhere, -1) + [all], 0)
  }
}

fn Census.limit_rooms(edit self, problem: Problem, as_booked: Board) {
  var cells = Map.of(as_booked.overfull, cell => (cell, Traffic {}))
  for batch in @batches {
    for count in batch.counts {
      add_traffic(problem, edit cells, problem.bookings[batch.bookings[0]], count)
    }
  }

  for cell, traffic in cells {
    (rooms, free, residents) =
      (problem.rooms[cell], as_booked.free[cell], as_booked.residents(cell))
    var taken_or_held = traffic.upgraded + traffic.others

    // With more residents than rooms, holders may go without if the cell is reserved for residents.
    if residents > rooms {
      is_reserved = @puzzle.add_variable([])
      @puzzle.at_most(taken_or_held + traffic.holders, free)
      @puzzle.at_most(
        traffic.others + [Term { variable: is_reserved, times: rooms }],
        free + residents,
      )
      taken_or_held.push(Term { variable: is_reserved, times: rooms - residents })
    }

    @puzzle.at_most(taken_or_held, free)
  }
}

fn add_traffic(problem: Problem, edit cells: Map<Int, Traffic>, booking: Booking, count: Count) {
  booked = booking.booked_pool()
  for period in booking.first_period..booking.end_period {
    pool = booking.choices[count.choice].pool_in(period)
    if pool == booked { continue }
    edit left = cells.get_or_insert(problem.cell(booked, period), Traffic {})
    edit terms = if not booking.checked_in {
      left.others
    } else if pool is none {
      left.holders
    } else {
      left.upgraded
    }

    terms.push(Term { variable: count.variable, times: -1 })
    if pool is some(other) {
      edit entered = cells.get_or_insert(problem.cell(other, period), Traffic {})
      entered.others.push(Term { variable: count.variable, times: 1 })
    }
  }
}
