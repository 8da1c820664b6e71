// A plan in the making. It may overfill cells for a while, and its moves can be undone.
// ledger.stet says who a room type's residents and holders are.
import ./harm { Harm }
import ./problem { Booking, Choice, Problem, Site }

pub type Move =
  | shift(booking: Int, choice: Int)  // One booking moves by itself.
  | send(group: Int, site: Site)      // Each member who is elsewhere takes a choice there.

pub type Board {
  pub readonly chosen: List<Int>,  // For each booking, which of its choices it has.
  pub readonly free: List<Int>,  // For each cell, the rooms that are neither taken nor held.
  pub readonly overfull: List<Int> = [],  // The cells where that's negative, in no order.
  // For each booking that has a room. A large hotel's choices are slow to scan.
  pools: List<Pools?>,
  unresolved_members: List<Int>,  // For each party.
  residencies: List<Residency>,  // For each cell.
  pub readonly harm: Harm = Harm.zero(),  // What the moves since the last `keep` have added.
  pub readonly version: Int = 0,  // How many times a change has been kept.
  changed_at: List<Int>,  // For each period, the last version that moved one of its bookings.
  pub readonly work: Int = 0,  // How many times a booking has been moved, even if only to try it.
  history: List<Step> = [],
}

data Step { booking: Int, former_choice: Int }

// A choice has its first pool before the period `until`, and its last from then on.
data Pools { first: Int, until: Int, last: Int }

// A cell's rooms, and the residents who want them.
data Residency { rooms: Int, housed: Int = 0, holders: Int = 0 }

// Holders only have the rooms that the housed residents leave.
fn Residency.held(self) -> Int { min(@holders, max(@rooms - @housed, 0)) }

// Begins with every booking unresolved.
pub fn Board.new(problem: Problem) -> Board {
  var board = Board {
    chosen: problem.bookings.map(booking => booking.unresolved_choice()),
    free: problem.rooms,
    pools: List.filled(problem.bookings.size, none),
    unresolved_members: problem.parties.map(members => members.size),
    residencies: problem.rooms.map(rooms => Residency { rooms }),
    changed_at: List.filled(problem.periods.size, 0),
  }

  for booking in problem.bookings {
    if booking.checked_in {
      board.count_resident(problem, booking, booking.unresolved_choice(), 1)
    }
  }

  board
}

pub fn Board.choice_of(self, problem: Problem, booking: Int) -> read Choice {
  problem.bookings[booking].choices[@chosen[booking]]
}

pub fn Board.is_unresolved(self, problem: Problem, booking: Int) -> Bool {
  @choice_of(problem, booking).site is :nowhere
}

pub fn Board.houses_everybody(self, problem: Problem) -> Bool {
  for booking in 0..problem.bookings.size {
    if @choice_of(problem, booking).site is not :here { return false }
  }

  true
}

// The harm of the whole plan, where the field `harm` only has what the latest moves have added.
pub fn Board.total_harm(self, problem: Problem) -> Harm {
  var total = Harm.zero()
  for at, booking in problem.bookings { total.add(problem, booking, @chosen[at], 1) }
  for party in 0..problem.parties.size {
    if @is_divided(problem, party) { total.add_divided_party(problem, 1) }
  }

  total
}

pub fn Board.is_holder(self, problem: Problem, booking: Int) -> Bool {
  problem.bookings[booking].checked_in and @is_unresolved(problem, booking)
}

pub fn Board.rooms_lacking(self) -> Int { @overfull.sum(cell => -@free[cell]) }

pub fn Board.residents(self, cell: Int) -> Int {
  @residencies[cell].housed + @residencies[cell].holders
}

pub fn Board.rooms_held(self, cell: Int) -> Int { @residencies[cell].held() }

// Whether each room of this choice is free, or the booking's already. It can't be a resident's.
pub fn Board.has_room_for(self, problem: Problem, at: Int, choice: Int) -> Bool {
  booking = problem.bookings[at]
  for period in booking.first_period..booking.end_period {
    pool = booking.choices[choice].pool_in(period) else continue
    is_own = @choice_of(problem, at).pool_in(period) == pool
    if not is_own and @free[problem.cell(pool, period)] <= 0 { return false }
  }

  true
}

// The bookings that could make room in a cell by leaving it. That includes its holders, unless the
// residents who are housed overfill it by themselves.
pub fn Board.occupants(self, problem: Problem, cell: Int) -> List<Int> {
  pool = problem.pool_of(cell)
  period = problem.period_of(cell)
  present = problem.periods[period].bookings
  var found = present.filter(booking => {
    @pools[booking] is some(own) and pool == if period < own.until { own.first } else { own.last }
  })

  residency = @residencies[cell]
  if residency.holders > 0 and residency.housed <= residency.rooms {
    for at in present {
      if @is_holder(problem, at) and problem.bookings[at].booked_pool() == pool { found.push(at) }
    }
  }

  found
}

// It's nowhere if any of the members is unresolved.
pub fn Board.site_of(self, problem: Problem, group: Int) -> Site {
  members = problem.groups[group].members
  if members.any(member => @is_unresolved(problem, member)) { return :nowhere }
  @choice_of(problem, members[0]).site
}

// Two occupants of a cell who have the same likeness can stand in for each other.
pub fn Board.likeness(self, problem: Problem, booking: Int) -> Int {
  kind = problem.bookings[booking].kind
  if @choice_of(problem, booking).site is not :returning(_, _) { return kind }
  kind + @chosen[booking] * problem.bookings.size
}

// The choices `first..end` are at the booking's site. A holder's site is here.
pub fn Board.choices_at_site(self, problem: Problem, at: Int) -> (Int, Int) {
  problem.bookings[at].choices_beside(if @is_holder(problem, at) { 0 } else { @chosen[at] })
}

// The booking's moves to other room types at the same site. A holder's are to its upgrades.
pub fn Board.shifts_of(self, problem: Problem, booking: Int) -> List<Move> {
  present = if @is_holder(problem, booking) { 0 } else { @chosen[booking] }
  (first, end) = problem.bookings[booking].choices_beside(present)
  List.filled_by(
    end - first - 1,
    at => Move.shift(booking, first + at + Int(first + at >= present)),
  )
}

// The moves that take a whole group to another site.
pub fn sends_from(problem: Problem, group: Int, site: Site) -> List<Move> {
  problem.groups[group].sites.filter_map(other => if other == site {
    none
  } else {
    Move.send(group, other)
  })
}

// Leaves a booking that's housed here unresolved, whatever becomes of its party.
pub fn turning_out(problem: Problem, booking: Int) -> Move {
  :shift(booking, problem.bookings[booking].unresolved_choice())
}

pub fn Board.play(edit self, problem: Problem, move: Move) {
  match move {
    :shift(booking, choice) => @choose(problem, booking, choice)
    :send(group, site) => for member in problem.groups[group].members {
      if @choice_of(problem, member).site == site { continue }
      first = problem.bookings[member].first_choice_at(site)
      choice = if site is :returning(_, _) { @in_same_room(problem, member, first) } else { first }
      @choose(problem, member, choice)
    }
  }
}

// A guest who only changes their return keeps their nearby room if they can, since a party may have
// been hard to fit in.
fn Board.in_same_room(self, problem: Problem, at: Int, first: Int) -> Int {
  present = @choice_of(problem, at)
  if not present.site.is_away() { return first }
  (_, end) = problem.bookings[at].choices_beside(first)
  first
    + (problem.bookings[at].choices[first..end].find_where(each => each.pool == present.pool)
      else 0)
}

pub fn Board.choose(edit self, problem: Problem, booking: Int, choice: Int) {
  @history.push(Step { booking, former_choice: @chosen[booking] })
  @place(problem, booking, choice)
}

pub fn Board.choose_all(edit self, problem: Problem, chosen: [Int]) {
  for booking, choice in chosen {
    if choice != @chosen[booking] { @choose(problem, booking, choice) }
  }
}

pub fn Board.adopt_if_better(edit self, problem: Problem, other: Board) {
  @choose_all(problem, other.chosen)
  if @harm.is_less_than(Harm.zero()) { @keep(problem) } else { @undo_to(problem, 0) }
}

// The present state, for `undo_to`.
pub fn Board.mark(self) -> Int { @history.size }

pub fn Board.undo_to(edit self, problem: Problem, mark: Int) {
  while @history.size > mark and @history.pop() is some(step) {
    @place(problem, step.booking, step.former_choice)
  }
}

// Makes the present state the one that mark 0 returns to, and that harm is measured from.
pub fn Board.keep(edit self, problem: Problem) {
  require @overfull.is_empty()

  @version += 1
  for step in @history {
    booking = problem.bookings[step.booking]
    for period in booking.first_period..booking.end_period { @changed_at[period] = @version }
  }

  @history.clear()
  @harm = Harm.zero()
}

pub fn Board.has_changed_around(self, booking: Booking, since_version: Int) -> Bool {
  @changed_at[booking.first_period..booking.end_period].any(version => version > since_version)
}

fn Board.place(edit self, problem: Problem, at: Int, choice: Int) {
  booking = problem.bookings[at]
  if booking.resides_by(@chosen[at]) {
    @count_resident(problem, booking, @chosen[at], -1)
  } else {
    each_cell(problem, booking, @chosen[at], cell => @vacate(cell))
  }

  if booking.resides_by(choice) {
    @count_resident(problem, booking, choice, 1)
  } else {
    each_cell(problem, booking, choice, cell => @occupy(cell))
  }

  @harm.add(problem, booking, @chosen[at], -1)
  @harm.add(problem, booking, choice, 1)
  if booking.party is some(party) {
    unresolved = booking.unresolved_choice()
    @count_unresolved(problem, party, Int(choice == unresolved) - Int(@chosen[at] == unresolved))
  }

  back = booking.choices[choice].back
  @pools[at] = booking.choices[choice].pool.map(first => Pools {
    first,
    until: back?.period else booking.end_period,
    last: back?.pool else first,
  })

  @chosen[at] = choice
  @work += 1
}

inline fn each_cell(problem: Problem, booking: Booking, choice: Int, visit: fn(Int)) {
  pool = booking.choices[choice].pool else return
  var end_period = booking.end_period
  if booking.choices[choice].back is some(back) {
    for period in back.period..end_period { visit(problem.cell(back.pool, period)) }
    end_period = back.period
  }

  var cell = problem.cell(pool, booking.first_period)
  for _ in booking.first_period..end_period {
    visit(cell)
    cell += problem.pools.size
  }
}

fn Board.count_unresolved(edit self, problem: Problem, party: Int, members: Int) {
  was_divided = @is_divided(problem, party)
  @unresolved_members[party] += members
  if @is_divided(problem, party) != was_divided {
    @harm.add_divided_party(problem, if was_divided { -1 } else { 1 })
  }
}

fn Board.is_divided(self, problem: Problem, party: Int) -> Bool {
  0 < @unresolved_members[party] < problem.parties[party].size
}

// Counts a resident who is housed as booked or holds their room, or takes them away if `times`
// is -1.
fn Board.count_resident(edit self, problem: Problem, booking: Booking, choice: Int, times: Int) {
  pool = booking.booked_pool()
  for period in booking.first_period..booking.end_period {
    cell = problem.cell(pool, period)
    edit residency = @residencies[cell]
    before = residency.housed + residency.held()
    if choice == 0 { residency.housed += times } else { residency.holders += times }
    after = residency.housed + residency.held()
    if after > before { @occupy(cell) } else if after < before { @vacate(cell) }
  }
}

fn Board.occupy(edit self, cell: Int) {
  @free[cell] -= 1
  if @free[cell] == -1 { @overfull.push(cell) }
}

fn Board.vacate(edit self, cell: Int) {
  @free[cell] += 1
  if @free[cell] == 0 {
    _ = @overfull.swap_remove(@overfull.find(cell) else panic("an overfull cell is listed"))
  }
}
