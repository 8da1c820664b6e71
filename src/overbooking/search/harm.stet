// How bad a plan is, or how much worse it is than another. The order of harm is that of Loss and
// then of Burden, and each measure outweighs any amount of those after it.
import ./problem { Booking, Problem }

// A loss that's counted by rank has a measure for each rank, from the highest down.
table Loss             | is_by_rank: Bool {
  unresolved           | true
  divided_parties      | false
  relocated_unwilling  | true
  relocated_volunteers | false
}

type Burden =
  | checked_in_upgrades
  | cents
  | returns
  | nights_away  // Of the guests who return.
  | upgrades
  | priorities_passed_over  // So that upgrades go to the guests of highest priority.

const burden_count = Burden.all.size

pub type Harm {
  // These are in order, and leave out zeros, since there can be a rank for each guest.
  losses: List<Measure> = [],
  burdens: [Int; burden_count] = [0; burden_count],
}

// A place in the order of harm, and the amount there.
data Measure { place: Int, amount: Int }

fn Loss.width(self, problem: Problem) -> Int {
  if @is_by_rank { problem.rank_count } else { 1 }
}

inline fn Loss.first_place(self, problem: Problem) -> Int {
  Loss.all[..Int(self)].sum(earlier => earlier.width(problem))
}

fn first_burden_place(problem: Problem) -> Int { Loss.all.sum(loss => loss.width(problem)) }

pub fn measure_count(problem: Problem) -> Int { first_burden_place(problem) + burden_count }

pub fn Harm.zero() -> Harm { Harm {} }

// Adds the harm of a booking's choice, or takes it away if `times` is -1.
pub inline fn Harm.add(edit self, problem: Problem, booking: Booking, choice: Int, times: Int) {
  if choice == 0 { return }
  @add_cents(times * booking.choices[choice].cents)
  match booking.choices[choice].site {
    :nowhere => @add_loss(Loss.unresolved.first_place(problem) + booking.rank, times)
    :nearby(_) | :returning(_, _) => @add_relocation(problem, booking, times)
    :here => {
      if booking.checked_in { @add_burden(:checked_in_upgrades, times) }
      @add_upgrade(booking, times)
    }
  }

  if booking.choices[choice].back is some(back) {
    @add_burden(:returns, times)
    @add_burden(:nights_away, times * back.nights_away)
    if back.pool != booking.booked_pool() { @add_upgrade(booking, times) }
  }
}

pub fn Harm.add_relocation(edit self, problem: Problem, booking: Booking, times: Int) {
  place = if booking.volunteer {
    Loss.relocated_volunteers.first_place(problem)
  } else {
    Loss.relocated_unwilling.first_place(problem) + booking.rank
  }

  @add_loss(place, times)
}

pub fn Harm.add_cents(edit self, cents: Int) { @add_burden(:cents, cents) }

fn Harm.add_upgrade(edit self, booking: Booking, times: Int) {
  @add_burden(:upgrades, times)
  @add_burden(:priorities_passed_over, times * booking.priorities_above)
}

// Adds a party that's partly housed and partly unresolved, or takes one away if `times` is -1.
pub fn Harm.add_divided_party(edit self, problem: Problem, times: Int) {
  @add_loss(Loss.divided_parties.first_place(problem), times)
}

fn Harm.add_loss(edit self, place: Int, amount: Int) {
  at = @losses.partition_point(loss => loss.place < place)
  if at == @losses.size or @losses[at].place != place {
    @losses.insert(at, Measure { place, amount })
    return
  }

  @losses[at].amount += amount
  if @losses[at].amount == 0 { _ = @losses.remove(at) }
}

inline fn Harm.add_burden(edit self, burden: Burden, amount: Int) {
  @burdens[Int(burden)] += amount
}

pub fn Harm.has_losses(self) -> Bool { not @losses.is_empty() }

pub fn Harm.is_less_than(self, other: Harm) -> Bool {
  for at, loss in @losses {
    rival = other.losses.get(at) else return loss.amount < 0
    if loss.place < rival.place { return loss.amount < 0 }
    if rival.place < loss.place { return rival.amount > 0 }
    if loss.amount != rival.amount { return loss.amount < rival.amount }
  }

  if other.losses.get(@losses.size) is some(rival) { return rival.amount > 0 }
  @burdens < other.burdens
}

// Each measure's place in the order, and its amount. The losses that are zero are left out.
pub fn Harm.measures(self, problem: Problem) -> List<(Int, Int)> {
  var measures = @losses.map(loss => (loss.place, loss.amount))
  first = first_burden_place(problem)
  for at, amount in @burdens { measures.push((first + at, amount)) }
  measures
}

// The amount at every place in the order. whole_numbers.stet knows nothing of harm, and takes and
// gives its costs in this form.
pub fn Harm.amounts(self, problem: Problem) -> List<Int> {
  var amounts = List.filled(measure_count(problem), 0)
  for (place, amount) in @measures(problem) { amounts[place] = amount }
  amounts
}

pub fn Harm.of_amounts(problem: Problem, amounts: [Int]) -> Harm {
  first = first_burden_place(problem)
  var harm = Harm.zero()
  for place, amount in amounts[..first] {
    if amount != 0 { harm.add_loss(place, amount) }
  }

  for at, amount in amounts[first..] { harm.burdens[at] = amount }
  harm
}
