// How bad a plan is, or how much worse it is than another. Each measure outweighs any amount of
// those below it.
import ./problem { Booking, Problem }

pub type Harm {
  // By tier: the unresolved guests of each rank, the parties that are divided, the relocated guests
  // of each rank who didn't volunteer, and the relocated volunteers. It's in order, and leaves out
  // zeros, since there can be a rank for each guest.
  losses: List<Loss> = [],
  checked_in_upgrades: Int = 0,
  cents: Int = 0,
  returns: Int = 0,
  nights_away: Int = 0,  // Of the guests who return.
  upgrades: Int = 0,
  priorities_passed_over: Int = 0,  // So that upgrades go to the guests of highest priority.
}

data Loss { tier: Int, count: Int }

pub fn Harm.zero() -> Harm { Harm {} }

// Adds the harm of a booking's choice, or takes it away if `times` is -1.
pub inline fn Harm.add(edit self, problem: Problem, booking: Booking, choice: Int, times: Int) {
  if choice == 0 { return }
  @cents += times * booking.choices[choice].cents
  match booking.choices[choice].site {
    :nowhere => @add_loss(booking.rank, times)
    :nearby(_) | :returning(_, _) => @add_relocation(problem, booking, times)
    :here => {
      if booking.checked_in { @checked_in_upgrades += times }
      @add_upgrade(booking, times)
    }
  }

  if booking.choices[choice].back is some(back) {
    @returns += times
    @nights_away += times * back.nights_away
    if back.pool != booking.booked_pool() { @add_upgrade(booking, times) }
  }
}

pub fn Harm.add_relocation(edit self, problem: Problem, booking: Booking, times: Int) {
  rank = if booking.volunteer { problem.rank_count } else { booking.rank }
  @add_loss(problem.rank_count + 1 + rank, times)
}

pub fn Harm.add_cents(edit self, cents: Int) { @cents += cents }

fn Harm.add_upgrade(edit self, booking: Booking, times: Int) {
  @upgrades += times
  @priorities_passed_over += times * booking.priorities_above
}

// Adds a party that's partly housed and partly unresolved, or takes one away if `times` is -1.
pub fn Harm.add_divided_party(edit self, problem: Problem, times: Int) {
  @add_loss(problem.rank_count, times)
}

fn Harm.add_loss(edit self, tier: Int, count: Int) {
  at = @losses.partition_point(loss => loss.tier < tier)
  if at == @losses.size or @losses[at].tier != tier {
    @losses.insert(at, Loss { tier, count })
    return
  }

  @losses[at].count += count
  if @losses[at].count == 0 { _ = @losses.remove(at) }
}

pub fn Harm.has_losses(self) -> Bool { not @losses.is_empty() }

pub fn Harm.is_less_than(self, other: Harm) -> Bool {
  for at, loss in @losses {
    rival = other.losses.get(at) else return loss.count < 0
    if loss.tier < rival.tier { return loss.count < 0 }
    if rival.tier < loss.tier { return rival.count > 0 }
    if loss.count != rival.count { return loss.count < rival.count }
  }

  if other.losses.get(@losses.size) is some(rival) { return rival.count > 0 }
  @lesser_measures() < other.lesser_measures()
}

// Each measure's place in the order, and its amount. The losses that are zero are left out.
pub fn Harm.measures(self, problem: Problem) -> List<(Int, Int)> {
  var measures = @losses.map(loss => (loss.tier, loss.count))
  (a, b, c, d, e, f) = @lesser_measures()
  for at, amount in [a, b, c, d, e, f] { measures.push((tier_count(problem) + at, amount)) }
  measures
}

pub fn measure_count(problem: Problem) -> Int { tier_count(problem) + 6 }

fn tier_count(problem: Problem) -> Int { 2 * problem.rank_count + 2 }

fn Harm.lesser_measures(self) -> (Int, Int, Int, Int, Int, Int) {
  (@checked_in_upgrades, @cents, @returns, @nights_away, @upgrades, @priorities_passed_over)
}
