// Plans each set of bookings by itself, if it shares no night and no party with the rest. The
// search is limited, so a set that's hard would otherwise use up the work that another one needs.
import graph { UnionFind }
import parallel
import ../plan { Outcome, Plan }
import ../situation { Situation, Stay }
import ./explain
import ./strategy { Effort }

pub fn plan_each_set(situation: Situation) -> Plan {
  sets = sets_of(situation)
  plans =
    parallel.map(sets, set => plan_for(with_only(situation, set.map(at => situation.stays[at]))))
  var placed = List<(Int, Outcome)>()
  for set, plan in plans {
    for at, outcome in plan.outcomes { placed.push((sets[set][at], outcome)) }
  }

  Plan {
    outcomes: placed.sorted_by(each => each.0).map(each => each.1),
    total_cost: plans.sum(plan => plan.total_cost),
    is_surely_best: plans.all(plan => plan.is_surely_best),
  }
}

// Plans all the stays as one set.
pub fn plan_for(situation: Situation, effort: Effort = Effort {}) -> Plan {
  solution = strategy.solve(situation, effort)
  outcomes = explain.outcomes(situation, solution.problem, solution.board)
  total_cost = outcomes.sum(outcome => outcome.change?.cost else 0)
  Plan { outcomes, total_cost, is_surely_best: solution.is_surely_best }
}

// The positions of each set's stays. Those that are over need no plan, and so are all in one.
fn sets_of(situation: Situation) -> List<List<Int>> {
  stays = situation.stays
  positions = List.filled_by(stays.size, at => at)
  var links = UnionFind(), first_members = Map<Text, Int>(), last_to_leave: Int? = none
  for at in positions.sorted_by(each => stays[each].arrival) {
    stay = stays[at]
    if stay.is_over(situation.today) { continue }
    if stay.party is some(party) { _ = links.union(at, first_members.get_or_insert(party, at)) }
    other = last_to_leave else at
    if stay.arrival < stays[other].departure { _ = links.union(at, other) }
    if stays[other].departure <= stay.departure { last_to_leave = at }
  }

  positions
    .group_by(at => if stays[at].is_over(situation.today) { -1 } else { links.find(at) })
    .values()
}

// It begins on the first night that these stays need.
fn with_only(situation: Situation, take stays: List<Stay>) -> Situation {
  first_arrival = stays.map(stay => stay.arrival).min() else panic("a set has a stay")
  Situation {
    today: max(situation.today, first_arrival),
    room_types: situation.room_types,
    stays,
    nearby: situation.nearby,
    return_cost: situation.return_cost,
  }
}
