// The simple ways to give guests a room after all. The rest of the search gives up after so many
// steps, but these are always tried in full, since the audit refuses a plan that leaves one of them
// open.
import ../checks/ranks { Clearing }
import ./board { Board, Move, turning_out }
import ./harm { Harm }
import ./problem { Booking, Choice, Group, Problem }

// Returns whether it has lessened the harm.
pub fn improve(problem: Problem, edit board: Board) -> Bool {
  version = board.version
  group_ranks = List.filled_by(problem.groups.size, group => problem.rank_of(group))
  for at, group in problem.groups {
    take_free_rooms(problem, edit board, group)
    if board.site_of(problem, at) is :here { continue }
    remedy(problem, edit board, group_ranks, group)
    if group.members.size == 1 { continue }
    for member in group.members {
      alone = Group { members: [member], sites: [:here] }
      if board.is_unresolved(problem, member) { remedy(problem, edit board, group_ranks, alone) }
    }
  }

  board.version != version
}

// Gives a guest who travels alone and may return the least harmful choice that moves nobody else.
pub fn take_free_rooms(problem: Problem, edit board: Board, group: Group) {
  [at] = group.members else return
  booking = problem.bookings[at]
  if not booking.may_return or board.choice_of(problem, at).site is :here { return }
  var best = board.chosen[at], least_harm = Harm.zero()
  for choice in 0..booking.unresolved_choice() {
    if not board.has_room_for(problem, at, choice) { continue }
    var harm = Harm.zero()
    harm.add(problem, booking, choice, 1)
    harm.add(problem, booking, board.chosen[at], -1)
    if harm.is_less_than(least_harm) { (best, least_harm) = (choice, harm) }
  }

  if best == board.chosen[at] { return }
  board.choose(problem, at, best)
  board.keep(problem)
}

fn remedy(problem: Problem, edit board: Board, group_ranks: [Int], group: Group) {
  unresolved = group.members.filter(member => board.is_unresolved(problem, member))
  highest = unresolved.map(member => problem.bookings[member].rank).min()
  var ways = ways_for_whole_stay(problem, group, not unresolved.is_empty())
  whole_stays = ways.size
  if not unresolved.is_empty() { ways.append(ways_to_return(problem, group)) }
  for way, choices in ways {
    for at, member in group.members { board.choose(problem, member, choices[at]) }
    if board.overfull.is_empty()
        or (way < whole_stays and move_one_aside(problem, edit board))
        or (highest is some(rank)
          and Clearing.all.any(
            clearing => turn_out_lower_ranks(problem, edit board, group_ranks, rank, clearing)
          )) {
      // The search would never end if a remedy could undo another.
      if not board.harm.is_less_than(Harm.zero()) { panic("a remedy lessens the harm") }
      board.keep(problem)
      return
    }

    board.undo_to(problem, 0)
  }
}

// Each way has a choice for each member: the rooms that they booked, or else one pool for them all.
// A member who can't have that pool takes their first choice at its site.
fn ways_for_whole_stay(problem: Problem, group: Group, may_be_nearby: Bool) -> List<List<Int>> {
  var ways: List<List<Int>> = [List.filled(group.members.size, 0)]
  for at, pool in problem.pools {
    if pool.site is not :here and not (may_be_nearby and group.sites.has(pool.site)) { continue }
    ways.push_unique(group.members.map(member => {
      booking = problem.bookings[member]
      booking.choices.find_where(choice => choice.pool == at and choice.site == pool.site)
        else booking.first_choice_at(pool.site)
    }))
  }

  ways
}

// Each date and pair of rooms that the member who stays longest could return with. The others have
// the same rooms if they can.
fn ways_to_return(problem: Problem, group: Group) -> List<List<Int>> {
  longest = problem.bookings[
    group.members.max_by(member => problem.bookings[member].end_period)
      else panic("a group has a member")
  ]
  var ways = List<List<Int>>()
  for site in group.sites {
    if site is not :returning(_, _) { continue }
    (first, end) = longest.choices_beside(longest.first_choice_at(site))
    for wanted in longest.choices[first..end] {
      ways.push(group.members.map(member => choice_like(problem.bookings[member], wanted)))
    }
  }

  ways
}

fn choice_like(booking: Booking, wanted: Choice) -> Int {
  (first, end) = booking.choices_beside(booking.first_choice_at(wanted.site))
  same = booking.choices[first..end].find_where(choice => {
    choice.pool == wanted.pool and (choice.back is none or choice.back?.pool == wanted.back?.pool)
  })

  first + (same else 0)
}

// Gives one booking another room, if that makes everybody fit and leaves the harm less than it was.
fn move_one_aside(problem: Problem, edit board: Board) -> Bool {
  if board.overfull.any(cell => board.free[cell] < -1) { return false }
  mark = board.mark()
  for occupant in board.occupants(problem, board.overfull[0]) {
    booking = problem.bookings[occupant]
    site = board.choice_of(problem, occupant).site
    is_alone = problem.groups[booking.group].members.size == 1
    for at, choice in booking.choices {
      if choice.site is :nowhere or (choice.site != site and not is_alone) { continue }

      // There are too many returns to play each in vain.
      if choice.back is not none
          and (choice.takes(problem, board.overfull[0])
            or not board.has_room_for(problem, occupant, at)) {
        continue
      }

      board.choose(problem, occupant, at)
      if board.overfull.is_empty() and board.harm.is_less_than(Harm.zero()) { return true }
      board.undo_to(problem, mark)
    }
  }

  false
}

// Leaves guests of a lower rank unresolved, the lowest first, until everybody else fits.
// If that isn't enough, it changes nothing and returns false.
fn turn_out_lower_ranks(
  problem: Problem,
  edit board: Board,
  group_ranks: [Int],
  rank: Int,
  clearing: Clearing,
) -> Bool {
  mark = board.mark()
  while board.overfull.min() is some(cell) {
    // A party that's relocated can only give up its rooms together.
    lowest = board.occupants(problem, cell)
      .filter(occupant => may_give_way(problem, board, occupant, clearing))
      .map(occupant => {
        booking = problem.bookings[occupant]
        if board.choice_of(problem, occupant).site is :here {
          (booking.rank, turning_out(problem, occupant))
        } else {
          (group_ranks[booking.group], Move.send(booking.group, :nowhere))
        }
      })
      .max_by(each => each.0)

    if lowest is some((lowest_rank, move)) and lowest_rank > rank {
      board.play(problem, move)
    } else {
      board.undo_to(problem, mark)
      return false
    }
  }

  true
}

fn may_give_way(problem: Problem, board: Board, booking: Int, clearing: Clearing) -> Bool {
  is_spared = clearing is :sparing_upgraded_residents
    and problem.bookings[booking].checked_in
    and board.chosen[booking] != 0
  not is_spared and not board.is_holder(problem, booking)
}
