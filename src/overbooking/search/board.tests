import ../testing/drawn { Sort, moves_of }
import ../testing/model
import ../testing/samples { hotel_with, housed, inn, rooms, stay, upgrade }
import ./explain

fn small_problem() -> Problem {
  Problem(
    hotel_with(
      [rooms("single", 1, [upgrade("suite", 10)]), rooms("suite", 1)],
      [
        stay("a", "single", 1, 3, party: "p"),
        stay("b", "single", 2, 4, party: "p"),
        stay("c", "suite", 1, 4, priority: 1),
      ],
      [inn("Inn", 1, 80)],
    )
  )
}

test "a party is sent as one, and its members are upgraded one by one" {
  problem = small_problem()
  var board = Board(problem)
  board.play(problem, :send(0, :here))
  expect board.overfull == [problem.cell(0, 1)]
  expect board.shifts_of(problem, 1) == [:shift(1, 1)]
  expect sends_from(problem, 0, :here) == [:send(0, :nearby(0)), :send(0, :nowhere)]

  board.play(problem, :shift(1, 1))
  expect board.overfull.is_empty() and board.harm.is_less_than(Harm.zero())
}

test "the counts follow any moves, and undoing them restores the board" (picks: [(u8, u8)]) {
  problem = small_problem()
  var board = Board(problem)
  for (booking, pick) in picks {
    moves = moves_of(problem, board, booking % 3)
    board.play(problem, moves[Int(pick) % moves.size])
    for cell, free in board.free {
      present = problem.periods[problem.period_of(cell)].bookings
      guests = present.count(at => board.choice_of(problem, at).pool == problem.pool_of(cell))
      expect free == problem.rooms[cell] - guests and board.overfull.has(cell) == (free < 0)
    }
  }

  board.undo_to(problem, 0)
  expect board.chosen == Board(problem).chosen and board.free == problem.rooms
  expect not board.harm.is_less_than(Harm.zero()) and not Harm.zero().is_less_than(board.harm)
}

test "a cell is overfull just if the model says so, as guests hold rooms and return" (
  seed: u32,
  picks: [(u8, u8)],
) {
  situation = Sort.occupied.draw_either(seed, 8, 2, each(false, true))
  problem = Problem(situation)
  var board = Board(problem)
  for (booking, pick) in picks {
    board.choose(problem, booking % 8, Int(pick) % problem.bookings[booking % 8].choices.size)
  }

  placed = explain.itineraries(situation, problem, board)
  for pool, room_type in situation.room_types {
    for at, period in problem.periods {
      expect board.overfull.has(problem.cell(pool, at))
        == model.is_overfilled(situation, placed, housed(room_type.name), period.first_night)
    }
  }
}
