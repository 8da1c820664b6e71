import ../testing/samples { hotel_with, inn, rooms, stay, upgrade }

test "one long stay moves in place of two short ones" {
  suites = each(0, 1)
  problem = Problem(
    hotel_with(
      [rooms("single", 1, [upgrade("suite")]), rooms("suite", u32(suites))],
      [stay("early", "single", 1, 3), stay("late", "single", 3, 5), stay("long", "single", 1, 5)],
      [inn("Inn", 1, 80)],
    )
  )

  // Choice 1 is the suite, and choice 2 the inn.
  away = if suites == 1 { 1 } else { 2 }
  var board = Board(problem)
  for booking, choice in [away, away, 0] { board.choose(problem, booking, choice) }
  board.keep(problem)

  expect improve(problem, edit board, false)
  expect board.chosen == [0, 0, away]
  expect not improve(problem, edit board, false)
}
