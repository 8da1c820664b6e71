import ../testing/drawn { Sort, some_board }
import ../testing/model
import ./explain

type Place = Int where 0 <= it < 4

test "losses compare as a full list of counts does" (
  mine: [(Place, Bool)],
  theirs: [(Place, Bool)],
) {
  var harms = [Harm {}, Harm {}], counts = [List.filled(4, 0), List.filled(4, 0)]
  for side in 0..2 {
    for (place, is_added) in if side == 0 { mine } else { theirs } {
      guests = if is_added { 1 } else { -1 }
      harms[side].add_loss(place, guests)
      counts[side][place] += guests
    }
  }

  expect harms[0].is_less_than(harms[1]) == (counts[0] < counts[1])
}

test "two plans compare as the model says, by their harm and by its amounts" (seed: u32) {
  situation = each(Sort.all).draw_either(seed, 4, 3, each(false, true))
  problem = Problem(situation)
  boards = [seed, ~seed].map(each => some_board(problem, each))
  harms = boards.map(board => board.total_harm(problem))
  badness =
    boards.map(board => model.badness(situation, explain.itineraries(situation, problem, board)))
  expect harms[0].is_less_than(harms[1]) == (badness[0] < badness[1])
  expect (harms[0].amounts(problem) < harms[1].amounts(problem)) == (badness[0] < badness[1])
  expect Harm.of_amounts(problem, harms[0].amounts(problem)) == harms[0]
}
