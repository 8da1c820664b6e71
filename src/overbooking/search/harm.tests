type Tier = Int where 0 <= it < 4

test "losses compare as a full list of counts does" (mine: [(Tier, Bool)], theirs: [(Tier, Bool)]) {
  var harms = [Harm {}, Harm {}], counts = [List.filled(4, 0), List.filled(4, 0)]
  for side in 0..2 {
    for (tier, is_added) in if side == 0 { mine } else { theirs } {
      guests = if is_added { 1 } else { -1 }
      harms[side].add_loss(tier, guests)
      counts[side][tier] += guests
    }
  }

  expect harms[0].is_less_than(harms[1]) == (counts[0] < counts[1])
}
