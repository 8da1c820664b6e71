// These try the limited search alone, since the exhaustive search and the remedies would cover for
// its slips in a hotel that's small enough to test.
import ./drawn { full_hotel }
import ./explain
import ./plan { Placement }
import ./situation { Situation }

fn placements(situation: Situation) -> List<Placement> {
  problem = Problem(situation)
  explain.placements(situation, problem, limited_search(problem).board)
}

// Without reshuffle.stet, about one of these in thirty lost a guest.
test "upgrades keep everybody in a hotel that's full on every night" {
  set_time_limit(120s)
  expect placements(full_hotel(u32(each(0..150)))).all(placement => placement is :housed(_))
}
