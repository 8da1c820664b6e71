import ../situation { Hotel, Offer, Price }
import ../testing/plans { least_effort }
import ../testing/samples { hotel_with, rooms, spare, stay }

test "a search that's out of work still finds the one hotel that a tour fits in" {
  arrivals = [
    2, 1, 4, 1, 4, 4, 1, 1, 4, 1, 4, 2, 3, 1, 1, 2, 4, 4, 4, 3, 1, 3, 4, 4, 2, 2, 3, 1, 2, 4, 4, 4,
    3, 2, 1, 1, 4, 2, 2, 1,
  ]
  departures = [
    3, 5, 8, 5, 8, 7, 4, 2, 6, 3, 6, 4, 4, 3, 4, 5, 8, 6, 6, 4, 3, 7, 5, 6, 3, 6, 7, 5, 6, 7, 8, 7,
    7, 4, 4, 2, 5, 5, 5, 3,
  ]
  free = [
    [5, 5, 7, 8, 6, 5, 2],
    [2, 4, 2, 5, 4, 3, 1],
    [1, 5, 4, 9, 5, 2, 1],
    [4, 5, 5, 3, 2, 0, 0],
  ]
  tour = List.filled_by(
    arrivals.size,
    at => stay("g{at}", "single", arrivals[at], departures[at], party: "p"),
  )
  offers = List.filled_by(free.size, at => Offer {
    room_type: "t{at}",
    replaces: ["single"],
    spare: List.filled_by(7, night => {
      spare(u32(free[at][night]), night + 1, night + 1, Price.units(8000 + 1000 * at))
    }),
  })

  // These are too many for the exhaustive search, as in a large hotel.
  others = List.filled_by(300, at => stay("other{at}", "bunk", 1, 2))
  room_types = [rooms("bunk", 0), rooms("single", 1)]
  solution =
    solve(hotel_with(room_types, tour + others, [Hotel { name: "Inn", offers }]), least_effort)
  expect solution.board.site_of(solution.problem, 0) == :nearby(0)
}
