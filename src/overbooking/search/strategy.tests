import ../../overbooking
import ../situation { Hotel, Offer, Price }
import ../testing/plans { least_effort, without_counting }
import ../testing/samples { closed, hotel_with, rooms, spare, stay }
import ./separate { plan_for }

test "a search that's out of work still finds the one hotel that a tour fits in" {
  arrivals = [
    2, 1, 4, 1, 4, 4, 1, 1, 4, 1, 4, 2, 3, 1, 1, 2, 4, 4, 4, 3, 1, 3, 4, 4, 2, 2, 3, 1, 2, 4, 4, 4,
    3, 2, 1, 1, 4, 2, 2, 1,
  ]
  departures = [
    3, 5, 8, 5, 8, 7, 4, 2, 6, 3, 6, 4, 4, 3, 4, 5, 8, 6, 6, 4, 3, 7, 5, 6, 3, 6, 7, 5, 6, 7, 8, 7,
    7, 4, 4, 2, 5, 5, 5, 3,
  ]
  free = [
    [5, 5, 7, 8, 6, 5, 2],
    [2, 4, 2, 5, 4, 3, 1],
    [1, 5, 4, 9, 5, 2, 1],
    [4, 5, 5, 3, 2, 0, 0],
  ]
  tour = List.filled_by(
    arrivals.size,
    at => stay("g{at}", "single", arrivals[at], departures[at], party: "p"),
  )
  offers = List.filled_by(free.size, at => Offer {
    room_type: "t{at}",
    replaces: ["single"],
    spare: List.filled_by(7, night => {
      spare(u32(free[at][night]), night + 1, night + 1, Price.units(8000 + 1000 * at))
    }),
  })

  // These are too many for the exhaustive search, as in a large hotel.
  others = List.filled_by(300, at => stay("other{at}", "bunk", 1, 2))
  room_types = [rooms("bunk", 0), rooms("single", 1)]
  solution =
    solve(hotel_with(room_types, tour + others, [Hotel { name: "Inn", offers }]), least_effort)
  expect solution.board.site_of(solution.problem, 0) == :nearby(0)
}

// This hotel was drawn at random, and the limited search alone leaves b102 unresolved.
test "a guest is relocated, and not unresolved, if another can change hotels to make room" {
  room_types = [
    rooms("t0", 2, closures: [closed(2, 5, 6)], accessible: true),
    rooms("t1", 1, closures: [closed(1, 4, 5)], accessible: true),
    rooms("t2", 1, closures: [closed(1, 10, 11)]),
  ]

  stays = [
    stay("b2", "t0", 0, 2, 4),
    stay("b3", "t1", 0, 6, 0),
    stay("b5", "t0", 4, 9, 12),
    stay("b9", "t0", 5, 8, 46, needs_accessible: true),
    stay("b12", "t2", 2, 5, 35),
    stay("b14", "t1", 3, 8, 36),
    stay("b17", "t2", 2, 5, 14),
    stay("b22", "t1", 0, 5, 4),
    stay("b23", "t2", -1, 4, 9),
    stay("b27", "t1", 4, 10, 30),
    stay("b28", "t0", 3, 4, 2),
    stay("b36", "t1", 1, 3, 43),
    stay("b44", "t0", 2, 5, 30),
    stay("b47", "t1", 4, 10, 32),
    stay("b49", "t0", -1, 4, 48),
    stay("b54", "t2", 0, 6, 45, checked_in: true),
    stay("b58", "t1", 1, 4, 47, checked_in: true),
    stay("b59", "t2", 1, 4, 24),
    stay("b64", "t0", -1, 4, 45),
    stay("b86", "t2", 1, 2, 25),
    stay("b88", "t1", 1, 3, 20),
    stay("b102", "t0", 1, 2, 3),
    stay("b116", "t0", 2, 5, 13, needs_accessible: true),
    stay("b130", "t0", 0, 3, 21, checked_in: true),
    stay("b145", "t0", 0, 2, 41),
  ]

  nearby = [
    Hotel {
      name: "h0",
      offers: [
        Offer { room_type: "t0", accessible: true, spare: [spare(4, 1, 4, 3)] },
        Offer { room_type: "t1", spare: [spare(1, 1, 4, 0), spare(4, 5, 33, 1)] },
      ],
    },
    Hotel {
      name: "h1",
      offers: [
        Offer { room_type: "t0", accessible: true, replaces: ["t2"], spare: [spare(2, 1, 12, 8)] },
        Offer { room_type: "t1", spare: [spare(3, 1, 12, 4)] },
      ],
    },
  ]

  situation = hotel_with(room_types, stays, nearby)
  b102 = stays.find_where(each => each.id == "b102") else panic("it's listed")
  problem = Problem(situation)
  expect limited.from_scratch(problem, limited.usual_max_work).board.is_unresolved(problem, b102)

  // Counting finds the best plan. Without it there are too many to try, so it's left to a remedy.
  may_count = each(false, true)
  plan = if may_count {
    overbooking.resolve(situation)
  } else {
    plan_for(situation, without_counting)
  }

  expect plan.is_surely_best == may_count
  expect plan.unresolved_count() == 2 and plan.outcomes[b102].placement is :relocated(_)
}
