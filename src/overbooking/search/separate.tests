import ../testing/samples { hotel_with, rooms, stay }

fn sets(stays: [Stay]) -> List<List<Int>> { sets_of(hotel_with([rooms("single", 1)], stays)) }

test "stays are in one set if a chain of shared nights joins them" {
  stays = [
    stay("arrives as the long one leaves", "single", 9, 10),
    stay("late", "single", 8, 9),
    stay("long", "single", 1, 9),
    stay("early", "single", 2, 3),
  ]

  expect sets(stays) == [[0], [1, 2, 3]]
}

test "a party joins the sets of its members who have a night left" {
  stays = [
    stay("left", "single", -3, 1, party: "p"),
    stay("a", "single", -1, 2, party: "p"),
    stay("between", "single", 5, 6),
    stay("b", "single", 20, 21, party: "p"),
    stay("beside b", "single", 20, 22),
    stay("left long ago", "single", -9, -8),
  ]

  expect sets(stays) == [[0, 5], [1, 3, 4], [2]]
}
