import ../testing/samples { hotel_with, rooms, stay }

test "a party moves as one, apart from members who have left, until one checks in" {
  stays = [
    stay("a", "single", 1, 2, party: "coming"),
    stay("b", "single", 1, 2, party: "arrived"),
    stay("c", "single", -3, 1, party: "coming", checked_in: true),
    stay("d", "single", 5, 6, party: "coming"),
    stay("e", "single", 1, 2, party: "arrived", checked_in: true),
    stay("f", "single", 1, 2),
  ]

  expect list_companions(hotel_with([rooms("single", 9)], stays)).map(list => copy list[..])
    == [[0, 3], [1], [2], [0, 3], [4], [5]]
}
