import ./samples { hotel_with, housed, rooms, stay }

fn allows(stays: [Stay], placed: [Placement]) -> Bool {
  situation = hotel_with([rooms("single", 9)], stays)
  pass(situation, placed, list_companions(situation))
}

test "a party moves as one, apart from members who have left, until one checks in" {
  stays = [
    stay("a", "single", 1, 2, party: "coming"),
    stay("b", "single", 1, 2, party: "arrived"),
    stay("c", "single", -3, 1, party: "coming", checked_in: true),
    stay("d", "single", 5, 6, party: "coming"),
    stay("e", "single", 1, 2, party: "arrived", checked_in: true),
    stay("f", "single", 1, 2),
  ]

  expect list_companions(hotel_with([rooms("single", 9)], stays)).map(list => copy list[..])
    == [[0, 3], [1], [2], [0, 3], [4], [5]]
}

test "part of a party can only be unresolved once a member has checked in" {
  checked_in = each(false, true)
  stays = [
    stay("a", "single", 1, 2, party: "p", checked_in: checked_in),
    stay("b", "single", 1, 2, party: "p"),
  ]
  expect allows(stays, [:unresolved, :unresolved])
  expect allows(stays, [housed("single"), housed("single")])
  expect allows(stays, [housed("single"), :unresolved]) == checked_in
  expect allows(stays, [:unresolved, housed("single")]) == checked_in
}
