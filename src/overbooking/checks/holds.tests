import ../itinerary { throughout }
import ../situation { Stay }
import ../testing/samples { back_on, hotel_with, housed, inn, rooms, stay }

fn allows(suites: u32, stays: [Stay], placed: [Placement]) -> Bool {
  situation = hotel_with([rooms("single", 9), rooms("suite", suites)], stays)
  pass(Ledger(situation, placed.map(throughout)))
}

test "a held room only goes to a guest who has checked in and booked its type" {
  (suites, booked, checked_in) = (each(1, 2), each("single", "suite"), each(false, true))
  stays = [
    stay("holder", "suite", 0, 4, checked_in: true),
    stay("other", booked, 1, 2, priority: 9, checked_in: checked_in),
  ]

  expect allows(u32(suites), stays, [:unresolved, housed("suite")])
    == (suites == 2 or (checked_in and booked == "suite"))
}

test "a room is held on each night that's left, and only by a guest who has checked in" {
  (night, checked_in) = (each(0..6), each(false, true))
  stays = [
    stay("holder", "suite", 0, 4, checked_in: checked_in),
    stay("other", "suite", night, night + 1),
  ]

  expect allows(1, stays, [:unresolved, housed("suite")]) == not (checked_in and 1 <= night <= 3)
  expect allows(1, stays, [housed("single"), housed("suite")])
}

test "a guest can't return to a held room" {
  date = each(2..7)
  stays = [stay("holder", "suite", 0, 4, checked_in: true), stay("other", "suite", 1, 8)]
  situation = hotel_with([rooms("suite", 1)], stays, [inn("Inn", 1, 80)])
  expect pass(Ledger(situation, [throughout(:unresolved), back_on(date, "suite")])) == (date >= 4)
}
