import ../testing/samples { back_on, closed, day, hotel_with, housed, inn, rooms, sent_to, stay }

fn two_guests() -> Situation {
  hotel_with(
    [rooms("single", 2, closures: [closed(1, 3, 6)])],
    [stay("a", "single", -2, 4), stay("b", "single", 2, 9)],
    [inn("Inn", 1, 80)],
  )
}

fn nights() -> List<Int> { List.filled_by(10, number => day(number).day_number()) }

test "rooms are counted on any night, whether or not something changes on it" {
  situation = two_guests()
  placed = [housed("single"), sent_to("Inn")].map(throughout)
  ledger = Ledger(situation, placed)
  expect nights().map(night => ledger.left_on(housed("single"), night))
    == [2, 1, 1, 0, 1, 1, 1, 2, 2, 2]
  expect nights().map(night => ledger.left_on(sent_to("Inn"), night))
    == [0, 1, 0, 0, 0, 0, 0, 0, 0, 1]
}

test "guests who move free their rooms and take others" {
  situation = two_guests()
  placed = [housed("single"), sent_to("Inn")].map(throughout)
  ledger = Ledger(situation, placed)
  expect nights().map(night => ledger.left_after([1], :as_booked, housed("single"), night))
    == [2, 1, 0, -1, 0, 0, 0, 1, 1, 2]
  inn_room = sent_to("Inn")
  expect nights().map(night => ledger.left_after([0, 1], :all_in(inn_room), inn_room, night))
    == [0, 0, -1, -1, 0, 0, 0, 0, 0, 1]
}

// A check that missed one of these nights would refuse a sound plan.
test "the turning nights are today, and each later one on which something begins or has ended" {
  expect turning_nights(Situation { ..two_guests(), nearby: [] }, [])
    == [1, 2, 3, 4, 7, 9].map(number => day(number).day_number())
  expect turning_nights(Situation { ..two_guests(), today: day(0), stays: [] }, [])
    == [0, 1, 3, 7, 32].map(number => day(number).day_number())
}

test "a guest who returns only takes each room on its own nights" {
  situation = two_guests()
  placed = [throughout(:unresolved), back_on(5, "single")]
  ledger = Ledger(situation, placed)
  expect ledger.nights.has(day(5).day_number())
  expect nights().map(night => ledger.left_on(housed("single"), night))
    == [2, 2, 2, 1, 1, 0, 0, 1, 1, 2]
  expect nights().map(night => ledger.left_on(sent_to("Inn"), night))
    == [0, 1, 0, 0, 0, 1, 1, 1, 1, 1]
}
