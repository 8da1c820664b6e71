import ./situation { Offer }
import ./testing/samples { closed, day, hotel_with, inn, rooms, spare, stay, upgrade }

fn with_offers(offers: [Offer]) -> Situation {
  hotel_with([rooms("single", 1)], [], [Hotel { name: "Inn", offers }])
}

test "an empty hotel has no mistakes" { check(hotel_with([], [])) }

test "a name can't be used twice" {
  single = rooms("single", 1)
  expect check(hotel_with([single, single], [])) fails :repeated("room type", "single")
  expect check(
    hotel_with([single], [stay("a", "single", 1, 2), stay("a", "single", 3, 4)])
  ) fails :repeated("booking", "a")
  expect check(hotel_with([], [], [inn("Inn", 1, 90), inn("Inn", 2, 80)])) fails :repeated(
    "hotel",
    "Inn",
  )
  expect check(
    hotel_with([single, rooms("cot", 1, [upgrade("single"), upgrade("single", 5)])], [])
  ) fails :repeated(_, "single")

  twin = Offer { room_type: "twin", spare: [] }
  expect check(with_offers([twin, twin])) fails :repeated(_, "twin")
}

test "every room type that's named has to exist" {
  expect check(hotel_with([], [stay("a", "loft", 1, 2)])) fails :unknown_room_type(
    "booking 'a'",
    "loft",
  )
  expect check(hotel_with([rooms("single", 1, [upgrade("loft")])], [])) fails :unknown_room_type(
    "an upgrade from 'single'",
    "loft",
  )
  expect check(with_offers([
    Offer { room_type: "twin", replaces: ["loft"], spare: [] },
  ])) fails :unknown_room_type("hotel 'Inn'", "loft")
}

test "an upgrade is to another room type" {
  expect check(hotel_with([rooms("single", 1, [upgrade("single")])], [])) fails :upgrade_to_itself(
    "single"
  )
}

test "closures add up, to no more rooms than there are" {
  check(hotel_with([rooms("single", 3, closures: [closed(2, 1, 3), closed(2, 4, 5)])], []))
  expect check(
    hotel_with([rooms("single", 3, closures: [closed(2, 4, 5), closed(2, 1, 4)])], [])
  ) fails :too_many_closed("single", day(4))
}

test "a nearby room type has one price for each night" {
  check(with_offers([Offer { room_type: "twin", spare: [spare(1, 4, 5, 90), spare(1, 1, 3, 80)] }]))
  overlapping = Offer { room_type: "twin", spare: [spare(1, 3, 5, 90), spare(1, 1, 3, 80)] }
  expect check(with_offers([overlapping])) fails :overlapping_spare("Inn", "twin", day(3))
}

test "a guest who needs an accessible room has booked one" {
  expect check(
    hotel_with([rooms("single", 1)], [stay("a", "single", 1, 2, needs_accessible: true)])
  ) fails :booked_inaccessible("a", "single")
}

test "prices that could overflow a total are refused" {
  dear = [inn("Inn", 1, Money.units(Int.max_value()))]
  check(hotel_with([rooms("single", 0)], [stay("a", "single", 1, 2)], dear))
  expect check(
    hotel_with([rooms("single", 0)], [stay("a", "single", 1, 3)], dear)
  ) fails :prices_too_large
}

test "the cost of a return counts towards a total that could overflow" {
  half = Money.units(Int.max_value() / 2)
  situation = hotel_with([rooms("single", 0)], [stay("a", "single", 1, 3)], [inn("Inn", 1, half)])
  check(Situation { ..situation, return_cost: 0.01 })
  expect check(Situation { ..situation, return_cost: 0.02 }) fails :prices_too_large
  expect check(Situation { ..situation, nearby: [], return_cost: half }) fails :prices_too_large
}
