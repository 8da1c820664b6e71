import ../plan { Cause }
import ../testing/samples { closed, day, hotel_with, housed, inn, rooms, sent_to, stay, upgrade }

// Whether the plan passes if the booking at `at` has this change.
fn allows(situation: Situation, placed: [Placement], at: Int, change: Change) -> Bool {
  var outcomes = placed.map(placement => Outcome { booking: "", placement, change: none })
  outcomes[at].change = change
  pass(Ledger(situation, placed.map(throughout)), outcomes, parties.list_companions(situation))
}

fn any_change() -> Change {
  Change {
    cost: 0,
    night: day(each(0..6)),
    full_room_type: each("single", "double"),
    cause: each(Cause.all),
  }
}

fn names(change: Change, night: Int, room_type: Str, cause: Cause) -> Bool {
  change == Change { cost: 0, night: day(night), full_room_type: room_type, cause }
}

test "a change names a night on which the guest's own type is short, and says why" {
  situation = hotel_with(
    [
      rooms("single", 1, [upgrade("double")], [closed(1, 0, 0), closed(1, 2, 2), closed(1, 4, 4)]),
      rooms("double", 1, [upgrade("suite")]),
      rooms("suite", 1),
    ],
    [stay("a", "single", 0, 4), stay("b", "double", 3, 6)],
  )

  placed = [housed("double"), housed("suite")]
  change = any_change()
  expect allows(situation, placed, 0, change) == names(change, 2, "single", :oversold)
  expect allows(situation, placed, 1, change) == names(change, 3, "double", :chain)
}

test "a guest who moves with their party names another member's night" {
  situation = hotel_with(
    [rooms("single", 1, closures: [closed(1, 2, 2)]), rooms("double", 1)],
    [stay("a", "single", 1, 4, party: "p"), stay("b", "double", 1, 2, party: "p")],
    [inn("Inn", 2, 80)],
  )

  placed = [sent_to("Inn"), sent_to("Inn")]
  change = any_change()
  expect allows(situation, placed, 0, change) == names(change, 2, "single", :oversold)
  expect allows(situation, placed, 1, change) == names(change, 2, "single", :party)
  expect not allows(situation, [:unresolved, :unresolved], 1, change)
}

test "no night explains a change if the booked room is free" {
  situation = hotel_with(
    [rooms("single", 1, [upgrade("double")]), rooms("double", 1)],
    [stay("a", "single", 1, 4)],
    [inn("Inn", 1, 80)],
  )

  expect not allows(
    situation,
    [each(housed("double"), sent_to("Inn"), Placement.unresolved)],
    0,
    any_change(),
  )
}

test "two guests who fit as they booked can't force each other to move" {
  situation = hotel_with(
    [rooms("single", 1, [upgrade("double")]), rooms("double", 1, [upgrade("single")])],
    [stay("a", "single", 1, 2), stay("b", "double", 1, 2)],
  )

  change = Change { cost: 0, night: day(1), full_room_type: "single", cause: :chain }
  expect not allows(situation, [housed("double"), housed("single")], 0, change)
}
