// These tests run the real main on a simulated machine.
import server/scenarios { CommandResult, run_command }
import ./overbooking { Hotel, Offer, Price, Stay }
import ./overbooking/testing/samples { closed, hotel_with, rooms, spare, stay, upgrade }

const two_for_one = `
  {
    "today": "2027-03-01",
    "room_types": [{"name": "single", "rooms": 1}],
    "stays": [
      {"id": "a", "room_type": "single", "arrival": "2027-03-01", "departure": "2027-03-03", "priority": 1},
      {"id": "b", "room_type": "single", "arrival": "2027-03-02", "departure": "2027-03-04"}
    ],
    "nearby": [{"name": "Inn", "offers": [{"room_type": "twin", "spare": [
      {"rooms": 1, "first_night": "2027-03-01", "last_night": "2027-03-09", "price_per_night": 80.25}
    ]}]}]
  }
  `

fn with_tool(scene: fn()) {
  scenarios.run(main, autostart: false, files: [("in.json", two_for_one)], scene)
}

fn run_changed(from: Str, to: Str) -> CommandResult {
  run_command("", input: two_for_one.replace(from, to))
}

fn refusal(message: Str) -> CommandResult {
  CommandResult { exit_code: 2, stderr: "overbooked: {message}\n" }
}

test "the changes are listed with their cost and night" with scenarios {
  with_tool(() => {
    stdout = """
      Booking  Booked  Now                        Cost  Forced by   Why
      b        single  relocated to Inn (twin)  160.50  2027-03-02  single is oversold

      1 housed (0 upgraded), 1 relocated, 0 unresolved. Total cost: 160.50

      """
    expect run_command("in.json") == CommandResult { stdout }
    expect run_command("-", input: two_for_one) == CommandResult { stdout }
  })
}

test "JSON has every booking" with scenarios {
  with_tool(() => {
    expected = `{"outcomes":[{"booking":"a","placement":{"status":"housed","room_type":"single"}},`
      + `{"booking":"b","placement":{"status":"relocated","hotel":"Inn","room_type":"twin"},`
      + `"change":{"cost":160.50,"night":"2027-03-02","full_room_type":"single","cause":"oversold"}}`
      + `],"total_cost":160.50,"is_surely_best":true}`
    expect run_command("in.json --json") == CommandResult { stdout: "{json.pretty(expected)}\n" }
  })
}

test "a hotel that has room says so" with scenarios {
  with_tool(() => {
    totals = "2 housed (0 upgraded), 0 relocated, 0 unresolved. Total cost: 0.00"
    expect run_changed(`"rooms": 1}`, `"rooms": 2}`)
      == CommandResult { stdout: "No changes are needed.\n{totals}\n" }
  })
}

test "an unresolved booking makes the exit code 1" with scenarios {
  with_tool(() => {
    ended = run_changed("2027-03-09", "2027-03-01")
    expect ended.exit_code == 1 and ended.stdout.contains("b        single  UNRESOLVED")
  })
}

test "a name can't put control characters on the terminal" with scenarios {
  with_tool(() => {
    expect run_changed(`"Inn"`, `"I\u001bn\nn"`).stdout.contains("relocated to I�n�n (twin)")
  })
}

test "bad input is refused, with where and why" with scenarios {
  with_tool(() => {
    expect run_command("x") == refusal(`"x": no such file or folder`)
    expect run_changed(`"id": "b"`, `"id": "a"`) == refusal("booking 'a' is listed twice")
    expect run_changed("2027-03-04", "2027-03-02")
      == refusal(`"stays[1]": departure must be after arrival`)
    expect run_changed("80.25", "-1")
      == refusal(`"nearby[0].offers[0].spare[0].price_per_night": can't be negative`)
    expect run_changed(`"priority": 1`, `"needs_acessible": true`).exit_code == 2
  })
}

test "the cost of a return is checked like any other price" with scenarios {
  with_tool(() => {
    expect run_changed(`"today"`, `"return_cost": 0, "today"`).exit_code == 0
    expect run_changed(`"today"`, `"return_cost": -1, "today"`)
      == refusal(`"return_cost": can't be negative`)
    expect run_changed(`"today"`, `"return_cost": 0.001, "today"`).exit_code == 2
    expect run_changed(`"today"`, `"return_cost": 90000000000000000, "today"`)
      == refusal("the prices are too large to add up")
  })
}

test "damaged input is refused or planned, and never panics" (position: u16, new_byte: u8?) {
  var input = copy two_for_one.bytes
  index = Int(position) % input.size
  if new_byte is some(byte) { input[index] = byte } else { input.truncate(index) }
  situation = json.decode_strict<Situation>(input) catch _ { return }
  plan = overbooking.resolve(situation) catch _ { return }
  expect plan.outcomes.size == 2
}

// The hotels below are written out by the JSON encoder, so this is what pins the fields' names.
test "each field is read by its name, and has its default if it's left out" {
  input = `
    {
      "today": "2027-03-01",
      "return_cost": 25.5,
      "room_types": [
        {"name": "step-free", "rooms": 2, "accessible": true, "upgrades": [{"to": "suite", "cost_per_night": 20}],
          "closures": [{"rooms": 1, "first_night": "2027-03-02", "last_night": "2027-03-03"}]},
        {"name": "suite", "rooms": 1}
      ],
      "stays": [
        {"id": "A", "room_type": "step-free", "arrival": "2027-02-28", "departure": "2027-03-04", "priority": 5,
          "party": "tour", "checked_in": true, "needs_accessible": true, "no_return": true, "volunteer": true},
        {"id": "B", "room_type": "suite", "arrival": "2027-03-01", "departure": "2027-03-02"}
      ],
      "nearby": [{"name": "Inn", "offers": [
        {"room_type": "roll-in", "accessible": true, "replaces": ["step-free"], "spare": []},
        {"room_type": "double", "spare": [{"rooms": 3, "first_night": "2027-03-01", "last_night": "2027-03-09", "price_per_night": 100}]}
      ]}]
    }
    `
  room_types = [
    rooms("step-free", 2, [upgrade("suite", 20)], [closed(1, 2, 3)], accessible: true),
    rooms("suite", 1),
  ]

  first = stay("A", "step-free", 0, 4, 5, "tour", checked_in: true, needs_accessible: true)
  stays = [Stay { ..first, no_return: true, volunteer: true }, stay("B", "suite", 1, 2)]
  roll_in = Offer { room_type: "roll-in", accessible: true, replaces: ["step-free"], spare: [] }
  nearby = inn_with([roll_in, doubles(3)])
  expect json.decode_strict<Situation>(input)
    == hotel_with(room_types, stays, nearby, return_cost: 25.5)
}

fn expect_output(arguments: Str, situation: Situation, exit_code: u8, stdout: Str) {
  with_tool(() => {
    expect run_command(arguments, input: json.encode(situation))
      == CommandResult { exit_code, stdout }
  })
}

fn inn_with(offers: [Offer]) -> List<Hotel> { [Hotel { name: "Inn", offers }] }

fn doubles(count: u32, first: Int = 1, last: Int = 9) -> Offer {
  Offer { room_type: "double", spare: [spare(count, first, last, 100)] }
}

test "a week's guest is only away for the night that's short" with scenarios {
  stays = [stay("A", "standard", 1, 8), stay("B", "standard", 1, 2, priority: 1)]
  situation = hotel_with([rooms("standard", 1)], stays, inn_with([doubles(1)]), return_cost: 25)
  stdout = """
    Booking  Booked    Now                                                       Cost  Forced by   Why
    A        standard  relocated to Inn (double), back 2027-03-02 in standard  125.00  2027-03-01  standard is oversold

    1 housed (0 upgraded), 1 relocated (1 returning), 0 unresolved. Total cost: 125.00

    """
  expect_output("", situation, 0, stdout)
}

test "a guest isn't sent away after a night here, even for a bed" with scenarios {
  room_types = [rooms("standard", 2, closures: [closed(2, 3, 3)])]
  stays = [stay("A", "standard", 1, 4), stay("B", "standard", 3, 6)]
  situation = hotel_with(room_types, stays, inn_with([doubles(2, 3, 3)]), return_cost: 25)
  stdout = """
    Booking  Booked    Now                                                       Cost  Forced by   Why
    A        standard  UNRESOLVED                                                0.00  2027-03-03  standard is oversold
    B        standard  relocated to Inn (double), back 2027-03-04 in standard  125.00  2027-03-03  standard is oversold

    0 housed (0 upgraded), 1 relocated (1 returning), 1 unresolved. Total cost: 125.00

    """
  expect_output("", situation, 1, stdout)
}

test "the nights away come first, and a guest stays away if that's cheaper or they won't return"
    with scenarios {
  room_types = [rooms("standard", 3, closures: [closed(3, 3, 3)])]
  stays = [
    stay("A", "standard", 1, 8),
    stay("B", "standard", 3, 5),
    Stay { ..stay("C", "standard", 3, 8), no_return: true },
  ]

  situation = hotel_with(room_types, stays, inn_with([doubles(3)]), return_cost: 100)
  stdout = """
    Booking  Booked    Now                                                       Cost  Forced by   Why
    A        standard  relocated to Inn (double), back 2027-03-04 in standard  400.00  2027-03-03  standard is oversold
    B        standard  relocated to Inn (double)                               200.00  2027-03-03  standard is oversold
    C        standard  relocated to Inn (double)                               500.00  2027-03-03  standard is oversold

    0 housed (0 upgraded), 3 relocated (1 returning), 0 unresolved. Total cost: 1100.00

    """
  expect_output("", situation, 0, stdout)
}

test "a guest returns to an upgrade, and pays for its nights" with scenarios {
  room_types = [rooms("standard", 1, [upgrade("suite", 20)], [closed(1, 1, 3)]), rooms("suite", 1)]
  stays = [stay("A", "standard", 1, 6), stay("B", "suite", 0, 2, checked_in: true)]
  situation = hotel_with(room_types, stays, inn_with([doubles(1)]), return_cost: 25)
  stdout = """
    Booking  Booked    Now                                                    Cost  Forced by   Why
    A        standard  relocated to Inn (double), back 2027-03-02 in suite  205.00  2027-03-01  standard is oversold

    1 housed (0 upgraded), 1 relocated (1 returning), 0 unresolved. Total cost: 205.00

    """
  expect_output("", situation, 0, stdout)
}

test "a guest only returns once a held room is free" with scenarios {
  room_types = [rooms("standard", 1, closures: [closed(1, 1, 1)])]
  stays = [stay("A", "standard", 0, 5, checked_in: true), stay("B", "standard", 2, 8)]
  situation = hotel_with(room_types, stays, inn_with([doubles(1)]), return_cost: 25)
  stdout = """
    Booking  Booked    Now                                                       Cost  Forced by   Why
    A        standard  UNRESOLVED                                                0.00  2027-03-01  standard is oversold
    B        standard  relocated to Inn (double), back 2027-03-05 in standard  325.00  2027-03-02  standard is oversold

    0 housed (0 upgraded), 1 relocated (1 returning), 1 unresolved. Total cost: 325.00

    """
  expect_output("", situation, 1, stdout)
}

test "a party returns on one date, without those who have left" with scenarios {
  room_types = [rooms("standard", 3, closures: [closed(2, 1, 1)])]
  stays = [
    stay("T1", "standard", 1, 6, party: "tour"),
    stay("T2", "standard", 2, 6, party: "tour"),
    stay("T3", "standard", 1, 3, party: "tour"),
  ]

  situation = hotel_with(room_types, stays, inn_with([doubles(3)]), return_cost: 25)
  stdout = """
    Booking  Booked    Now                                                       Cost  Forced by   Why
    T1       standard  relocated to Inn (double), back 2027-03-03 in standard  225.00  2027-03-01  standard is oversold
    T2       standard  relocated to Inn (double), back 2027-03-03 in standard  125.00  2027-03-01  its party is short of standard
    T3       standard  relocated to Inn (double)                               200.00  2027-03-01  standard is oversold

    0 housed (0 upgraded), 3 relocated (2 returning), 0 unresolved. Total cost: 550.00

    """
  expect_output("", situation, 0, stdout)
}

test "an accessible room is kept on both sides of a return" with scenarios {
  room_types = [
    rooms("step-free", 1, [upgrade("suite", 0)], [closed(1, 1, 2)], accessible: true),
    rooms("suite", 1),
  ]

  stays = [stay("A", "step-free", 1, 5, needs_accessible: true)]
  roll_in = Offer { room_type: "roll-in", accessible: true, spare: [spare(1, 1, 2, 140)] }
  nearby = inn_with([doubles(1), roll_in])
  situation = hotel_with(room_types, stays, nearby, return_cost: 0)
  stdout = """
    Booking  Booked     Now                                                         Cost  Forced by   Why
    A        step-free  relocated to Inn (roll-in), back 2027-03-03 in step-free  280.00  2027-03-01  step-free is oversold

    0 housed (0 upgraded), 1 relocated (1 returning), 0 unresolved. Total cost: 280.00

    """
  expect_output("", situation, 0, stdout)
}

test "JSON says when a guest is back, and a long stay goes in place of a short one" with scenarios {
  stays = [stay("A", "standard", 2, 7), stay("B", "standard", 1, 3)]
  situation = hotel_with([rooms("standard", 1)], stays, inn_with([doubles(1)]), return_cost: 25.5)
  expected = `{"outcomes":[{"booking":"A",`
    + `"placement":{"status":"relocated","hotel":"Inn","room_type":"double"},`
    + `"back":{"date":"2027-03-03","room_type":"standard"},`
    + `"change":{"cost":125.50,"night":"2027-03-02","full_room_type":"standard","cause":"oversold"}},`
    + `{"booking":"B","placement":{"status":"housed","room_type":"standard"}}`
    + `],"total_cost":125.50,"is_surely_best":true}`
  expect_output("--json", situation, 0, "{json.pretty(expected)}\n")
}

test "volunteer has to be true or false" with scenarios {
  with_tool(() => {
    expect run_changed(`"priority": 1`, `"priority": 1, "volunteer": false`)
      == run_command("in.json")
    expect run_changed(`"priority": 1`, `"volunteer": "yes"`)
      == refusal(`"stays[0].volunteer": must be true or false`)
  })
}

test "only the table says who volunteered, and only of those who are relocated" with scenarios {
  with_tool(() => {
    input = two_for_one.replace(`"id": "b"`, `"id": "b", "volunteer": true`)
    expect run_command("", input: input).stdout
      == run_command("in.json").stdout.replace("oversold", "oversold, and they volunteered")
    expect run_command("--json", input: input) == run_command("in.json --json")
    expect run_command("", input: input.replace("2027-03-09", "2027-03-01"))
      == run_changed("2027-03-09", "2027-03-01")
  })
}

test "a volunteer is upgraded before anybody goes, at their usual rank" with scenarios {
  room_types = [rooms("standard", 1, [upgrade("suite", 150)]), rooms("suite", 1)]
  stays = [stay("A", "standard", 1, 3), stay("B", "standard", 1, 3, priority: 1, volunteer: true)]
  situation = hotel_with(room_types, stays, inn_with([doubles(1)]))
  stdout = """
    Booking  Booked    Now                  Cost  Forced by   Why
    B        standard  upgraded to suite  300.00  2027-03-01  standard is oversold

    2 housed (1 upgraded), 0 relocated, 0 unresolved. Total cost: 300.00

    """
  expect_output("", situation, 0, stdout)
}

test "a volunteer goes first, whatever their priority and cost" with scenarios {
  stays = [stay("A", "standard", 1, 4, priority: 5, volunteer: true), stay("B", "standard", 1, 2)]
  situation = hotel_with([rooms("standard", 1)], stays, inn_with([doubles(1)]))
  stdout = """
    Booking  Booked    Now                          Cost  Forced by   Why
    A        standard  relocated to Inn (double)  300.00  2027-03-01  standard is oversold, and they volunteered

    1 housed (0 upgraded), 1 relocated, 0 unresolved. Total cost: 300.00

    """
  expect_output("", situation, 0, stdout)
}

test "two volunteers go before one other guest does, and no more than must" with scenarios {
  stays = [
    stay("A", "standard", 2, 4),
    stay("B", "standard", 1, 3, volunteer: true),
    stay("C", "standard", 3, 5, volunteer: true),
    stay("D", "standard", 5, 7, volunteer: true),
  ]

  situation = hotel_with([rooms("standard", 1)], stays, inn_with([doubles(2)]))
  stdout = """
    Booking  Booked    Now                          Cost  Forced by   Why
    B        standard  relocated to Inn (double)  200.00  2027-03-02  standard is oversold, and they volunteered
    C        standard  relocated to Inn (double)  200.00  2027-03-03  standard is oversold, and they volunteered

    2 housed (0 upgraded), 2 relocated, 0 unresolved. Total cost: 400.00

    """
  expect_output("", situation, 0, stdout)
}

test "volunteers count alike, so the cheaper one goes" with scenarios {
  stays = [
    stay("A", "standard", 1, 5, volunteer: true),
    stay("B", "standard", 1, 3, priority: 9, volunteer: true),
    stay("C", "standard", 1, 2),
  ]

  situation = hotel_with([rooms("standard", 2)], stays, inn_with([doubles(1)]))
  stdout = """
    Booking  Booked    Now                          Cost  Forced by   Why
    B        standard  relocated to Inn (double)  200.00  2027-03-01  standard is oversold, and they volunteered

    2 housed (0 upgraded), 1 relocated, 0 unresolved. Total cost: 200.00

    """
  expect_output("", situation, 0, stdout)
}

test "a volunteer keeps their rank in who is unresolved" with scenarios {
  stays = [
    stay("A", "standard", 1, 3, priority: 2, volunteer: true),
    stay("B", "standard", 1, 3, priority: 1),
    stay("C", "standard", 1, 3),
  ]

  situation = hotel_with([rooms("standard", 1)], stays, inn_with([doubles(1)]))
  stdout = """
    Booking  Booked    Now                          Cost  Forced by   Why
    A        standard  relocated to Inn (double)  200.00  2027-03-01  standard is oversold, and they volunteered
    C        standard  UNRESOLVED                   0.00  2027-03-01  standard is oversold

    1 housed (0 upgraded), 1 relocated, 1 unresolved. Total cost: 200.00

    """
  expect_output("", situation, 1, stdout)
}

test "a volunteer goes to free an upgrade for another guest" with scenarios {
  room_types = [rooms("standard", 1, [upgrade("suite", 20)]), rooms("suite", 1)]
  stays = [
    stay("A", "standard", 1, 3),
    stay("B", "standard", 1, 3, priority: 1),
    stay("C", "suite", 1, 3, priority: 2, volunteer: true),
  ]

  situation = hotel_with(room_types, stays, inn_with([doubles(1)]))
  stdout = """
    Booking  Booked    Now                          Cost  Forced by   Why
    B        standard  upgraded to suite           40.00  2027-03-01  standard is oversold
    C        suite     relocated to Inn (double)  200.00  2027-03-01  suite is needed for an upgrade, and they volunteered

    2 housed (1 upgraded), 1 relocated, 0 unresolved. Total cost: 240.00

    """
  expect_output("", situation, 0, stdout)
}

test "a volunteer returns like anybody else" with scenarios {
  stays = [stay("A", "standard", 1, 8, priority: 3, volunteer: true), stay("B", "standard", 1, 2)]
  situation = hotel_with([rooms("standard", 1)], stays, inn_with([doubles(1)]), return_cost: 25)
  stdout = """
    Booking  Booked    Now                                                       Cost  Forced by   Why
    A        standard  relocated to Inn (double), back 2027-03-02 in standard  125.00  2027-03-01  standard is oversold, and they volunteered

    1 housed (0 upgraded), 1 relocated (1 returning), 0 unresolved. Total cost: 125.00

    """
  expect_output("", situation, 0, stdout)
}

test "nights before today are never short" with scenarios {
  room_types = [rooms("standard", 1, closures: [closed(1, -3, 0)])]
  stays = [
    stay("A", "standard", -4, 0),
    stay("B", "standard", -1, 1, checked_in: true),
    stay("C", "standard", 0, 3, checked_in: true),
    stay("D", "standard", 3, 5, volunteer: true),
  ]

  situation = hotel_with(room_types, stays, inn_with([doubles(1)]))
  stdout = """
    No changes are needed.
    4 housed (0 upgraded), 0 relocated, 0 unresolved. Total cost: 0.00

    """
  expect_output("", situation, 0, stdout)
}

test "JSON names each cause, and a booking that's unresolved" with scenarios {
  room_types = [
    rooms("standard", 1, [upgrade("superior", 15)], [closed(1, 2, 2)]),
    rooms("superior", 1, [upgrade("suite", 40)]),
    rooms("suite", 1),
    rooms("family", 1, closures: [closed(1, 5, 5)]),
    rooms("studio", 1),
  ]

  stays = [
    stay("A", "standard", 1, 3),
    stay("B", "superior", 2, 4),
    stay("P1", "family", 5, 6, party: "pair"),
    stay("P2", "studio", 5, 7, party: "pair"),
    stay("Z", "family", 20, 21),
    stay("Y", "family", 20, 22, priority: 1),
  ]

  situation = hotel_with(room_types, stays, inn_with([doubles(2)]))
  expected = `{"outcomes":[{"booking":"A","placement":{"status":"housed","room_type":"superior"},`
    + `"change":{"cost":30.00,"night":"2027-03-02","full_room_type":"standard","cause":"oversold"}},`
    + `{"booking":"B","placement":{"status":"housed","room_type":"suite"},`
    + `"change":{"cost":80.00,"night":"2027-03-02","full_room_type":"superior","cause":"chain"}},`
    + `{"booking":"P1","placement":{"status":"relocated","hotel":"Inn","room_type":"double"},`
    + `"change":{"cost":100.00,"night":"2027-03-05","full_room_type":"family","cause":"oversold"}},`
    + `{"booking":"P2","placement":{"status":"relocated","hotel":"Inn","room_type":"double"},`
    + `"change":{"cost":200.00,"night":"2027-03-05","full_room_type":"family","cause":"party"}},`
    + `{"booking":"Z","placement":{"status":"unresolved"},`
    + `"change":{"cost":0.00,"night":"2027-03-20","full_room_type":"family","cause":"oversold"}},`
    + `{"booking":"Y","placement":{"status":"housed","room_type":"family"}}`
    + `],"total_cost":410.00,"is_surely_best":true}`
  expect_output("--json", situation, 1, "{json.pretty(expected)}\n")
}

test "each guest gets the cheapest nearby room that may replace theirs, over all their nights"
    with scenarios {
  room_types = [
    rooms("standard", 2, closures: [closed(1, 1, 2), closed(1, 2, 4)]),
    rooms("suite", 1, closures: [closed(1, 2, 2)]),
  ]

  twin = Offer { room_type: "twin", replaces: ["standard"], spare: [spare(2, 1, 9, 40)] }
  double = Offer { room_type: "double", spare: [spare(1, 1, 1, 90), spare(1, 2, 9, 150.5)] }
  king = Offer { room_type: "king", spare: [spare(1, 1, 9, 110.25)] }
  nearby = [
    Hotel { name: "Hostel", offers: [twin] },
    Hotel { name: "Inn", offers: [double] },
    Hotel { name: "Lodge", offers: [king] },
  ]

  stays = [stay("A", "standard", 2, 4), stay("B", "suite", 1, 3)]
  stdout = """
    Booking  Booked    Now                           Cost  Forced by   Why
    A        standard  relocated to Hostel (twin)   80.00  2027-03-02  standard is oversold
    B        suite     relocated to Lodge (king)   220.50  2027-03-02  suite is oversold

    0 housed (0 upgraded), 2 relocated, 0 unresolved. Total cost: 300.50

    """
  expect_output("", hotel_with(room_types, stays, nearby), 0, stdout)
}

test "a volunteer stays if they or their party have checked in, or a member didn't volunteer"
    with scenarios {
  stays = [
    stay("A", "standard", 0, 3, checked_in: true, volunteer: true),
    stay("B", "standard", 1, 3, party: "in", volunteer: true),
    stay("B2", "suite", 0, 3, party: "in", checked_in: true),
    stay("C", "standard", 1, 3, party: "pair", volunteer: true),
    stay("C2", "suite", 1, 3, priority: 2, party: "pair"),
    stay("E", "standard", 1, 3, priority: 1),
  ]

  situation = hotel_with([rooms("standard", 3), rooms("suite", 2)], stays, inn_with([doubles(5)]))
  stdout = """
    Booking  Booked    Now                          Cost  Forced by   Why
    E        standard  relocated to Inn (double)  200.00  2027-03-01  standard is oversold

    5 housed (0 upgraded), 1 relocated, 0 unresolved. Total cost: 200.00

    """
  expect_output("", situation, 0, stdout)
}

test "a checked-in guest is only upgraded if no arrival can be, whatever that costs"
    with scenarios {
  room_types = [
    rooms("standard", 1, [upgrade("suite", 20)]),
    rooms("suite", 1),
    rooms("single", 1, [upgrade("double", 5)], [closed(1, 2, 9)]),
    rooms("double", 1),
  ]

  stays = [
    stay("A", "standard", 0, 2, priority: 9, checked_in: true),
    stay("B", "standard", 1, 5),
    stay("C", "single", -4, 3, checked_in: true),
  ]

  stdout = """
    Booking  Booked    Now                  Cost  Forced by   Why
    B        standard  upgraded to suite   80.00  2027-03-01  standard is oversold
    C        single    upgraded to double  10.00  2027-03-02  single is oversold

    3 housed (2 upgraded), 0 relocated, 0 unresolved. Total cost: 90.00

    """
  expect_output("", hotel_with(room_types, stays), 0, stdout)
}

test "the table says so if there were too many plans to try" with scenarios {
  set_time_limit(120s)
  room_types = [rooms("standard", 60, closures: [closed(30, 2, 2)])]
  stays = List.filled_by(60, at => stay("g{at}", "standard", 1 + at % 2, 10 + at))
  prices: List<(Text, Price)> = [("double", 100), ("twin", 120), ("family", 140), ("studio", 160)]
  offers = prices.map(((room_type, price)) => Offer { room_type, spare: [spare(60, 1, 90, price)] })
  situation = hotel_with(room_types, stays, inn_with(offers), return_cost: 25)

  var stdout = "Booking  Booked    Now                                                       Cost  Forced by   Why\n"
  for at in 1..60 by 2 {
    stdout.add("g{at}".pad_end(9))
    stdout.add("standard  relocated to Inn (double), back 2027-03-03 in standard  125.00  ")
    stdout.add("2027-03-02  standard is oversold\n")
  }

  stdout.add("\n30 housed (0 upgraded), 30 relocated (30 returning), 0 unresolved. ")
  stdout.add("Total cost: 3750.00\n")
  stdout.add("This is the best plan that was found. There were too many to try them all.\n")
  expect_output("", situation, 0, stdout)
}

test "spare rooms or closures that can't be right are refused, with the night" with scenarios {
  offer = Offer { room_type: "double", spare: [spare(1, 1, 3, 80), spare(2, 3, 5, 90)] }
  twice = hotel_with([rooms("standard", 1)], [stay("A", "standard", 1, 3)], inn_with([offer]))
  room_types = [rooms("standard", 2, closures: [closed(2, 1, 3), closed(1, 3, 4)])]
  too_many = hotel_with(room_types, [stay("A", "standard", 8, 9)])
  with_tool(() => {
    expect run_command("", input: json.encode(twice))
      == refusal("hotel 'Inn' lists spare 'double' rooms twice for 2027-03-03")
    expect run_command("", input: json.encode(too_many))
      == refusal("room type 'standard' has more rooms closed on 2027-03-03 than it has")
  })
}
