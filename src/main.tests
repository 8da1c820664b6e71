// These tests run the real main on a simulated machine.
import server/scenarios { CommandResult, run_command }

const two_for_one = `
  {
    "today": "2027-03-01",
    "room_types": [{"name": "single", "rooms": 1}],
    "stays": [
      {"id": "a", "room_type": "single", "arrival": "2027-03-01", "departure": "2027-03-03", "priority": 1},
      {"id": "b", "room_type": "single", "arrival": "2027-03-02", "departure": "2027-03-04"}
    ],
    "nearby": [{"name": "Inn", "offers": [{"room_type": "twin", "spare": [
      {"rooms": 1, "first_night": "2027-03-01", "last_night": "2027-03-09", "price_per_night": 80.25}
    ]}]}]
  }
  `

fn with_tool(scene: fn()) {
  scenarios.run(main, autostart: false, files: [("in.json", two_for_one)], scene)
}

fn run_changed(from: Str, to: Str) -> CommandResult {
  run_command("", input: two_for_one.replace(from, to))
}

fn refusal(message: Str) -> CommandResult {
  CommandResult { exit_code: 2, stderr: "overbooked: {message}\n" }
}

test "the changes are listed with their cost and night" with scenarios {
  with_tool(() => {
    stdout = """
      Booking  Booked  Now                        Cost  Forced by   Why
      b        single  relocated to Inn (twin)  160.50  2027-03-02  single is oversold

      1 housed (0 upgraded), 1 relocated, 0 unresolved. Total cost: 160.50

      """
    expect run_command("in.json") == CommandResult { stdout }
    expect run_command("-", input: two_for_one) == CommandResult { stdout }
  })
}

test "JSON has every booking" with scenarios {
  with_tool(() => {
    expected = `{"outcomes":[{"booking":"a","placement":{"status":"housed","room_type":"single"}},`
      + `{"booking":"b","placement":{"status":"relocated","hotel":"Inn","room_type":"twin"},`
      + `"change":{"cost":160.50,"night":"2027-03-02","full_room_type":"single","cause":"oversold"}}`
      + `],"total_cost":160.50,"is_surely_best":true}`
    expect run_command("in.json --json") == CommandResult { stdout: "{json.pretty(expected)}\n" }
  })
}

test "a hotel that has room says so" with scenarios {
  with_tool(() => {
    totals = "2 housed (0 upgraded), 0 relocated, 0 unresolved. Total cost: 0.00"
    expect run_changed(`"rooms": 1}`, `"rooms": 2}`)
      == CommandResult { stdout: "No changes are needed.\n{totals}\n" }
  })
}

test "an unresolved booking makes the exit code 1" with scenarios {
  with_tool(() => {
    ended = run_changed("2027-03-09", "2027-03-01")
    expect ended.exit_code == 1 and ended.stdout.contains("b        single  UNRESOLVED")
  })
}

test "a name can't put control characters on the terminal" with scenarios {
  with_tool(() => {
    expect run_changed(`"Inn"`, `"I\u001bn\nn"`).stdout.contains("relocated to I�n�n (twin)")
  })
}

test "bad input is refused, with where and why" with scenarios {
  with_tool(() => {
    expect run_command("x") == refusal(`"x": no such file or folder`)
    expect run_changed(`"id": "b"`, `"id": "a"`) == refusal("booking 'a' is listed twice")
    expect run_changed("2027-03-04", "2027-03-02")
      == refusal(`"stays[1]": departure must be after arrival`)
    expect run_changed("80.25", "-1")
      == refusal(`"nearby[0].offers[0].spare[0].price_per_night": can't be negative`)
    expect run_changed(`"priority": 1`, `"needs_acessible": true`).exit_code == 2
  })
}

test "the cost of a return is checked like any other price" with scenarios {
  with_tool(() => {
    expect run_changed(`"today"`, `"return_cost": 0, "today"`).exit_code == 0
    expect run_changed(`"today"`, `"return_cost": -1, "today"`)
      == refusal(`"return_cost": can't be negative`)
    expect run_changed(`"today"`, `"return_cost": 0.001, "today"`).exit_code == 2
    expect run_changed(`"today"`, `"return_cost": 90000000000000000, "today"`)
      == refusal("the prices are too large to add up")
  })
}

test "damaged input is refused or planned, and never panics" (position: u16, new_byte: u8?) {
  var input = copy two_for_one.bytes
  index = Int(position) % input.size
  if new_byte is some(byte) { input[index] = byte } else { input.truncate(index) }
  situation = json.decode_strict<Situation>(input) catch _ { return }
  plan = overbooking.resolve(situation) catch _ { return }
  expect plan.outcomes.size == 2
}
