# Overbooked hotel nights

When a hotel has sold more rooms than it has, this program decides which guests keep their room type, which are upgraded and which are relocated to a nearby hotel. It lists each change, its cost and the night that forced it. A booking for which it finds no room is listed as *unresolved*. It's a library, with a small command that drives it.

## Running it

In this hotel, three guests have booked a standard room for March 2, when one of the two is closed. The suite is free, and an inn has a room to spare. Run this from the project's folder:

```sh
stet build -o tmp/overbooked
tmp/overbooked <<'END'
{
  "today": "2027-03-01",
  "room_types": [
    {"name": "standard", "rooms": 2, "upgrades": [{"to": "suite", "cost_per_night": 40}],
      "closures": [{"rooms": 1, "first_night": "2027-03-02", "last_night": "2027-03-02"}]},
    {"name": "suite", "rooms": 1}
  ],
  "stays": [
    {"id": "Abara", "room_type": "standard", "arrival": "2027-03-01", "departure": "2027-03-05", "checked_in": true},
    {"id": "Berg", "room_type": "standard", "arrival": "2027-03-02", "departure": "2027-03-04", "priority": 1},
    {"id": "Chen", "room_type": "standard", "arrival": "2027-03-02", "departure": "2027-03-03"}
  ],
  "nearby": [{"name": "Inn", "offers": [{"room_type": "double", "spare": [
    {"rooms": 1, "first_night": "2027-03-01", "last_night": "2027-03-07", "price_per_night": 89.50}
  ]}]}]
}
END
```

```text
Booking  Booked    Now                         Cost  Forced by   Why
Berg     standard  upgraded to suite          80.00  2027-03-02  standard is oversold
Chen     standard  relocated to Inn (double)  89.50  2027-03-02  standard is oversold

2 housed (1 upgraded), 1 relocated, 0 unresolved. Total cost: 169.50
```

You can also name a file, as in `tmp/overbooked examples/floor-closure.json`, and add `--json` to get every booking's outcome as JSON. The command exits with 0 if everybody has a room, 1 if a booking is unresolved, 2 for bad input and 3 if output was lost.

To call it from your own Stet project, run `stet add THIS_FOLDER/src hotel/overbooking` and write `import hotel/overbooking`. Then `overbooking.resolve(situation)` takes a [Situation](src/overbooking/situation.stet) and returns a [Plan](src/overbooking/plan.stet), or fails with a [Mistake](src/overbooking/mistakes.stet). It does no input or output. [examples/library.stet](examples/library.stet) shows a call.

## The input

Fields in brackets are optional.

| Object | Fields |
|-|-|
| the whole | `today` (the first night to plan), `room_types`, `stays`, [`nearby`], [`return_cost`] |
| a room type | `name`, `rooms`, [`accessible`], [`closures`], [`upgrades`] |
| a closure | `rooms`, `first_night`, `last_night` |
| an upgrade | `to`, [`cost_per_night`] |
| a stay, for one room | `id`, `room_type`, `arrival`, `departure`, [`priority`] (higher is moved later, 0 by default), [`party`], [`checked_in`], [`needs_accessible`], [`no_return`], [`volunteer`] |
| a nearby hotel | `name`, `offers` |
| an offer | `room_type`, `spare`, [`accessible`], [`replaces`] (which of our room types, all by default) |
| spare rooms | `rooms`, `first_night`, `last_night`, `price_per_night` |

Stays with the same `party` are only relocated together. Once a member has checked in, the whole party stays here, whatever their dates. To let a later arrival go nearby, leave out its `party`.

If you give `return_cost`, the price of fetching one booking back, a relocated guest may *return*: they spend just their first nights nearby, and the rest here. The outcome's `back` then has the date and the room type. A stay with `no_return` never returns. [one-short-night.json](examples/one-short-night.json) is an example.

A `volunteer` wouldn't mind going nearby. When somebody has to go, volunteers go first, whatever their priority or cost. [volunteer.json](examples/volunteer.json) is an example.

## Which plan it prefers

Guests are ranked by whether they've checked in, then by whether they need an accessible room, and then by priority. Each line of this list outweighs all those below it.

1. The fewest unresolved bookings of the highest rank, then of the next rank, and so on. Each member of a party counts at their own rank.
2. The fewest parties that are partly housed and partly unresolved.
3. The fewest relocated bookings that didn't volunteer, by rank in the same way. A guest who returns counts as one.
4. The fewest relocated volunteers, all counted alike, whether or not they return.
5. The fewest upgrades of guests who have checked in, since they'd have to repack.
6. The lowest cost.
7. The fewest returning bookings, and then the fewest nights away among them.
8. The fewest upgrades, given to the guests of highest priority. Returning to an upgrade counts as one.

## How far it searches

Bookings that share no night and no party are planned as separate sets. The program usually finds the best plan for each and rules out every better one. With a floor closed, 500 rooms over a month or 3,000 over a week take about a second.

It may run out of work if most guests are in parties and nearby rooms are scarce, if one party has hundreds of bookings, or if returns are allowed and stays last for weeks. It then falls back on a limited search, which takes a few seconds for 200 rooms and a minute or more for 500. Many hard sets of bookings, or a very large party, take longer.

If it couldn't rule out every better plan, the output says so, and `is_surely_best` is false. The plan still keeps the rules in [NOTES.md](NOTES.md), but it has these limits:

- A better plan may exist, even one that leaves fewer guests unresolved, relocates fewer or divides fewer parties.
- A party, or several volunteers, may stay although they should go, if somebody else would have to move as well.
- Some upgrades may only make room for each other.
- Recording volunteers can change how many guests are unresolved when nearby rooms run out, for better or worse.
- With prices in the trillions, the search for a party's rooms may give up, since its sums outgrow 64 bits.

## What's proved, and what's only tested

Each plan is **checked on every call**. It's proved that `resolve` only returns a plan that passed [the check](src/overbooking/checks/audit.stet), and that such a plan keeps rules 1 to 12 in [NOTES.md](NOTES.md), which has their exact wording. In short:

- No room type, here or nearby, holds more bookings than it has rooms on any night.
- Every booking appears exactly once, as housed, relocated or unresolved.
- A guest who has checked in is never relocated. If they're unresolved, their room isn't given to an arrival.
- A guest only gets a room that staff permitted, and an accessible one if they need it.
- A party that's relocated goes to one hotel, and any return is on one date. Nobody is sent away after a night here.
- Each change has its listed price, and names a night that would be short without it. A relocated party's changes count together in that.
- Nobody is unresolved while a room that they may have is free here for their whole stay. A guest with no party isn't relocated either if there's such a room, or if one of a few simple moves by another booking would free one.

The search itself isn't proved. If it broke one of those rules, `resolve` would panic. These things are **only tested**:

- Valid input gets a plan, with no panic.
- The plan is the best when `is_surely_best` says so. Small random hotels are compared with every possible plan.
- The limited search finds longer chains of upgrades, keeps to the order of ranks, sends several volunteers before one other guest, divides few parties and fits a party into a mix of room types. It finds the best plan for at least 99% of the small hotels that it's tested on.
- Permitting upgrades or returns never makes a plan worse, separate sets do as well as they would alone, and no plan is worse than sending just one party nearby. These are rules 14 to 16.
- The right night is named if several are short, and an unresolved guest gets a return that fits once lower ranks give up their rooms.
- The command reads its input, refuses mistakes and prints the plan correctly. Scripts work out each printed change again, for hotels of up to about 5,000 bookings.

`stet prove` checks the proofs, and `stet test --scripts` runs the tests. [AGENTS.md](AGENTS.md) says where to find things in the code.
