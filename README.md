# Overbooked hotel nights

A library that decides which guests keep their room type, which are upgraded and which move to another hotel, and a small command that drives it. It lists each change, its cost and the night that forced it.

## The command

    stet build -o tmp/overbooked
    tmp/overbooked examples/floor-closure.json

```text
Booking  Booked    Now                                  Cost  Forced by   Why
Chen     standard  relocated to Harbour Inn (double)  179.00  2027-03-03  standard is oversold
Diaz     superior  upgraded to suite                   80.00  2027-03-03  superior is needed for an upgrade
Evans-1  standard  upgraded to superior                30.00  2027-03-03  standard is oversold

5 housed (2 upgraded), 1 relocated, 0 unresolved. Total cost: 289.00
```

With no file, it reads standard input. `--json` prints every booking's outcome. It exits with 0 if everybody has a room, 1 if a booking is unresolved, 2 for bad input and 3 if output was lost.

The input is JSON, as in [the example](examples/floor-closure.json). Fields in brackets are optional.

| Object | Fields |
|-|-|
| the whole | `today` (the first night to plan), `room_types`, `stays`, [`nearby`] |
| a room type | `name`, `rooms`, [`accessible`], [`closures`], [`upgrades`] |
| a closure | `rooms`, `first_night`, `last_night` |
| an upgrade | `to`, [`cost_per_night`] |
| a stay, for one room | `id`, `room_type`, `arrival`, `departure`, [`priority`] (higher is moved later, 0 by default), [`party`], [`checked_in`], [`needs_accessible`] |
| a nearby hotel | `name`, `offers` |
| an offer | `room_type`, `spare`, [`accessible`], [`replaces`] (which of our room types, all by default) |
| spare rooms | `rooms`, `first_night`, `last_night`, `price_per_night` |

## The library

`overbooking.resolve(situation)` takes a [Situation](src/overbooking/situation.stet) and returns a [Plan](src/overbooking/plan.stet), or fails with a [Mistake](src/overbooking/mistakes.stet). It does no input or output. [examples/library.stet](examples/library.stet) calls it.

## Which plan it prefers

Guests are ranked by whether they've checked in, then by whether they need an accessible room, and then by priority. Each line outweighs all those below it.

1. The fewest unresolved bookings of the highest rank, then of the next rank, and so on.
2. The fewest relocated bookings, by rank in the same way.
3. The fewest upgrades of guests who have checked in, since they'd have to repack.
4. The lowest cost.
5. The fewest upgrades, given to the guests of highest priority.

If only a few guests have to move, it rules out every better plan. Otherwise its search is limited, and the output says so (`is_surely_best` is false): a better plan may exist, even one that moves fewer guests. With a floor closed, 200 rooms over two weeks take a few seconds, 500 rooms over a month about ten, and 3,000 rooms over a week about half a minute.

## What's proved, and what's tested

These rules are **checked on every call**. It's proved that `resolve` only returns a plan that passed the check, and that such a plan keeps them. The search itself isn't proved: if it broke one, `resolve` would panic.

- No room type, here or nearby, holds more bookings than it has rooms open or spare, on any night from `today` on.
- A guest who has checked in is never relocated.
- A guest who needs an accessible room is never given another kind.
- Every booking appears exactly once, as housed, relocated or unresolved.
- If one member of a party is relocated, all who have a night left go to the same hotel.
- A guest only gets the type that they booked, a permitted upgrade, or a nearby room that may replace it.

A plan that left everybody unresolved would keep those rules too. The rest is **only tested**:

- That the plan is the best, by comparing it with every possible plan for small random hotels.
- That chains of upgrades come before relocation in large ones, on a full hotel of 500 rooms in which everybody can be kept.
- The costs, the nights that forced each change, and that a party is unresolved as a whole, against a night-by-night model.
- Reading the input, refusing mistakes in it, and printing the plan.
