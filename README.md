# Overbooked hotel nights

A library that decides which guests keep their room type, which are upgraded and which move to another hotel, and a small command that drives it. It lists each change, its cost and the night that forced it.

## The command

    stet build -o tmp/overbooked
    tmp/overbooked examples/floor-closure.json

```text
Booking  Booked    Now                                  Cost  Forced by   Why
Chen     standard  relocated to Harbour Inn (double)  179.00  2027-03-03  standard is oversold
Diaz     superior  upgraded to suite                   80.00  2027-03-03  superior is needed for an upgrade
Evans-1  standard  upgraded to superior                30.00  2027-03-03  standard is oversold

5 housed (2 upgraded), 1 relocated, 0 unresolved. Total cost: 289.00
```

With no file, it reads standard input. `--json` prints every booking's outcome. It exits with 0 if everybody has a room, 1 if a booking is unresolved, 2 for bad input and 3 if output was lost.

The input is JSON, as in [the example](examples/floor-closure.json). Fields in brackets are optional.

| Object | Fields |
|-|-|
| the whole | `today` (the first night to plan), `room_types`, `stays`, [`nearby`], [`return_cost`] |
| a room type | `name`, `rooms`, [`accessible`], [`closures`], [`upgrades`] |
| a closure | `rooms`, `first_night`, `last_night` |
| an upgrade | `to`, [`cost_per_night`] |
| a stay, for one room | `id`, `room_type`, `arrival`, `departure`, [`priority`] (higher is moved later, 0 by default), [`party`], [`checked_in`], [`needs_accessible`], [`no_return`], [`volunteer`] |
| a nearby hotel | `name`, `offers` |
| an offer | `room_type`, `spare`, [`accessible`], [`replaces`] (which of our room types, all by default) |
| spare rooms | `rooms`, `first_night`, `last_night`, `price_per_night` |

Once a member of a party has checked in, nobody in that party is relocated, whatever their dates. To free a later arrival to go nearby, leave out its `party`.

## Bringing a guest back

Give `return_cost`, the price of fetching one booking back, and a relocated guest may spend just their first nights nearby. They have all the rest here, in the type that they booked or a permitted upgrade. It may be 0, and without it nobody returns. A stay with `"no_return": true` never does.

    tmp/overbooked examples/one-short-night.json

```text
Booking  Booked    Now                                                       Cost  Forced by   Why
Abara    standard  relocated to Inn (double), back 2027-03-02 in standard  125.00  2027-03-01  standard is oversold

2 housed (0 upgraded), 1 relocated (1 returning), 0 unresolved. Total cost: 125.00
```

In [that example](examples/one-short-night.json), Abara's week costs one night at the inn and the return. The date is their first night here. With `--json`, the placement is `relocated`, followed by `"back": {"date": "2027-03-02", "room_type": "standard"}`, and the library's Outcome has the same `back`.

A party returns on one date, after every member's first night. Members who leave by then just stay nearby, and all the others return. So it can't return while a `no_return` member has a night left.

## Sending volunteers first

Give a stay `"volunteer": true` if the guest wouldn't mind going nearby. When somebody has to go, volunteers go first, whatever their priority or cost, and two go before one other guest does.

    tmp/overbooked examples/volunteer.json

```text
Booking  Booked    Now                          Cost  Forced by   Why
Abara    standard  relocated to Inn (double)  300.00  2027-03-01  standard is oversold, and they volunteered

1 housed (0 upgraded), 1 relocated, 0 unresolved. Total cost: 300.00
```

In [that example](examples/volunteer.json), Abara goes although Berg has a lower priority and would cost less. Only the table mentions that they volunteered, and `--json` doesn't.

Upgrades are still tried before a volunteer goes, and a volunteer keeps their usual rank for upgrades and for who is left unresolved. They cost the same as anybody else, and may return in the same way. Each member of a party counts by their own answer, and the party still only goes as a whole. A volunteer who has checked in is never relocated.

## The library

In your own project, run `stet add THIS_FOLDER/src hotel/overbooking`, and write `import hotel/overbooking`. That one module names all the types.

`overbooking.resolve(situation)` takes a [Situation](src/overbooking/situation.stet) and returns a [Plan](src/overbooking/plan.stet), or fails with a [Mistake](src/overbooking/mistakes.stet). It does no input or output. [examples/library.stet](examples/library.stet) calls it.

## Which plan it prefers

Guests are ranked by whether they've checked in, then by whether they need an accessible room, and then by priority. Each line outweighs all those below it.

1. The fewest unresolved bookings of the highest rank, then of the next rank, and so on. Each member of a party counts at their own rank.
2. The fewest parties that are partly housed and partly unresolved.
3. The fewest relocated bookings that didn't volunteer, by rank in the same way. A guest who returns counts as one.
4. The fewest relocated volunteers, all counted alike, whether or not they return.
5. The fewest upgrades of guests who have checked in, since they'd have to repack.
6. The lowest cost.
7. The fewest returning bookings, and then the fewest nights away among them.
8. The fewest upgrades, given to the guests of highest priority. Returning to an upgrade counts as one.

## How far it searches

Bookings that share no night and no party are planned separately. For each set, it first counts how many bookings of each kind should take each choice. That usually finds the best plan and rules out every better one: with a floor closed, 500 rooms over a month or 3,000 over a week take about a second, even with returns.

Counting has a limit on its work. How many guests have to move doesn't decide whether that's enough. It tends to run out if most guests are in parties and nearby rooms are scarce, if one party has hundreds of bookings, or if returns are allowed and the stays last for weeks. A limited search then moves guests a few at a time. That takes a few seconds for 200 rooms and a minute or more for 500, and each such set of bookings takes its own time.

Unless every better plan was ruled out, the output says so (`is_surely_best` is false). These hold even then:

- No plan is better by one of the simple moves below.
- If everybody else fits as booked once one party goes nearby, in any rooms that it may have, with or without a return, the plan is no worse than that one. That search has no limit on its work. It only gives up if its sums outgrow 64 bits, which prices in the trillions could cause.
- Sets of bookings that share no night and no party each get as good a plan as they would alone.
- Permitting upgrades never gets a worse plan than permitting none, and giving `return_cost` never gets a worse one than leaving it out.

And these limits remain:

- Many hard sets of bookings, or a very large party, take longer.
- A better plan may exist, even one that leaves fewer guests unresolved or relocates fewer.
- A party may stay although it should go, if somebody else would have to move as well. So may several volunteers.
- Some upgrades may only make room for each other, if the plan still beats the one that's found with none.
- More parties may be divided than must be.
- Recording volunteers can change how many guests are unresolved when nearby rooms run out, for better or worse.

## What's proved, and what's tested

The rules below are **checked on every call**, at every size. It's proved that `resolve` only returns a plan that passed [the check](src/overbooking/checks/audit.stet), and that such a plan keeps them. The search itself isn't proved: if it broke one, `resolve` would panic.

Rooms and guests:

- No room type, here or nearby, holds more bookings than it has rooms open or spare, on any night from `today` on. A guest who returns counts nearby before the date, and here from it on.
- A guest who has checked in is never relocated.
- A guest who has checked in but is unresolved *holds* a room of the type that they booked, on every night that they have left. Only another checked-in guest who booked that type may be housed in their place. Anybody else gets the type only if a room is open beyond those that are taken or held. Below, a room that's held isn't free, and giving it away counts as overfilling its type.
- A guest who needs an accessible room is never given another kind.
- Every booking appears exactly once, as housed, relocated or unresolved.
- If one member of a party is relocated, all who have a night left go to the same hotel.
- A guest only gets the type that they booked, a permitted upgrade, or a nearby room that may replace it.
- A guest who isn't unresolved has one room on each night that they have left, and is never sent away after a night here.
- A guest only returns if `return_cost` is given and they don't have `no_return`. They have at least one night on each side of the date, and the rules above hold for both rooms.
- A party returns on one date, after each member's first night, with all who haven't left by then. On any night, the members who have a room are all in one hotel.

The changes:

- A booking has a change exactly if it isn't housed in the type that was booked.
- Each cost is the listed price for the nights that are left, or nothing if the booking is unresolved. For a return it's the nearby price for the nights away, `return_cost`, and any upgrade's price for the nights here. `total_cost` is their sum.
- Taking a change back would overfill the room type that it names, on the night that it names. A party that was relocated is taken back together, and anybody else alone.
- If the cause is `oversold` or `chain`, those are the guest's own type and night, and it's `oversold` exactly if more of that type were sold than are open. If it's `party`, the guest is relocated, and they're another member's.

Who moves. Here a guest *has room* if one room type that they may have is free for their whole stay, and a guest who returns counts as relocated. Nearby rooms don't count for a guest who has checked in, or whose party has begun to.

- If everybody fits in the room that they booked, nobody moves, whoever volunteered.
- Nobody is relocated who has room here, or would have after **one** of these moves:
  - Another guest here takes another permitted room type.
  - A guest with no party and of lower rank goes nearby. This doesn't count if the relocated guest volunteered.
  - A volunteer of any rank goes nearby, with or without a return. That volunteer has no party, or is the only one in it with a night left. This doesn't count if the relocated guest volunteered too.
  - A guest who returns changes their room type on one side of the return, or has no party and stays away altogether.
- Nobody, in a party or not, is unresolved while they have room here.
- Nobody is unresolved who has room nearby, or would have room here or nearby after **one** other booking had moved. That booking may change room type within its hotel. If it has no party, it may also change hotels, whatever its rank.
- Nobody is unresolved who would have room, here or nearby, if the guests of lower rank gave up theirs. A checked-in guest who did so would still hold the type that they booked, so this is checked both with and without those who were upgraded.
- A guest who has checked in is only unresolved if, on one of their nights, the type that they booked is filled by others who booked it and have checked in.
- A guest with no party isn't unresolved if they have a permitted return that only uses free rooms, and isn't away at a higher cost than any such return.

A party that hasn't begun to check in only goes nearby, or comes back, as a whole. So those rules apply to it like this:

- The party has room if its members all fit in the types that they booked, or all in one type. The one booking that moves may be a member.
- A relocated party counts as one guest, with the rank of its highest member. To send a guest of lower rank nearby in its place, it only ranks by the members who didn't volunteer. One volunteer goes before a party of two or more, even if they all volunteered.
- If a member is unresolved, the rules hold for that member alone, at their own rank, with the rooms here. They also hold for the whole party, here or nearby, at the rank of its highest unresolved member.

**The proof stops there.** It doesn't cover the lowest cost, other mixes of rooms for a party, or chains that move two or more other bookings. Nor does it cover sending a party nearby to make room for somebody else, even a party of volunteers. Nor does it compare the plan with that for any other input.

The rest is **only tested**:

- That valid input gets a plan, with no panic. The search ends by trying each of the moves above, and that step is tested from careless plans of random hotels. The checks on who moves are also compared with a night-by-night model.
- Longer chains of upgrades, on 170 small hotels that are full on every night and on one of 500 rooms, in all of which everybody can be kept. The limited search may miss one elsewhere.
- That a party that lacks rooms here is relocated if it only fits in a mix of a nearby hotel's room types, on 300 parties of up to 69 bookings, and on 60 of them when some members could be housed here.
- That the plan is the best when `is_surely_best` says so, by comparing it with every possible plan for random hotels of six stays, and of five with returns. Counting is also compared with the search that tries every plan, on hotels of nine stays, and its arithmetic with trying every number.
- That the plan is no worse than sending one party nearby, on full hotels with a party of up to 41 that just fits in three room types. For parties of four and hotels of six stays, its rooms are compared with every other mix.
- That separate sets of bookings get as good a plan as alone, on years of twelve separate months.
- That permitting upgrades never gets a worse plan, on full hotels of 50 rooms, with too little work allowed for counting.
- That giving `return_cost` never gets a worse plan, on hotels of 70 stays, and on three of 50 rooms with counting turned off.
- That many bookings with the same dates do no harm: 800 small hotels, multiplied by twelve, do no worse than twelve copies of their own plans.
- That a guest with no party isn't unresolved if they could return once the guests of lower rank gave up their rooms. The search ends by trying that too, but the check doesn't look for it.
- Returns in the limited search, run by itself. It finds the best plan for at least 297 of 300 hotels of ten stays, of each of the four sorts below, and returns 60 parties that only fit in a mix of a nearby hotel's room types.
- The order of ranks in the limited search, run by itself. It keeps just the right guests in hotels of 150 to 200 stays where no two have the same rank, and that have one night or no upgrades. It finds the best plan for at least 498 of 500 hotels of six stays, of each of four sorts: mixed, mostly checked in, mostly parties and with many volunteers.
- That several volunteers, or a party of them, go before one other guest does, and that no more go than must. Besides the small hotels above, that's tried on hotels of up to 300 rooms.
- That few parties are divided. The limited search divides none in hotels of 125 stays where enough guests of the same rank travel alone, but elsewhere it may divide more than it must.
- Which night is named if several are short, and that a `party` guest's own room is free.
- Reading the input, refusing mistakes in it, and printing the plan. test/large.py and test/volunteers.py work out each printed change again for hotels of up to about 5,000 bookings.
