# Notes

## Open questions about the spec
- **How far must the search go before it relocates a guest?** Ruling out every chain of upgrades can take too long in a large hotel. So rules 7 and 8 say what has to hold at every size. Beyond that the search does its best, here and in the answers below, and `is_surely_best` says whether it ruled out every better plan. In a hotel that's full on every night, it does sometimes relocate a guest who could stay, or leave one unresolved who could have a room (REVIEWS.md).
- **Is a guest's room worth minutes of waiting?** Yes: the search for upgrades has no overall limit. With one, the slowest hotels would take about a minute in place of three, and now and then one more guest would be relocated.
- **May a required accessible room be lost when there is none to give?** If no accessible room can be found here or nearby, the booking is unresolved. It's never put in another kind of room. A guest who has checked in isn't turned out to free one, even if they don't need it.
- **May part of a party be unresolved?** No: a party is housed, relocated or unresolved as a whole, even if that leaves rooms empty, as when one member can't get an accessible room. But once a member has checked in, the party stays here, and only the members who don't fit are unresolved, even if they arrive after the others have left and there's room nearby.
- **May a guest who has checked in be upgraded, or unresolved?** Upgraded, yes, since their own floor may be the one that closes. Unresolved only if the guests who have checked in don't fit even by themselves.
- **Does priority outweigh numbers?** Yes: any number of guests move before one of higher priority does. But anybody who may be relocated is, if that saves another guest from having no room at all.
- **May a stay be split?** No: a booking has one room type in one hotel for all the nights that it has left.
- **May a guest be checked in before the day that they arrive?** Yes: `checked_in` is believed, so they're never relocated. It could be refused as a mistake instead.

## Rules that must always hold
1. No room type, here or nearby, holds more bookings than it has rooms on any night.
2. A guest who has checked in is never sent to another hotel.
3. A guest who needs an accessible room is never given any other kind.
4. Every booking appears exactly once, as housed, relocated or unresolved.
5. A party is never split between hotels, and is only unresolved in part once a member has checked in.
6. A guest only gets the room type that they booked, or one that staff permitted in its place.
7. Nobody is moved without need: chains of upgrades are tried first, and each change names a night that forced it. At every size:
   - Nobody moves if everybody fits as booked.
   - Taking any change back would overfill the room type that it names, on the night that it names.
   - Nobody is relocated or unresolved if a room is free for them, or if moving one other booking would free one. README.md lists the moves that count.
8. Nobody is unresolved who would have a room if the guests of lower rank gave up theirs. A party ranks as its highest member, and has room if it fits as booked or all in one room type.
9. Every booking that's moved has a change, and no other has. Each cost is the listed price, and the total is their sum.
10. The room of an unresolved guest who has checked in is never given to an arrival, or as an upgrade. They hold a room of the type that they booked on every night that they have left, and only another checked-in guest who booked that type may be housed in their place. In rules 7 and 8 a held room counts as taken, except against those guests and its holder.

## Other rules
- Upgrades don't add up: permitting standard to superior and superior to suite doesn't let a standard guest have a suite. It lets a superior guest move up to make room.
- Nights before `today` need no room and cost nothing. A stay that's over is listed as housed, unchanged, and no longer counts as part of its party.
- A change costs its price for each night that's left. No refund or lost revenue is counted, and an unresolved booking costs nothing.
- Rooms are counted by type. Room numbers aren't assigned.
- A guest who doesn't need an accessible room may have one, but yields it to one who does, unless they've checked in.
- The night that forced a change is one on which the booked type has too few rooms left in the final plan. If there are several, it's the earliest of those that explain most: with no upgrade free either, and then oversold. A checked-in guest's is one that's short even without the held rooms, if there is one. For a guest who only moves with their party, it's another member's night.
- Closures that overlap add up.
- The whole input is refused for an unknown or repeated field, a repeated name, an unknown room type, an upgrade to the same type, more rooms closed than exist, two entries of spare rooms for one night, a guest who needs an accessible room but booked another kind, or prices so large that a total could overflow.
- Prices are in one currency, with at most two decimal places. Names are compared exactly.
- The same input always gets the same plan.
