# Notes

## Rules that must always hold
1. No room type, here or nearby, holds more bookings than it has rooms on any night, on either side of a return.
2. A guest who has checked in is never sent to another hotel.
3. A guest who needs an accessible room is never given any other kind.
4. Every booking appears exactly once, as housed, relocated or unresolved.
5. If one member of a party is relocated, all who have a night left go to the same hotel. If it returns, it does so on one date, after every member's first night, with all who haven't left by then. So on any night, the members who have a room are in one hotel. If it isn't relocated, each is housed or unresolved by themselves, and none is unresolved while a room that they may have is free here for their whole stay.
6. A guest only gets the room type that they booked, or one that staff permitted in its place.
7. Nobody is moved without need: chains of upgrades are tried first, and each change names a night that forced it. At every size:
   - Nobody moves if everybody fits as booked, and nobody goes just because they volunteered.
   - Taking any change back would overfill the room type that it names, on the night that it names.
   - Nobody is relocated or unresolved if a room is free for them, or if moving one other booking would free one. README.md lists the moves that count. A guest who returns counts as relocated.
8. Nobody is unresolved who would have a room if the guests of lower rank gave up theirs. Each member of a party counts at their own rank, but a relocated party only gives up its rooms whole, on both sides of a return, as its highest member. A member also has room if the whole party fits as booked or all in one room type, here or nearby.
9. Every booking that's moved has a change, and no other has. Each cost is the listed price, and the total is their sum.
10. The room of an unresolved guest who has checked in is never given to an arrival, or as an upgrade. They hold a room of the type that they booked on every night that they have left, and only another checked-in guest who booked that type may be housed in their place. In rules 7 and 8 a held room counts as taken, except against those guests and its holder.
11. A guest who isn't unresolved has exactly one room on each night that they have left, and is never sent away after a night here. One who returns has at least one night in one nearby room type, and then at least one in one room type here. Nobody returns without a `return_cost`, or with `no_return`.
12. At every size, a guest with no party isn't left unresolved or away if a permitted return, using only free rooms, would give them a bed or cost less.
13. Giving `return_cost` never gets a worse plan than leaving it out.
14. At every size, a guest with no party who didn't volunteer isn't relocated if one volunteer could go in their place, freeing a room for their whole stay. That volunteer may go for their own whole stay or with a return.
15. Sets of bookings that share no night and no party each get as good a plan as they would alone.
16. If everybody else fits as booked once one party goes nearby, in any rooms that it may have, with or without a return, the plan is no worse than that one. A guest who travels alone counts as a party.
17. Permitting upgrades never gets a worse plan than permitting none.

## Other rules
- The search is limited in a hotel with too many plans to rule out. Rules 7, 8 and 12 to 17 say what holds at every size. Beyond that it does its best, and `is_surely_best` says whether it ruled out every better plan.
- Time gives way to rules 15 and 16, and a guest's room is worth minutes of waiting. So each set of bookings gets the work that it would get alone, and the searches for upgrades and for a party's rooms have no overall limit.
- If no accessible room can be found here or nearby, the booking that needs one is unresolved. A guest who has checked in isn't turned out to free one, even if they don't need it.
- A guest who has checked in may be upgraded, since their own floor may be the one that closes. They're only unresolved if the guests who have checked in don't fit even by themselves.
- When somebody has to go nearby, any number of volunteers go before one other guest does, whatever their rank or cost. Volunteers all count alike in that, and keep their rank for upgrades and for who is unresolved. Upgrades are still tried first, even those of guests who have checked in.
- One member's yes doesn't speak for their party. Each member counts by their own answer, and the party still only goes as a whole. So a volunteer stays if their party would take along somebody who didn't volunteer and needn't go.
- `volunteer` changes nothing for a guest who has checked in, or whose party has begun to.
- Otherwise priority outweighs numbers: any number of guests move before one of higher priority does. But anybody who may be relocated is, if that saves another guest from having no room at all.
- A booking that doesn't return has one room type in one hotel for all the nights that it has left.
- In rules 7 and 8, the room that a guest might have had is one for their whole stay. But an unresolved guest with no party also gets a return that fits once the guests of lower rank give up their rooms.
- A party may return once its `no_return` member has left, on that member's day of departure or later. The member just stays nearby, like any other who leaves by then.
- A guest who was due before `today`, but hasn't checked in, hasn't had a night here. They may be relocated, and may return from the day after `today`.
- The nights away come first, even if the short night is late in the stay. A guest who returns is an arrival on that date, so they can't have a held room.
- A party is only relocated at another guest's expense if that leaves fewer unresolved by rank, or as many and fewer parties divided. So its lowest member may be unresolved while a guest of higher rank has one of the nearby rooms that the party would need.
- A checked-in guest may be upgraded although they could have a holder's room, if that gives an arrival a room. Every checked-in guest of the type, housed or holding, counts before an arrival gets one. That upgrade names a night that's only short with the held room counted.
- `checked_in` is believed even before the day of arrival, so that guest is never relocated.
- Once a member of a party has checked in, the party stays here, even the members who arrive after the others have left.
- Upgrades don't add up: permitting standard to superior and superior to suite doesn't let a standard guest have a suite. It lets a superior guest move up to make room.
- Nights before `today` need no room and cost nothing. A stay that's over is listed as housed, unchanged, and no longer counts as part of its party.
- A change costs its price for each night that's left. A return costs the nearby price for the nights away, `return_cost` for each booking that comes back, and any upgrade's price for the nights here. No refund or lost revenue is counted, and an unresolved booking costs nothing.
- Rooms are counted by type. Room numbers aren't assigned.
- A guest who doesn't need an accessible room may have one, but yields it to one who does, unless they've checked in. A volunteer who needs one still goes first if there's an accessible room nearby.
- The night that forced a change is one on which the booked type has too few rooms left in the final plan. If there are several, it's the earliest of those that explain most: with no upgrade free either, and then oversold. A checked-in guest's is one that's short even without the held rooms, if there is one. For a guest who is only relocated with their party, it's another member's night. For a guest who returns it's chosen over the whole stay, so it may be a night that they spend here in an upgrade.
- A party that has begun to check in counts like any other among those that are partly housed and partly unresolved.
- Closures that overlap add up.
- The whole input is refused for an unknown or repeated field, a repeated name, an unknown room type, an upgrade to the same type, more rooms closed than exist, two entries of spare rooms for one night, a guest who needs an accessible room but booked another kind, or prices so large that a total could overflow.
- Prices are in one currency, with at most two decimal places. Names are compared exactly.
- The same input always gets the same plan.
