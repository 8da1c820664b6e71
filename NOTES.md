# Notes

README.md has the input, the order of preference, which defines a guest's rank, and the limits of the search.

## Rules that must always hold
These hold at every size, even when the search is limited.

1. No room type, here or nearby, holds more bookings than it has rooms open or spare, on any night from `today` on. A guest who returns counts nearby before that date, and here from it on.
2. A guest who has checked in is never sent to another hotel.
3. A guest only gets the room type that they booked, or one that staff permitted in its place. One who needs an accessible room is never given any other kind.
4. Every booking appears exactly once, as housed, relocated or unresolved. Unless it's unresolved, it has one room type in one hotel for all the nights that it has left, or else it returns. It then has at least one night in one nearby room type, and all the rest, at least one, in one room type here. So nobody is sent away after a night here. Nobody returns without a `return_cost`, or with `no_return`.
5. If one member of a party is relocated, all who have a night left go to the same hotel. If it returns, it does so on one date, after every member's first night, with all who haven't left by then. If it isn't relocated, each member is housed or unresolved by themselves. So on any night, the members who have a room are in one hotel.
6. An unresolved guest who has checked in *holds* a room of the type that they booked, on every night that they have left. Only another checked-in guest who booked that type may be housed in their place. Anybody else, even one who returns or is upgraded, only gets the type if a room is open beyond those that are taken or held. In the rules below, a held room isn't free to them, and giving it to them counts as overfilling its type.
7. A booking has a change exactly if it isn't housed as booked, and the total is the sum of their costs. A change costs its listed price for each night that's left, and nothing if the booking is unresolved. A return costs the nearby price for the nights away, `return_cost`, and any upgrade's price for the nights here.
8. Each change was forced. Nobody moves if everybody fits as booked, even a volunteer. Undoing a change would overfill the room type that it names, on the night that it names, where a relocated party's changes are undone together. If the cause is `party`, the guest is relocated, and that type and night are another member's. Otherwise they're the guest's own, and the cause is `oversold` if more of the type were sold than are open, and `chain` if not.
9. Nobody is relocated, even with a return, who *has room* here, which means that one room type that they may have is free for their whole stay. Nor is anybody who would have room after one of these moves:
   - Another guest here takes another permitted room type.
   - A guest with no party and of lower rank goes nearby, unless the relocated guest volunteered.
   - A volunteer of any rank goes nearby, with or without a return, unless the relocated guest volunteered too. That volunteer has no party, or is the only one in it with a night left.
   - A guest who returns changes their room type on one side of the return, or has no party and stays away altogether.
10. Nobody is unresolved who has room, here or nearby, or would have after one of the changes below. Nearby rooms don't count for a guest who has checked in, or whose party has begun to.
    - One other booking changes room type within its hotel, or has no party and changes hotels, whatever its rank.
    - The guests of lower rank give up their rooms. One who has checked in would still hold the type that they booked, so this is tried both with and without those who were upgraded. As a result, a checked-in guest is only unresolved if, on one of their nights, their type is filled by others who booked it and have checked in.
11. Rules 9 and 10 apply like this to a party that hasn't begun to check in:
    - It has room if its members all fit as booked, or all in one room type. The one booking that moves may be a member.
    - Once relocated, it counts as one guest with the rank of its highest member, and only gives up its rooms as a whole, on both sides of a return. To send a guest of lower rank nearby in its place, it only ranks by the members who didn't volunteer. One volunteer goes before a party of two or more, even if they all volunteered.
    - If a member is unresolved, rule 10 holds for that member alone, at their own rank, with the rooms here. It also holds for the whole party, here or nearby, at the rank of its highest unresolved member.
12. A guest with no party isn't left unresolved or away if a permitted return, using only free rooms, would give them a bed or cost less.
13. Chains of upgrades are tried before anybody is relocated.
14. Permitting upgrades never gets a worse plan than permitting none, and giving `return_cost` never gets a worse one than leaving it out.
15. Sets of bookings that share no night and no party each get as good a plan as they would alone.
16. If everybody else fits as booked once one party goes nearby, in any rooms that it may have, with or without a return, the plan is no worse than that one. A guest who travels alone counts as a party.

## Other rules
- Time gives way to rules 15 and 16, and a guest's room is worth minutes of waiting. So each set of bookings gets the work that it would get alone, and the searches for upgrades and for a party's rooms have no overall limit.
- An unresolved guest with no party also gets a return that fits once the guests of lower rank give up their rooms.
- A guest who doesn't need an accessible room may have one, but yields it to one who does, unless they've checked in. If none can be found here or nearby, the booking that needs one is unresolved. A volunteer who needs one still goes first if there's one nearby.
- A guest who has checked in may be upgraded, since their own floor may be the one that closes. They're only unresolved if the guests who have checked in don't fit even by themselves.
- A checked-in guest may be upgraded although they could have a held room, if that gives an arrival a room. That upgrade names a night that's only short with the held room counted.
- `checked_in` is believed even before the day of arrival. `volunteer` changes nothing for a guest who has checked in, or whose party has begun to.
- One member's yes doesn't speak for their party. So a volunteer stays if their party would take along somebody who didn't volunteer and needn't go.
- A party is only relocated at another guest's expense if that leaves fewer unresolved by rank, or as many and fewer parties divided. So its lowest member may be unresolved while a guest of higher rank has one of the nearby rooms that the party would need.
- A party that has begun to check in counts like any other among those that are partly housed and partly unresolved.
- A party may return once its `no_return` member has left, on that member's day of departure or later. The member just stays nearby, like any other who leaves by then.
- A guest who was due before `today`, but hasn't checked in, hasn't had a night here. They may be relocated, and may return from the day after `today`.
- Upgrades don't add up: permitting standard to superior and superior to suite doesn't let a standard guest have a suite. It lets a superior guest move up to make room.
- Nights before `today` need no room and cost nothing. A stay that's over is listed as housed, unchanged, and no longer counts as part of its party.
- If several nights forced a change, it names the earliest of those that explain most: with no upgrade free either, and then oversold. A checked-in guest's is one that's short even without the held rooms, if there is one. The cause is only `party` if the guest's own room is free. For a guest who returns, the night is chosen over the whole stay, so it may be one that they spend here in an upgrade.
- The table says that a relocated guest volunteered, and `--json` doesn't.
- Rooms are counted by type, and room numbers aren't assigned. Closures that overlap add up.
- Prices are in one currency, with at most two decimal places, and may be 0. No refund or lost revenue is counted. Names are compared exactly.
- The whole input is refused for an unknown or repeated field, a repeated name, an unknown room type, an upgrade to the same type, more rooms closed than exist, two entries of spare rooms for one night, a guest who needs an accessible room but booked another kind, or prices so large that a total could overflow.
- The same input always gets the same plan.
