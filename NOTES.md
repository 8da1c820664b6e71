# Notes

## Open questions about the spec
- **May a required accessible room be lost when there is none to give?** If no accessible room can be found here or nearby, the booking is unresolved. It's never put in another kind of room. A guest who has checked in isn't turned out to free one, even if they don't need it.
- **May part of a party be unresolved?** No: a party is housed, relocated or unresolved as a whole, even if that leaves rooms empty. But once a member has checked in, the party stays here, and only the members who don't fit are unresolved.
- **May a guest who has checked in be upgraded, or unresolved?** Upgraded, yes, since their own floor may be the one that closes. Unresolved only if the guests who have checked in don't fit even by themselves.
- **Does priority outweigh numbers?** Yes: any number of guests move before one of higher priority does. But anybody who may be relocated is, if that saves another guest from having no room at all.
- **May a stay be split?** No: a booking has one room type in one hotel for all the nights that it has left.

## Rules that must always hold
1. No room type, here or nearby, holds more bookings than it has rooms on any night.
2. A guest who has checked in is never sent to another hotel.
3. A guest who needs an accessible room is never given any other kind.
4. Every booking appears exactly once, as housed, relocated or unresolved.
5. A party is never split between hotels.
6. A guest only gets the room type that they booked, or one that staff permitted in its place.
7. Nobody is moved without need: chains of upgrades are tried first, and each change names a night that forced it.
