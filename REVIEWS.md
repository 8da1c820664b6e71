# Reviews

## 2027-01-06

### Bugs, both fixed
1. **A party could be unresolved although a nearby hotel had room for all of it.** A tour of 40 that needed a mix of four room types was relocated by itself, but had no rooms as part of a busy hotel of 500.
2. **No other project could use the library.** `stet add` refused it.

### Gaps for the owner
The owner has since had the third and fourth mended, and accepted the rest as the rules in NOTES.md.
- **The search is limited.** Hotels were built with every room taken on every night, so that a plan for everybody was known. With 50 rooms and stays of up to three weeks, 4 of 20 relocated a guest whom upgrades could keep. With 25 rooms and the nearby hotels full too, 4 of 40 left a guest unresolved who could have a room.
- **Repairs that go floor by floor are slow.** 500 rooms over a month took 150 to 190 s, with 75 rooms of another type closed every three nights. A trial that cut repeated searches short took 63 s, but relocated 586 guests in place of 585, so it was left out.
- **An occupied room can be given away.** With one room that closes on a checked-in guest's seventh night, that guest is unresolved, and a guest who arrives tonight is housed in it, although there's room nearby.
- **One member can leave a whole party unresolved.** All 31 bookings were, for want of one accessible room.
- **A party stays here after its checked-in member leaves.** A member who arrives 19 days later is unresolved, although there's room nearby.
- **`checked_in` is accepted for an arrival in the future.**

### What the claims permit
They'd allow a panic on any input, the dearest nearby hotel, relocating a high rank in place of a low-ranking party, and missing any way that moves two other bookings or mixes a party's room types. README.md calls these only tested. The first bug was in that last gap.

### Tried, with no fault found
- 12,000 random hotels of 5 to 10 stays got the best plan, by a separate brute-force search. 3,000 of 20 to 89 stays got a plan with no panic.
- In 4,000 random hotels and 180 full ones, no checked-in guest was unresolved when those guests had a plan by themselves.
- Extreme dates, prices and priorities, control characters, damaged JSON, a folder as input, a full disk and a closed pipe.
