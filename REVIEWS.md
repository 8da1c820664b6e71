# Reviews

## 2027-01-06

### Bugs, both fixed
1. **A party could be unresolved although a nearby hotel had room for all of it.** A tour of 40 that needed a mix of four room types was relocated by itself, but had no rooms as part of a busy hotel of 500.
2. **No other project could use the library.** `stet add` refused it.

### Gaps for the owner
The owner has since had the third and fourth mended, and accepted the rest as the rules in NOTES.md.
- **The search is limited.** Hotels were built with every room taken on every night, so that a plan for everybody was known. With 50 rooms and stays of up to three weeks, 4 of 20 relocated a guest whom upgrades could keep. With 25 rooms and the nearby hotels full too, 4 of 40 left a guest unresolved who could have a room.
- **Repairs that go floor by floor are slow.** 500 rooms over a month took 150 to 190 s, with 75 rooms of another type closed every three nights. A trial that cut repeated searches short took 63 s, but relocated 586 guests in place of 585, so it was left out.
- **An occupied room can be given away.** With one room that closes on a checked-in guest's seventh night, that guest is unresolved, and a guest who arrives tonight is housed in it, although there's room nearby.
- **One member can leave a whole party unresolved.** All 31 bookings were, for want of one accessible room.
- **A party stays here after its checked-in member leaves.** A member who arrives 19 days later is unresolved, although there's room nearby.
- **`checked_in` is accepted for an arrival in the future.**

### What the claims permit
They'd allow a panic on any input, the dearest nearby hotel, relocating a high rank in place of a low-ranking party, and missing any way that moves two other bookings or mixes a party's room types. README.md calls these only tested. The first bug was in that last gap.

### Tried, with no fault found
- 12,000 random hotels of 5 to 10 stays got the best plan, by a separate brute-force search. 3,000 of 20 to 89 stays got a plan with no panic.
- In 4,000 random hotels and 180 full ones, no checked-in guest was unresolved when those guests had a plan by themselves.
- Extreme dates, prices and priorities, control characters, damaged JSON, a folder as input, a full disk and a closed pipe.

## 2027-01-07

### Bugs, worst first, all since fixed
In each, one party could go nearby and everybody else could keep the room that they booked, but other guests lose theirs. The output does say that a better plan may exist. They're listed as bugs because staff would see the right plan at a glance. README.md also says that every better plan is ruled out if only a few guests have to move, and the second has been seen with just two rooms short.

Save this as hotels.py. `python3 hotels.py 1 | tmp/main` shows the first bug, and so on.

```python
import json, sys

def hotel(rooms, nights, party, party_nights, volunteer, short, offers, last_night, **more):
    def stay(id, room_type, nights, **more):
        return dict(id=id, room_type=room_type, arrival="2027-03-01", departure=f"2027-03-0{1 + nights}", **more)

    types = ["standard", "superior", "suite"]
    alone = [(t, i) for t in types for i in range(rooms - (party - short) * (t == "standard"))]
    spare = dict(first_night="2027-03-01", last_night=last_night, price_per_night=80)
    return dict(
        today="2027-03-01",
        room_types=[dict(name=t, rooms=rooms, upgrades=[dict(to=u) for u in types[i + 1 : i + 2]]) for i, t in enumerate(types)],
        stays=[stay(f"g{n}", t, nights(n), priority=i % 3) for n, (t, i) in enumerate(alone)]
        + [stay(f"p{n}", "standard", party_nights, party="p", volunteer=volunteer) for n in range(party)],
        nearby=[dict(name="Inn", offers=[dict(room_type=f"type{i}", spare=[dict(rooms=n, **spare)]) for i, n in enumerate(offers)])],
        **more,
    )

print(json.dumps({
    "1": hotel(50, lambda n: 1 if n < 20 else 2 + n % 3, 40, 1, False, 40, [40], "2027-03-01"),
    "2": hotel(50, lambda n: 1 + n % 4, 10, 1, True, 5, [5, 5], "2027-03-09"),
    "3": hotel(30, lambda n: 1 + n % 4, 8, 2, True, 8, [8], "2027-03-01", return_cost=25),
}[sys.argv[1]]))
```

1. **Guests are left with no bed, although sending one party nearby would house everybody.**
   - Input: 150 rooms are full, and a tour of 40 has booked one night on top of that. The inn has 40 rooms of one type, for that night only. Nobody volunteered.
   - Right answer: the tour goes to the inn for 3,200.00, and nobody is unresolved. The fewest unresolved is the first line of README.md's order.
   - What it did: it keeps the tour, relocates 20 others and leaves **20 unresolved**, while 20 of the inn's rooms stay empty. With the upgrades taken out of the input, it gives the right answer.
   - Also seen: 5 unresolved in 90 rooms with a tour of 20 that volunteered, and 21 in 200 rooms with stays of mixed dates.
2. **A party of volunteers stays and other guests are sent away, if the party needs two of the inn's room types.**
   - Input: 150 rooms are 5 short for one night. A party of 10, staying that night, have all volunteered. The inn has 5 rooms of each of two types.
   - Right answer: the party goes, for 800.00, and nobody else moves. The ticket says that volunteers go first, and NOTES.md that any number of them go before one other guest does.
   - What it did: it keeps the party, and **relocates 5 guests who didn't volunteer**. With the inn's 10 rooms as one type, it gives the right answer.
   - Also seen: a family of 4, in 10 of 10 hotels of 100 rooms over a week that were 2 short. A party of the lowest priority that didn't volunteer is kept in the same way, at the expense of higher ranks.
3. **A party of volunteers stays and other guests are sent away, if the party could only go with a return.**
   - Input: 90 rooms are 8 short for one night. A party of 8, staying two nights, have all volunteered. The inn has 8 rooms of one type, for the short night only, and `return_cost` is 25.
   - Right answer: the party goes for one night and returns, for 840.00, and nobody else moves, for the same reasons.
   - What it did: it keeps the party, and **relocates 8 guests who didn't volunteer**. With the upgrades taken out of the input, it gives the right answer.
   - Also seen: 22 of 240 hotels of 30 to 200 rooms, with up to three parties that had to return, sent the wrong guests. Each had parties of 4 or 8, and 3 of them left 2 to 6 guests unresolved.

### Gaps for the owner
- **Recording volunteers can cost somebody their bed.** In 8 of 400 hotels with parties, the plan with volunteers was worse in who is unresolved than the plan for the same hotel without them. Four had one more guest unresolved, such as 9 in place of 8 in 60 rooms. Nothing rules this out, as rule 13 does for `return_cost`. Should it be a rule?
- **Several volunteers can be missed when the nearby rooms only just suffice.** Hotels were built so that the volunteers fit nearby and everybody else fit as booked. All 307 with ample rooms nearby sent only volunteers. Of 293 with just enough, 27 sent other guests too. 25 of those had parties of volunteers, and may be the bugs above, but in two every volunteer travelled alone.
- **A small hotel can take a minute.** 200 rooms over a week took 62 s, with many couples, volunteers, returns and only 6 rooms nearby.

### What the claims permit
No claim ever asks for a party to be sent nearby to make room for somebody else, even to save them from having no bed. All three bugs are in that gap, which README.md now names.

### Tried, with no fault found
- 78,000 random hotels of 3 to 9 stays got the best plan, by a separate brute-force search of every line of the order, with volunteers, returns on every date, parties and held rooms. 1,600 of 15 to 70 stays got a plan with no panic, no overfilled room and the right total.
- 200 rooms with a priority for each guest, 12 room types, 8 inns with nightly prices or stays of 90 nights, and 100 rooms over a year, each took under 25 s. 500 rooms with too few nearby took up to 82 s.
- A `volunteer` that's null, a number, text or given twice, odd prices and dates, a byte-order mark, wide and control characters, two documents in one input, a link, a pipe, and the program's own output as its input.

## 2027-01-07, second review

The code hadn't changed since the review above. This one looked at how good the plans are in hotels with no parties, volunteers or returns.

### Bugs, worst first, both since fixed
In each, the output says that a better plan may exist, and no proved rule is broken. They're listed as bugs because staff would see the right plan at a glance, and the program finds as good a one itself when given only part of the input. Each also happens with five or fewer guests to move, where README.md says that every better plan is ruled out.

Save this as closure.py. It makes a full hotel of 100 rooms in April, and `python3 closure.py 3 | tmp/main` closes 3 standard rooms for three nights. The word `may` after the number adds four bookings in May. They share no night, room type or nearby room with those in April.

```python
import json, sys

def stay(id, room_type, arrival, departure, month=4, **more):
    return dict(id=id, room_type=room_type, arrival=f"2027-0{month}-{arrival:02}", departure=f"2027-0{month}-{departure:02}", **more)

def rooms(count, first, last, **more):
    return dict(rooms=count, first_night=f"2027-{first}", last_night=f"2027-{last}", **more)

types = [
    dict(name="standard", rooms=60, upgrades=[dict(to="superior", cost_per_night=20)], closures=[rooms(int(sys.argv[1]), "04-01", "04-03")]),
    dict(name="superior", rooms=30, upgrades=[dict(to="suite", cost_per_night=20)]),
    dict(name="suite", rooms=10),
]
turnovers = [[1, 2, 4], [1, 3, 5], [1, 5], [1, 2, 3, 6]]
stays = [
    stay(f"{t['name']}{i}-{arrival}", t["name"], arrival, departure)
    for t in types for i in range(t["rooms"]) for arrival, departure in zip(turnovers[i % 4], turnovers[i % 4][1:])
]
spare = [rooms(50, "04-01", "04-09", price_per_night=80)]
if "may" in sys.argv:
    types += [dict(name="family", rooms=1), dict(name="studio", rooms=1)]
    stays += [stay("Abara", "studio", 1, 10, 5), stay("Berg", "studio", 7, 13, 5)]
    stays += [stay("Chen", "family", 1, 7, 5, priority=1), stay("Diaz", "family", 4, 13, 5)]
    spare += [rooms(1, "05-01", "05-08", price_per_night=50), rooms(2, "05-09", "05-15", price_per_night=120)]
print(json.dumps(dict(today="2027-04-01", room_types=types, stays=stays, nearby=[dict(name="Inn", offers=[dict(room_type="double", spare=spare)])])))
```

1. **A small conflict in one month spoils the plan for another: up to twice as many guests are sent away, or one has no bed.**
   - Input: `closure.py 2 may`. Two rooms close in April, and two other rooms are double-booked in May.
   - Right answer: 4 are relocated, for 1,520.00. The months have nothing in common, so each should get the plan that it gets alone. `closure.py 2` relocates 2, `closure.py 0 may` relocates 2, and both are reported as surely the best.
   - What it did: it **relocates 6**. In April it sends two short stays away for each closed room, where one long stay would do. `closure.py 10 may` **relocates 20 where 12 would do**.
   - With `closure.py 20 may`, it's May that suffers: **Diaz is unresolved**, although everybody has a bed if Berg and Chen go to the inn, as they do in `closure.py 0 may`.
   - Also seen: the same four bookings were added to 100 random full hotels of 30 to 200 rooms. In 88 of them, more of the other guests were relocated, at worst 42 in place of 20, and in one Diaz was unresolved. Conflicts that do this may be rare: it depends on the dates of the four, and even on their order in the input.
2. **Guests are upgraded for nothing, and guests of a type that isn't short are sent away to make room for them.**
   - Input: `closure.py 3`. Only standard rooms are short, everybody has the same priority, and the inn has plenty of room.
   - Right answer: three standard guests go to the inn for 960.00, and nobody else moves. No upgrade can save a relocation, since the hotel is full. README.md's order then asks for the lowest cost, and rule 7 says that nobody is moved without need.
   - What it did: it **upgrades 8 guests and still relocates 3, for 1,220.00**. Those who go had booked two superior rooms and a suite. With the upgrades taken out of the input, it gives the right answer.
   - `closure.py 10` makes 22 such upgrades, and costs 3,860.00 in place of 3,200.00. With `nearby` taken out, it still pays for the 22, and leaves superior and suite guests with no bed, without housing one guest more.
   - Also seen: this one is common. 76 of 300 random full hotels of 30 to 200 rooms, with a tenth of the rooms closed, got a dearer plan than with no upgrades permitted, and kept nobody more. They had up to 38 such upgrades, and cost up to 20% more. 67 of them were among the 194 in which all guests had one priority.

### Gaps for the owner
The owner has since had the first mended.
- **Many bookings with the same dates can double the number with no bed.** Take 10 standard rooms that may be upgraded to 10 superior ones, and nothing nearby. Ten bookings want standard for the nights of March 1–2, and ten for March 1. At a higher priority, ten want superior for March 2–5, and ten for March 1–2. The plan leaves 20 unresolved. Giving up the superior stays of March 1–2 would leave 10. With nine of everything, the program finds that plan. Of 20,000 small hotels that were multiplied by 30, 12 did worse in who is unresolved than 30 copies of the small plan, and 12 in who is relocated. Is that within the limited search that you accepted?
- **Groups that stay for weeks are slow with returns.** 80 rooms over three months took two minutes.

### What the claims permit
A change counts as needed if taking it back alone would overfill a room. So any number of changes pass if they're only needed because of each other, as in the second bug. Nothing claims that one long stay goes in place of two short ones, as in the first.

### Tried, with no fault found
- 1,000 hotels of one room type and 20 to 200 rooms lost just as many guests of each rank as an exact minimum-cost flow does.
- 12,000 hotels of 10 to 60 stays got a plan with no panic. They had circular upgrades, types with no rooms, `replaces`, held rooms, parties, volunteers and returns. Shuffling every list in 3,000 smaller ones never beat a plan that was called surely the best.
- In 300 hotels of checked-in guests who only fit through chains of upgrades, nobody was unresolved.
- With no volunteers, 500 hotels printed the same as the program did before that ticket. In 1,100, `volunteer` changed nothing for guests who had checked in, or whose party had.
- 48,000 stays over a year, 30,000 past stays, a whole hotel closed for a night, a party of 250 and 30 nearby hotels each took under 5 s.
- Empty lists, the largest room counts, a stay from year 1 to 9999, prices with exponents or near the limit, and one name used for a hotel and a room type.
