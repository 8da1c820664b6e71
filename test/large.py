#!/usr/bin/env python3
"""Runs the built program on hotels of a real size, where it can't try every plan."""
import collections
import datetime
import json
import os
import random
import subprocess
import time

SHARES = {"standard": 50, "superior": 25, "deluxe": 13, "junior": 7, "suite": 5}
TYPES = list(SHARES)


def day(number):
    return str(datetime.date(2027, 3, 1) + datetime.timedelta(number))


def full_hotel(rooms, nights, undersold_share):
    """Every room is taken on every night, but a share of its guests booked the type below."""
    rng = random.Random(rooms)
    room_types, stays = [], []
    for level, name in enumerate(TYPES):
        count = rooms * SHARES[name] // 100
        upgrades = [{"to": to, "cost_per_night": 10} for to in TYPES[level + 1 : level + 2]]
        room_types.append({"name": name, "rooms": count, "upgrades": upgrades})
        for _ in range(count):
            arrival = -rng.randrange(3)
            while arrival < nights:
                departure = arrival + rng.choice([1, 1, 2, 2, 3, 3, 4, 5, 7])
                is_undersold = level > 0 and rng.random() < undersold_share
                stays.append({
                    "id": f"b{len(stays)}",
                    "room_type": TYPES[level - 1] if is_undersold else name,
                    "arrival": day(arrival),
                    "departure": day(departure),
                    "priority": rng.choice([0, 0, 0, 1, 2]),
                    "checked_in": arrival < 0,
                    "party": f"p{arrival}-{rng.randrange(9)}" if rng.random() < 0.1 else None,
                })
                arrival = departure

    rng.shuffle(stays)
    spare = {"rooms": rooms // 10, "first_night": day(0), "last_night": day(nights + 7)}
    nearby = [
        {"name": name, "offers": [{"room_type": "twin", "spare": [{**spare, "price_per_night": price}]}]}
        for name, price in [("Inn", 80), ("Lodge", 95)]
    ]
    return {"today": day(0), "room_types": room_types, "stays": stays, "nearby": nearby}


def run(situation, *options):
    started = time.monotonic()
    command = [os.environ["PROGRAM"], *options]
    ended = subprocess.run(command, input=json.dumps(situation), capture_output=True, text=True)
    print(f"{len(situation['stays'])} bookings took {time.monotonic() - started:.1f} s")
    assert ended.returncode == 0, (ended.returncode, ended.stderr)
    return ended.stdout


def relocated(situation):
    outcomes = json.loads(run(situation, "--json"))["outcomes"]
    assert [each["booking"] for each in outcomes] == [stay["id"] for stay in situation["stays"]]
    pairs = zip(situation["stays"], outcomes)
    return [stay for stay, outcome in pairs if outcome["placement"]["status"] == "relocated"]


def chains_of_upgrades_keep_everybody():
    assert relocated(full_hotel(rooms=500, nights=30, undersold_share=0.3)) == []


def a_closed_floor_moves_guests_of_low_priority_and_no_more_than_it_must():
    situation = full_hotel(rooms=300, nights=14, undersold_share=0)
    situation["room_types"][0]["closures"] = [
        {"rooms": 25, "first_night": day(4), "last_night": day(4)}
    ]
    moved = relocated(situation)
    assert collections.Counter(stay["priority"] for stay in moved) == {0: 25}, moved
    assert run(situation).endswith("There were too many to try them all.\n")


def a_conference_moves_as_one_party():
    situation = full_hotel(rooms=300, nights=7, undersold_share=0)
    situation["room_types"][0]["closures"] = [
        {"rooms": 25, "first_night": day(6), "last_night": day(6)}
    ]
    situation["nearby"][1]["offers"][0]["spare"][0]["rooms"] = 300
    for stay in situation["stays"]:
        stay["party"] = None if stay["checked_in"] else "conference"
    assert relocated(situation) == [stay for stay in situation["stays"] if stay["party"]]


chains_of_upgrades_keep_everybody()
a_closed_floor_moves_guests_of_low_priority_and_no_more_than_it_must()
a_conference_moves_as_one_party()
