"""Makes hotels of a real size, and runs the built program on them."""
import datetime
import decimal
import json
import os
import random
import subprocess
import time

import recount

SHARES = {"standard": 50, "superior": 25, "deluxe": 13, "junior": 7, "suite": 5}
TYPES = list(SHARES)


def day(number):
    return str(datetime.date(2027, 3, 1) + datetime.timedelta(number))


def full_hotel(rooms, nights, undersold_share, shares=SHARES, seed=None):
    """Every room is taken on every night, but a share of its guests booked the type below."""
    rng = random.Random(rooms if seed is None else seed)
    room_types, stays = [], []
    for level, name in enumerate(TYPES):
        count = rooms * shares[name] // 100
        upgrades = [{"to": to, "cost_per_night": 10} for to in TYPES[level + 1 : level + 2]]
        room_types.append({"name": name, "rooms": count, "upgrades": upgrades})
        for _ in range(count):
            arrival = -rng.randrange(3)
            while arrival < nights:
                departure = arrival + rng.choice([1, 1, 2, 2, 3, 3, 4, 5, 7])
                is_undersold = level > 0 and rng.random() < undersold_share
                stays.append({
                    "id": f"b{len(stays)}",
                    "room_type": TYPES[level - 1] if is_undersold else name,
                    "arrival": day(arrival),
                    "departure": day(departure),
                    "priority": rng.choice([0, 0, 0, 1, 2]),
                    "checked_in": arrival < 0,
                    "party": f"p{arrival}-{rng.randrange(9)}" if rng.random() < 0.1 else None,
                })
                arrival = departure

    rng.shuffle(stays)
    spare = {"rooms": rooms // 10, "first_night": day(0), "last_night": day(nights + 7)}
    nearby = [
        {"name": name, "offers": [{"room_type": "twin", "spare": [{**spare, "price_per_night": price}]}]}
        for name, price in [("Inn", 80), ("Lodge", 95)]
    ]
    return {"today": day(0), "room_types": room_types, "stays": stays, "nearby": nearby}


def closure(rooms, first, last):
    return {"rooms": rooms, "first_night": day(first), "last_night": day(last)}


def closed_floor(rooms, nights, closed, undersold_share=0):
    """A full hotel, with a closure of its standard rooms."""
    situation = full_hotel(rooms, nights, undersold_share)
    situation["room_types"][0]["closures"] = [closed]
    return situation


def run(situation, *options, exit_code=0):
    started = time.monotonic()
    command = [os.environ["PROGRAM"], *options]
    ended = subprocess.run(command, input=json.dumps(situation), capture_output=True, text=True)
    print(f"{len(situation['stays'])} bookings took {time.monotonic() - started:.1f} s")
    assert ended.returncode == exit_code, (ended.returncode, ended.stderr)
    return ended.stdout


def checked_plan(situation, exit_code=0):
    plan = json.loads(run(situation, "--json", exit_code=exit_code), parse_float=decimal.Decimal)
    recount.check_plan(situation, plan)
    return plan


def with_status(situation, plan, status):
    pairs = zip(situation["stays"], plan["outcomes"])
    return [stay for stay, outcome in pairs if outcome["placement"]["status"] == status]


def relocated(situation):
    return with_status(situation, checked_plan(situation), "relocated")


def returning(plan):
    return [outcome for outcome in plan["outcomes"] if "back" in outcome]
