#!/usr/bin/env python3
"""Runs the built program on hotels of a real size, where it can't try every plan."""
import collections
import datetime
import decimal
import json
import os
import random
import subprocess
import sys
import time

sys.path.insert(0, os.path.join(os.path.dirname(__file__), "helpers"))
import recount

SHARES = {"standard": 50, "superior": 25, "deluxe": 13, "junior": 7, "suite": 5}
TYPES = list(SHARES)


def day(number):
    return str(datetime.date(2027, 3, 1) + datetime.timedelta(number))


def full_hotel(rooms, nights, undersold_share, shares=SHARES, seed=None):
    """Every room is taken on every night, but a share of its guests booked the type below."""
    rng = random.Random(rooms if seed is None else seed)
    room_types, stays = [], []
    for level, name in enumerate(TYPES):
        count = rooms * shares[name] // 100
        upgrades = [{"to": to, "cost_per_night": 10} for to in TYPES[level + 1 : level + 2]]
        room_types.append({"name": name, "rooms": count, "upgrades": upgrades})
        for _ in range(count):
            arrival = -rng.randrange(3)
            while arrival < nights:
                departure = arrival + rng.choice([1, 1, 2, 2, 3, 3, 4, 5, 7])
                is_undersold = level > 0 and rng.random() < undersold_share
                stays.append({
                    "id": f"b{len(stays)}",
                    "room_type": TYPES[level - 1] if is_undersold else name,
                    "arrival": day(arrival),
                    "departure": day(departure),
                    "priority": rng.choice([0, 0, 0, 1, 2]),
                    "checked_in": arrival < 0,
                    "party": f"p{arrival}-{rng.randrange(9)}" if rng.random() < 0.1 else None,
                })
                arrival = departure

    rng.shuffle(stays)
    spare = {"rooms": rooms // 10, "first_night": day(0), "last_night": day(nights + 7)}
    nearby = [
        {"name": name, "offers": [{"room_type": "twin", "spare": [{**spare, "price_per_night": price}]}]}
        for name, price in [("Inn", 80), ("Lodge", 95)]
    ]
    return {"today": day(0), "room_types": room_types, "stays": stays, "nearby": nearby}


def run(situation, *options, exit_code=0):
    started = time.monotonic()
    command = [os.environ["PROGRAM"], *options]
    ended = subprocess.run(command, input=json.dumps(situation), capture_output=True, text=True)
    print(f"{len(situation['stays'])} bookings took {time.monotonic() - started:.1f} s")
    assert ended.returncode == exit_code, (ended.returncode, ended.stderr)
    return ended.stdout


def checked_plan(situation, exit_code=0):
    plan = json.loads(run(situation, "--json", exit_code=exit_code), parse_float=decimal.Decimal)
    recount.check_plan(situation, plan)
    return plan


def with_status(situation, plan, status):
    pairs = zip(situation["stays"], plan["outcomes"])
    return [stay for stay, outcome in pairs if outcome["placement"]["status"] == status]


def relocated(situation):
    return with_status(situation, checked_plan(situation), "relocated")


def chains_of_upgrades_keep_everybody():
    assert relocated(full_hotel(rooms=500, nights=30, undersold_share=0.3)) == []


def small_hotels_with_no_room_to_spare_keep_everybody():
    for seed in range(20):
        shares = dict.fromkeys(TYPES, 20)
        assert relocated(full_hotel(25, 14, undersold_share=0.4, shares=shares, seed=seed)) == []


def a_closed_floor_moves_guests_of_low_priority_and_no_more_than_it_must():
    situation = full_hotel(rooms=300, nights=14, undersold_share=0)
    situation["room_types"][0]["closures"] = [
        {"rooms": 25, "first_night": day(4), "last_night": day(4)}
    ]
    moved = relocated(situation)
    assert collections.Counter(stay["priority"] for stay in moved) == {0: 25}, moved
    assert run(situation).endswith("There were too many to try them all.\n")


def conference(rooms_nearby):
    """Every arrival is in one party, and 25 rooms close for a night."""
    situation = full_hotel(rooms=300, nights=7, undersold_share=0)
    situation["room_types"][0]["closures"] = [
        {"rooms": 25, "first_night": day(6), "last_night": day(6)}
    ]
    situation["nearby"][1]["offers"][0]["spare"][0]["rooms"] = rooms_nearby
    for stay in situation["stays"]:
        stay["party"] = None if stay["checked_in"] else "conference"
    return situation


def a_conference_moves_as_one_party():
    situation = conference(rooms_nearby=300)
    assert relocated(situation) == [stay for stay in situation["stays"] if stay["party"]]


def a_conference_that_fits_in_no_hotel_loses_just_the_rooms_that_close():
    situation = conference(rooms_nearby=299)
    plan = checked_plan(situation, exit_code=1)
    assert with_status(situation, plan, "relocated") == []
    assert [stay["priority"] for stay in with_status(situation, plan, "unresolved")] == [0] * 25


def with_too_few_rooms_nearby_the_lowest_ranks_go_without():
    situation = full_hotel(rooms=200, nights=10, undersold_share=0.1)
    standard = situation["room_types"][0]
    standard["accessible"] = True
    standard["closures"] = [{"rooms": 30, "first_night": day(1), "last_night": day(5)}]
    for hotel in situation["nearby"]:
        spare = hotel["offers"][0]["spare"][0]
        hotel["offers"][0]["spare"] = [
            {**spare, "rooms": 4, "last_night": day(2)},
            {**spare, "rooms": 5, "first_night": day(3), "price_per_night": 101.25},
        ]
    for stay in situation["stays"][::10]:
        stay["needs_accessible"] = stay["room_type"] == "standard"

    plan = checked_plan(situation, exit_code=1)
    recount.check_table(situation, plan, run(situation, exit_code=1))
    assert len(with_status(situation, plan, "relocated")) >= 10
    for stay in with_status(situation, plan, "unresolved"):
        assert not stay["checked_in"] and not stay.get("needs_accessible"), stay
        assert stay["priority"] == 0, stay


def occupied_rooms_are_held_when_most_of_the_hotel_closes():
    situation = full_hotel(rooms=200, nights=10, undersold_share=0.1)
    standard, superior = situation["room_types"][:2]
    standard["closures"] = [{"rooms": 85, "first_night": day(1), "last_night": day(2)}]
    superior["closures"] = [{"rooms": 40, "first_night": day(0), "last_night": day(1)}]
    unresolved = with_status(situation, checked_plan(situation, exit_code=1), "unresolved")
    assert sum(stay["checked_in"] for stay in unresolved) >= 10


def returning(plan):
    return [outcome for outcome in plan["outcomes"] if "back" in outcome]


def returns_give_beds_when_the_inns_only_have_the_short_nights():
    situation = full_hotel(rooms=200, nights=14, undersold_share=0.1)
    situation["room_types"][0]["closures"] = [
        {"rooms": 30, "first_night": day(3), "last_night": day(5)}
    ]
    for hotel in situation["nearby"]:
        hotel["offers"][0]["spare"][0].update(first_night=day(3), last_night=day(5))
    for stay in situation["stays"][::7]:
        stay["no_return"] = True

    assert with_status(situation, checked_plan(situation, exit_code=1), "unresolved")
    situation["return_cost"] = 25
    plan = checked_plan(situation)
    recount.check_table(situation, plan, run(situation))
    assert len(returning(plan)) >= 10


def returns_make_one_short_night_cheaper():
    situation = full_hotel(rooms=300, nights=14, undersold_share=0)
    situation["room_types"][0]["closures"] = [
        {"rooms": 25, "first_night": day(4), "last_night": day(4)}
    ]
    situation["return_cost"] = 5
    situation["nearby"][0]["offers"][0]["spare"][0]["price_per_night"] = 90
    plan = checked_plan(situation)
    assert [stay["priority"] for stay in with_status(situation, plan, "relocated")] == [0] * 25

    # Enough guests of low priority arrive on that night, so nobody has to be away for another.
    assert plan["total_cost"] <= 25 * (90 + 5)


def a_conference_returns_as_one_party():
    situation = conference(rooms_nearby=300)
    del situation["nearby"][0]
    situation["return_cost"] = 25
    plan = checked_plan(situation)
    assert [each["back"]["date"] for each in returning(plan)] == [
        day(7) for stay in situation["stays"] if stay["party"] and stay["departure"] > day(7)
    ]


chains_of_upgrades_keep_everybody()
small_hotels_with_no_room_to_spare_keep_everybody()
a_closed_floor_moves_guests_of_low_priority_and_no_more_than_it_must()
a_conference_moves_as_one_party()
a_conference_that_fits_in_no_hotel_loses_just_the_rooms_that_close()
with_too_few_rooms_nearby_the_lowest_ranks_go_without()
occupied_rooms_are_held_when_most_of_the_hotel_closes()
returns_give_beds_when_the_inns_only_have_the_short_nights()
returns_make_one_short_night_cheaper()
a_conference_returns_as_one_party()
