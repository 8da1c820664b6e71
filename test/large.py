#!/usr/bin/env python3
"""Runs the built program on hotels of a real size.

Counting finds the best plan for most of them. It gives up on the parties of six and on the
conference, so those are the ones that try the limited search.
"""
import collections
import os
import sys

sys.path.insert(0, os.path.join(os.path.dirname(__file__), "helpers"))
import recount
from hotels import (
    TYPES, checked_plan, closed_floor, closure, day, full_hotel, relocated, returning, run,
    with_status,
)


def chains_of_upgrades_keep_everybody():
    assert relocated(full_hotel(rooms=500, nights=30, undersold_share=0.3)) == []


def small_hotels_with_no_room_to_spare_keep_everybody():
    for seed in range(20):
        shares = dict.fromkeys(TYPES, 20)
        assert relocated(full_hotel(25, 14, undersold_share=0.4, shares=shares, seed=seed)) == []


def a_closed_floor_moves_guests_of_low_priority_and_no_more_than_it_must():
    situation = closed_floor(rooms=300, nights=14, closed=closure(25, 4, 4))
    moved = relocated(situation)
    assert collections.Counter(stay["priority"] for stay in moved) == {0: 25}, moved
    assert checked_plan(situation)["is_surely_best"]


def a_hotel_with_too_many_plans_to_rule_out_says_so():
    """Every arrival is in a party of six, and the inns have five rooms each."""
    situation = closed_floor(rooms=100, nights=5, closed=closure(15, 1, 3), undersold_share=0.1)
    for hotel in situation["nearby"]:
        hotel["offers"][0]["spare"][0]["rooms"] = 5
    for at, stay in enumerate(sorted(situation["stays"], key=lambda stay: stay["arrival"])):
        stay["party"] = None if stay["checked_in"] else f"p{at // 6}"

    plan = checked_plan(situation, exit_code=1)
    table = run(situation, exit_code=1)
    recount.check_table(situation, plan, table)
    assert not plan["is_surely_best"] and table.endswith("There were too many to try them all.\n")


def a_hotel_with_a_priority_for_each_guest_gets_the_best_plan():
    situation = closed_floor(rooms=500, nights=14, closed=closure(50, 3, 7), undersold_share=0.1)
    for at, stay in enumerate(situation["stays"]):
        stay["priority"] = at
    assert checked_plan(situation)["is_surely_best"]


def conference(rooms_nearby):
    """Every arrival is in one party, and 25 rooms close for a night."""
    situation = closed_floor(rooms=300, nights=7, closed=closure(25, 6, 6))
    situation["nearby"][1]["offers"][0]["spare"][0]["rooms"] = rooms_nearby
    for stay in situation["stays"]:
        stay["party"] = None if stay["checked_in"] else "conference"
    return situation


def a_conference_moves_as_one_party():
    situation = conference(rooms_nearby=300)
    assert relocated(situation) == [stay for stay in situation["stays"] if stay["party"]]


def a_conference_that_fits_in_no_hotel_loses_just_the_rooms_that_close():
    situation = conference(rooms_nearby=299)
    plan = checked_plan(situation, exit_code=1)
    assert with_status(situation, plan, "relocated") == []
    assert [stay["priority"] for stay in with_status(situation, plan, "unresolved")] == [0] * 25


def with_too_few_rooms_nearby_the_lowest_ranks_go_without():
    situation = closed_floor(rooms=200, nights=10, closed=closure(30, 1, 5), undersold_share=0.1)
    situation["room_types"][0]["accessible"] = True
    for hotel in situation["nearby"]:
        spare = hotel["offers"][0]["spare"][0]
        hotel["offers"][0]["spare"] = [
            {**spare, "rooms": 4, "last_night": day(2)},
            {**spare, "rooms": 5, "first_night": day(3), "price_per_night": 101.25},
        ]
    for stay in situation["stays"][::10]:
        stay["needs_accessible"] = stay["room_type"] == "standard"

    plan = checked_plan(situation, exit_code=1)
    recount.check_table(situation, plan, run(situation, exit_code=1))
    assert len(with_status(situation, plan, "relocated")) >= 10
    for stay in with_status(situation, plan, "unresolved"):
        assert not stay["checked_in"] and not stay.get("needs_accessible"), stay
        assert stay["priority"] == 0, stay


def occupied_rooms_are_held_when_most_of_the_hotel_closes():
    situation = closed_floor(rooms=200, nights=10, closed=closure(85, 1, 2), undersold_share=0.1)
    situation["room_types"][1]["closures"] = [closure(40, 0, 1)]
    unresolved = with_status(situation, checked_plan(situation, exit_code=1), "unresolved")
    assert sum(stay["checked_in"] for stay in unresolved) >= 10


def returns_give_beds_when_the_inns_only_have_the_short_nights():
    situation = closed_floor(rooms=200, nights=14, closed=closure(30, 3, 5), undersold_share=0.1)
    for hotel in situation["nearby"]:
        hotel["offers"][0]["spare"][0].update(first_night=day(3), last_night=day(5))
    for stay in situation["stays"][::7]:
        stay["no_return"] = True

    assert with_status(situation, checked_plan(situation, exit_code=1), "unresolved")
    situation["return_cost"] = 25
    plan = checked_plan(situation)
    recount.check_table(situation, plan, run(situation))
    assert len(returning(plan)) >= 10


def returns_make_one_short_night_cheaper():
    situation = closed_floor(rooms=300, nights=14, closed=closure(25, 4, 4))
    situation["return_cost"] = 5
    situation["nearby"][0]["offers"][0]["spare"][0]["price_per_night"] = 90
    plan = checked_plan(situation)
    assert [stay["priority"] for stay in with_status(situation, plan, "relocated")] == [0] * 25

    # Enough guests of low priority arrive on that night, so nobody has to be away for another.
    assert plan["total_cost"] <= 25 * (90 + 5)


def a_conference_returns_as_one_party():
    situation = conference(rooms_nearby=300)
    del situation["nearby"][0]
    situation["return_cost"] = 25
    plan = checked_plan(situation)
    assert [each["back"]["date"] for each in returning(plan)] == [
        day(7) for stay in situation["stays"] if stay["party"] and stay["departure"] > day(7)
    ]


chains_of_upgrades_keep_everybody()
small_hotels_with_no_room_to_spare_keep_everybody()
a_closed_floor_moves_guests_of_low_priority_and_no_more_than_it_must()
a_hotel_with_too_many_plans_to_rule_out_says_so()
a_hotel_with_a_priority_for_each_guest_gets_the_best_plan()
a_conference_moves_as_one_party()
a_conference_that_fits_in_no_hotel_loses_just_the_rooms_that_close()
with_too_few_rooms_nearby_the_lowest_ranks_go_without()
occupied_rooms_are_held_when_most_of_the_hotel_closes()
returns_give_beds_when_the_inns_only_have_the_short_nights()
returns_make_one_short_night_cheaper()
a_conference_returns_as_one_party()
