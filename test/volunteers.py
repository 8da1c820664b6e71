#!/usr/bin/env python3
"""Runs the built program on hotels of a real size in which some guests have volunteered."""
import os
import random
import sys

sys.path.insert(0, os.path.join(os.path.dirname(__file__), "helpers"))
import recount
from hotels import (
    checked_plan, closed_floor, closure, day, full_hotel, relocated, returning, run, with_status,
)


def with_volunteers(situation, share):
    rng = random.Random(1)
    for stay in situation["stays"]:
        stay["volunteer"] = rng.random() < share
    return situation


def nobody_goes_if_upgrades_keep_everybody():
    assert relocated(with_volunteers(full_hotel(rooms=200, nights=14, undersold_share=0.3), 0.3)) == []


def only_volunteers_go_if_there_are_enough():
    situation = closed_floor(rooms=300, nights=14, closed=closure(25, 4, 4))
    moved = relocated(with_volunteers(situation, 0.4))
    assert len(moved) == 25 and all(stay["volunteer"] for stay in moved), moved


def the_lowest_ranks_go_once_the_volunteers_have():
    situation = closed_floor(rooms=200, nights=14, closed=closure(30, 4, 8), undersold_share=0.1)
    situation = with_volunteers(situation, 0.1)
    plan = checked_plan(situation)
    recount.check_table(situation, plan, run(situation))
    moved = with_status(situation, plan, "relocated")
    assert {stay["priority"] for stay in moved if not stay["volunteer"]} == {0}, moved
    assert {stay["priority"] for stay in moved if stay["volunteer"]} == {0, 1, 2}, moved


def volunteers_keep_their_rank_when_nearby_rooms_run_out():
    situation = with_volunteers(closed_floor(rooms=100, nights=14, closed=closure(25, 4, 6)), 0.3)
    for hotel in situation["nearby"]:
        hotel["offers"][0]["spare"][0]["rooms"] = 4
    unresolved = with_status(situation, checked_plan(situation, exit_code=1), "unresolved")
    assert {stay["priority"] for stay in unresolved} == {0}, unresolved


def volunteers_go_first_although_they_could_only_go_with_a_return():
    """The inns only have the night that's short, and no volunteer leaves the next day."""
    situation = closed_floor(rooms=200, nights=14, closed=closure(5, 4, 4))
    situation["return_cost"] = 25
    for hotel in situation["nearby"]:
        hotel["offers"][0]["spare"][0]["last_night"] = day(4)
    for stay in situation["stays"]:
        stay["volunteer"] = stay["departure"] > day(5) and stay["priority"] > 0

    plan = checked_plan(situation)
    moved = with_status(situation, plan, "relocated")
    assert len(moved) == len(returning(plan)) == 5 and all(stay["volunteer"] for stay in moved), moved


nobody_goes_if_upgrades_keep_everybody()
only_volunteers_go_if_there_are_enough()
the_lowest_ranks_go_once_the_volunteers_have()
volunteers_keep_their_rank_when_nearby_rooms_run_out()
volunteers_go_first_although_they_could_only_go_with_a_return()
