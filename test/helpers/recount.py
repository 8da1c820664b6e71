"""Works a printed plan out again, night by night, from the situation alone."""
import collections
import datetime
import decimal
import re


def nights(first, last):
    first, last = map(datetime.date.fromisoformat, (first, last))
    return [str(first + datetime.timedelta(days)) for days in range((last - first).days + 1)]


def nights_left(situation, stay):
    return nights(max(situation["today"], stay["arrival"]), stay["departure"])[:-1]


def rooms_and_prices(situation):
    """Both are keyed by hotel, room type and night. Our own hotel is None."""
    rooms, prices = collections.Counter(), {}
    last_night = max(stay["departure"] for stay in situation["stays"])
    for room_type in situation["room_types"]:
        for night in nights(situation["today"], last_night):
            rooms[None, room_type["name"], night] = room_type["rooms"]
        for closure in room_type.get("closures", []):
            for night in nights(closure["first_night"], closure["last_night"]):
                rooms[None, room_type["name"], night] -= closure["rooms"]

    for hotel in situation["nearby"]:
        for offer in hotel["offers"]:
            for spare in offer["spare"]:
                for night in nights(spare["first_night"], spare["last_night"]):
                    cell = hotel["name"], offer["room_type"], night
                    rooms[cell] = spare["rooms"]
                    prices[cell] = decimal.Decimal(str(spare["price_per_night"]))

    return rooms, prices


def cells(situation, stay, outcome=None):
    """The rooms that a stay takes in an outcome, or as it was booked."""
    outcome = outcome or {"placement": {"status": "housed", "room_type": stay["room_type"]}}
    placement, back = outcome["placement"], outcome.get("back")
    if placement["status"] == "unresolved":
        return []
    room = placement.get("hotel"), placement["room_type"]
    return [
        (None, back["room_type"], night) if back and back["date"] <= night else (*room, night)
        for night in nights_left(situation, stay)
    ]


def has_checked_into(stay, cell):
    return stay["checked_in"] and cell[:2] == (None, stay["room_type"])


def companions(situation, stay):
    """The stays that can only be relocated together with this one."""
    staying = (each for each in situation["stays"] if each["departure"] > situation["today"])
    party = [each for each in staying if each["party"] == stay["party"]] if stay["party"] else []
    return [stay] if not party or any(each["checked_in"] for each in party) else party


def prices_here(situation, stay):
    """The nightly price of each room type that a guest is permitted here."""
    [booked] = [each for each in situation["room_types"] if each["name"] == stay["room_type"]]
    return {booked["name"]: 0} | {each["to"]: each["cost_per_night"] for each in booked["upgrades"]}


def cost_of(situation, prices, stay, outcome):
    here = prices_here(situation, stay)
    nightly = [prices[cell] if cell[0] else here[cell[1]] for cell in cells(situation, stay, outcome)]
    return sum(nightly) + (situation["return_cost"] if "back" in outcome else 0)


def suits(stay, room):
    return room.get("accessible") or not stay.get("needs_accessible")


def rooms_here(situation, stay):
    here = prices_here(situation, stay)
    return [each["name"] for each in situation["room_types"] if suits(stay, each) and each["name"] in here]


def relocations_of(situation, stay):
    """Each outcome in which a guest would stay away, whether or not there's room."""
    return [
        {"placement": {"status": "relocated", "hotel": hotel["name"], "room_type": offer["room_type"]}}
        for hotel in situation["nearby"]
        for offer in hotel["offers"]
        if not stay["checked_in"] and suits(stay, offer)
        if stay["room_type"] in offer.get("replaces", [stay["room_type"]])
    ]


def returns_of(situation, stay):
    """Each outcome in which a guest would return, whether or not there's room."""
    if "return_cost" not in situation or stay.get("no_return"):
        return []

    return [
        {**away, "back": {"date": date, "room_type": room_type}}
        for away in relocations_of(situation, stay)
        for room_type in rooms_here(situation, stay)
        for date in nights_left(situation, stay)[1:]
    ]


def check_volunteers_went_first(situation, placed, free):
    """No guest who travels alone and didn't volunteer could change places with one volunteer."""
    alone = [stay for stay in situation["stays"] if not stay["party"]]
    offers = [
        (stay, set(cells(situation, stay, placed[stay["id"]])), set(cells(situation, stay, offered)))
        for stay in alone
        if stay.get("volunteer")
        for offered in relocations_of(situation, stay) + returns_of(situation, stay)
    ]
    for stay in alone:
        if stay.get("volunteer") or placed[stay["id"]]["placement"]["status"] != "relocated":
            continue
        own = set(cells(situation, stay, placed[stay["id"]]))
        for room_type in rooms_here(situation, stay):
            wanted = {(None, room_type, night) for night in nights_left(situation, stay)}
            for volunteer, vacated, offered in offers:
                assert any(
                    free[cell] + (cell in own) + (cell in vacated) < (cell in wanted) + (cell in offered)
                    for cell in wanted | offered
                ), (stay, volunteer)


def check_plan(situation, plan):
    stays, outcomes = situation["stays"], plan["outcomes"]
    assert [each["booking"] for each in outcomes] == [stay["id"] for stay in stays]
    placed = {each["booking"]: each for each in outcomes}
    booked = {stay["id"]: cells(situation, stay) for stay in stays}
    rooms, prices = rooms_and_prices(situation)
    sold = collections.Counter(cell for each in booked.values() for cell in each)
    taken = collections.Counter(
        cell for stay in stays for cell in cells(situation, stay, placed[stay["id"]])
    )
    assert all(count <= rooms[cell] for cell, count in taken.items())

    # An unresolved guest who has checked in holds a room, against all who didn't check into its type.
    held, has_newcomer = collections.Counter(), set()
    for stay in stays:
        outcome = placed[stay["id"]]
        if stay["checked_in"] and outcome["placement"]["status"] == "unresolved":
            held.update(booked[stay["id"]])
        has_newcomer.update(
            cell for cell in cells(situation, stay, outcome) if not has_checked_into(stay, cell)
        )
    assert all(taken[cell] + held[cell] <= rooms[cell] for cell in has_newcomer)

    hotels = collections.defaultdict(set)
    for stay, outcome in zip(stays, outcomes):
        own = cells(situation, stay, outcome)
        if "back" in outcome:
            assert {key: outcome[key] for key in ("placement", "back")} in returns_of(situation, stay), outcome
        if stay["party"]:
            for hotel, _, night in own:
                hotels[stay["party"], night].add(hotel)
        elif outcome["placement"]["status"] != "housed":
            for offered in returns_of(situation, stay):
                needed = set(cells(situation, stay, offered)) - set(own)
                if all(taken[cell] + held[cell] < rooms[cell] for cell in needed):
                    assert own and outcome["change"]["cost"] <= cost_of(situation, prices, stay, offered), outcome
    assert all(len(each) == 1 for each in hotels.values())
    check_volunteers_went_first(situation, placed, rooms - taken - held)

    total = 0
    for stay, outcome in zip(stays, outcomes):
        placement, change = outcome["placement"], outcome.get("change")
        is_as_booked = placement == {"status": "housed", "room_type": stay["room_type"]}
        assert (change is None) == is_as_booked, outcome
        if is_as_booked:
            continue

        assert change["cost"] == cost_of(situation, prices, stay, outcome), outcome
        total += change["cost"]
        returning = companions(situation, stay) if placement["status"] == "relocated" else [stay]
        assert len({placed[each["id"]]["placement"].get("hotel") for each in returning}) == 1, outcome

        named = None, change["full_room_type"], change["night"]
        needed = sum(named in booked[each["id"]] for each in returning)
        needed -= sum(named in cells(situation, each, placed[each["id"]]) for each in returning)
        if not has_checked_into(stay, named) or (placement["status"] == "housed" and named in has_newcomer):
            needed += held[named]
        assert taken[named] + needed > rooms[named], outcome
        if named in booked[stay["id"]]:
            assert change["cause"] == ("oversold" if sold[named] > rooms[named] else "chain"), outcome
        else:
            assert change["cause"] == "party", outcome

    assert plan["total_cost"] == total


def check_table(situation, plan, text):
    """The table for staff has to say just what the JSON does."""
    destinations = {
        "housed": "upgraded to {room_type}",
        "relocated": "relocated to {hotel} ({room_type})",
        "unresolved": "UNRESOLVED",
    }
    reasons = {
        "oversold": "{} is oversold",
        "chain": "{} is needed for an upgrade",
        "party": "its party is short of {}",
    }
    rows, upgraded = [], 0
    for stay, outcome in zip(situation["stays"], plan["outcomes"]):
        placement, change = outcome["placement"], outcome.get("change")
        if change:
            upgraded += placement["status"] == "housed"
            now = destinations[placement["status"]].format(**placement)
            if "back" in outcome:
                now += ", back {date} in {room_type}".format(**outcome["back"])
            why = reasons[change["cause"]].format(change["full_room_type"])
            if stay.get("volunteer") and placement["status"] == "relocated":
                why += ", and they volunteered"
            rows.append([stay["id"], stay["room_type"], now, str(change["cost"]), change["night"], why])

    table, totals = text.split("\n\n")
    assert [re.split(" {2,}", line) for line in table.splitlines()[1:]] == rows
    count = collections.Counter(each["placement"]["status"] for each in plan["outcomes"])
    backs = sum("back" in each for each in plan["outcomes"])
    returning = f" ({backs} returning)" if backs else ""
    assert totals.splitlines()[0] == (
        f"{count['housed']} housed ({upgraded} upgraded), {count['relocated']} relocated{returning}, "
        f"{count['unresolved']} unresolved. Total cost: {plan['total_cost']}"
    )
