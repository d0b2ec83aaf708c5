#!/usr/bin/env python3
"""Runs the built program, $PROGRAM, on a whole season of an oversubscribed association.

It then reads the printed timetables, and checks them against the files that went in.
"""
import collections
import datetime
import itertools
import json
import os
import random
import re
import subprocess

WEEKS, COURTS, TEAMS = 26, 4, 80
DAYS = ["mon", "tue", "wed", "thu", "fri"]
CURFEW, TRAVEL = 19 * 60, 15
rng = random.Random(1)


def clock(minutes):
    return f"{minutes // 60:02}:{minutes % 60:02}"


def make_team(number):
    kind = rng.choice(["school", "junior_club", "senior_club"])
    earliest = "18:00" if kind == "senior_club" else "16:00"
    return {
        "name": f"T{number}",
        "kind": kind,
        "players": rng.randint(8, 16),
        "shares": rng.random() < 0.5,
        "coaches": [rng.choice(coaches)],
        "requests": [{"days": [day], "from": earliest} for day in rng.sample(DAYS, 3)],
    }


hours = [{"days": DAYS, "from": "16:00", "until": "22:00"}]
courts = {
    f"C{n}": {"name": f"C{n}", "venue": f"V{n % 2}", "lit": n < COURTS / 2, "open": hours}
    for n in range(COURTS)
}
coaches = [f"Coach {n}" for n in range(TEAMS // 2)]
teams = {team["name"]: team for team in map(make_team, range(TEAMS))}
sunsets, week_of, files = {}, {}, []
for week in range(WEEKS):
    monday = datetime.date(2027, 3, 1) + datetime.timedelta(weeks=week)
    dates = [str(monday + datetime.timedelta(days=n)) for n in range(5)]
    sunsets.update({date: 17 * 60 + 30 + 7 * week for date in dates})
    week_of.update({date: week for date in dates})
    sides = rng.sample(sorted(teams), TEAMS // 2)
    files.append(f"week{week}.json")
    with open(files[-1], "w") as file:
        json.dump({
            "starts": dates[0],
            "junior_curfew": clock(CURFEW),
            "travel_minutes": TRAVEL,
            "sunsets": {date: clock(minute) for date, minute in sunsets.items()},
            "courts": list(courts.values()),
            "coaches": coaches,
            "teams": list(teams.values()),
            "fixtures": [
                {"home": home, "away": away, "minutes": 75, "when": [{"date": rng.choice(dates)}]}
                for home, away in zip(sides[::2], sides[1::2])
            ],
            "rain": [{"date": rng.choice(dates), "from": "17:20", "until": "19:40"}],
        }, file)

printed = subprocess.check_output([os.environ["PROGRAM"], "--all", *files], text=True)

Booking = collections.namedtuple("Booking", "start end court half purpose teams")
by_date = collections.defaultdict(list)
for line in printed.splitlines():
    if heading := re.fullmatch(r"\w+day (\S+)", line):
        date = heading[1]
    elif re.match(r"  \d\d:", line):
        times, place, purpose, names = re.split(r"  +", line.strip())[:4]
        start, end = (int(time[:2]) * 60 + int(time[3:]) for time in times.split("-"))
        court, _, half = place.partition(", ")
        playing = [teams[name] for name in names.split(" v ")]
        by_date[date].append(Booking(start, end, courts[court], half, purpose, playing))

weeks_with_session = collections.defaultdict(set)
for date, bookings in by_date.items():
    for booking in bookings:
        assert booking.court["lit"] or booking.end <= sunsets[date], (date, booking)
        for team in booking.teams:
            assert team["kind"] == "senior_club" or booking.end <= CURFEW, (date, booking)
            assert not booking.half or (team["shares"] and team["players"] <= 12), (date, booking)
            if booking.purpose == "practice":
                weeks_with_session[team["name"]].add(week_of[date])

    for a, b in itertools.combinations(bookings, 2):
        gap = max(a.start - b.end, b.start - a.end)
        if a.court is b.court and gap < 0:
            assert {a.half, b.half} == {"near half", "far half"}, (date, a, b)
        if a.court["venue"] != b.court["venue"] and gap < TRAVEL:
            assert all(x["coaches"] != y["coaches"] for x in a.teams for y in b.teams), (date, a, b)

assert len(by_date) == WEEKS * len(DAYS)
assert "Teams with no practice" in printed, "the season should be oversubscribed"

# In the darkest weeks there's room for about one junior team in three, so each waits its turn.
for name in teams:
    turns = [-1, *sorted(weeks_with_session[name]), WEEKS]
    assert all(later - earlier <= 4 for earlier, later in zip(turns, turns[1:])), (name, turns)
