#!/usr/bin/env python3
"""Runs the built program, $PROGRAM, on a whole season of an oversubscribed association.

It then reads the printed timetables, and checks them against the files that went in. It does
that twice, the second time keeping slots. A third run renames every team every week.
"""
import collections
import datetime
import itertools
import json
import random
import re

from program import run

WEEKS, COURTS, TEAMS = 26, 4, 80
DAYS = ["mon", "tue", "wed", "thu", "fri"]
CURFEW, TRAVEL = 19 * 60, 15
rng = random.Random(1)


def clock(minutes):
    return f"{minutes // 60:02}:{minutes % 60:02}"


def make_team(number):
    kind = rng.choice(["school", "junior_club", "senior_club"])
    earliest = "18:00" if kind == "senior_club" else "16:00"
    return {
        "name": f"T{number}",
        "kind": kind,
        "players": rng.randint(8, 16),
        "shares": rng.random() < 0.5,
        "coaches": [rng.choice(coaches)],
        "requests": [{"days": [day], "from": earliest} for day in rng.sample(DAYS, 3)],
    }


hours = [{"days": DAYS, "from": "16:00", "until": "22:00"}]
courts = {
    f"C{n}": {"name": f"C{n}", "venue": f"V{n % 2}", "lit": n < COURTS / 2, "open": hours}
    for n in range(COURTS)
}
coaches = [f"Coach {n}" for n in range(TEAMS // 2)]
teams = {team["name"]: team for team in map(make_team, range(TEAMS))}
sunsets, week_of, weeks = {}, {}, []
for week in range(WEEKS):
    monday = datetime.date(2027, 3, 1) + datetime.timedelta(weeks=week)
    dates = [str(monday + datetime.timedelta(days=n)) for n in range(5)]
    sunsets.update({date: 17 * 60 + 30 + 7 * week for date in dates})
    week_of.update({date: week for date in dates})
    sides = rng.sample(sorted(teams), TEAMS // 2)
    weeks.append({
        "starts": dates[0],
        "junior_curfew": clock(CURFEW),
        "travel_minutes": TRAVEL,
        "sunsets": {date: clock(minute) for date, minute in sunsets.items()},
        "courts": list(courts.values()),
        "coaches": coaches,
        "teams": list(teams.values()),
        "fixtures": [
            {"home": home, "away": away, "minutes": 75, "when": [{"date": rng.choice(dates)}]}
            for home, away in zip(sides[::2], sides[1::2])
        ],
        "rain": [{"date": rng.choice(dates), "from": "17:20", "until": "19:40"}],
    })


def keeping_slots(weeks):
    return [{**week, "keep_slots": True} for week in weeks]


Booking = collections.namedtuple("Booking", "start end court half purpose teams")


def read_bookings(printed):
    by_date = collections.defaultdict(list)
    for line in printed.splitlines():
        if heading := re.fullmatch(r"\w+day (\S+)", line):
            date = heading[1]
        elif re.match(r"  \d\d:", line):
            times, place, purpose, names = re.split(r"  +", line.strip())[:4]
            start, end = (int(time[:2]) * 60 + int(time[3:]) for time in times.split("-"))
            court, _, half = place.partition(", ")
            playing = [teams[name] for name in names.split(" v ")]
            by_date[date].append(Booking(start, end, courts[court], half, purpose, playing))
    return by_date


def check_timetables(printed):
    by_date = read_bookings(printed)
    weeks_with_session = collections.defaultdict(set)
    for date, bookings in by_date.items():
        for booking in bookings:
            assert booking.court["lit"] or booking.end <= sunsets[date], (date, booking)
            for team in booking.teams:
                assert team["kind"] == "senior_club" or booking.end <= CURFEW, (date, booking)
                is_willing = team["shares"] and team["players"] <= 12
                assert not booking.half or is_willing, (date, booking)
                if booking.purpose == "practice":
                    weeks_with_session[team["name"]].add(week_of[date])

        for a, b in itertools.combinations(bookings, 2):
            gap = max(a.start - b.end, b.start - a.end)
            if a.court is b.court and gap < 0:
                assert {a.half, b.half} == {"near half", "far half"}, (date, a, b)
            if a.court["venue"] != b.court["venue"] and gap < TRAVEL:
                pairs = itertools.product(a.teams, b.teams)
                assert all(x["coaches"] != y["coaches"] for x, y in pairs), (date, a, b)

    assert len(by_date) == WEEKS * len(DAYS)
    assert "Teams with no practice" in printed, "the season should be oversubscribed"

    # In the darkest weeks there's room for about one junior team in three, so each waits its turn.
    for name in teams:
        turns = [-1, *sorted(weeks_with_session[name]), WEEKS]
        assert all(later - earlier <= 4 for earlier, later in zip(turns, turns[1:])), (name, turns)


def sessions_by_week(printed):
    """For each week, when and where each team's basic session starts."""
    found = [{} for _ in range(WEEKS)]
    for date, bookings in read_bookings(printed).items():
        day = datetime.date.fromisoformat(date).strftime("%A")
        for booking in bookings:
            if booking.purpose == "practice":
                slot = f"{day} {clock(booking.start)} at {booking.court['venue']}"
                found[week_of[date]][booking.teams[0]["name"]] = slot
    return found


def check_moves(printed):
    """The days only get longer, so a slot that once suited a team always does."""
    slots, away = {}, collections.Counter()
    for page, sessions in zip(printed.split("Week of")[1:], sessions_by_week(printed), strict=True):
        expected = []
        for name in filter(sessions.get, teams):
            old, new = slots.setdefault(name, sessions[name]), sessions[name]
            away[name] = 0 if new == old else away[name] + 1
            if away[name]:
                how_long = "from now on" if away[name] == 3 else "this week"
                expected.append([name, f"from {old}", f"to {new}", how_long])
            if away[name] == 3:
                slots[name], away[name] = new, 0

        listed = page.partition("Teams moved from their regular slot\n")[2].partition("\n\n")[0]
        assert [re.split(r"  +", line.strip()) for line in listed.splitlines()] == expected, page


usual, usual_seconds = run(weeks)
check_timetables(usual)
assert "Teams moved" not in usual

kept, kept_seconds = run(keeping_slots(weeks))
check_timetables(kept)
check_moves(kept)
assert kept_seconds <= 3 * usual_seconds, (kept_seconds, usual_seconds)


def with_names_of(week, text):
    """T5 is a5 in the first week, b5 in the second, and so on."""
    return re.sub(r"\bT(?=\d)", chr(ord("a") + week), text)


for week in range(WEEKS):
    weeks[week] = json.loads(with_names_of(week, json.dumps(weeks[week])))
    if week > 0:
        for team, name in zip(weeks[week]["teams"], teams):
            team["formerly"] = with_names_of(week - 1, name)

renamed, _ = run(keeping_slots(weeks))
pages = kept.split("Week of")[1:]
assert renamed.split("Week of")[1:] == [with_names_of(week, page) for week, page in enumerate(pages)]
