#!/usr/bin/env python3
"""Runs the built program, $PROGRAM, on crowded weeks, with and without Saturday's matches.

Nobody can practise on Saturday, so those matches should at most double the time.
"""
import datetime
import itertools
import random
import re

from program import run

DAYS = ["mon", "tue", "wed"]
HOURS = [
    {"days": DAYS, "from": "17:00", "until": "21:00"},
    {"days": ["sat"], "from": "08:00", "until": "18:00"},
]
BUSY = "the courts or the people that it needs are busy"
DISPLACED = "displaced by a match or a closure"


def date(week, day):
    return str(datetime.date(2027, 3, 1) + datetime.timedelta(weeks=week, days=day))


def crowded_week(courts, teams, week=0, **entries):
    side = {"kind": "senior_club", "players": 10, "practices": 1, "requests": [{"days": DAYS}]}
    return {
        "starts": date(week, 0),
        "junior_curfew": "19:00",
        "sunsets": {date(week, day): "20:00" for day in range(7)},
        "courts": [
            {"name": f"Court {n + 1}", "venue": "Park", "lit": True, "open": HOURS}
            for n in range(courts)
        ],
        "teams": [{"name": f"T{n}", **side} for n in range(teams)],
        "fixtures": [],
        **entries,
    }


def with_saturday(week, minutes):
    """T0 plays T1, T2 plays T3, and so on."""
    names = [team["name"] for team in week["teams"]]
    when = [{"date": list(week["sunsets"])[5]}]
    fixtures = [
        {"home": home, "away": away, "minutes": minutes, "when": when}
        for home, away in zip(names[::2], names[1::2])
    ]
    return {**week, "fixtures": week["fixtures"] + fixtures}


def run_with_saturdays(what, weeks, minutes=60):
    """Returns what's printed with the matches. A slow run is timed again, as machines get busy."""
    times = []
    for _ in range(3):
        _, without = run(weeks)
        printed, seconds = run([with_saturday(week, minutes) for week in weeks])
        if seconds <= 2 * without:
            return printed
        times.append(f"{without:.2f} s became {seconds:.2f} s")
    raise AssertionError(f"{what}: {', '.join(times)}")


def check_week(printed, practising, displaced):
    def teams_in(pattern):
        return sorted(int(number) for number in re.findall(pattern, printed, re.MULTILINE))

    assert teams_in(r" match +T(\d+)") == list(range(0, 160, 2))
    assert teams_in(r" practice +T(\d+)") == list(range(practising))
    assert teams_in(rf"T(\d+) +{DISPLACED}") == displaced
    assert teams_in(rf"T(\d+) +{BUSY}") == list(range(96, 160))
    assert teams_in(r"^  T(\d+) .*\d/\d+$") == displaced


def midweek_matches(count, **entries):
    """Their teams are among those that miss out on a practice, and have other opponents on Saturday."""
    homes, aways = rng.sample(range(48, 64), count), rng.sample(range(64, 80), count)
    return [{"home": f"T{home}", "away": f"T{away}", **entries} for home, away in zip(homes, aways)]


rng = random.Random(1)
tuesday = [{"date": date(0, 1)}]
disturbances = {
    "nothing else": {},
    "a closure": {"closures": [{"date": date(0, 1), "from": "19:00"}]},
    "a closure on Saturday": {"closures": [{"date": date(0, 5), "from": "17:00"}]},
    "a midweek match": {"fixtures": midweek_matches(1, when=tuesday)},
    "several midweek matches": {"fixtures": midweek_matches(4, when=tuesday)},
    "a match at any time": {"fixtures": midweek_matches(1)},
    "slots": {"keep_slots": True, "fixtures": midweek_matches(1, when=tuesday)},
}

# Saturday has room to spare for matches of 45 minutes, just enough for 60, and too little for 75.
for (what, entries), minutes in itertools.product(disturbances.items(), [45, 60, 75]):
    run_with_saturdays(f"{what}, {minutes} minutes", [crowded_week(4, 80, **entries)], minutes)

check_week(run_with_saturdays("a week", [crowded_week(8, 160)]), 96, [])

closure = {"date": date(0, 0), "from": "17:00", "until": "18:00", "at": ["Court 1"]}
printed = run_with_saturdays("a closure", [crowded_week(8, 160, closures=[closure])])
check_week(printed, 95, [95])
assert re.search(r"^  T95 .* 0/60$", printed, re.MULTILINE)

printed = run_with_saturdays("a season", [crowded_week(4, 80, week) for week in range(26)])
assert printed.count(" match ") == 26 * 40 and DISPLACED not in printed
