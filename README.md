# Netball Court Time

This is a library, with a small command, for the secretary of a netball association that has more
teams than its courts can serve. You enter a week's courts, teams and fixtures, and it:

1. places the matches,
2. gives every team one practice, its *basic session*, where it can, moving others and pairing willing
   teams on half courts to make room,
3. repays time that's owed with *make-up* sessions, and
4. shares what's left as *extra* practices, first to the teams that have had least per player.

It returns the timetable, who missed out and why, and a tally of the daylight and floodlit minutes
that each team is owed. A team is owed for rain, and for being *displaced*, which is losing its basic
session to a closure or to other teams' matches.

## Planning a week

Write the week as a JSON file. This one is examples/small.json:

```json
{
  "starts": "2027-03-01",
  "junior_curfew": "19:00",
  "sunsets": {"2027-03-02": "18:30"},
  "courts": [
    {"name": "Court 1", "venue": "Park", "lit": true,
     "open": [{"days": ["tue"], "from": "17:00", "until": "20:00"}]}
  ],
  "teams": [
    {"name": "Sparks", "kind": "junior_club", "players": 11},
    {"name": "Owls", "kind": "senior_club", "players": 10, "shares": true},
    {"name": "Swifts", "kind": "senior_club", "players": 9, "shares": true},
    {"name": "Comets", "kind": "senior_club", "players": 14, "requests": [{"from": "19:00"}]}
  ],
  "fixtures": [
    {"home": "Owls", "away": "Swifts", "when": [{"date": "2027-03-02", "from": "19:00"}]}
  ],
  "rain": [{"date": "2027-03-02", "from": "17:00", "until": "17:20"}]
}
```

Then build the command, and give it the file:

    stet build
    tmp/main examples/small.json

It prints this:

```text
Week of 2027-03-01

Tuesday 2027-03-02
  17:00-18:00  Court 1             practice  Sparks         partly rained off
  18:00-19:00  Court 1, near half  practice  Owls
  18:00-19:00  Court 1, far half   practice  Swifts
  19:00-20:00  Court 1             match     Owls v Swifts

Teams with no practice
  Comets  displaced by a match or a closure

Tally, in minutes of a whole court (daylight/floodlit)
  Team    Practised  Was owed  Repaid  Rain  Displaced  Credited  Now owed
  Sparks  40/0       -         -       20/0  -          -         20/0
  Owls    15/15      -         -       -     -          -         -
  Swifts  15/15      -         -       -     -          -         -
  Comets  -          -         -       -     0/60       -         0/60
```

Sparks lost 20 minutes to rain, and the match took the only hour that Comets could come, so both are
owed time. Later weeks repay it where there's room.

Keep one file for each week, and name all of the season's so far, earliest first. Nothing is saved,
since the same files always give the same plans. The last week is printed, or every week with `--all`.
This prints [examples/plans.txt](examples/plans.txt):

    tmp/main --all examples/week1.json examples/week2.json

When it rains, add that to the week's file afterward, and its timetable stays as it was. Once the next
timetable has gone out, leave the earlier files alone, and use `credits` for anything that was missed.

## What's proved, and what's only tested

The proofs are about the plan that the library returns, and go by the week as it was entered.

**Every timetable** is proved to keep these rules (src/promises.stet). Each booking is checked as it's
added, and the proof is that those checks are enough and that no code gets around them.

- No junior is on court after their curfew.
- No court is used while it's shut, or after dusk if it has no lights.
- No coach or team is needed at two venues on one day without time to travel, and no team twice at
  once.
- No court is booked twice, except in halves for teams that are willing and small enough.
- Every match and practice is at a time and place that was asked for.
- No make-up or extra is in a slot that a team with no practice could use.

**The tally** is proved to be kept like this (src/dues.stet and src/bookkeeping.stet):

- Each team's practice, make-ups, rain and credits are exactly what its bookings and the week's
  entries come to, minute by minute, in daylight and under lights.
- It's owed last week's debt, less what was repaid, plus rain, displacement and credits. A team that's
  left out of the week keeps its account, unless a renamed team takes its name.
- Only dry make-up time repays a debt, in its own light first and then in the other by what it's
  worth, to a tenth of a minute. So no debt is written off.
- A team is owed for displacement only if it wanted a practice and has no basic session, and then for
  one session, or half of one if it's willing to share.
- A week counts as a team's turn just when its basic session was more than half dry. So one that's at
  least half rained off has still waited as long as any team that it was level with or ahead of.
- A renamed team starts the week with just the account that its old name had, and no renaming drops
  or changes a debt.

**These are proved too:**

- Moving bookings to make room, or to use a better court, never drops a match or a basic session.
  Moving teams into their regular slots neither drops nor adds one.
- Just the teams whose basic session isn't in their regular slot are listed as moved. Once a team has
  a regular slot, that changes only by hand, or by a move that's listed as "from now on". A week that
  doesn't keep slots lists nobody and changes none.
- A week is refused just when its entries contradict each other (src/consistency.stet), it doesn't
  come after the last one in the tally, a renaming is unsound (see "Renaming a team"), or the tally is
  damaged.

The proofs don't rule out a panic, and an empty timetable would meet them. They take on trust which
seven dates are in a week, and their weekdays. **Everything else is only tested:**

- Who gets court time is tested against a separate model, which searches exhaustively and keeps its
  own tally. Over 900 small seasons, the two agree on which matches are placed, whose turn it is, who
  is displaced, why each team missed out, who gets each make-up and extra, and every minute that's
  owed. Another 1,800 seasons test who keeps a regular slot, when a move is "from now on", and renaming.
- Those seasons also test that every booking is in the week, that nobody has more practices than they
  want or is left on a worse court while a better one is empty, and that entering rain leaves the
  timetable alone. They test that regular slots don't change who plays, practises or is displaced, and
  that renaming changes only names.
- Other drawn weeks test that matches that are alike fill a venue, that matches and closures that no
  practice could meet change no practice and no debt, and that with courts to spare no team without a
  coach is displaced by its own match.
- Examples and drawn weeks test reading the files, printing the plan, listing unplaced matches, which
  mistake is named, which spellings of a venue count as the same, which regular slots suit a team, and
  that a damaged tally is one with a number beyond a trillion.
- Scripts test that Saturday's matches at most double the time of a crowded week, and that keeping
  slots at most triples that of an oversubscribed season.

## Limits

- Practices start at fixed times. If a court opens at 17:00, a team that asks for just 17:30 to 18:30
  gets none. Widen its request, or change the court's hours.
- Matches don't run end to end from the end of a closure, so one that would fit can be left out. Start
  their `when` as the closure ends.
- Matches of mixed lengths can be left out though they'd fit, as one of 75 and one of 45 minutes don't
  both get into two hours. Enter their times, or give each length its own courts or hours in `when`.
- The search's effort is limited, so it can miss a way to fit in a team or a match, or to keep a
  regular slot. It left a team out of one in 1,500 full weeks that had room for all, but out of 65 in
  400 where each team asked for just three single hours.
- A closure that's entered late replans the whole week, so any booking may move.
- A match that's unplaced or rained off isn't carried forward. Enter it again as a new fixture.
- A match or an extra that's lost to a closure earns nothing, though either is owed if it's rained off.
- One closed hour can be owed to two teams, when one of them has a match that could be played then.
- A team can stay owed all season, since a make-up needs a spare hour that it asked for.
- Nothing limits a team's make-ups in a day, so juniors who are owed six hours can be booked for seven
  without a break.
- A team that sits out one week can lose its regular slot for good to a team that joins then.
- `"days": []` means every day, so it doesn't shut a court. An empty `requests`, `when` or `at`
  likewise means any time or place.
- A team's own `curfew` replaces `junior_curfew` with no warning, even when it's later.
- Some misspellings are accepted. A court at "Prak" isn't shut by a closure at "Park", and a team whose
  name changes without `formerly` starts afresh.
- A large, crowded season is slow to plan, as the table under "The command" shows.

## Reference

NOTES.md has the finer rules, such as whose turn it is and who is displaced.

### A week's file

[examples/week1.json](examples/week1.json) is a fuller one to start from. A field in brackets can be
left out.

| Field | What it holds |
|-|-|
| `starts` | The first of the week's seven days |
| `junior_curfew` | When junior clubs and school teams have to finish |
| `sunsets` | A time for each date on which a court is open. It can cover the whole season |
| `courts` | Each has a `name`, a `venue`, `lit`, and `open`: a list of [`days`], `from` and `until` |
| `teams` | See below |
| [`coaches`] | Every coach's name, so that a misspelling is caught |
| [`fixtures`] | Each has `home`, `away`, [`minutes`] (60) and [`when`]: a list of periods, best first |
| [`closures`], [`rain`] | Lists of periods. A closure is planned around, and rain is entered afterward |
| [`credits`] | Minutes added to the tally by hand: `date`, `team`, [`daylight`] and [`floodlit`] |
| [`values`] | What a `daylight` and a `floodlit` hour are worth, as whole numbers (1 and 1) |
| [`practice_minutes`] | The length of a practice (60) |
| [`twilight_minutes`] | From sunset to dusk (0) |
| [`travel_minutes`] | What a coach or a team needs between two venues (0) |
| [`half_court_players`] | The largest squad that fits on half a court (12) |
| [`keep_slots`] | Whether teams keep their regular slots (false) |

| A team's field | What it holds |
|-|-|
| `name`, `players` | Its name, by which the tally knows it, and the size of its squad |
| `kind` | `senior_club`, `junior_club` or `school` |
| [`requests`] | Every time that it can come, best first: [`days`], [`from`], [`until`] and [`at`] |
| [`practices`] | The most that it wants in a week, apart from make-ups (2). A visiting side has 0 |
| [`coaches`] | Those who come to all of its matches and practices |
| [`shares`] | Whether it's willing to use half a court (false) |
| [`curfew`] | Its own curfew, in place of `junior_curfew` |
| [`regular`] | Its regular slot, in place of the one that's remembered: `day`, `from` and `venue` |
| [`formerly`] | Its old name, in the week that it's renamed |

A period has a `date`, [`from`], [`until`] and [`at`]. `at` lists venues or courts, and `days` lists
`mon` to `sun`. To mean any time, day or place, leave the field out. A week is refused if two venues
differ only in capitals or spaces, as "Park" and "park" do.

### When sessions start

Practices run end to end from the `from` of each entry in a court's hours, and a request has to contain
a whole one. A match starts when a practice would, or else end to end from the start of its period or
the court's opening. None of these starts shifts for a closure or another booking, and no booking can
span two entries in a court's hours.

### Regular slots

With `"keep_slots": true` in a week's file, teams stay in their regular slots where they can. A regular
slot is a weekday, a start time and a venue, and any court there counts, or half of one. A team takes
that of its first basic session in such a week, and the tally remembers it. Other weeks ignore it.

A team that couldn't keep its regular slot is listed as moved "this week". It's moved "from now on" at
its third basic session in a row away, or if the old one no longer suits it. A change in a court's
hours can make it unsuitable, but a closure can't. So to shut a court for one week, enter a closure.

To set one by hand, give the team `"regular": {"day": "tue", "from": "17:00", "venue": "Park"}`. It
comes before those that are remembered. The week is refused if it doesn't suit the team, or if the week
doesn't keep slots. Enter it in one week's file only, since each entry restarts the count of moves.

### Renaming a team

In the first week's file that has a team's new name, give it `"formerly": "Owls"`, spelled exactly. It
carries on with what it's owed, its place in the queue, its practice this season, and its regular slot
and count of moves. Use the new name in fixtures and credits from then on. Earlier weeks still print
the old one, and a team that takes it later starts afresh.

The week is refused if:

- the tally doesn't have the old name, so `formerly` goes in one week's file only;
- one of that week's teams has the old name, so two teams can't swap names;
- two teams give the same old name; or
- the new name was an earlier team's, and the tally still owes it time. To free the name, rename that
  team in a week before, with `"practices": 0` if it has left.

If an earlier team had the new name and is owed nothing, its record is dropped.

### The command

It exits with 1 for a mistake in a file, 2 for a wrong option or a file that can't be read, and 3 if
output was lost. Most of its time goes on the teams that miss out, and many do in these crowded weeks:

| Teams | Courts | Weeks | Matches in each week | Seconds |
|-|-|-|-|-|
| 80 | 4 | 26 | None, or 40 on Saturday, when nobody can practise | 5 |
| 80 | 4 | 26 | 20 on practice days, with shared coaches and half courts | 8 |
| 160 | 8 | 1 | None, or 80 on Saturday | 3 |
| 160 | 8 | 1 | 10 on a practice day, between teams that miss out | 16 |
| 240 | 12 | 1 | None, or 120 on Saturday | 13 |
| 240 | 12 | 1 | 60 on practice days, with shared coaches and half courts | 23 |

An overfull Saturday of mixed lengths can about triple those times, if a midweek match could be played
that day too. Each midweek match of a team that has no practice can add half as much again. Keeping
slots adds up to a fifth, and can double the time where few teams miss out.

### The library

To use it in another project, run `stet add DIR/src club/netball` there, where DIR is this folder.
The imports below are then `club/netball`, `club/netball/report` and `club/netball/week`.

`netball.plan` takes a `Week` and last week's `Tally`, and does no input or output. Both types can
be read and written as JSON.

```stet
import json
import ./netball
import ./report
import ./week { Week }

pub fn second_week(first: Str, second: Str) -> Text {
  earlier = netball.plan(json.decode_strict<Week>(first))
  report.text(netball.plan(json.decode_strict<Week>(second), earlier.tally))
}
```

A plan has `timetable.bookings`, a `statements` entry for each team, the new `tally`,
`unplaced_fixtures()` and `teams_without_practice()`. That gives each team's `Reason`, which is
`displaced`, `all_taken`, `no_session_starts` or `nothing_suits`. `moves()` has a `regulars.Move` for
each team that was moved, and `tally.regular_slot(name)` is a team's regular slot, if it has one.
Entries that contradict each other or the tally fail with a `mistakes.Mistake`.
