# Netball Court Time

A library, with a small command, that divides a few netball courts among league matches, clubs and
school teams. For each week it:

1. places the matches,
2. gives every team a basic session where it can, moving others and pairing willing teams on half
   courts to make room,
3. repays time that's owed for rain or displacement, with make-up sessions, and
4. shares what's left as extra practices, first to the teams that have had least per player.

It returns the timetable, who missed out and why, and a tally of the daylight and floodlit minutes
that each team is owed. NOTES.md has the finer rules.

## When sessions start

Practices run end to end from the `from` of each entry in a court's hours, and don't shift for a
closure, a match or a request. So if a court opens at 17:00 and practices are an hour long, they start
at 17:00, 18:00 and so on. A request has to contain a whole one. A team that asks for just 17:30 to
18:30 gets none, and is told "a court is open when it can come, but no session starts then". Widen its
request, or change the court's hours.

A match starts when a practice would, or else end to end from the start of its period or the court's
opening. Neither kind of start shifts for a closure. No match or practice can span two entries in a
court's hours.

If matches have one length and the same `when`, or none, and no team plays twice, at least as many are
placed as one venue's courts hold end to end, those listed first. That doesn't hold for mixed lengths
on the same courts and day. Several of those can be left out though they'd fit, and matches of 75 and
45 minutes don't both get into two hours. Enter their times, or give each length its own courts or
hours in `when`.

## Regular slots

Put `"keep_slots": true` in a week's file, and teams stay in their regular slots where they can. A
slot is a weekday, a start time and a venue, and any court there counts, or half of one. A team takes
the slot of its first basic session in such a week, and the tally remembers it. A week without
`keep_slots` ignores the slots, and leaves them as they are.

Slots decide only where and when. That week, the same matches are placed, the same teams have a basic
session and the same time is owed for displacement as without them. A match may move to make room,
but not to a later entry of its `when`. Teams that couldn't keep their slots are listed before the
tally:

    Teams moved from their regular slot
      Owls    from Tuesday 17:00 at Park  to Tuesday 19:00 at Park   this week
      Swifts  from Tuesday 18:00 at Park  to Thursday 17:00 at Hall  from now on

A move is "from now on" if it's the team's third basic session in a row away, or if the old slot no
longer suits it. A slot suits a team if a session starts then and there, lies within one of its
requests, and ends by its curfew and an unlit court's dusk. Closures don't matter to that. So to shut
a court for one week, enter a closure, and leave its hours alone.

To set a slot by hand, give the team `"regular": {"day": "tue", "from": "17:00", "venue": "Park"}`.
It then comes before the remembered slots. The week is refused if that slot doesn't suit the team, or
if it doesn't keep slots. Enter it in one week's file only, since each entry restarts the count of
moves.

## Renaming a team

In the first week's file that has a team's new name, give it `"formerly": "Owls"`, with the old name
spelled exactly. It carries on with just the record that the old name had: what it's owed, its place
in the queue, its practice this season, and its regular slot and count of moves. Use the new name in
fixtures and credits from that week on. Earlier weeks still print the old one, and a team that takes
it later starts afresh.

The week is refused if:

- the tally doesn't have the old name, so `formerly` goes in one week's file only;
- one of that week's teams has the old name;
- two teams give the same old name; or
- the new name was an earlier team's, and the tally still owes it time, which would be lost. To free
  the name, rename that team in a week before, with `"practices": 0` if it has left.

If an earlier team had the new name and is owed nothing, its record is dropped.

## The command

    stet build
    tmp/main examples/week1.json
    tmp/main examples/week1.json examples/week2.json

Keep one file for each week, and name all of the season's so far, earliest first. The last week is
printed, or every week with `--all`, as in [examples/plans.txt](examples/plans.txt):

    Thursday 2027-03-11
      16:00-17:00  School Yard        practice  Vale High
      17:00-18:00  School Yard        make-up   Hill Primary
      18:00-19:00  Park 1             practice  Comets
      19:00-20:00  Park 1             practice  Masters
      20:00-21:00  Park 1, near half  extra     Owls
      20:00-21:00  Park 1, far half   extra     Swifts

Nothing is saved, since the same files always give the same plans. When it rains, add that to the
week's file. Its timetable stays as it was, and later weeks repay the time where there's room. A team
that lost at least half of its basic session hasn't used up its turn. Once the next timetable has gone
out, leave the earlier files alone, and use `credits` for anything that was missed.

It exits with 1 for a mistake in a file, 2 for a wrong option or a file that can't be read, and 3 if
output was lost.

Most of the time goes on the teams that miss out, and many do in these crowded weeks:

| Teams | Courts | Weeks | Matches in each week | Seconds |
|-|-|-|-|-|
| 80 | 4 | 26 | None | 5 |
| 80 | 4 | 26 | 40 on Saturday, when nobody can practise | 5 |
| 80 | 4 | 26 | 20 on practice days, with shared coaches and half courts | 8 |
| 160 | 8 | 1 | None, or 80 on Saturday | 3 |
| 160 | 8 | 1 | 10 on a practice day, between teams that miss out | 16 |
| 240 | 12 | 1 | None, or 120 on Saturday | 13 |
| 240 | 12 | 1 | 60 on practice days, with shared coaches and half courts | 23 |

Matches on a day when nobody can practise add little to those times, and less than double them even
when some don't fit, or a midweek match could be played that day too. If both are so and their lengths
are mixed, they can about triple them. And if a team with no practice has a match on a practice day,
the week is planned once more to see if it was displaced, so each such match can add half as much
again. Keeping slots adds up to a fifth, and can double the time where few teams miss out.

## A week's file

Start from [examples/week1.json](examples/week1.json). A field in brackets can be left out.

| Field | What it holds |
|-|-|
| `starts` | The first of the week's seven days |
| `junior_curfew` | When junior clubs and school teams have to finish |
| `sunsets` | A time for each date on which a court is open. It can cover the whole season |
| `courts` | Each has a `name`, a `venue`, `lit`, and `open`: a list of [`days`], `from` and `until` |
| `teams` | See below |
| [`coaches`] | Every coach's name, so that a misspelling is caught |
| [`fixtures`] | Each has `home`, `away`, [`minutes`] (60) and [`when`]: a list of periods, best first |
| [`closures`], [`rain`] | Lists of periods. A closure is planned around, and rain is entered afterward |
| [`credits`] | Minutes added to the tally by hand: `date`, `team`, [`daylight`] and [`floodlit`] |
| [`values`] | What a `daylight` and a `floodlit` hour are worth, as whole numbers (1 and 1) |
| [`practice_minutes`] | The length of a practice (60) |
| [`twilight_minutes`] | From sunset to dusk (0) |
| [`travel_minutes`] | What a coach or a team needs between two venues (0) |
| [`half_court_players`] | The largest squad that fits on half a court (12) |
| [`keep_slots`] | Whether teams keep their regular slots (false) |

| A team's field | What it holds |
|-|-|
| `name`, `players` | Its name, by which the tally knows it, and the size of its squad |
| `kind` | `senior_club`, `junior_club` or `school` |
| [`requests`] | Every time that it can come, best first: [`days`], [`from`], [`until`] and [`at`] |
| [`practices`] | The most that it wants in a week, apart from make-ups (2). A visiting side has 0 |
| [`coaches`] | Those who come to all of its matches and practices |
| [`shares`] | Whether it's willing to use half a court (false) |
| [`curfew`] | Its own curfew, in place of `junior_curfew` |
| [`regular`] | Its regular slot, in place of the one that's remembered: `day`, `from` and `venue` |
| [`formerly`] | Its old name, in the week that it's renamed |

A period has a `date`, [`from`], [`until`] and [`at`]. `at` lists venues or courts, and `days` lists
`mon` to `sun`. To mean any time, day or place, leave the field out. That goes for `requests` and
`when` too.

Spell a venue the same way for each of its courts. A week is refused if two venues differ only in
capitals or spaces, as "Park" and "park" do. No other misspelling can be told from a real second
venue, so a court at "Prak" is accepted, and a closure at "Park" doesn't shut it.

## The library

To use it in another project, run `stet add DIR/src club/netball` there, where DIR is this folder.
The imports below are then `club/netball`, `club/netball/report` and `club/netball/week`.

`netball.plan` takes a `Week` and last week's `Tally`, and does no input or output. Both types can
be read and written as JSON.

```stet
import json
import ./netball
import ./report
import ./week { Week }

pub fn second_week(first: Str, second: Str) -> Text {
  earlier = netball.plan(json.decode_strict<Week>(first))
  report.text(netball.plan(json.decode_strict<Week>(second), earlier.tally))
}
```

A plan has `timetable.bookings`, a `statements` entry for each team, the new `tally`,
`unplaced_fixtures()` and `teams_without_practice()`. That gives each team's `Reason`, which is
`displaced`, `all_taken`, `no_session_starts` or `nothing_suits`. `moves()` has a `regulars.Move` for
each team that was moved from its slot, and `tally.regular_slot(name)` is a team's slot, if it has
one. To rename a team, set its `formerly`, as in a file. Entries that contradict each other or the
tally fail with a `mistakes.Mistake`.

## What's proved, and what's tested

The proofs are about the plan that the library returns, and go by the week as it was entered. Reading
the files and printing the plan are only tested.

Each booking is checked as it's added to a timetable. It's proved that those checks are enough, and
that no code gets around them, so in any timetable that's returned (src/promises.stet):

- No junior is on court after their curfew. That's the team's own `curfew` if it has one, even when
  it's later than `junior_curfew`.
- No court is used while it's shut, or after dusk if it has no lights.
- No coach or team is needed at two venues on one day without time to travel, and no team twice at
  once.
- No court is booked twice, except in halves for teams that are willing and small enough.
- Every match and practice is at a time and place that was asked for.
- No make-up or extra is in a slot that a team with no practice could use.

These are proved of the tally and the statements that `netball.plan` returns (src/dues.stet):

- Each team's practice, make-ups, rain and credits are exactly what its bookings and the week's
  entries come to, minute by minute, in daylight and under lights.
- What it's owed is last week's debt, less what was repaid, plus rain, displacement and credits. Its
  statement and the new tally agree, and a team that's left out of the week keeps its account, unless
  a renamed team takes its name.
- Only dry make-up time repays a debt. It repays its own light first and then the other, by what it's
  worth, to a tenth of a minute. So time that's in the tally is never written off. That doesn't
  promise a make-up, and a team can stay owed all season.
- A team is owed for displacement only if it wanted a practice and has no basic session, and then
  for one session, or half of one if it's willing to share. Which of those teams are owed, and how
  much in which light, is only tested.
- A week counts as a team's turn just when it had a basic session that was more than half dry. So a
  team that's at least half rained off has still waited at least as long as any team that it was level
  with or ahead of. That teams choose by how long they've waited, and how ties go, is only tested.

These are proved of regular slots (src/regulars.stet and src/netball.stet):

- A week is first planned as usual, and teams are then moved into their slots. Moving them never drops
  or adds a match or a basic session. That `keep_slots` has no effect on the first step, or on what's
  owed for displacement, is only tested.
- `moves()` has every team whose basic session isn't in its slot, with the right slots, and no other.
  It's empty in a week that doesn't keep slots, which leaves what's remembered of them alone.
- Once a team has a slot, that changes only by hand, or to the slot of a move that's "from now on".
  Which moves those are, and which slot a team takes at first, is only tested.

These are proved of renaming (src/tally.stet and src/netball.stet):

- A renamed team starts the week with just the account that its old name had, and all that's said
  above of its debt, its turn and its slot goes on from there. The old name leaves the tally, and
  no other name's account changes.
- No renaming drops or changes anyone's debt. But if an earlier team had the new name and is owed
  nothing, its record is dropped, with its place in the queue and its slot.

That a season with renamed teams has the same timetables as one without, and the same order of rows in
its tally, is only tested.

And these are proved:

- A week is refused just when its entries contradict each other (src/consistency.stet), it doesn't
  come after the last one in the tally, a renaming is refused for one of the four reasons above, or
  the tally is damaged. Three parts of that are only tested: that a damaged tally is one with a number
  beyond a trillion, which spellings of a venue count as the same, and which slots suit a team.
- Rearranging the timetable to make room, or to use a better court, never drops a match or a basic
  session.

The proofs stop there. They're about calls that return, so they don't rule out a panic, and an empty
timetable would meet them. They take on trust which seven dates are in a week, and their weekdays.
It's only tested that every booking is on one of those dates, that no team has more practices than it
wants, and that every unplaced match and every team with no practice is listed.

Who gets court time is only tested, against a separate model that searches exhaustively and keeps its
own tally. Over 900 four-week seasons, the two agree on which matches are placed, whose turn it is, who
is displaced, why each team missed out, who gets each make-up and extra, and every minute that's owed.
A third of those seasons are on the hour. The rest have practices of 45 to 60 minutes, matches of 40 to
75, dusk in mid-session, short showers, credits, and lights of unequal worth. In all of them, nobody
has half a court, a later choice or a make-up in the wrong light while a better court is empty, and
entering rain leaves that week's timetable as it was. Examples test who is moved, dates and weekdays,
reading the files, which mistake is named, and printing the plan.

Another 900 seasons, of six weeks, mostly keep slots. There the two agree on who keeps a slot, who is
listed as moved and what's remembered, and no match goes to a later entry of its `when`. In 900 more, teams
are often renamed, and the two agree on the tally, the slots and the moves.

These are only tested too, on drawn weeks:

- Matches that are alike fill a venue, in the order of the list (200 weekends).
- Matches and closures that no practice could meet change no practice and no debt (300 tangled weeks).
- With more courts than anyone needs, no team without a coach is displaced by its own match (2,000
  evenings).
- Saturday's matches at most double the time of a crowded week (test/saturdays.py).

The search's effort is limited, so with tangled coaches, half courts or mixed match lengths it can miss
a way to fit in a team or a match. That happened in none of 200,000 small, crowded weeks, and in one of
1,500 full ones, of two to four courts, that were made to have room for everyone. It's far likelier
when the courts are full and each team asks for just three single hours: one team was left out of 65 of
400 such weeks (REVIEWS.md). The search can likewise miss a way to keep a slot.
