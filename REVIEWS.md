# Reviews

These describe the program as it was. Bugs 1, 2, 3, 5 and 6 have since been mended. The owner has kept
what the program does in bug 4 and in items 3, 5 and 12, and NOTES.md has those rules.

## 2027-01-09, at eac158e

Two bugs were found. Neither breaks a proved rule.

### What was tried

All of it went through the built command.

- 3,000 random five-week seasons of up to 22 teams and 4 courts, with matches, closures, rain, shared
  coaches, half courts and regular slots. A separate checker found no panic, no team with too many
  practices, and none left out while a slot that it could use had no match or basic session. Renaming
  teams changed only names, rain didn't change its own week's timetable, and `keep_slots` didn't
  change who was booked or displaced.
- Full weeks built from a known timetable, and exact round robins of 4 to 12 teams, which all fitted.
- Displacement where a team's own match meets another match, a shared coach or a closure.
- Times for up to 240 teams, with and without matches. In five oversubscribed seasons, keeping slots
  took well under triple the time.
- Names with control characters and other scripts, a byte order mark, repeated keys, a file cut short,
  one week given twice, an empty week, 24:00 and the year 9999. All were handled or clearly refused.

### Bug 1: a team is owed for displacement by its own match

```json
{"starts": "2027-03-01", "junior_curfew": "19:00", "sunsets": {"2027-03-02": "20:00"},
 "courts": [
  {"name": "Court 1", "venue": "Park", "lit": true,
   "open": [{"days": ["tue"], "from": "17:00", "until": "19:00"}]},
  {"name": "Court 2", "venue": "Park", "lit": true,
   "open": [{"days": ["tue"], "from": "17:00", "until": "19:00"}]}],
 "teams": [
  {"name": "Owls", "kind": "senior_club", "players": 10, "practices": 1,
   "requests": [{"from": "17:00", "until": "18:00"}]},
  {"name": "Swifts", "kind": "senior_club", "players": 10, "practices": 0},
  {"name": "Terns", "kind": "senior_club", "players": 10, "practices": 0}],
 "fixtures": [
  {"home": "Swifts", "away": "Terns",
   "when": [{"date": "2027-03-02", "from": "18:00", "until": "19:00"}]},
  {"home": "Owls", "away": "Swifts"}]}
```

**The right answer:** Owls are owed nothing, and are told that the courts or people are busy. Swifts
play Terns at 18:00, so Owls have to play Swifts at 17:00, their only practice time. Nothing is closed
and Court 2 is empty all evening, so more courts wouldn't help. NOTES.md says that the teams in other
matches "still count as busy while they play", and that "a team isn't displaced by its own match".

**What it did:** the timetable is right, but Owls are "displaced by a match or a closure" and owed
60/0, and they get a make-up in a later week that has room. If their match is entered for 17:00 to
18:00, the timetable is the same and they're owed nothing. The test of displacement against the model
doesn't catch this.

### Bug 2: Saturday matches turn seconds of planning into minutes

Take 12 lit courts at one venue, open Monday to Wednesday from 17:00 to 21:00 and on Saturday from
08:00 to 18:00, with sunset at 20:00. There are 240 senior clubs of 10 players, T0 to T239, each with
`"practices": 1` and `"requests": [{"days": ["mon", "tue", "wed"]}]`. None has a coach or shares. T0
plays T1, T2 plays T3, and so on, each with just Saturday's date as its `when`. Nothing is closed.

**The right answer:** a plan in seconds. README.md gives about 20 for "one week of 240 teams on 12
courts", and 8 for a crowded season of 80 teams. No match here is on a day when anyone can practise.

**What it did:** it took nearly six minutes, and found nobody displaced. Apart from Saturday, it printed
just what it prints in 15 seconds with no fixtures. Smaller associations of the same shape suffer too,
and the command replans the whole season each time that it's run:

| Teams | Courts | Weeks | Without the fixtures | With them |
|-|-|-|-|-|
| 240 | 12 | 1 | 15 s | 346 s |
| 160 | 8 | 1 | 3 s | 49 s |
| 120 | 6 | 26 | 25 s | 321 s |

### For the owner to decide

Each of these was seen. README.md or NOTES.md allows it or is silent, but it could hurt a user.

1. **The search leaves a team out far more often than README.md's one week in 1,500 suggested.** Weeks
   of three five-hour evenings were built from a timetable with every hour taken, a quarter of them by
   pairs. Each team asks for its hour at its venue and two others at random, and a coach has about four
   teams. One team was left out in 21 of 200 weeks on two courts, and in 44 of 200 on four. With no
   coaches, it was 8 and 2. It's told that the courts or people are busy, and is owed nothing. When
   each team asks for its own hour alone, all fit.
2. **One closed hour can be owed to two teams.** Park is open only on Tuesday from 17:00 to 18:00, and
   A and then B ask only for Park. A has a match at Hall, at that hour or else on Saturday. With Park
   open, A plays on Saturday and practises, and B has nothing and is owed nothing. With Park closed, A
   plays on Tuesday, and both are owed 60/0. That follows the wording of NOTES.md, as does owing the
   next team in line when a team's own match takes its slot.
3. **A team is owed for displacement when only its coach is missing.** If the coach is with another
   team at a match elsewhere, the team is owed a session though its own court is empty. NOTES.md says
   that the teams in that match count as busy, and doesn't mention their coaches.
4. **A debt can stand all season while others get extras.** Owls can come only on Tuesday, which has two
   hours. Swifts prefer Tuesday, and can also come on Thursday, which has one. Nine weeks after Owls
   were rained off they're still owed 60/0, and Swifts still have a Tuesday hour and a Thursday extra.
   Where every hour goes to a basic session, no debt is ever repaid.
5. **A `formerly` on the wrong team drops that team's record without a word,** if it's owed nothing.
   Swifts miss out in the first week, and Owls become Terns in the second, but `"formerly": "Owls"` is
   put on Swifts. The week is accepted, and Swifts miss out again. See the open question in NOTES.md.
6. **A slip in a name is accepted.** A court at "Prak" is booked while "Park" is closed. "Owls " with a
   space starts afresh, gets no make-up, and leaves a second row that looks like "Owls" in the tally.
7. **`"days": []` opens a court on every day,** though whoever deletes its last day means to shut it.
8. **A school team's own `curfew` of 21:00 overrides a `junior_curfew` of 19:00** with no warning.
9. **Matches of 75 and 45 minutes don't both get into two empty hours** unless their times are entered.
   One is listed as not placed.

## 2027-01-09, second review, at 1bb56fa

Four more bugs were found. None breaks a proved rule. The code hasn't changed since the review above,
so its two bugs still stand, and the numbers here go on from its own.

### What was tried

- Full Saturdays of 20- to 90-minute matches, on 1 to 12 courts.
- Displacement when a closure shuts out a match, and when the matches are on a day with no practices.
- Make-ups for teams that share, across dusk, for two teams at once, and after a long closure.
- The same full week twice with `keep_slots`, and a team that sits out a week while another joins.
- Times for 80 to 240 teams with extras, make-ups after a washout, half courts, 30-minute practices,
  closures and slots, but no matches. None took over 12 seconds.
- The library, from another project, with a saved tally cut short at every byte or edited in 11 ways.
  Each was refused or planned, with no panic.
- The command given a link, a folder, a pipe, its own output, weeks out of order and a full disk. All
  were handled or clearly refused.

Below, unless it says otherwise, a week starts on 2027-03-01, sunset is at 20:00, courts are lit, and
teams are senior clubs of 10 players with `"practices": 1`.

### Bug 3: whole rounds of short matches "couldn't be placed" on courts that have room

Eight courts at one venue are open only on Saturday, from 09:00 to 15:00. There are 128 teams, T0 to
T127, with `"practices": 0` and no coaches. T0 plays T1, T2 plays T3, and so on, each with
`"minutes": 45` and no `when`. Nothing is closed.

**The right answer:** all 64 are placed, eight to a court. README.md lets matches start end to end from
the court's opening, and nothing ties one court to another. The program does place all 64 if those
times are entered, or if `practice_minutes` is 45, and it fills one such court by itself.

**What it did:** it left eight unplaced, and every court idle for three quarter-hours. README.md warns
that the search can miss "one more team or match", but here it's up to 22% of the day's matches, with
nothing tangled, and no sign that they'd fit:

| Courts | Hours | Minutes | Matches, which all fit | Unplaced |
|-|-|-|-|-|
| 5 | 9 | 45 | 60 | 5 |
| 8 | 6 | 45 | 64 | 8 |
| 8 | 9 | 45 | 96 | 16 |
| 12 | 8 | 40 | 129, with room for 144 | 17 |
| 12 | 8 | 40 | 144 | 32 |

### Bug 4: a closure that shuts out a team's match earns it a practice that it never had

```json
{"starts": "2027-03-01", "junior_curfew": "19:00", "sunsets": {"2027-03-02": "20:00"},
 "courts": [{"name": "Court 1", "venue": "Park", "lit": true,
   "open": [{"days": ["tue"], "from": "17:00", "until": "18:00"}]}],
 "teams": [{"name": "Owls", "kind": "senior_club", "players": 10, "practices": 1},
           {"name": "Swifts", "kind": "senior_club", "players": 10, "practices": 0}],
 "fixtures": [{"home": "Owls", "away": "Swifts"}],
 "closures": [{"date": "2027-03-02"}]}
```

**The right answer:** Owls aren't displaced. NOTES.md says that a team is if it "would have had one if no
court were closed or taken by a match that it isn't in". Without the closure, their own match takes the
only hour, and the program gives them no practice and owes them nothing. Nor is this repayment for the
match, since Swifts get nothing.

**What it did:** Owls are "displaced by a match or a closure" and owed 60/0, and get a make-up in the
next week that has room. Unlike in bug 1, the match is unplaced. The test "a team with the only match is
owed just when a closure is why it has no practice" skips such weeks.

### Bug 5: a team that's willing to share gets its make-up in the wrong light, and stays owed

One court is open on Tuesday and Thursday from 17:00 to 19:00, and sunset is at 17:30. `values` are 3
for daylight and 2 for floodlit, as in the examples. Owls are the only team. They have `"shares": true`
and `"requests": [{"days": ["tue"]}, {"days": ["thu"]}]`. The first Tuesday is rained off, so they're
owed 30/30. The second week is the same, but dry.

**The right answer:** a make-up on Thursday at 17:00, which is empty, is exactly 30/30, and clears the
debt. NOTES.md says that "a make-up is in the light that's owed where possible". They get just that
with `"shares": false`.

**What it did:** the make-up is on Tuesday at 18:00, on a whole court and all under lights. It repays
20/30, and the 10/0 that's left is too little for another, so it's still owed in the tenth week.

### Bug 6: Saturday matches between other teams displace a weekday practice

Courts p and h, at two venues, are open Monday to Wednesday from 16:00 to 21:00. A court at a third
venue is open on Saturday from 08:00 to 20:00. The teams are below, in order, each with its one-hour
requests, best first. `M18h` is Monday from 18:00 to 19:00 at h's venue, and `*` means that it shares.
H, M, N and R have the same coach. Four more teams want no practice, and play two matches whose `when`
is Saturday. Nothing is closed.

    A* M18h M17h       G* T20p            M  M19h W16h       S  T17p W20h
    B  M16h M17h       H  M19p T19h W16p  N* M19h W16h W18p  T* M19h M19p
    C* M19h M19p T16p  I* W20h M19p T20p  O  T17h M17h T18p  U  W18h W18p
    D  T16p W17h M16p  J  T16p T19p M19p  P* W17h T20p T17p  V* W16h W16p T16p
    E  T17h W16p T18p  K* W16p T19p W20h  Q  M18h T17h W18h  W  W16h T19h W20h
    F  T17h M16p       L  M16h T16p       R  T19p T17h W16h  X  W18h

**The right answer:** nobody is displaced. The matches use no court, day or person that any practice
could, so they can't have cost a team its session.

**What it did:** X has no practice, is "displaced by a match or a closure", and is owed 60/0. Without
the two fixtures, X practises, W misses out instead, and nobody is owed. It's rare: with 12 such matches,
a debt appeared in 8 of 400 random, slightly oversubscribed weeks, and in none of 200 with room for all.

### For the owner to decide

Each of these was seen. README.md or NOTES.md allows it, is silent or can be read either way.

10. **Nothing limits a team's make-ups in a day.** After its court was closed for six Saturdays, a junior
    team that can come at any time was booked from 08:00 to 15:00 without a break.
11. **A team that sits out one week can lose its regular slot for good.** Owls have had 17:00 for three
    weeks, and have `"practices": 0` in the fourth, when Terns join and take it as theirs. Terns then
    choose first, so Owls are moved three times, the last "from now on".
12. **A make-up can be halved for another team's in the same round.** Owls are owed 60/0 and Swifts 30/0,
    both share, and one hour is spare. Each gets half, and Owls are still owed 30/0. NOTES.md says that a
    make-up is never halved "for a later make-up", which holds only if that means a later round.
13. **A full week that fitted may not fit when it's repeated,** even with `keep_slots`, where the
    remembered slots are a timetable with room for all. One team was left out of the second week in 15
    of 382 such pairs of weeks. This is the gap in item 1.
14. **A match or an extra that's lost to a closure earns nothing,** though either is owed if the same
    hour is entered as rain.
