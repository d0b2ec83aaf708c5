# Reviews

## 2027-01-09, at eac158e

Two bugs were found. Neither breaks a proved rule.

### What was tried

All of it went through the built command.

- 3,000 random five-week seasons of up to 22 teams and 4 courts, with matches, closures, rain, shared
  coaches, half courts and regular slots. A separate checker found no panic, no team with too many
  practices, and none left out while a slot that it could use had no match or basic session. Renaming
  teams changed only names, rain didn't change its own week's timetable, and `keep_slots` didn't
  change who was booked or displaced.
- Full weeks built from a known timetable, and exact round robins of 4 to 12 teams, which all fitted.
- Displacement where a team's own match meets another match, a shared coach or a closure.
- Times for up to 240 teams, with and without matches. In five oversubscribed seasons, keeping slots
  took well under triple the time.
- Names with control characters and other scripts, a byte order mark, repeated keys, a file cut short,
  one week given twice, an empty week, 24:00 and the year 9999. All were handled or clearly refused.

### Bug 1: a team is owed for displacement by its own match

```json
{"starts": "2027-03-01", "junior_curfew": "19:00", "sunsets": {"2027-03-02": "20:00"},
 "courts": [
  {"name": "Court 1", "venue": "Park", "lit": true,
   "open": [{"days": ["tue"], "from": "17:00", "until": "19:00"}]},
  {"name": "Court 2", "venue": "Park", "lit": true,
   "open": [{"days": ["tue"], "from": "17:00", "until": "19:00"}]}],
 "teams": [
  {"name": "Owls", "kind": "senior_club", "players": 10, "practices": 1,
   "requests": [{"from": "17:00", "until": "18:00"}]},
  {"name": "Swifts", "kind": "senior_club", "players": 10, "practices": 0},
  {"name": "Terns", "kind": "senior_club", "players": 10, "practices": 0}],
 "fixtures": [
  {"home": "Swifts", "away": "Terns",
   "when": [{"date": "2027-03-02", "from": "18:00", "until": "19:00"}]},
  {"home": "Owls", "away": "Swifts"}]}
```

**The right answer:** Owls are owed nothing, and are told that the courts or people are busy. Swifts
play Terns at 18:00, so Owls have to play Swifts at 17:00, their only practice time. Nothing is closed
and Court 2 is empty all evening, so more courts wouldn't help. NOTES.md says that the teams in other
matches "still count as busy while they play", and that "a team isn't displaced by its own match".

**What it did:** the timetable is right, but Owls are "displaced by a match or a closure" and owed
60/0, and they get a make-up in a later week that has room. If their match is entered for 17:00 to
18:00, the timetable is the same and they're owed nothing. The test of displacement against the model
doesn't catch this.

### Bug 2: Saturday matches turn seconds of planning into minutes

Take 12 lit courts at one venue, open Monday to Wednesday from 17:00 to 21:00 and on Saturday from
08:00 to 18:00, with sunset at 20:00. There are 240 senior clubs of 10 players, T0 to T239, each with
`"practices": 1` and `"requests": [{"days": ["mon", "tue", "wed"]}]`. None has a coach or shares. T0
plays T1, T2 plays T3, and so on, each with just Saturday's date as its `when`. Nothing is closed.

**The right answer:** a plan in seconds. README.md gives about 20 for "one week of 240 teams on 12
courts", and 8 for a crowded season of 80 teams. No match here is on a day when anyone can practise.

**What it did:** it took nearly six minutes, and found nobody displaced. Apart from Saturday, it printed
just what it prints in 15 seconds with no fixtures. Smaller associations of the same shape suffer too,
and the command replans the whole season each time that it's run:

| Teams | Courts | Weeks | Without the fixtures | With them |
|-|-|-|-|-|
| 240 | 12 | 1 | 15 s | 346 s |
| 160 | 8 | 1 | 3 s | 49 s |
| 120 | 6 | 26 | 25 s | 321 s |

### For the owner to decide

Each of these was seen. README.md or NOTES.md allows it or is silent, but it could hurt a user.

1. **The search leaves a team out far more often than README.md's one week in 1,500 suggested.** Weeks
   of three five-hour evenings were built from a timetable with every hour taken, a quarter of them by
   pairs. Each team asks for its hour at its venue and two others at random, and a coach has about four
   teams. One team was left out in 21 of 200 weeks on two courts, and in 44 of 200 on four. With no
   coaches, it was 8 and 2. It's told that the courts or people are busy, and is owed nothing. When
   each team asks for its own hour alone, all fit.
2. **One closed hour can be owed to two teams.** Park is open only on Tuesday from 17:00 to 18:00, and
   A and then B ask only for Park. A has a match at Hall, at that hour or else on Saturday. With Park
   open, A plays on Saturday and practises, and B has nothing and is owed nothing. With Park closed, A
   plays on Tuesday, and both are owed 60/0. That follows the wording of NOTES.md, as does owing the
   next team in line when a team's own match takes its slot.
3. **A team is owed for displacement when only its coach is missing.** If the coach is with another
   team at a match elsewhere, the team is owed a session though its own court is empty. NOTES.md says
   that the teams in that match count as busy, and doesn't mention their coaches.
4. **A debt can stand all season while others get extras.** Owls can come only on Tuesday, which has two
   hours. Swifts prefer Tuesday, and can also come on Thursday, which has one. Nine weeks after Owls
   were rained off they're still owed 60/0, and Swifts still have a Tuesday hour and a Thursday extra.
   Where every hour goes to a basic session, no debt is ever repaid.
5. **A `formerly` on the wrong team drops that team's record without a word,** if it's owed nothing.
   Swifts miss out in the first week, and Owls become Terns in the second, but `"formerly": "Owls"` is
   put on Swifts. The week is accepted, and Swifts miss out again. See the open question in NOTES.md.
6. **A slip in a name is accepted.** A court at "Prak" is booked while "Park" is closed. "Owls " with a
   space starts afresh, gets no make-up, and leaves a second row that looks like "Owls" in the tally.
7. **`"days": []` opens a court on every day,** though whoever deletes its last day means to shut it.
8. **A school team's own `curfew` of 21:00 overrides a `junior_curfew` of 19:00** with no warning.
9. **Matches of 75 and 45 minutes don't both get into two empty hours** unless their times are entered.
   One is listed as not placed.
