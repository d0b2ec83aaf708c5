# Notes

## Rules that must always hold
1. No junior is on court after their curfew.
2. Nobody is sent to a court that's shut, or to an unlit one after dusk.
3. No coach is needed at two venues at once, and no team in two places.
4. Nobody finds their court taken. Only two willing teams ever share one, a half each.
5. No team gets a second practice in a slot that a team with none could use.
6. Time lost to rain or displacement stays in the tally until it has been given back.
7. A team never loses its place in the queue for a session that was at least half rained off.
8. Entering rain never changes that week's own timetable.
9. Keeping slots never costs a match its place or a team its basic session that week.
10. Once a team has a regular slot, that changes only by hand, or in a week that lists it as moved
    "from now on".
11. Every moved team is listed, and no other.
12. A renamed team carries on from where it was under its old name.
13. Matches of one length, that can be played at the same times and have no team twice, are all placed
    if they fit end to end at one venue, from the start of their period or the court's opening. They
    don't run end to end from the end of a closure.
14. Nobody is owed for a match or a closure that has no bearing on any practice.
15. A team isn't displaced by its own match when more courts wouldn't have helped it, with one
    exception. It is displaced when its own coach, at another team's match, holds its match on its
    practice time. Anyone else's coach, such as its opponents', doesn't count.

## Other rules
- The prime hours are all those for which the secretary enters a court as open.
- Dusk is at sunset, unless the week gives `twilight_minutes`.
- A junior team's own `curfew` replaces the week's `junior_curfew`, even when it's later.
- A team "could use" a slot that it asked for, that ends by its curfew, and for which it and its
  coaches are free. A coach isn't counted as busy for someone's second practice.
- Matches come before all practices. If they don't all fit, those listed first are placed.
- One more team with a session counts for more than another's first choice, or a match's.
- For basic sessions, the team that has gone longest without one chooses first, and the one that has
  had one for longest chooses last. Ties go to the least practice per player, and then by the list.
- A week in which at least half of a team's basic session is rained off, by the clock, counts as a
  week without one. The lost minutes are still owed, and the team isn't listed as having no practice.
- Being rained off doesn't win a tie. If two new teams want one slot, and the first has half of it
  rained off, both have waited a week and the second goes next, having practised less.
- A match, a make-up or an extra, wet or dry, has no bearing on how long a team has waited.
- A debt gives no priority for a basic session, and no basic session moves for another team's make-up.
- Among the slots of one request, the earliest in the week comes first.
- A willing team takes an empty court at a later choice before half of one at its first.
- Nobody is left on half a court or at a later choice while they could have a better one that's empty.
  For a team that keeps its regular slot, only the courts then and there count.
- A match or a basic session is never moved or halved for a make-up or an extra. Two make-ups in the
  same round may share a court, but one is never moved or halved for a later round's, or for an extra.
- Travel time is only allowed for within a day, and not across midnight.
- In comparing two courts' venues, any script's capitals and any kind of space are ignored, and so is
  whether an accent was typed apart from its letter. An `at` still needs the exact spelling.
- An extra that's rained off is owed, like a basic session.
- Each side of a match that's rained off is owed half of the court time. Whether it's replayed is up
  to the league, and a replay is entered as a new fixture.
- A coach can take several courts at one venue at once.
- Extras go in rounds of one for each team, on days when it has no other practice. A team's share is
  the worth of all its dry practice this season, per player and per week. Matches don't count.
- A team gets make-ups while it's owed at least half a session. Less than that stays in the tally,
  and a make-up that's longer than the debt leaves the team owing nothing.
- In each round of make-ups, the team whose debt is worth most chooses first.
- A make-up can be on the same day as the basic session, but only at a time that the team asked for.
  So a team that asks for just one slot stays owed until it asks for more.
- A make-up is in the light that's owed where possible. Otherwise it repays by the week's `values`.
  Among empty courts, a willing team gets the make-up that it would get if it didn't share.
- Only a make-up's dry minutes repay anything, and rain on one adds no new debt.
- A team with no practice is told that it was displaced, if it was. Otherwise, if a usual time suits
  it, it's told that the courts or people are busy. Otherwise it's told that no session starts when it
  can come, if a practice at some other minute would fit one request and one entry of a court's hours,
  meet no closure, and end by its curfew and an unlit court's dusk, whatever else is booked. Failing
  that, it's told that no open court suits it.
- Half a court counts as half the time. All the time before dusk is daylight, as there's no sunrise.
- A team that's left out of a week keeps its tally. One whose name changes without `formerly` starts
  afresh.
- A renamed team keeps its place among the tally's rows for teams that are left out of a week.
- A renaming is refused if the new name is still owed time. Otherwise that name's record is dropped,
  with its place in the queue and any regular slot.
- Two teams can't swap names in one week, nor one take the name that another gives up that week.
- Weeks can be skipped, but can't overlap. A fixture, closure, shower or credit that's dated outside
  its week is refused.

### Who is displaced
A team that wanted a practice and has none is displaced when all three of these hold. A team that's
only moved to a later choice never is.

1. **It would have had a session** if no court were closed, or taken by a match that it isn't in. The
   teams in those matches still count as busy while they play or travel, but their coaches don't, so a
   team is displaced by its coach's other match. Its own matches are still played, and may move. One
   that wasn't placed doesn't count, so when a closure shuts out a team's match and its practice, the
   practice is owed.
2. **A closure or a match is in the way** of that session, or of one that competes with it, and so on.
   It isn't enough that the search, whose effort is limited, missed the session.
3. **It isn't down to the team's own match,** or to travelling to or from it (rule 15). When that match
   takes the slot that the team would have practised in, the next team in line is owed, though with no
   match at all that team would have had no practice either.

### In a week that keeps slots
- An oversubscribed season, like that in test/season.py, takes at most triple the time. Others may
  take longer than that.
- Which matches are placed, who has a basic session and what's owed for displacement are what they'd
  be without `keep_slots`, from the same tally.
- Teams with `regular` this week go first, and then the rest, each group in the order of choosing.
  Each keeps its slot if all the matches and basic sessions still fit around it and those already
  kept, on half courts if need be. The other teams then choose from what's left.
- A match can move for a slot, but not to a later entry of its `when`. Its entry is the first that
  covers it, and a match with no `when` can move to any day.
- A slot suits a team if a usual session starts then and there, lies within one of its requests, and
  ends by its curfew and an unlit court's dusk. Closures, bookings and `practices` don't matter, so a
  team that wants no practice this week can still be given a `regular`.
- A slot's venue needs the exact spelling, and can't be a court's name. If a venue is renamed, its
  slots no longer suit.
- A moved team's new slot becomes its regular one if the old one doesn't suit it, or on its third
  basic session in a row away. A session that's rained off counts like any other. A week in which it
  has none, or that doesn't keep slots, neither adds to the count nor restarts it.
- A team that has no basic session isn't moved, and still has its slot, even one that doesn't suit it.
- If keeping slots happens to free a court for a team that the search had missed, that team still has
  no session, and no make-up or extra can have the court.
