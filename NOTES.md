# Notes

## Rules that must always hold
1. No junior is on court after their curfew.
2. Nobody is sent to a court that's shut, or to an unlit one after dusk.
3. No coach is needed at two venues at once, and no team in two places.
4. Nobody finds their court taken. Only two willing teams ever share one, a half each.
5. No team gets a second practice in a slot that a team with none could use.
6. Time lost to rain or displacement stays in the tally until it has been given back.
7. A team never loses its place in the queue for a session that was at least half rained off.
8. Entering rain never changes that week's own timetable.
9. Keeping slots never costs a match its place or a team its basic session that week.
10. Once a team has a regular slot, that changes only by hand, or in a week that lists it as moved
    "from now on".
11. Every moved team is listed, and no other.
12. A renamed team carries on from where it was under its old name.
13. Matches of one length, that can be played at the same times and have no team twice, are all placed
    if they fit end to end at one venue, from the start of their period or the court's opening. They
    don't run end to end from the end of a closure.
14. Nobody is owed for a match or a closure that has no bearing on any practice.
15. A team isn't displaced by its own match when more courts wouldn't have helped it, with one
    exception. It is displaced when its own coach, at another team's match, holds its match on its
    practice time. Anyone else's coach, such as its opponents', doesn't count.

## Other rules
These are the ones that neither SPEC.md nor README.md gives.

### Entries
- The prime hours are all those for which the secretary enters a court as open.
- Weeks can be skipped, but can't overlap. A fixture, closure, shower or credit that's dated outside
  its week is refused.
- A mistake within the week is named first, then a week that's out of order, then a damaged tally, and
  last an unsound renaming.
- In comparing two courts' venues, any script's capitals and any kind of space are ignored, and so is
  whether an accent was typed apart from its letter. An `at` needs the exact spelling.
- A coach can take several courts at one venue at once. Travel time is only allowed for within a day,
  and not across midnight.

### Matches and basic sessions
- Matches come before all practices. If they don't all fit, those listed first are placed, and of those
  in rule 13, at least as many as one venue holds.
- For basic sessions, the team that has gone longest without one chooses first, and the one that has
  had one for longest chooses last. Ties go to the least practice per player, and then by the list.
  Debts give no priority, and matches, make-ups and extras don't affect how long a team has waited.
- A basic session that's at least half rained off, by the clock, counts as none in that wait, though
  the team isn't listed as having no practice. Its dry minutes count as practice in a tie.
- One more team with a session counts for more than another's first choice, or a match's.
- Among the slots of one request, the earliest comes first, counting from the day that the week starts.
- Nobody is left on half a court or at a later choice while they could have a better one that's empty,
  and an empty court at a later choice is better than half of one at the first. For a team that keeps
  its regular slot, only the courts then and there count.
- A team with no practice is told that it was displaced, if it was. Otherwise, if it could have a
  practice at a usual time, it's told that the courts or people are busy. Otherwise it's told that no
  session starts when it can come, if a practice at some other minute would fit one request and one
  entry of a court's hours, meet no closure, and end by its curfew and an unlit court's dusk, whatever
  else is booked. Failing that, it's told that no open court suits it.

### Who is displaced
A team that wanted a practice and has none is displaced when all three of these hold. A team that's
only moved to a later choice never is.

1. **It would have had a session** if no court were closed, or taken by a match that it isn't in. The
   teams in those matches still count as busy while they play or travel, but their coaches don't, so a
   team is displaced by its coach's other match. Its own matches are still played, and may move. One
   that wasn't placed doesn't count, so when a closure shuts out a team's match and its practice, the
   practice is owed.
2. **A closure or a match is in the way** of that session, or of one that competes with it, and so on.
   It isn't enough that the search, whose effort is limited, missed the session.
3. **It isn't down to the team's own match,** or to travelling to or from it (rule 15). When that match
   takes the slot that the team would have practised in, the next team in line is owed, though with no
   match at all that team would have had no practice either.

### Make-ups and extras
- In rule 5, a team "could use" a slot that it asked for, that ends by its curfew, and for which it and
  its coaches are free. A coach isn't counted as busy for someone's second practice.
- Both go in rounds of one for each team. Two in the same round may share a court, but nothing that was
  booked before a round is moved or halved for it.
- A team gets make-ups while it's owed at least half a session, and the one whose debt is worth most
  chooses first. Less than that stays in the tally, and a make-up that's longer than the debt leaves the
  team owing nothing.
- A make-up can be on the same day as the basic session, and is in the light that's owed where possible.
  Among empty courts, a willing team gets the make-up that it would get if it didn't share.
- Extras are on days when the team has no other practice. Its share is the worth of all its dry practice
  this season, per player and per week. Matches don't count.

### The tally
- Half a court counts as half the time, and so does each side's part in a match that's rained off.
- All the time before dusk is daylight, as there's no sunrise.
- Rain on a make-up adds no new debt.
- A renamed team keeps its place among the tally's rows for teams that are left out of a week.

### In a week that keeps slots
- Which matches are placed, who has a basic session and what's owed for displacement are what they'd
  be without `keep_slots`, from the same tally. So if keeping slots frees a court for a team that the
  search had missed, that team still has no session, and no make-up or extra can have the court.
- Teams with `regular` this week go first, and then the rest, each group in the order of choosing.
  Each keeps its regular slot if all the matches and basic sessions still fit around it and those
  already kept, on half courts if need be. The other teams then choose from what's left.
- A match can move for a regular slot, but not to a later entry of its `when`. Its entry is the first
  that covers it, and a match with no `when` can move to any day.
- A regular slot suits a team if a usual session starts then and there, lies within one of its requests,
  and ends by its curfew and an unlit court's dusk. Bookings and `practices` don't matter, so a team
  that wants no practice this week can be given a `regular`. Its venue needs the exact spelling, and
  can't be a court's name, so a renamed venue's regular slots no longer suit.
- In counting a team's sessions away, one that's rained off counts like any other. A week in which it
  has none, or that doesn't keep slots, neither adds to the count nor restarts it. A team with no basic
  session isn't moved, and still has its regular slot, even one that doesn't suit it.
