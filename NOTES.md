# Notes

## Open questions
- **What is displacement?** Taken to mean that a team has no practice, and would have had one but
  for the week's matches and closures. Being moved to a later choice isn't counted.
- **Who is owed for a match that's rained off?** Each side is owed half of the court time. Whether
  it's replayed is up to the league, and a replay is entered as a new fixture.
- **Which hours are prime?** All those for which the secretary enters a court as open.
- **When is dusk?** At sunset, unless the week gives `twilight_minutes`.
- **Which slots "could" a team use?** Those that it asked for, that end by its curfew, and for which
  it and its coaches are free. A coach isn't counted as busy for someone's second practice.

## Rules that must always hold
1. No junior is on court after their curfew.
2. Nobody is sent to a court that's shut, or to an unlit one after dusk.
3. No coach is needed at two venues at once, and no team in two places.
4. Nobody finds their court taken. Only two willing teams ever share one, a half each.
5. No team gets a second practice in a slot that a team with none could use.
6. Time lost to rain or displacement stays in the tally until it has been given back.
