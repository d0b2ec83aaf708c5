// Draws seasons of small weeks, and plans them.
import random
import ../models/ledger { Ledger, amount }
import ../netball { Plan, plan }
import ../plans { undated_tally }
import ../tally { Tally }
import ../week { Week }
import ./small_weeks { Shape, week_like, week_with_rain, with_renamings }

// How many of each shape and kind a test tries.
pub const seasons = 300

// In a varied season, a team's name is all that stays the same from week to week. In a settled one,
// the weeks are much alike, and most of them keep slots. A renaming one is like that, but its teams
// often change their names.
pub type Season = varied | settled | renaming

// Calls `examine` with each week's plan and the tally that it started from.
pub fn each_week_of_season(seed: Int, season: Season, examine: fn(Plan, Tally)) {
  shape = each(Shape.all)
  var rng = random.new(u32(seed)), tally = Tally {}, names = Map<Text, Text>()
  first: Week? = if season != :varied { week_with_rain(edit rng, shape) } else { none }
  for _ in 0..if season != :varied { 6 } else { 4 } {
    var week = if first is some(model) {
      week_like(edit rng, model, shape)
    } else {
      week_with_rain(edit rng, shape)
    }

    if season == :renaming { week = with_renamings(edit rng, edit names, week) }
    planned = plan(week, tally)
    examine(planned, tally)
    tally = undated_tally(planned)
  }
}

// The same, with the model's own books as they were before the week and after it.
pub fn each_week_with_ledger(seed: Int, season: Season, examine: fn(Plan, Ledger, Ledger)) {
  var books = Ledger {}
  each_week_of_season(seed, season, (planned, _) => {
    week = planned.timetable.week
    books.follow_renamings(week)
    before = books
    for number, team in week.teams {
      displaced = amount(planned.statements[number].displaced)
      books.enter(week, planned.timetable.bookings, team, displaced)
    }

    examine(planned, before, books)
  })
}
