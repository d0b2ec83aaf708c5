// What's carried from one week to the next.
import json { Json }
import time { Date }
import ./court_time { CourtTime }
import ./timetable { Timetable }
import ./week { Team, Values, Week }

// A season starts with `Tally {}`.
pub data Tally is Json {
  last_day: Date? = none,                // of the last week that it covers
  accounts: Map<Text, Account> = Map(),  // by the team's name
}

pub data Account is Json {
  owed: CourtTime = CourtTime {},
  practised: CourtTime = CourtTime {},  // all season
  player_weeks: Size = 0,  // the squad's size, added up over the weeks that it wanted practice
  streak: Int = 0,  // weeks in a row with a basic session, or if it's negative, without one
}

// One team's week.
pub data Statement is Json {
  team: Text,
  practised: CourtTime,
  brought_forward: CourtTime,
  rain: CourtTime,
  displaced: CourtTime,
  owed: CourtTime,
}

pub fn Tally.account(self, team: Str) -> Account { @accounts.get(team) else Account {} }

// What a week's practice has been worth to each player, on average, with `this_week` counted in.
pub fn Account.share_per_player(self, team: Team, this_week: CourtTime, values: Values) -> F64 {
  F64(@practised.plus(this_week).worth(values)) / F64(@player_weeks + team.players)
}

// Returns the team's statement for the week, and brings its account up to date.
pub fn Tally.settle(
  edit self,
  timetable: Timetable,
  number: Size,
  displaced: CourtTime,
) -> Statement {
  spec name = timetable.week.teams[number].name

  // What's owed is what was owed before, and all that was lost this week.
  claim result.brought_forward == (old self).account(name).owed and result.displaced == displaced
  claim result.owed == result.brought_forward.plus(result.rain).plus(displaced)
  claim result.team == name and @account(name).owed == result.owed
  claim every other: Text {
    other == name or @account(other) == (old self).account(other)
  }

  week = timetable.week
  team = week.teams[number]
  var practised = CourtTime {}, rain = CourtTime {}
  for booking in timetable.bookings {
    if not booking.teams.has(team.name) { continue }
    lost = court_time.rained_off(week, booking)
    rain = rain.plus(lost)
    if booking.is_practice() {
      practised = practised.plus(court_time.booked(week, booking).minus(lost))
    }
  }

  edit account = @accounts.get_or_insert(team.name, Account {})
  brought_forward = account.owed
  account.owed = brought_forward.plus(rain).plus(displaced)
  account.practised = account.practised.plus(practised)
  if team.practices > 0 { account.count_week(team, timetable.has(:basic(number))) }

  Statement { team: team.name, practised, brought_forward, rain, displaced, owed: account.owed }
}

fn Account.count_week(edit self, team: Team, had_session: Bool) {
  @player_weeks += team.players
  @streak = if had_session { max(@streak, 0) + 1 } else { min(@streak, 0) - 1 }
}
