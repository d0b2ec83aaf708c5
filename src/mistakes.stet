// Finds entries that contradict each other or the tally. A misspelled coach would otherwise count
// as a second person, and be sent to two venues at once.
pub module

import time { Date }
import ./choices
import ./consistency
import ./court_time { CourtTime }
import ./tally { Tally }
import ./week { Court, Name, Period, RegularSlot, Team, Week }

pub type Mistake =
  | repeated_name(name: Text)
  | unknown_coach(name: Text)
  | unknown_team(name: Text)
  | unknown_place(name: Text)
  | ambiguous_place(name: Text)
  | plays_itself(team: Text)
  | overlapping_hours(court: Text, date: Date)
  | no_sunset(date: Date)
  | outside_week(date: Date)
  | already_planned(date: Date)
  | damaged_account(team: Text)
  | venue_spelled_twice(first: Text, second: Text)
  | slots_not_kept(team: Text)
  | unsuitable_slot(team: Text, slot: RegularSlot)
  | unknown_old_name(team: Text, formerly: Text)
  | old_name_in_use(team: Text, formerly: Text)
  | repeated_old_name(team: Text, formerly: Text)
  | new_name_is_owed(team: Text, formerly: Text)

pub Mistake is Shown {
  fn text(self) -> Text {
    match self {
      :repeated_name(name) => "\"{name}\" is listed twice"
      :unknown_coach(name) => "\"{name}\" isn't one of the coaches"
      :unknown_team(name) => "\"{name}\" isn't one of the teams"
      :unknown_place(name) => "\"{name}\" isn't a venue or a court"
      :ambiguous_place(name) => "\"{name}\" names both a court and a venue that has other courts"
      :plays_itself(team) => "\"{team}\" can't play itself"
      :overlapping_hours(court, date) => "the hours of \"{court}\" overlap on {date}"
      :no_sunset(date) => "a court is open on {date}, which has no sunset time"
      :outside_week(date) => "{date} isn't in this week"
      :already_planned(date) => "the week of {date} doesn't come after the last one planned"
      :damaged_account(team) => "the tally for \"{team}\" has a number that's beyond a trillion"
      :venue_spelled_twice(first, second) =>
        "the venues \"{first}\" and \"{second}\" differ only in capitals or spaces"
      :slots_not_kept(team) => "\"{team}\" has a regular slot, but the week doesn't keep slots"
      :unsuitable_slot(team, regular) => "no session that suits \"{team}\" starts on {regular}"
      :unknown_old_name(team, formerly) =>
        "\"{team}\" was formerly \"{formerly}\", which isn't in the tally"
      :old_name_in_use(team, formerly) =>
        "\"{team}\" was formerly \"{formerly}\", which is still one of the teams"
      :repeated_old_name(team, formerly) =>
        "\"{team}\" was formerly \"{formerly}\", but so was another team"
      :new_name_is_owed(team, formerly) =>
        "\"{formerly}\" can't become \"{team}\", as the tally still owes time to that name"
    }
  }
}

// Fails with the first mistake in the week.
pub fn check_week(week: Week) fails Mistake {
  claim succeeds == consistency.is_consistent(week)

  check_unique(week.courts.map(court => court.name))
  check_unique(week.teams.map(team => team.name))
  check_unique(week.coaches)
  for court in week.courts { check_court(week, court) }
  check_venues(week.courts)

  for team in week.teams {
    for coach in team.coaches {
      if not week.coaches.has(coach) { fail Mistake.unknown_coach(coach) }
    }

    for request in team.requests { check_places(week, request.at) }
    check_regular(week, team)
  }

  for fixture in week.fixtures {
    check_team(week, fixture.home)
    check_team(week, fixture.away)
    if fixture.home == fixture.away { fail Mistake.plays_itself(fixture.home) }
    for period in fixture.when { check_period(week, period) }
  }

  for closure in week.closures { check_period(week, closure) }
  for shower in week.rain { check_period(week, shower) }

  for credit in week.credits {
    check_team(week, credit.team)
    check_date(week, credit.date)
  }
}

// Fails with the first reason that the week can't follow on from the tally.
internal fn check_tally(week: Week, tally: Tally) fails Mistake {
  claim succeeds
    == (not (tally.last_day is some(day) and week.starts <= day)
      and tally.accounts.all((_, account) => account.is_plausible())
      and consistency.has_sound_old_names(week, tally))

  if tally.last_day is some(last_day) and week.starts <= last_day {
    fail Mistake.already_planned(week.starts)
  }

  for team, account in tally.accounts {
    if not account.is_plausible() { fail Mistake.damaged_account(team) }
  }

  check_old_names(week, tally)
}

// Fails for the first team that can't take over the record of its old name.
fn check_old_names(week: Week, tally: Tally) fails Mistake {
  claim succeeds == consistency.has_sound_old_names(week, tally)

  for team in week.teams {
    formerly = team.formerly else continue
    if not tally.accounts.has(formerly) { fail Mistake.unknown_old_name(team.name, formerly) }
    if week.teams.any(other => other.name == formerly) {
      fail Mistake.old_name_in_use(team.name, formerly)
    }

    if week.teams.any(other => other.formerly == formerly and other.name != team.name) {
      fail Mistake.repeated_old_name(team.name, formerly)
    }

    // The old name's record replaces any that the new name has, which would write off its debt.
    if tally.account(team.name).owed != CourtTime {} {
      fail Mistake.new_name_is_owed(team.name, formerly)
    }
  }
}

fn check_unique(names: [Name]) {
  claim succeeds == consistency.are_distinct(names)

  var seen = Set<Text>()
  for i, name in names {
    invariant every listed: Text {
      seen.has(listed) == any k in 0..i { names[k] == listed }
    }

    if seen.has(name) { fail Mistake.repeated_name(name) }
    seen.add(name)
  }
}

fn check_court(week: Week, court: Court) {
  claim succeeds == consistency.is_sound_court(week, court)

  if week.courts.any(other => other.venue == court.name and other.name != court.name) {
    fail Mistake.ambiguous_place(court.name)
  }

  for date in week.dates() {
    is_open = court.open.any(opening => opening.is_on(date))
    if is_open and not week.sunsets.has(date) { fail Mistake.no_sunset(date) }
    check_hours(court, date)
  }
}

// A closure finds its courts by their venue's exact spelling, and would miss one with another.
fn check_venues(courts: [Court]) {
  claim succeeds == consistency.spells_venues_one_way(courts)

  keys = courts.map(court => court.venue_key())
  for i, court in courts {
    for j, other in courts {
      if keys[i] == keys[j] and court.venue != other.venue {
        fail Mistake.venue_spelled_twice(court.venue, other.venue)
      }
    }
  }
}

fn check_hours(court: Court, date: Date) {
  claim succeeds == consistency.has_separate_hours(court, date)

  for i, opening in court.open {
    for j, other in court.open {
      if i == j or not opening.is_on(date) or not other.is_on(date) { continue }
      if opening.from.minutes < other.until.minutes and other.from.minutes < opening.until.minutes {
        fail Mistake.overlapping_hours(court.name, date)
      }
    }
  }
}

fn check_regular(week: Week, team: Team) {
  claim succeeds == consistency.has_sound_regular(week, team)

  regular = team.regular else return
  if not week.keep_slots { fail Mistake.slots_not_kept(team.name) }
  if not choices.suits(week, team, regular) { fail Mistake.unsuitable_slot(team.name, regular) }
}

fn check_team(week: Week, name: Str) {
  claim succeeds == consistency.is_team(week, name)

  if not week.teams.any(team => team.name == name) { fail Mistake.unknown_team(name) }
}

fn check_places(week: Week, places: [Name]) {
  claim succeeds == consistency.are_places(week, places)

  for place in places {
    if not week.courts.any(court => court.name == place or court.venue == place) {
      fail Mistake.unknown_place(place)
    }
  }
}

fn check_date(week: Week, date: Date) {
  if not week.dates().has(date) { fail Mistake.outside_week(date) }
}

fn check_period(week: Week, period: Period) {
  claim succeeds == consistency.is_in_week(week, period)

  check_date(week, period.date)
  check_places(week, period.at)
}
