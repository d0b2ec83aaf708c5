// What it means for a week's entries to agree with each other, and with the tally. The promises
// find teams, coaches and courts by name, so they'd say nothing about one that's misspelled or
// listed twice.
import time { Date }
import ./choices
import ./clock { weekday }
import ./court_time { CourtTime }
import ./tally { Tally }
import ./week { Court, Name, Opening, Period, Team, Week }

pub spec fn is_consistent(week: Week) -> Bool {
  are_distinct(week.courts.map(court => court.name))
    and are_distinct(week.teams.map(team => team.name))
    and are_distinct(week.coaches)
    and (every court in week.courts { is_sound_court(week, court) })
    and spells_venues_one_way(week.courts)
    and (every team in week.teams {
      (every coach in team.coaches { week.coaches.has(coach) })
        and has_sound_regular(week, team)
        and every request in team.requests { are_places(week, request.at) }
    })
    and (every fixture in week.fixtures {
      is_team(week, fixture.home)
        and is_team(week, fixture.away)
        and fixture.home != fixture.away
        and every period in fixture.when { is_in_week(week, period) }
    })
    and (every closure in week.closures { is_in_week(week, closure) })
    and (every shower in week.rain { is_in_week(week, shower) })
    and every credit in week.credits {
      is_team(week, credit.team) and week.dates().has(credit.date)
    }
}

pub spec fn are_distinct(names: [Name]) -> Bool {
  opaque
  every i, a in names {
    every j, b in names { i == j or a != b }
  }
}

pub spec fn is_sound_court(week: Week, court: Court) -> Bool {
  opaque
  (every other in week.courts { other.venue != court.name or other.name == court.name })
    and every date in week.dates() {
      has_separate_hours(court, date)
        and (week.sunsets.has(date) or every hours in court.open { not applies_on(hours, date) })
    }
}

pub spec fn spells_venues_one_way(courts: [Court]) -> Bool {
  opaque
  every a in courts {
    every b in courts { a.venue == b.venue or a.venue_key() != b.venue_key() }
  }
}

pub spec fn has_separate_hours(court: Court, date: Date) -> Bool {
  every i, a in court.open {
    every j, b in court.open {
      if i != j and applies_on(a, date) and applies_on(b, date) {
        a.until.minutes <= b.from.minutes or b.until.minutes <= a.from.minutes
      }
    }
  }
}

spec fn applies_on(hours: Opening, date: Date) -> Bool {
  hours.days.is_empty() or hours.days.has(weekday(date))
}

pub spec fn has_sound_regular(week: Week, team: Team) -> Bool {
  opaque
  if team.regular is some(regular) {
    week.keep_slots and choices.suits(week, team, regular)
  } else {
    true
  }
}

pub spec fn is_team(week: Week, name: Str) -> Bool {
  any team in week.teams { team.name == name }
}

pub spec fn are_places(week: Week, places: [Name]) -> Bool {
  opaque
  every place in places {
    any court in week.courts { court.name == place or court.venue == place }
  }
}

pub spec fn is_in_week(week: Week, period: Period) -> Bool {
  opaque
  week.dates().has(period.date) and are_places(week, period.at)
}

// Each old name is in the tally, is no team's name this week, and is given by one team, whose new
// name is owed nothing.
pub spec fn has_sound_old_names(week: Week, tally: Tally) -> Bool {
  every team in week.teams {
    if team.formerly is some(formerly) {
      tally.accounts.has(formerly)
        and not is_team(week, formerly)
        and (every other in week.teams { other.formerly != formerly or other.name == team.name })
        and tally.account(team.name).owed == CourtTime {}
    }
  }
}
