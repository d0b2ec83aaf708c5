// What a week's statements and its new tally guarantee: to debts, to turns and to renamed teams.
// These are stated apart from settling.stet and renaming.stet, so that one slip can't change both.
import ./consistency
import ./court_time { CourtTime, exact_worth, is_fair_repayment }
import ./dues { Light, tenths }
import ./regulars
import ./tally { Account, Statement, Tally }
import ./timetable { Timetable }
import ./week { Values, Week }

// The statement is this team's and is true, and leads from its one account to the other.
pub spec fn is_settled(
  timetable: Timetable,
  number: Int,
  statement: Statement,
  before: Account,
  after: Account,
) -> Bool {
  timetable.week.teams.get(number) is some(team)
    and statement.team == team.name
    and is_true_to(timetable, statement)
    and explains(statement, before, after, timetable.week.values)
    and counts_turn(timetable, number, before, after)
    and regulars.accounts_for_regular(
      timetable, number, before.regular, after.regular, statement.moved,
    )
}

// Its time is just what the team's bookings, the rain and the credits come to.
pub spec fn is_true_to(timetable: Timetable, statement: Statement) -> Bool {
  Statement { team, practised, made_up, rain, credited, .. } = statement
  week = timetable.week
  every light: Light {
    tenths(practised, light) == dues.practised(week, timetable.bookings, team, light)
      and tenths(made_up, light) == dues.made_up(week, timetable.bookings, team, light)
      and tenths(rain, light) == dues.lost_to_rain(week, timetable.bookings, team, light)
      and tenths(credited, light) == dues.credited(week, team, light)
  }
}

// The statement leads from the one account to the other, and only its make-ups repay anything.
pub spec fn explains(
  statement: Statement,
  before: Account,
  after: Account,
  values: Values,
) -> Bool {
  statement.brought_forward == before.owed
    and is_fair_repayment(before.owed, statement.made_up, values, statement.repaid)
    and adds_up(statement)
    and statement.owed == after.owed
    and every light: Light {
      tenths(after.practised, light)
        == tenths(before.practised, light) + tenths(statement.practised, light)
    }
}

spec fn adds_up(statement: Statement) -> Bool {
  Statement { brought_forward, repaid, rain, displaced, credited, owed, .. } = statement
  due = [brought_forward, rain, displaced, credited]
  owed.daylight + repaid.daylight == due.sum(time => time.daylight)
    and owed.floodlit + repaid.floodlit == due.sum(time => time.floodlit)
}

// A team's debt rises by all that it lost or was credited, and falls by no more than the worth of
// the make-up time that it really had. Unlike `explains`, this doesn't go by any statement.
pub spec fn writes_nothing_off(
  timetable: Timetable,
  before: Tally,
  after: Tally,
  team: Str,
  displaced: CourtTime,
) -> Bool {
  week = timetable.week
  due = exact_worth(before.account(team).owed, week.values)
    + exact_worth(displaced, week.values)
    + dues.worth(week, light => dues.lost_to_rain(week, timetable.bookings, team, light))
    + dues.worth(week, light => dues.credited(week, team, light))
  given = dues.worth(week, light => dues.made_up(week, timetable.bookings, team, light))
  exact_worth(after.account(team).owed, week.values) >= due - given
}

pub proof fn true_statement_writes_nothing_off(
  timetable: Timetable,
  before: Tally,
  after: Tally,
  statement: Statement,
) {
  require is_true_to(timetable, statement)
  require explains(
    statement,
    before.account(statement.team),
    after.account(statement.team),
    timetable.week.values,
  )
  claim writes_nothing_off(timetable, before, after, statement.team, statement.displaced)

  week = timetable.week
  team = statement.team
  prove exact_worth(statement.rain, week.values)
    == dues.worth(week, light => dues.lost_to_rain(week, timetable.bookings, team, light))
  prove exact_worth(statement.credited, week.values)
    == dues.worth(week, light => dues.credited(week, team, light))
  prove exact_worth(statement.made_up, week.values)
    == dues.worth(week, light => dues.made_up(week, timetable.bookings, team, light))
}

// A week in which the team wants practice adds to its run of weeks with a turn, or without one.
pub spec fn counts_turn(
  timetable: Timetable,
  number: Int,
  before: Account,
  after: Account,
) -> Bool {
  if timetable.week.teams.get(number) is some(team) and team.practices == 0 {
    after.streak == before.streak
  } else if dues.had_turn(timetable.week, timetable.bookings, number) {
    after.streak == max(before.streak, 0) + 1
  } else {
    after.streak == min(before.streak, 0) - 1
  }
}

// No team that had waited less than this one, or as long, has now waited longer.
pub spec fn keeps_place(before: Tally, after: Tally, team: Str) -> Bool {
  every other: Text {
    if before.account(team).streak <= before.account(other).streak {
      after.account(team).streak <= after.account(other).streak
    }
  }
}

pub proof fn rained_off_team_keeps_place(timetable: Timetable, before: Tally, after: Tally) {
  spec week = timetable.week

  require every number, team in week.teams {
    counts_turn(timetable, number, before.account(team.name), after.account(team.name))
  }

  require every name: Text {
    consistency.is_team(week, name) or after.account(name) == before.account(name)
  }

  claim every booking in timetable.bookings {
    if booking.purpose is :basic(_) and dues.is_half_wet(week, booking.slot) {
      every team in booking.teams { keeps_place(before, after, team) }
    }
  }
}

// Each team has just the account that it had under its last name, an old name has none, and the
// other teams' accounts are as they were.
pub spec fn follows_renamings(week: Week, before: Tally, after: Tally) -> Bool {
  (every team in week.teams {
    match team.formerly {
      some(formerly) => after.accounts.get(team.name) == before.accounts.get(formerly)
        and not after.accounts.has(formerly)
      none => after.accounts.get(team.name) == before.accounts.get(team.name)
    }
  })
    and every name: Text {
      (any team in week.teams { team.name == name or team.formerly == name })
        or after.accounts.get(name) == before.accounts.get(name)
    }
}

// Whatever was owed to a name still is, either to that name or to the team that gave it up.
pub spec fn keeps_every_debt(week: Week, before: Tally, after: Tally) -> Bool {
  every name: Text {
    owed = before.account(name).owed
    owed == CourtTime {}
      or after.accounts.get(name) == before.accounts.get(name)
      or any team in week.teams {
        team.formerly == name and after.account(team.name).owed == owed
      }
  }
}
