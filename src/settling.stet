// Settles a planned week: writes each team's statement, and brings the tally up to date.
import ./booking { Booking }
import ./bookkeeping { is_settled, keeps_place, writes_nothing_off }
import ./consistency
import ./court_time { CourtTime, Tenths }
import ./dues { Light, tenths }
import ./regulars
import ./tally { Account, Statement, Tally }
import ./timetable { Timetable }
import ./week { Team, Week }

pub data Settled {
  statements: List<Statement>,  // in the order of the week's teams
  closing: Tally,
}

// `displaced` has the time that each displaced team lost, by its number.
pub fn settle_week(
  timetable: Timetable,
  opening: Tally,
  displaced: Map<Size, CourtTime>,
) -> Settled {
  proved require consistency.are_distinct(timetable.week.teams.map(team => team.name))

  claim result.statements.size == timetable.week.teams.size
  claim every number, statement in result.statements {
    name = timetable.week.teams[number].name
    is_settled(timetable, number, statement, opening.account(name), result.closing.account(name))
      and statement.displaced == (displaced.get(number) else CourtTime {})
  }

  claim every name: Text {
    consistency.is_team(timetable.week, name)
      or result.closing.accounts.get(name) == opening.accounts.get(name)
  }

  claim result.closing.last_day == timetable.week.dates().last()

  claim every statement in result.statements {
    writes_nothing_off(timetable, opening, result.closing, statement.team, statement.displaced)
  }

  claim every booking in timetable.bookings {
    if booking.purpose is :basic(_) and dues.is_half_wet(timetable.week, booking.slot) {
      every team in booking.teams { keeps_place(opening, result.closing, team) }
    }
  }

  week = timetable.week
  var closing = Tally { ..copy opening, last_day: week.dates().last() }
  var statements = List<Statement>()
  for number in 0..week.teams.size {
    invariant statements.size == number
    invariant every i, statement in statements {
      name = week.teams[i].name
      is_settled(timetable, i, statement, opening.account(name), closing.account(name))
        and statement.displaced == (displaced.get(i) else CourtTime {})
    }

    invariant every name: Text {
      (any i in 0..number { week.teams[i].name == name })
        or closing.accounts.get(name) == opening.accounts.get(name)
    }

    statements.push(
      settle(edit closing, timetable, number, displaced.get(number) else CourtTime {})
    )
  }

  prove every statement in statements {
    writes_nothing_off(timetable, opening, closing, statement.team, statement.displaced)
  } by {
    bookkeeping.true_statement_writes_nothing_off(timetable, opening, closing, statement)
  }

  proof bookkeeping.rained_off_team_keeps_place(timetable, opening, closing)

  Settled { statements, closing }
}

// Returns the team's statement for the week, and brings its account up to date.
fn settle(
  edit tally: Tally,
  timetable: Timetable,
  number: Size,
  displaced: CourtTime,
) -> Statement {
  spec name = timetable.week.teams[number].name

  claim is_settled(timetable, number, result, (old tally).account(name), tally.account(name))
  claim result.displaced == displaced
  claim every other: Text {
    other == name or tally.accounts.get(other) == (old tally).accounts.get(other)
  }

  claim tally.last_day == (old tally).last_day

  week = timetable.week
  team = week.teams[number]
  Outcome { practised, made_up, rain } = outcome(timetable, team)
  edit account = tally.accounts.get_or_insert(team.name, Account {})
  brought_forward = account.owed
  repaid = court_time.repayment(brought_forward, made_up, week.values)
  credited = credits(week, team)
  owed = brought_forward.minus(repaid).plus(rain).plus(displaced).plus(credited)
  account.owed = owed
  account.practised = account.practised.plus(practised)
  if team.practices > 0 {
    count_week(edit account, team, used_its_turn(timetable, number))
  }

  moved = regulars.record_week(edit account.regular, timetable, number)

  Statement {
    team: team.name,
    practised,
    made_up,
    brought_forward,
    repaid,
    rain,
    displaced,
    credited,
    owed,
    moved,
  }
}

fn count_week(edit account: Account, team: Team, had_turn: Bool) {
  account.player_weeks += team.players
  account.streak = if had_turn { max(account.streak, 0) + 1 } else { min(account.streak, 0) - 1 }
}

// A basic session uses up a turn, unless at least half of it was rained off.
fn used_its_turn(timetable: Timetable, number: Size) -> Bool {
  claim result == dues.had_turn(timetable.week, timetable.bookings, number)

  timetable.bookings.any(booking => {
    booking.purpose == :basic(number) and not court_time.is_washed_out(timetable.week, booking)
  })
}

// What became of a team's bookings.
data Outcome {
  practised: CourtTime = CourtTime {},
  made_up: CourtTime = CourtTime {},
  rain: CourtTime = CourtTime {},
}

fn outcome(timetable: Timetable, team: Team) -> Outcome {
  claim is_outcome_of(timetable.week, timetable.bookings, team.name, result)

  var total = Outcome {}
  for booking in timetable.bookings {
    if not booking.teams.has(team.name) { continue }
    wet = court_time.rained_off(timetable.week, booking)
    dry = court_time.booked(timetable.week, booking).minus(wet)
    if booking.is_practice() { total.practised = total.practised.plus(dry) }

    // Rain on a make-up leaves the old debt standing, so it mustn't add a new one too.
    if booking.purpose is :make_up(_, _) {
      total.made_up = total.made_up.plus(dry)
    } else {
      total.rain = total.rain.plus(wet)
    }
  }

  total
}

spec fn is_outcome_of(week: Week, bookings: [Frozen<Booking>], team: Str, total: Outcome) -> Bool {
  every light: Light {
    tenths(total.practised, light) == dues.practised(week, bookings, team, light)
      and tenths(total.made_up, light) == dues.made_up(week, bookings, team, light)
      and tenths(total.rain, light) == dues.lost_to_rain(week, bookings, team, light)
  }
}

fn credits(week: Week, team: Team) -> CourtTime {
  claim every light: Light {
    tenths(result, light) == dues.credited(week, team.name, light)
  }

  own = week.credits.filter(credit => credit.team == team.name)
  CourtTime {
    daylight: Tenths(own.sum(credit => Int(credit.daylight))),
    floodlit: Tenths(own.sum(credit => Int(credit.floodlit))),
  }
}
