// What's carried from one week to the next.
pub module

import json { Json }
import time { Date }
import ./consistency
import ./court_time { CourtTime, Tenths, exact_worth, is_fair_repayment }
import ./dues { Light, tenths }
import ./regulars { Move, Regular, accounts_for_slot }
import ./timetable { Timetable }
import ./week { RegularSlot, Team, Values, Week }
import ./booking { Booking }

// A season starts with `Tally {}`.
pub data Tally is Json {
  last_day: Date? = none,                // of the last week that it covers
  accounts: Map<Text, Account> = Map(),  // by the team's name
}

pub data Account is Json {
  owed: CourtTime = CourtTime {},
  practised: CourtTime = CourtTime {},  // all season
  player_weeks: Size = 0,  // the squad's size, added up over the weeks that it wanted practice
  // Weeks in a row with a basic session, or if it's negative, without one. A session that was at
  // least half rained off counts as none.
  streak: Int = 0,
  regular: Regular? = none,
}

// One team's week.
pub data Statement is Json {
  team: Text,
  practised: CourtTime,  // apart from what was rained off
  made_up: CourtTime,    // the part of that which was in make-ups
  brought_forward: CourtTime,
  repaid: CourtTime,
  rain: CourtTime,
  displaced: CourtTime,
  credited: CourtTime,
  owed: CourtTime,
  moved: Move? = none,
}

pub fn Tally.account(self, team: Str) -> Account { @accounts.get(team) else Account {} }

pub fn Tally.regular_slot(self, team: Str) -> RegularSlot? { @account(team).regular?.slot }

// The tally that the week starts from, in which each renamed team's account has its new name.
internal fn Tally.with_new_names(self, week: Week) -> Tally {
  claim if consistency.are_distinct(week.teams.map(team => team.name))
      and has_sound_old_names(week, self) {
    follows_renamings(week, self, result)
  }

  claim if week.teams.all(team => team.formerly is none) { identical(result, self) }

  var renamed = copy self
  for team in week.teams {
    if team.formerly is some(formerly) { renamed.rename(formerly, team.name) }
  }

  renamed
}

// Any account that `to` had is dropped. The rest stay in order, since a report shows that.
fn Tally.rename(edit self, from: Str, to: Str) {
  claim if from != to and (old @accounts).has(from) {
    @accounts.get(to) == (old @accounts).get(from) and not @accounts.has(from)
  }

  claim every other: Text {
    other == from or other == to or @accounts.get(other) == (old @accounts).get(other)
  }

  var accounts = Map<Text, Account>()
  for name, account in @accounts {
    invariant from == to or not accounts.has(from)
    invariant if @accounts.has(from) and not _rest.has(from) {
      accounts.get(to) == @accounts.get(from)
    }

    invariant every other: Text {
      other == from
        or other == to
        or accounts.get(other) == if _rest.has(other) { none } else { @accounts.get(other) }
    }

    if name == from { accounts[to] = account } else if name != to { accounts[name] = account }
  }

  @accounts = accounts
}

// No season comes near this, and twice as much still fits in an Int at the highest `values`.
const largest_count = 1_000_000_000_000

// An account can come from a caller's file, which may be damaged.
pub fn Account.is_plausible(self) -> Bool {
  [@owed, @practised].all(time => max(time.daylight, time.floodlit) <= Tenths(largest_count))
    and @player_weeks <= largest_count
    and -largest_count <= @streak <= largest_count
}

// What a week's practice has been worth to each player, on average, with `this_week` counted in.
pub fn Account.share_per_player(self, team: Team, this_week: CourtTime, values: Values) -> F64 {
  F64(@practised.plus(this_week).worth(values)) / F64(@player_weeks + team.players)
}

// Returns the team's statement for the week, and brings its account up to date.
internal fn Tally.settle(
  edit self,
  timetable: Timetable,
  number: Size,
  displaced: CourtTime,
) -> Statement {
  spec name = timetable.week.teams[number].name

  claim result.team == name and result.displaced == displaced
  claim is_true_to(timetable, result)
  claim explains(result, (old self).account(name), @account(name), timetable.week.values)
  claim every other: Text {
    other == name or @accounts.get(other) == (old @accounts).get(other)
  }

  claim counts_turn(timetable, number, (old self).account(name), @account(name))
  claim accounts_for_slot(
    timetable,
    number,
    (old self).account(name).regular,
    @account(name).regular,
    result.moved,
  )
  claim @last_day == old @last_day

  week = timetable.week
  team = week.teams[number]
  Outcome { practised, made_up, rain } = outcome(timetable, team)
  edit account = @accounts.get_or_insert(team.name, Account {})
  brought_forward = account.owed
  repaid = court_time.repayment(brought_forward, made_up, week.values)
  credited = credits(week, team)
  owed = brought_forward.minus(repaid).plus(rain).plus(displaced).plus(credited)
  account.owed = owed
  account.practised = account.practised.plus(practised)
  if team.practices > 0 { account.count_week(team, had_turn(timetable, number)) }
  moved = regulars.record_week(edit account.regular, timetable, number)

  Statement {
    team: team.name,
    practised,
    made_up,
    brought_forward,
    repaid,
    rain,
    displaced,
    credited,
    owed,
    moved,
  }
}

// Each old name is in the tally, is no team's name this week, and is given by one team, whose new
// name is owed nothing.
pub spec fn has_sound_old_names(week: Week, tally: Tally) -> Bool {
  every team in week.teams {
    if team.formerly is some(formerly) {
      tally.accounts.has(formerly)
        and not consistency.is_team(week, formerly)
        and (every other in week.teams { other.formerly != formerly or other.name == team.name })
        and tally.account(team.name).owed == CourtTime {}
    }
  }
}

// Each team has just the account that it had under its last name, an old name has none, and the
// other teams' accounts are as they were.
pub spec fn follows_renamings(week: Week, before: Tally, after: Tally) -> Bool {
  (every team in week.teams {
    match team.formerly {
      some(formerly) => after.accounts.get(team.name) == before.accounts.get(formerly)
        and not after.accounts.has(formerly)
      none => after.accounts.get(team.name) == before.accounts.get(team.name)
    }
  })
    and every name: Text {
      (any team in week.teams { team.name == name or team.formerly == name })
        or after.accounts.get(name) == before.accounts.get(name)
    }
}

// Whatever was owed to a name still is, either to that name or to the team that gave it up.
pub spec fn keeps_every_debt(week: Week, before: Tally, after: Tally) -> Bool {
  every name: Text {
    owed = before.account(name).owed
    owed == CourtTime {}
      or after.accounts.get(name) == before.accounts.get(name)
      or any team in week.teams {
        team.formerly == name and after.account(team.name).owed == owed
      }
  }
}

// A team's debt rises by all that it lost or was credited, and falls by no more than the worth of
// the make-up time that it really had. Unlike `explains`, this doesn't go by any statement.
pub spec fn writes_nothing_off(
  timetable: Timetable,
  before: Tally,
  after: Tally,
  team: Str,
  displaced: CourtTime,
) -> Bool {
  week = timetable.week
  due = exact_worth(before.account(team).owed, week.values)
    + exact_worth(displaced, week.values)
    + dues.worth(week, light => dues.lost_to_rain(week, timetable.bookings, team, light))
    + dues.worth(week, light => dues.credited(week, team, light))
  given = dues.worth(week, light => dues.made_up(week, timetable.bookings, team, light))
  exact_worth(after.account(team).owed, week.values) >= due - given
}

pub proof fn true_statement_writes_nothing_off(
  timetable: Timetable,
  before: Tally,
  after: Tally,
  statement: Statement,
) {
  require is_true_to(timetable, statement)
  require explains(
    statement,
    before.account(statement.team),
    after.account(statement.team),
    timetable.week.values,
  )
  claim writes_nothing_off(timetable, before, after, statement.team, statement.displaced)

  week = timetable.week
  team = statement.team
  prove exact_worth(statement.rain, week.values)
    == dues.worth(week, light => dues.lost_to_rain(week, timetable.bookings, team, light))
  prove exact_worth(statement.credited, week.values)
    == dues.worth(week, light => dues.credited(week, team, light))
  prove exact_worth(statement.made_up, week.values)
    == dues.worth(week, light => dues.made_up(week, timetable.bookings, team, light))
}

// A week in which the team wants practice adds to its run of weeks with a turn, or without one.
pub spec fn counts_turn(
  timetable: Timetable,
  number: Int,
  before: Account,
  after: Account,
) -> Bool {
  if timetable.week.teams.get(number) is some(team) and team.practices == 0 {
    after.streak == before.streak
  } else if dues.had_turn(timetable.week, timetable.bookings, number) {
    after.streak == max(before.streak, 0) + 1
  } else {
    after.streak == min(before.streak, 0) - 1
  }
}

// No team that had waited less than this one, or as long, has now waited longer.
pub spec fn keeps_place(before: Tally, after: Tally, team: Str) -> Bool {
  every other: Text {
    if before.account(team).streak <= before.account(other).streak {
      after.account(team).streak <= after.account(other).streak
    }
  }
}

pub proof fn rained_off_team_keeps_place(timetable: Timetable, before: Tally, after: Tally) {
  spec week = timetable.week

  require every number, team in week.teams {
    counts_turn(timetable, number, before.account(team.name), after.account(team.name))
  }

  require every name: Text {
    consistency.is_team(week, name) or after.account(name) == before.account(name)
  }

  claim every booking in timetable.bookings {
    if booking.purpose is :basic(_) and dues.is_half_wet(week, booking.slot) {
      every team in booking.teams { keeps_place(before, after, team) }
    }
  }
}

// Its time is just what the team's bookings, the rain and the credits come to.
pub spec fn is_true_to(timetable: Timetable, statement: Statement) -> Bool {
  Statement { team, practised, made_up, rain, credited, .. } = statement
  week = timetable.week
  every light: Light {
    tenths(practised, light) == dues.practised(week, timetable.bookings, team, light)
      and tenths(made_up, light) == dues.made_up(week, timetable.bookings, team, light)
      and tenths(rain, light) == dues.lost_to_rain(week, timetable.bookings, team, light)
      and tenths(credited, light) == dues.credited(week, team, light)
  }
}

// The statement leads from the one account to the other, and only its make-ups repay anything.
pub spec fn explains(
  statement: Statement,
  before: Account,
  after: Account,
  values: Values,
) -> Bool {
  statement.brought_forward == before.owed
    and is_fair_repayment(before.owed, statement.made_up, values, statement.repaid)
    and adds_up(statement)
    and statement.owed == after.owed
    and every light: Light {
      tenths(after.practised, light)
        == tenths(before.practised, light) + tenths(statement.practised, light)
    }
}

spec fn adds_up(statement: Statement) -> Bool {
  Statement { brought_forward, repaid, rain, displaced, credited, owed, .. } = statement
  due = [brought_forward, rain, displaced, credited]
  owed.daylight + repaid.daylight == due.sum(time => time.daylight)
    and owed.floodlit + repaid.floodlit == due.sum(time => time.floodlit)
}

// What became of a team's bookings.
data Outcome {
  practised: CourtTime = CourtTime {},
  made_up: CourtTime = CourtTime {},
  rain: CourtTime = CourtTime {},
}

spec fn is_outcome_of(week: Week, bookings: [Frozen<Booking>], team: Str, total: Outcome) -> Bool {
  every light: Light {
    tenths(total.practised, light) == dues.practised(week, bookings, team, light)
      and tenths(total.made_up, light) == dues.made_up(week, bookings, team, light)
      and tenths(total.rain, light) == dues.lost_to_rain(week, bookings, team, light)
  }
}

fn outcome(timetable: Timetable, team: Team) -> Outcome {
  claim is_outcome_of(timetable.week, timetable.bookings, team.name, result)

  var total = Outcome {}
  for booking in timetable.bookings {
    if not booking.teams.has(team.name) { continue }
    wet = court_time.rained_off(timetable.week, booking)
    dry = court_time.booked(timetable.week, booking).minus(wet)
    if booking.is_practice() { total.practised = total.practised.plus(dry) }

    // Rain on a make-up leaves the old debt standing, so it mustn't add a new one too.
    if booking.purpose is :make_up(_, _) {
      total.made_up = total.made_up.plus(dry)
    } else {
      total.rain = total.rain.plus(wet)
    }
  }

  total
}

fn credits(week: Week, team: Team) -> CourtTime {
  claim every light: Light {
    tenths(result, light) == dues.credited(week, team.name, light)
  }

  own = week.credits.filter(credit => credit.team == team.name)
  CourtTime {
    daylight: Tenths(own.sum(credit => Int(credit.daylight))),
    floodlit: Tenths(own.sum(credit => Int(credit.floodlit))),
  }
}

fn had_turn(timetable: Timetable, number: Size) -> Bool {
  claim result == dues.had_turn(timetable.week, timetable.bookings, number)

  timetable.bookings.any(booking => {
    booking.purpose == :basic(number) and not court_time.is_washed_out(timetable.week, booking)
  })
}

fn Account.count_week(edit self, team: Team, had_session: Bool) {
  @player_weeks += team.players
  @streak = if had_session { max(@streak, 0) + 1 } else { min(@streak, 0) - 1 }
}
