// What's carried from one week to the next.
pub module

import json { Json }
import time { Date }
import ./bookkeeping { counts_turn, explains, is_true_to }
import ./court_time { CourtTime, Tenths }
import ./dues { Light, tenths }
import ./regulars { Move, Regular, accounts_for_slot }
import ./timetable { Timetable }
import ./week { RegularSlot, Team, Values, Week }
import ./booking { Booking }

// A season starts with `Tally {}`.
pub data Tally is Json {
  last_day: Date? = none,                // of the last week that it covers
  accounts: Map<Text, Account> = Map(),  // by the team's name
}

pub data Account is Json {
  owed: CourtTime = CourtTime {},
  practised: CourtTime = CourtTime {},  // all season
  player_weeks: Size = 0,  // the squad's size, added up over the weeks that it wanted practice
  // Weeks in a row with a basic session, or if it's negative, without one. A session that was at
  // least half rained off counts as none.
  streak: Int = 0,
  regular: Regular? = none,
}

// One team's week.
pub data Statement is Json {
  team: Text,
  practised: CourtTime,  // apart from what was rained off
  made_up: CourtTime,    // the part of that which was in make-ups
  brought_forward: CourtTime,
  repaid: CourtTime,
  rain: CourtTime,
  displaced: CourtTime,
  credited: CourtTime,
  owed: CourtTime,
  moved: Move? = none,
}

pub fn Tally.account(self, team: Str) -> Account { @accounts.get(team) else Account {} }

pub fn Tally.regular_slot(self, team: Str) -> RegularSlot? { @account(team).regular?.slot }

// No season comes near this, and twice as much still fits in an Int at the highest `values`.
const largest_count = 1_000_000_000_000

// An account can come from a caller's file, which may be damaged.
pub fn Account.is_plausible(self) -> Bool {
  [@owed, @practised].all(time => max(time.daylight, time.floodlit) <= Tenths(largest_count))
    and @player_weeks <= largest_count
    and -largest_count <= @streak <= largest_count
}

// What a week's practice has been worth to each player, on average, with `this_week` counted in.
pub fn Account.share_per_player(self, team: Team, this_week: CourtTime, values: Values) -> F64 {
  F64(@practised.plus(this_week).worth(values)) / F64(@player_weeks + team.players)
}

// Returns the team's statement for the week, and brings its account up to date.
internal fn Tally.settle(
  edit self,
  timetable: Timetable,
  number: Size,
  displaced: CourtTime,
) -> Statement {
  spec name = timetable.week.teams[number].name

  claim result.team == name and result.displaced == displaced
  claim is_true_to(timetable, result)
  claim explains(result, (old self).account(name), @account(name), timetable.week.values)
  claim every other: Text {
    other == name or @accounts.get(other) == (old @accounts).get(other)
  }

  claim counts_turn(timetable, number, (old self).account(name), @account(name))
  claim accounts_for_slot(
    timetable,
    number,
    (old self).account(name).regular,
    @account(name).regular,
    result.moved,
  )
  claim @last_day == old @last_day

  week = timetable.week
  team = week.teams[number]
  Outcome { practised, made_up, rain } = outcome(timetable, team)
  edit account = @accounts.get_or_insert(team.name, Account {})
  brought_forward = account.owed
  repaid = court_time.repayment(brought_forward, made_up, week.values)
  credited = credits(week, team)
  owed = brought_forward.minus(repaid).plus(rain).plus(displaced).plus(credited)
  account.owed = owed
  account.practised = account.practised.plus(practised)
  if team.practices > 0 { account.count_week(team, had_turn(timetable, number)) }
  moved = regulars.record_week(edit account.regular, timetable, number)

  Statement {
    team: team.name,
    practised,
    made_up,
    brought_forward,
    repaid,
    rain,
    displaced,
    credited,
    owed,
    moved,
  }
}

// What became of a team's bookings.
data Outcome {
  practised: CourtTime = CourtTime {},
  made_up: CourtTime = CourtTime {},
  rain: CourtTime = CourtTime {},
}

spec fn is_outcome_of(week: Week, bookings: [Frozen<Booking>], team: Str, total: Outcome) -> Bool {
  every light: Light {
    tenths(total.practised, light) == dues.practised(week, bookings, team, light)
      and tenths(total.made_up, light) == dues.made_up(week, bookings, team, light)
      and tenths(total.rain, light) == dues.lost_to_rain(week, bookings, team, light)
  }
}

fn outcome(timetable: Timetable, team: Team) -> Outcome {
  claim is_outcome_of(timetable.week, timetable.bookings, team.name, result)

  var total = Outcome {}
  for booking in timetable.bookings {
    if not booking.teams.has(team.name) { continue }
    wet = court_time.rained_off(timetable.week, booking)
    dry = court_time.booked(timetable.week, booking).minus(wet)
    if booking.is_practice() { total.practised = total.practised.plus(dry) }

    // Rain on a make-up leaves the old debt standing, so it mustn't add a new one too.
    if booking.purpose is :make_up(_, _) {
      total.made_up = total.made_up.plus(dry)
    } else {
      total.rain = total.rain.plus(wet)
    }
  }

  total
}

fn credits(week: Week, team: Team) -> CourtTime {
  claim every light: Light {
    tenths(result, light) == dues.credited(week, team.name, light)
  }

  own = week.credits.filter(credit => credit.team == team.name)
  CourtTime {
    daylight: Tenths(own.sum(credit => Int(credit.daylight))),
    floodlit: Tenths(own.sum(credit => Int(credit.floodlit))),
  }
}

fn had_turn(timetable: Timetable, number: Size) -> Bool {
  claim result == dues.had_turn(timetable.week, timetable.bookings, number)

  timetable.bookings.any(booking => {
    booking.purpose == :basic(number) and not court_time.is_washed_out(timetable.week, booking)
  })
}

fn Account.count_week(edit self, team: Team, had_session: Bool) {
  @player_weeks += team.players
  @streak = if had_session { max(@streak, 0) + 1 } else { min(@streak, 0) - 1 }
}
