// What's carried from one week to the next, and each team's statement of how it changed.
pub module

import json { Json }
import time { Date }
import ./court_time { CourtTime, Tenths }
import ./regulars { Move, Regular }
import ./week { RegularSlot, Team, Values }

// A season starts with `Tally {}`.
pub data Tally is Json {
  last_day: Date? = none,                // of the last week that it covers
  accounts: Map<Text, Account> = Map(),  // by the team's name
}

pub data Account is Json {
  owed: CourtTime = CourtTime {},
  practised: CourtTime = CourtTime {},  // all season
  player_weeks: Size = 0,  // the squad's size, added up over the weeks that it wanted practice
  // Weeks in a row with a basic session, or if it's negative, without one. A session that was at
  // least half rained off counts as none.
  streak: Int = 0,
  regular: Regular? = none,
}

// One team's week.
pub data Statement is Json {
  team: Text,
  practised: CourtTime,  // apart from what was rained off
  made_up: CourtTime,    // the part of that which was in make-ups
  brought_forward: CourtTime,
  repaid: CourtTime,
  rain: CourtTime,
  displaced: CourtTime,
  credited: CourtTime,
  owed: CourtTime,
  moved: Move? = none,
}

pub fn Tally.account(self, team: Str) -> Account { @accounts.get(team) else Account {} }

pub fn Tally.regular_slot(self, team: Str) -> RegularSlot? { @account(team).regular?.slot }

// No season comes near this, and twice as much still fits in an Int at the highest `values`.
const largest_count = 1_000_000_000_000

// An account can come from a caller's file, which may be damaged.
pub fn Account.is_plausible(self) -> Bool {
  [@owed, @practised].all(time => max(time.daylight, time.floodlit) <= Tenths(largest_count))
    and @player_weeks <= largest_count
    and -largest_count <= @streak <= largest_count
}

// What a week's practice has been worth to each player, on average, with `this_week` counted in.
pub fn Account.share_per_player(self, team: Team, this_week: CourtTime, values: Values) -> F64 {
  F64(@practised.plus(this_week).worth(values)) / F64(@player_weeks + team.players)
}
