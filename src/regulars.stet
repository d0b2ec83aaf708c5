// What's remembered of a team's regular slot, and when being moved changes it.
pub module

import json { Json }
import ./choices
import ./timetable { Timetable }
import ./week { RegularSlot }

// One more basic session away than this makes the move permanent.
const most_sessions_away = 2

pub type SessionsAway = Int where 0 <= it <= most_sessions_away

pub data Regular is Json { slot: RegularSlot, sessions_away: SessionsAway = 0 }

// A basic session that isn't in the team's regular slot.
pub data Move is Json {
  team: Text,
  from: RegularSlot,
  to: RegularSlot,
  is_permanent: Bool,  // `to` is its regular slot from now on
}

// Brings what's remembered of the team up to date, and returns its move if it was moved.
internal fn record_week(edit remembered: Regular?, timetable: Timetable, number: Size) -> Move? {
  week = timetable.week
  if not week.keep_slots { return none }
  team = week.teams[number]
  if team.regular is some(slot) { remembered = Regular { slot } }
  session = try timetable.bookings.first_where(booking => booking.purpose == :basic(number))
  to = session.slot.as_regular()
  before = replace(edit remembered, Regular { slot: to })
  Regular { slot: from, sessions_away } = try before
  if from == to { return none }

  is_permanent = sessions_away == most_sessions_away or not choices.suits(week, team, from)
  if not is_permanent {
    remembered = Regular { slot: from, sessions_away: sessions_away + 1 }
  }

  Move { team: team.name, from, to, is_permanent }
}
