// What's remembered of a team's regular slot, and when being moved changes it.
pub module

import json { Json }
import ./choices
import ./clock { weekday }
import ./timetable { Timetable }
import ./week { RegularSlot, Slot, Team }

// One more basic session away than this makes the move permanent.
const most_sessions_away = 2

pub type SessionsAway = Int where 0 <= it <= most_sessions_away

pub data Regular is Json { slot: RegularSlot, sessions_away: SessionsAway = 0 }

// A basic session that isn't in the team's regular slot.
pub data Move is Json {
  team: Text,
  from: RegularSlot,
  to: RegularSlot,
  is_permanent: Bool,  // `to` is its regular slot from now on
}

// Brings what's remembered of the team up to date, and returns its move if it was moved.
internal fn record_week(edit remembered: Regular?, timetable: Timetable, number: Size) -> Move? {
  claim accounts_for_regular(timetable, number, old remembered, remembered, result)

  week = timetable.week
  team = week.teams[number]
  if not week.keep_slots { return none }
  if team.regular is some(entered) { remembered = Regular { slot: entered } }
  session = try timetable.bookings.first_where(booking => booking.purpose == :basic(number))
  to = session.slot.as_regular()
  before = replace(edit remembered, Regular { slot: to })
  Regular { slot: from, sessions_away } = try before
  if from == to { return none }

  is_permanent = sessions_away == most_sessions_away or not choices.suits(week, team, from)
  if not is_permanent {
    remembered = Regular { slot: from, sessions_away: sessions_away + 1 }
  }

  Move { team: team.name, from, to, is_permanent }
}

// Only a week that keeps slots lists a team as moved, or changes what's remembered of it.
pub spec fn accounts_for_regular(
  timetable: Timetable,
  number: Int,
  before: Regular?,
  after: Regular?,
  moved: Move?,
) -> Bool {
  team = timetable.week.teams.get(number) else return false
  if not timetable.week.keep_slots { return after == before and moved is none }
  regular = (team.regular else before?.slot) else return moved is none
  is_listed_just_if_moved(timetable, number, regular, moved)
    and (if moved is some(move) { move.team == team.name })
    and after?.slot == if moved is some(move) and move.is_permanent { move.to } else { regular }
}

spec fn is_listed_just_if_moved(
  timetable: Timetable,
  number: Int,
  regular: RegularSlot,
  moved: Move?,
) -> Bool {
  match moved {
    some(move) => move.from == regular and any booking in timetable.bookings {
      booking.purpose is :basic(team)
        and team == number
        and starts_in(booking.slot, move.to)
        and not starts_in(booking.slot, regular)
    }
    none => every booking in timetable.bookings {
      if booking.purpose is :basic(team) and team == number { starts_in(booking.slot, regular) }
    }
  }
}

spec fn starts_in(slot: Slot, regular: RegularSlot) -> Bool {
  weekday(slot.span.date) == regular.day
    and slot.span.from == regular.from
    and slot.venue == regular.venue
}
