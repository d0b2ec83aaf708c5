// What the secretary enters for one week. A Week is also the layout of a week's JSON file.
pub module

import json { Json }
import time { Date }
import unicode
import ./clock { Minutes, Span, Time, Weekday, end_of_day, start_of_day, weekday }

pub type Name = Text where not it.is_blank(), "can't be blank"
pub type Length = Minutes where it > 0
pub type Players = u16 where it > 0
pub type Points = u16 where it > 0

pub data Week is Json {
  starts: Date,  // the first of its seven days
  junior_curfew: Time,
  sunsets: Map<Date, Time>,  // may cover the whole season
  courts: List<Court>,
  teams: List<Team>,
  coaches: List<Name> = [],
  fixtures: List<Fixture> = [],
  closures: List<Period> = [],
  rain: List<Period> = [],  // entered afterward
  credits: List<Credit> = [],
  values: Values = Values {},
  practice_minutes: Length = 60,
  twilight_minutes: Minutes = 0,     // from sunset to dusk
  travel_minutes: Minutes = 0,       // between any two venues
  half_court_players: Players = 12,  // the largest squad that fits on half a court
  keep_slots: Bool = false,          // teams stay in their regular slots where they can
}

// What an hour in each light is worth. Only the ratio matters.
pub data Values is Json { daylight: Points = 1, floodlit: Points = 1 }

pub data Court is Json { name: Name, venue: Name, lit: Bool, open: List<Opening> }

// What's left of a venue's name once capitals and spaces are ignored.
internal fn Court.venue_key(self) -> Text { unicode.name_key(unicode.words(@venue).join("")) }

pub table Kind | is_junior: Bool {
  senior_club  | false
  junior_club  | true
  school       | true
}

pub data Team is Json {
  name: Name,
  kind: Kind,
  players: Players,
  coaches: List<Name> = [],      // all of them come to each of its matches and practices
  curfew: Time? = none,          // in place of the week's junior curfew
  shares: Bool = false,          // it's willing to practise on half a court
  practices: u8 = 2,             // the most that it wants in a week
  requests: List<Request> = [],  // best first, or none if any time will do
  regular: RegularSlot? = none,  // in place of the one that the tally remembers
  formerly: Text? = none,        // its old name, in the week that it's renamed
}

// When and where a team's basic session starts, week after week. Any court at the venue will do.
pub data RegularSlot is Json { day: Weekday, from: Time, venue: Text }

pub RegularSlot is Shown {
  fn text(self) -> Text { "{@day.title} {@from} at {@venue}" }
}

pub data Fixture is Json {
  home: Name,
  away: Name,
  minutes: Length = 60,
  when: List<Period> = [],  // best first, or none if any time will do
}

// Minutes that the secretary adds to a team's tally by hand, such as for rain that came to light
// after the next timetable went out. The date stops it being copied into later weeks unnoticed.
pub data Credit is Json { date: Date, team: Name, daylight: u16 = 0, floodlit: u16 = 0 }

// In these three, no `days` means every day. `at` names venues or courts, or none for all of them.
pub data Opening is Json { days: List<Weekday> = [], from: Time, until: Time }
  where from.minutes < until.minutes, "must end after it starts"

pub data Request is Json {
  days: List<Weekday> = [],
  from: Time = start_of_day,
  until: Time = end_of_day,
  at: List<Name> = [],
} where from.minutes < until.minutes, "must end after it starts"

pub data Period is Json {
  date: Date,
  from: Time = start_of_day,
  until: Time = end_of_day,
  at: List<Name> = [],
} where from.minutes < until.minutes, "must end after it starts"

// A court for a stretch of time. In the code, `slot` is one of these and `regular` is a
// RegularSlot, apart from names that files and callers use, such as `keep_slots`.
pub data Slot is Json { court: Text, venue: Text, span: Span }

pub fn Slot.is_at(self, places: [Name]) -> Bool {
  places.is_empty() or places.any(place => place == @court or place == @venue)
}

pub fn Slot.as_regular(self) -> RegularSlot {
  RegularSlot { day: weekday(@span.date), from: @span.from, venue: @venue }
}

fn falls_on(days: [Weekday], date: Date) -> Bool { days.is_empty() or days.has(weekday(date)) }

pub fn Opening.is_on(self, date: Date) -> Bool { falls_on(@days, date) }

pub fn Request.covers(self, slot: Slot) -> Bool {
  falls_on(@days, slot.span.date) and slot.span.is_within(@from, @until) and slot.is_at(@at)
}

pub fn Period.covers(self, slot: Slot) -> Bool {
  @date == slot.span.date and slot.span.is_within(@from, @until) and slot.is_at(@at)
}

pub fn Period.overlaps(self, slot: Slot) -> Bool {
  slot.span.overlaps(Span { date: @date, from: @from, until: @until }) and slot.is_at(@at)
}

pub fn Week.dates(self) -> List<Date> {
  [0, 1, 2, 3, 4, 5, 6].filter_map(days => @starts.plus_days(days))
}

pub fn Week.team_numbers(self) -> List<Size> { List.filled_by(@teams.size, number => Size(number)) }

// The minute at which daylight ends, or none if the date has no sunset.
pub fn Week.dusk(self, date: Date) -> Int? { (try @sunsets.get(date)).minutes + @twilight_minutes }

pub fn Week.curfew(self, team: Team) -> Time {
  team.curfew else if team.kind.is_junior { @junior_curfew } else { end_of_day }
}

pub fn Week.may_share(self, team: Team) -> Bool {
  team.shares and team.players <= @half_court_players
}

pub fn Team.asks_for(self, slot: Slot) -> Bool { @practices > 0 and @can_come_to(slot) }

internal fn Team.can_come_to(self, slot: Slot) -> Bool {
  @requests.is_empty() or @requests.any(request => request.covers(slot))
}
