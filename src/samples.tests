// Short ways to write the values that tests need.
import time { Date }
import ./clock { Span, Time, Weekday }
import ./week { Court, Fixture, Opening, Period, RegularSlot, Request, Slot, Team, Week }

pub fn at(text: Str) -> Time { Time.read(text) else panic("a test's time is well formed") }

// A day in the sample week, which starts on Monday 1 March 2027.
pub fn date_of(day: Weekday) -> Date { Date { year: 2027, month: 3, day: 1 + Int(day) } }

pub fn day_of(date: Date) -> Weekday { Weekday.all[date.day - 1] }

pub fn span(day: Weekday, from: Str, until: Str) -> Span {
  Span { date: date_of(day), from: at(from), until: at(until) }
}

// A lit court, whose venue is the first word of its name.
pub fn court(name: Str, days: [Weekday], from: Str, until: Str) -> Court {
  opening = Opening { days, from: at(from), until: at(until) }
  Court { name, venue: name.cut(' ').0, lit: true, open: [opening] }
}

pub fn slot(court_name: Str, day: Weekday, from: Str, until: Str) -> Slot {
  Slot { court: court_name, venue: court_name.cut(' ').0, span: span(day, from, until) }
}

// A senior team of ten, which wants one practice.
pub fn team(name: Str, requests: [Request] = []) -> Team {
  Team { name, kind: :senior_club, players: 10, practices: 1, requests }
}

// Two teams that play matches, and want no practice.
pub fn visitors() -> List<Team> {
  ["Emus", "Owls"].map(name => Team { ..team(name), practices: 0 })
}

pub fn renamed(name: Str, formerly: Str) -> Team { Team { ..team(name), formerly } }

pub fn request(day: Weekday, from: Str, until: Str) -> Request {
  Request { days: [day], from: at(from), until: at(until) }
}

pub fn period(day: Weekday, from: Str, until: Str) -> Period {
  Period { date: date_of(day), from: at(from), until: at(until) }
}

pub fn regular(day: Weekday, from: Str, venue: Str = "Park") -> RegularSlot {
  RegularSlot { day, from: at(from), venue }
}

pub fn fixture(home: Str, away: Str, when: [Period] = []) -> Fixture {
  Fixture { home, away, when }
}

// The sun sets at 18:00, and juniors stop at 19:00.
pub fn week_of(courts: [Court], teams: [Team]) -> Week {
  Week {
    starts: date_of(:mon),
    junior_curfew: at("19:00"),
    sunsets: Map.of(Weekday.all, day => (date_of(day), at("18:00"))),
    courts,
    teams,
    coaches: ["Jo", "Kim"],
  }
}

// The week, starting this many days later. The sun sets at 20:00.
pub fn days_later(days: Int, take week: Week) -> Week {
  var later = week
  later.starts = later.starts.plus_days(days) else panic("it's in the season")
  later.sunsets = Map.of(later.dates(), date => (date, at("20:00")))
  later
}

// One court, on Monday from 17:00. Its first hour is in daylight.
pub fn monday(until: Str, teams: [Team]) -> Week {
  week_of([court("Park 1", [:mon], "17:00", until)], teams)
}

// Court 1 at Park has one slot, on Tuesday from 17:00. The sun sets at 20:00.
pub fn owls_and_swifts() -> Week {
  only_court = Court { ..court("Court 1", [:tue], "17:00", "18:00"), venue: "Park" }
  Week {
    ..week_of([only_court], [team("Owls"), team("Swifts")]),
    sunsets: Map.of_pairs([(date_of(:tue), at("20:00"))]),
  }
}

// The same court is open until 20:00, so it has three slots. The sample week is 0 weeks later.
pub fn tuesday_evening(weeks_later: Int, teams: [Team]) -> Week {
  var week = Week { ..owls_and_swifts(), teams }
  week.courts[0].open[0].until = at("20:00")
  days_later(7 * weeks_later, week)
}

// Owls and Swifts have that evening, with an hour to spare, and keep their regular slots.
pub fn tuesday_keeping_slots() -> Week {
  Week { ..tuesday_evening(0, [team("Owls"), team("Swifts")]), keep_slots: true }
}
