// One use of a court, and the rules on where it can go.
pub module

import json { Json }
import ./week { Court, Slot, Team, Week }

pub table Portion | label: Str {
  whole           | "whole"
  near_half       | "near half"
  far_half        | "far half"
}

// A number is a position in the week's list of fixtures or teams. A team's second practices are
// given out in rounds, one in each.
pub type Purpose =
  | fixture(Size)
  | basic(team: Size)
  | make_up(team: Size, round: Size)
  | extra(team: Size, round: Size)

// A fixture is what the secretary enters, and a match is its booking.
internal fn Purpose.is_match(self) -> Bool { self is :fixture(_) }

// The essentials are the matches and basic sessions, which are booked before any second practice.
internal fn Purpose.is_essential(self) -> Bool { self is :fixture(_) | :basic(_) }

pub data Booking is Json {
  slot: Slot,
  portion: Portion = :whole,
  purpose: Purpose,
  teams: List<Text>,
  coaches: List<Text>,
}

internal fn Booking.is_match(self) -> Bool { @purpose.is_match() }

pub fn Booking.is_practice(self) -> Bool { not @is_match() }

internal fn Booking.is_essential(self) -> Bool { @purpose.is_essential() }

// Any practice beyond the basic session counts as a second one.
pub fn Booking.is_second(self) -> Bool { not @is_essential() }

// Whether the booking could go ahead if there were no others.
pub fn Booking.is_allowed(self, week: Week) -> Bool {
  is_available(week, @slot)
    and @is_wanted(week)
    and week.teams.all(team => not @teams.has(team.name) or @meets_needs_of(week, team))
}

fn is_available(week: Week, slot: Slot) -> Bool {
  is_open_and_light(week, slot) and not week.closures.any(closure => closure.overlaps(slot))
}

internal fn is_open_and_light(week: Week, slot: Slot) -> Bool {
  week.courts.any(court => {
    court.name == slot.court
      and court.venue == slot.venue
      and is_open(court, slot)
      and (court.lit
        or (week.dusk(slot.span.date) is some(dusk) and slot.span.until.minutes <= dusk))
  })
}

fn is_open(court: Court, slot: Slot) -> Bool {
  court.open.any(
    hours => hours.is_on(slot.span.date) and slot.span.is_within(hours.from, hours.until)
  )
}

fn Booking.is_wanted(self, week: Week) -> Bool {
  match @purpose {
    :fixture(number) => {
      fixture = week.fixtures.get(number) else return false
      @teams == [fixture.home, fixture.away]
        and @portion == :whole
        and @slot.span.minutes() == fixture.minutes
        and (fixture.when.is_empty() or fixture.when.any(period => period.covers(@slot)))
    }
    :basic(number) | :make_up(number, _) | :extra(number, _) => {
      team = week.teams.get(number) else return false
      @teams == [team.name]
        and @slot.span.minutes() == week.practice_minutes
        and team.asks_for(@slot)
    }
  }
}

// It ends by the team's curfew, is on half a court only if that will do, and has all its coaches.
fn Booking.meets_needs_of(self, week: Week, team: Team) -> Bool {
  @slot.span.until.minutes <= week.curfew(team).minutes
    and (@portion == :whole or week.may_share(team))
    and team.coaches.all(coach => @coaches.has(coach))
}

// Whether the two can't both go ahead.
pub fn Booking.clashes(self, week: Week, other: Booking) -> Bool {
  @slot.span.date == other.slot.span.date
    and (@needs_same_ground(other) or @needs_same_people(week, other))
}

internal fn Booking.clashes_with_any(self, week: Week, others: [Frozen<Booking>]) -> Bool {
  others.any(other => @clashes(week, other))
}

pub fn Booking.is_on_court_with(self, other: Booking) -> Bool {
  @slot.span.overlaps(other.slot.span) and @slot.court == other.slot.court
}

pub fn Booking.needs_same_ground(self, other: Booking) -> Bool {
  @is_on_court_with(other)
    and (@portion == :whole or other.portion == :whole or @portion == other.portion)
}

pub fn Booking.has_people_of(self, other: Booking) -> Bool {
  @teams.any(team => other.teams.has(team)) or @coaches.any(coach => other.coaches.has(coach))
}

// A coach can watch several courts at one venue.
pub fn Booking.needs_same_people(self, week: Week, other: Booking) -> Bool {
  if not @slot.span.is_closer_than(week.travel_minutes, other.slot.span) { return false }
  has_same_team = @teams.any(team => other.teams.has(team))
  if @slot.venue == other.slot.venue {
    return has_same_team and @slot.span.overlaps(other.slot.span)
  }

  has_same_team or @coaches.any(coach => other.coaches.has(coach))
}
