// What every timetable guarantees, in the words of NOTES.md. These are stated on the secretary's
// entries, apart from the code that enforces them, so that one slip can't change both.
import ./booking { Booking, Purpose }
import ./clock { Span, Time, weekday }
import ./week { Court, Name, Slot, Team, Week }

pub spec fn ends_by_curfew(week: Week, booking: Booking) -> Bool {
  every team in week.teams {
    if booking.teams.has(team.name) { may_stay_until(week, team, booking.slot.span.until) }
  }
}

spec fn may_stay_until(week: Week, team: Team, time: Time) -> Bool {
  match team.curfew {
    some(own) => time.minutes <= own.minutes
    none => team.kind == :senior_club or time.minutes <= week.junior_curfew.minutes
  }
}

pub spec fn has_usable_court(week: Week, slot: Slot) -> Bool {
  (any court in week.courts {
    court.name == slot.court
      and court.venue == slot.venue
      and is_in_hours(court, slot.span)
      and (court.lit or ends_by_dusk(week, slot.span))
  })
    and every closure in week.closures {
      not (names_place(closure.at, slot)
        and closure.date == slot.span.date
        and closure.from.minutes < slot.span.until.minutes
        and slot.span.from.minutes < closure.until.minutes)
    }
}

spec fn is_in_hours(court: Court, span: Span) -> Bool {
  any hours in court.open {
    (hours.days.is_empty() or hours.days.has(weekday(span.date)))
      and hours.from.minutes <= span.from.minutes
      and span.until.minutes <= hours.until.minutes
  }
}

spec fn ends_by_dusk(week: Week, span: Span) -> Bool {
  week.sunsets.get(span.date) is some(sunset)
    and span.until.minutes <= sunset.minutes + week.twilight_minutes
}

pub spec fn names_place(places: [Name], slot: Slot) -> Bool {
  places.is_empty() or any place in places { place == slot.court or place == slot.venue }
}

pub spec fn halves_only_the_willing(week: Week, booking: Booking) -> Bool {
  booking.portion == :whole
    or (booking.purpose is not :fixture(_) and every team in week.teams {
      if booking.teams.has(team.name) { team.shares and team.players <= week.half_court_players }
    })
}

pub spec fn lists_its_coaches(week: Week, booking: Booking) -> Bool {
  every team in week.teams {
    if booking.teams.has(team.name) {
      every coach in team.coaches { booking.coaches.has(coach) }
    }
  }
}

// One ends at least `gap` minutes before the other starts, or they're on different days.
pub spec fn are_apart(a: Span, b: Span, gap: Int) -> Bool {
  a.date != b.date
    or a.until.minutes + gap <= b.from.minutes
    or b.until.minutes + gap <= a.from.minutes
}

pub spec fn have_own_ground(a: Booking, b: Booking) -> Bool {
  a.slot.court != b.slot.court
    or are_apart(a.slot.span, b.slot.span, 0)
    or (a.portion == :near_half and b.portion == :far_half)
    or (a.portion == :far_half and b.portion == :near_half)
}

pub spec fn everyone_can_attend(week: Week, a: Booking, b: Booking) -> Bool {
  can_also_be_at(week, a, b.slot, b.teams, b.coaches)
}

// None of these teams and coaches is kept from the slot by the booking.
spec fn can_also_be_at(
  week: Week,
  booking: Booking,
  slot: Slot,
  teams: [Text],
  coaches: [Text],
) -> Bool {
  is_same_venue = booking.slot.venue == slot.venue
  gap = if is_same_venue { 0 } else { week.travel_minutes }
  are_apart(booking.slot.span, slot.span, gap)
    or ((every team in teams { not booking.teams.has(team) })
      and (is_same_venue or every coach in coaches { not booking.coaches.has(coach) }))
}

// The booking is for the right teams, at a time and place that they asked for, and of full length.
pub spec fn was_asked_for(week: Week, booking: Booking) -> Bool {
  slot = booking.slot
  minutes = slot.span.until.minutes - slot.span.from.minutes
  match booking.purpose {
    :fixture(number) => week.fixtures.get(number) is some(fixture)
      and booking.teams == [fixture.home, fixture.away]
      and minutes == fixture.minutes
      and (fixture.when.is_empty() or any period in fixture.when {
        period.date == slot.span.date and lies_in(slot, period.from, period.until, period.at)
      })
    :basic(number) | :make_up(number, _) | :extra(number, _) => week.teams.get(number) is some(team)
      and booking.teams == [team.name]
      and minutes == week.practice_minutes
      and requested(team, slot)
  }
}

spec fn requested(team: Team, slot: Slot) -> Bool {
  team.practices > 0
    and (team.requests.is_empty() or any request in team.requests {
      (request.days.is_empty() or request.days.has(weekday(slot.span.date)))
        and lies_in(slot, request.from, request.until, request.at)
    })
}

spec fn lies_in(slot: Slot, from: Time, until: Time, places: [Name]) -> Bool {
  from.minutes <= slot.span.from.minutes
    and slot.span.until.minutes <= until.minutes
    and names_place(places, slot)
}

// A match or a basic session. The code has its own test of this.
pub spec fn is_essential(purpose: Purpose) -> Bool { purpose is :fixture(_) | :basic(_) }

pub spec fn no_team_with_none_could_use(
  week: Week,
  bookings: [Frozen<Booking>],
  slot: Slot,
) -> Bool {
  every number, team in week.teams {
    (any other in bookings { other.purpose == :basic(number) })
      or not could_use(week, bookings, team, slot)
  }
}

// Only an essential booking can keep the team or its coaches from the slot.
spec fn could_use(week: Week, bookings: [Frozen<Booking>], team: Team, slot: Slot) -> Bool {
  requested(team, slot)
    and may_stay_until(week, team, slot.span.until)
    and every other in bookings {
      if is_essential(other.purpose) {
        can_also_be_at(week, other, slot, [team.name], team.coaches)
      }
    }
}
