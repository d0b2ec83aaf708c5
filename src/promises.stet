// What every timetable guarantees, in the words of NOTES.md. These are stated on the secretary's
// entries, apart from the code that enforces them, so that one slip can't change both.
import ./booking { Booking }
import ./clock { Span, weekday }
import ./week { Court, Name, Slot, Week }

pub spec fn ends_by_curfew(week: Week, booking: Booking) -> Bool {
  every team in week.teams {
    if booking.teams.has(team.name) {
      match team.curfew {
        some(own) => booking.slot.span.until.minutes <= own.minutes
        none =>
          team.kind == :senior_club or booking.slot.span.until.minutes <= week.junior_curfew.minutes
      }
    }
  }
}

pub spec fn has_usable_court(week: Week, slot: Slot) -> Bool {
  (any court in week.courts {
    court.name == slot.court
      and court.venue == slot.venue
      and is_in_hours(court, slot.span)
      and (court.lit or ends_by_dusk(week, slot.span))
  })
    and every closure in week.closures {
      not (names_place(closure.at, slot)
        and closure.date == slot.span.date
        and closure.from.minutes < slot.span.until.minutes
        and slot.span.from.minutes < closure.until.minutes)
    }
}

spec fn is_in_hours(court: Court, span: Span) -> Bool {
  any hours in court.open {
    (hours.days.is_empty() or hours.days.has(weekday(span.date)))
      and hours.from.minutes <= span.from.minutes
      and span.until.minutes <= hours.until.minutes
  }
}

spec fn ends_by_dusk(week: Week, span: Span) -> Bool {
  week.sunsets.get(span.date) is some(sunset)
    and span.until.minutes <= sunset.minutes + week.twilight_minutes
}

spec fn names_place(places: [Name], slot: Slot) -> Bool {
  places.is_empty() or any place in places { place == slot.court or place == slot.venue }
}

pub spec fn halves_only_the_willing(week: Week, booking: Booking) -> Bool {
  booking.portion == :whole
    or (booking.purpose is not :fixture(_) and every team in week.teams {
      if booking.teams.has(team.name) { team.shares and team.players <= week.half_court_players }
    })
}

pub spec fn lists_its_coaches(week: Week, booking: Booking) -> Bool {
  every team in week.teams {
    if booking.teams.has(team.name) {
      every coach in team.coaches { booking.coaches.has(coach) }
    }
  }
}

// One ends at least `gap` minutes before the other starts, or they're on different days.
pub spec fn are_apart(a: Span, b: Span, gap: Int) -> Bool {
  a.date != b.date
    or a.until.minutes + gap <= b.from.minutes
    or b.until.minutes + gap <= a.from.minutes
}

pub spec fn have_own_ground(a: Booking, b: Booking) -> Bool {
  a.slot.court != b.slot.court
    or are_apart(a.slot.span, b.slot.span, 0)
    or (a.portion == :near_half and b.portion == :far_half)
    or (a.portion == :far_half and b.portion == :near_half)
}

pub spec fn everyone_can_attend(week: Week, a: Booking, b: Booking) -> Bool {
  is_same_venue = a.slot.venue == b.slot.venue
  has_time =
    are_apart(a.slot.span, b.slot.span, if is_same_venue { 0 } else { week.travel_minutes })
  has_time
    or ((every team in a.teams { not b.teams.has(team) })
      and (is_same_venue or every coach in a.coaches { not b.coaches.has(coach) }))
}
