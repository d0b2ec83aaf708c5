// What a week's bookings, rain and credits add up to for a team, and what it can lose by being
// displaced, in tenths of a minute on a whole court. Like the promises, this is stated on the
// secretary's entries, apart from the code.
import ./booking { Booking }
import ./court_time { CourtTime }
import ./promises
import ./timetable { Timetable }
import ./week { Slot, Week }

pub type Light = daylight | floodlit

pub spec fn tenths(time: CourtTime, light: Light) -> Int {
  match light {
    :daylight => time.daylight.units
    :floodlit => time.floodlit.units
  }
}

pub spec fn worth(week: Week, time_in: fn(Light) -> Int) -> Int {
  time_in(:daylight) * week.values.daylight + time_in(:floodlit) * week.values.floodlit
}

// Rain on a make-up isn't a new loss, since the debt that it was to repay still stands.
pub spec fn lost_to_rain(week: Week, bookings: [Frozen<Booking>], team: Str, light: Light) -> Int {
  bookings.sum(booking => {
    if booking.teams.has(team) and booking.purpose is not :make_up(_, _) {
      wet(week, booking, light)
    } else {
      0
    }
  })
}

pub spec fn made_up(week: Week, bookings: [Frozen<Booking>], team: Str, light: Light) -> Int {
  bookings.sum(booking => {
    if booking.teams.has(team) and booking.purpose is :make_up(_, _) {
      dry(week, booking, light)
    } else {
      0
    }
  })
}

pub spec fn practised(week: Week, bookings: [Frozen<Booking>], team: Str, light: Light) -> Int {
  bookings.sum(booking => {
    if booking.teams.has(team) and booking.purpose is not :fixture(_) {
      dry(week, booking, light)
    } else {
      0
    }
  })
}

pub spec fn credited(week: Week, team: Str, light: Light) -> Int {
  own = week.credits.filter(credit => credit.team == team)
  10 * match light {
    :daylight => own.sum(credit => Int(credit.daylight))
    :floodlit => own.sum(credit => Int(credit.floodlit))
  }
}

// The team had a basic session, and more than half of it was dry.
pub spec fn had_turn(week: Week, bookings: [Frozen<Booking>], number: Int) -> Bool {
  any booking in bookings {
    booking.purpose is :basic(team) and team == number and not is_half_wet(week, booking.slot)
  }
}

// At least half of its minutes were rained off, by the clock.
pub spec fn is_half_wet(week: Week, slot: Slot) -> Bool {
  opaque
  minutes = range_list(slot.span.from.minutes, slot.span.until.minutes)
  2 * minutes.count(minute => is_raining(week, slot, minute)) >= minutes.size
}

pub proof fn half_by_light_is_half_by_clock(week: Week, booking: Booking) {
  claim is_half_wet(week, booking.slot)
    == (2 * (wet(week, booking, :daylight) + wet(week, booking, :floodlit))
      >= booked(week, booking, :daylight) + booked(week, booking, :floodlit))

  slot = booking.slot
  minutes = range_list(slot.span.from.minutes, slot.span.until.minutes)
  count_by_light(week, slot, minutes, minute => is_raining(week, slot, minute))
}

proof fn count_by_light(week: Week, slot: Slot, minutes: [Int], counts: fn(Int) -> Bool) {
  claim minutes.count(counts)
    == minutes.count(minute => light_at(week, slot, minute) == :daylight and counts(minute))
      + minutes.count(minute => light_at(week, slot, minute) == :floodlit and counts(minute))
}

spec fn dry(week: Week, booking: Booking, light: Light) -> Int {
  booked(week, booking, light) - wet(week, booking, light)
}

// What each of the booking's teams has of it, wet or dry.
pub spec fn booked(week: Week, booking: Booking, light: Light) -> Int {
  opaque
  counted(week, booking, light, _ => true)
}

pub spec fn wet(week: Week, booking: Booking, light: Light) -> Int {
  opaque
  counted(week, booking, light, minute => is_raining(week, booking.slot, minute))
}

// A team has half of each minute of a match, or of a court that it shares.
pub spec fn counted(week: Week, booking: Booking, light: Light, counts: fn(Int) -> Bool) -> Int {
  slot = booking.slot
  minutes = range_list(slot.span.from.minutes, slot.span.until.minutes)
    .count(minute => light_at(week, slot, minute) == light and counts(minute))
  if booking.purpose is :fixture(_) or booking.portion != :whole {
    5 * minutes
  } else {
    10 * minutes
  }
}

spec fn light_at(week: Week, slot: Slot, minute: Int) -> Light {
  sunset = week.sunsets.get(slot.span.date) else return :floodlit
  if minute < sunset.minutes + week.twilight_minutes { :daylight } else { :floodlit }
}

pub spec fn is_raining(week: Week, slot: Slot, minute: Int) -> Bool {
  any shower in week.rain {
    shower.date == slot.span.date
      and shower.from.minutes <= minute < shower.until.minutes
      and promises.names_place(shower.at, slot)
  }
}

// Only a team that wanted a practice and has none loses anything: one session, or half of one if
// it would have shared the court.
pub spec fn may_be_displaced_from(timetable: Timetable, number: Int, time: CourtTime) -> Bool {
  lost = time.daylight.units + time.floodlit.units
  session = 10 * timetable.week.practice_minutes
  lost == 0
    or (timetable.week.teams.get(number) is some(team)
      and team.practices > 0
      and (every booking in timetable.bookings {
        not (booking.purpose is :basic(held) and held == number)
      })
      and (lost == session or (team.shares and 2 * lost == session)))
}
