// What a week's bookings, rain and credits add up to for a team, in tenths of a minute on a whole
// court. Like the promises, this is stated on the secretary's entries, apart from the code.
import ./booking { Booking }
import ./court_time { CourtTime }
import ./promises
import ./week { Slot, Week }

pub type Light = daylight | floodlit

pub spec fn tenths(time: CourtTime, light: Light) -> Int {
  match light {
    :daylight => time.daylight.units
    :floodlit => time.floodlit.units
  }
}

// What each of the booking's teams has of it, wet or dry.
pub spec fn booked(week: Week, booking: Booking, light: Light) -> Int {
  counted(week, booking, light, _ => true)
}

pub spec fn wet(week: Week, booking: Booking, light: Light) -> Int {
  counted(week, booking, light, minute => is_raining(week, booking.slot, minute))
}

// A team has half of each minute of a match, or of a court that it shares.
pub spec fn counted(week: Week, booking: Booking, light: Light, counts: fn(Int) -> Bool) -> Int {
  slot = booking.slot
  minutes = range_list(slot.span.from.minutes, slot.span.until.minutes)
    .count(minute => light_at(week, slot, minute) == light and counts(minute))
  if booking.purpose is :fixture(_) or booking.portion != :whole {
    5 * minutes
  } else {
    10 * minutes
  }
}

spec fn light_at(week: Week, slot: Slot, minute: Int) -> Light {
  sunset = week.sunsets.get(slot.span.date) else return :floodlit
  if minute < sunset.minutes + week.twilight_minutes { :daylight } else { :floodlit }
}

pub spec fn is_raining(week: Week, slot: Slot, minute: Int) -> Bool {
  any shower in week.rain {
    shower.date == slot.span.date
      and shower.from.minutes <= minute < shower.until.minutes
      and promises.names_place(shower.at, slot)
  }
}
