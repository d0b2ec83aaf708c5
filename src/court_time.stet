// Amounts of court time, with daylight and floodlit minutes kept apart.
pub module

import json { Json }
import ./booking { Booking }
import ./dues { Light, tenths }
import ./week { Slot, Values, Week }

// Minutes of a whole court, so a minute on half of one is 0.5.
pub type Tenths = Decimal(1)
pub type CourtMinutes = Tenths where it >= 0

pub data CourtTime is Json { daylight: CourtMinutes = 0, floodlit: CourtMinutes = 0 }

pub fn CourtTime.plus(self, other: CourtTime) -> CourtTime {
  CourtTime { daylight: @daylight + other.daylight, floodlit: @floodlit + other.floodlit }
}

pub fn CourtTime.minus(self, other: CourtTime) -> CourtTime {
  CourtTime { daylight: @daylight - other.daylight, floodlit: @floodlit - other.floodlit }
}

// As much of each light as both have.
pub fn CourtTime.in_common(self, other: CourtTime) -> CourtTime {
  CourtTime { daylight: min(@daylight, other.daylight), floodlit: min(@floodlit, other.floodlit) }
}

pub fn CourtTime.minutes(self) -> CourtMinutes { @daylight + @floodlit }

pub fn CourtTime.worth(self, values: Values) -> Int {
  @daylight.units * values.daylight + @floodlit.units * values.floodlit
}

// How much of a debt is cleared by giving the team some time. Each light repays its own kind first.
// What's left repays the other by worth, or a daylight debt would have to wait for spring.
pub fn repayment(owed: CourtTime, given: CourtTime, values: Values) -> CourtTime {
  claim is_fair_repayment(owed, given, values, result)

  in_kind = owed.in_common(given)
  spare = given.minus(in_kind).worth(values)
  exchanged = CourtTime {
    daylight: Tenths.units(spare / values.daylight),
    floodlit: Tenths.units(spare / values.floodlit),
  }

  // If anything is spare, at most one light is still owed, so it isn't spent twice.
  in_kind.plus(owed.minus(in_kind).in_common(exchanged))
}

pub spec fn is_fair_repayment(
  owed: CourtTime,
  given: CourtTime,
  values: Values,
  repaid: CourtTime,
) -> Bool {
  unspent = exact_worth(given, values) - exact_worth(repaid, values)
  min(owed.daylight, given.daylight) <= repaid.daylight <= owed.daylight
    and min(owed.floodlit, given.floodlit) <= repaid.floodlit <= owed.floodlit
    // No team is short-changed, and time that's worth the whole debt clears it.
    and unspent >= 0
    and (exact_worth(given, values) < exact_worth(owed, values) or repaid == owed)
    // Short of that, what's left over wouldn't pay for another tenth of a minute.
    and (repaid.daylight == owed.daylight or unspent < values.daylight)
    and (repaid.floodlit == owed.floodlit or unspent < values.floodlit)
}

pub spec fn exact_worth(time: CourtTime, values: Values) -> Int {
  time.daylight.units * values.daylight + time.floodlit.units * values.floodlit
}

// What each team in the booking has of it. The two sides of a match have half each.
pub fn booked(week: Week, booking: Booking) -> CourtTime {
  claim every light: Light { tenths(result, light) == dues.booked(week, booking, light) }

  count_minutes(week, booking, _ => true)
}

// The part of that which was rained off. A minute counts once, however many entries cover it.
pub fn rained_off(week: Week, booking: Booking) -> CourtTime {
  claim every light: Light { tenths(result, light) == dues.wet(week, booking, light) }

  showers = week.rain.filter(period => period.overlaps(booking.slot))
  prove every minute in booking.slot.span.from.minutes..booking.slot.span.until.minutes {
    showers.any(shower => shower.from.minutes <= minute < shower.until.minutes)
      == dues.is_raining(week, booking.slot, minute)
  }

  count_minutes(week, booking, minute => {
    showers.any(shower => shower.from.minutes <= minute < shower.until.minutes)
  })
}

// Whether at least half of it was rained off.
pub fn is_washed_out(week: Week, booking: Booking) -> Bool {
  claim result == dues.is_half_wet(week, booking.slot)

  proof dues.half_by_light_is_half_by_clock(week, booking)
  rained_off(week, booking).minutes() * 2 >= booked(week, booking).minutes()
}

fn count_minutes(week: Week, booking: Booking, counts: fn(Int) -> Bool) -> CourtTime {
  claim every light: Light {
    tenths(result, light) == dues.counted(week, booking, light, counts)
  }

  span = booking.slot.span
  dusk = week.dusk(span.date) else panic("a day with an open court has a sunset")
  share: CourtMinutes = if booking.is_practice() and booking.portion == :whole { 1 } else { 0.5 }
  var time = CourtTime {}
  for minute in span.from.minutes..span.until.minutes {
    if not counts(minute) { continue }
    if minute < dusk { time.daylight += share } else { time.floodlit += share }
  }

  time
}
