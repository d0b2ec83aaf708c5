import ./samples { period, slot, week_of }
import ./week { Period }

// Sunset is halfway through it.
fn practice() -> Booking {
  hour = slot("Park 1", :mon, "17:30", "18:30")
  Booking { slot: hour, purpose: :basic(0), teams: ["Ants"], coaches: [] }
}

fn lost_to(rain: [Period], booking: Booking = practice()) -> CourtTime {
  rained_off(Week { ..week_of([], []), rain }, booking)
}

test "a session is split at dusk" {
  expect booked(week_of([], []), practice()) == CourtTime { daylight: 30, floodlit: 30 }
  expect booked(Week { ..week_of([], []), twilight_minutes: 20 }, practice())
    == CourtTime { daylight: 50, floodlit: 10 }
}

test "half a court, or one side of a match, counts for half" {
  half = each(
    Booking { ..practice(), portion: :far_half },
    Booking { ..practice(), purpose: :fixture(0) },
  )
  expect lost_to([period(:mon, "17:45", "24:00")], half)
    == CourtTime { daylight: 7.5, floodlit: 15 }
}

test "rain that's entered twice counts once" {
  rain = [period(:mon, "17:50", "18:10"), period(:mon, "18:00", "18:20")]
  expect lost_to(rain) == CourtTime { daylight: 10, floodlit: 20 }
}

test "rain at another time or place costs nothing" {
  elsewhere = Period { ..period(:mon, "17:00", "19:00"), at: ["Hill", "Park 2"] }
  rain = [elsewhere, period(:tue, "17:00", "19:00"), period(:mon, "18:30", "19:00")]
  expect lost_to(rain) == CourtTime {}
}

test "time repays its own light first, and then the other by worth" {
  values = Values { daylight: 3, floodlit: 2 }
  expect repayment(CourtTime { daylight: 60 }, CourtTime { floodlit: 60 }, values)
    == CourtTime { daylight: 40 }
  expect repayment(CourtTime { daylight: 20, floodlit: 90 }, CourtTime { daylight: 60 }, values)
    == CourtTime { daylight: 20, floodlit: 60 }
}
