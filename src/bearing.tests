// Matches and closures that have no bearing on any practice.
import random
import ./drawn/tangled_weeks { drawn_tangled_week, with_idle_entries }
import ./netball { Plan, plan }
import ./samples { fixture, period }
import ./week { Period }

fn Plan.booked_practices(self) -> Set<Frozen<Booking>> {
  Set.of(@timetable.bookings.filter(booking => booking.is_practice()))
}

// This compares two real plans, so it doesn't depend on how the code finds who's owed.
test "matches and closures that no practice could meet change no practice and no debt" {
  var rng = random.new(u32(each(0..300))), week = drawn_tangled_week(edit rng)
  if rng.below(3) == 0 { week.closures.push(period(:wed, "20:00", "21:00")) }
  if rng.below(3) == 0 {
    when = Period { ..period(:tue, "18:00", "21:00"), at: ["Park"] }
    week.fixtures.push(fixture("V3", ["V4", "T5", "T6"][rng.below(3)], [when]))
  }

  quiet = plan(week)
  busy = plan(with_idle_entries(edit rng, week))
  expect busy.statements == quiet.statements
  expect busy.booked_practices() == quiet.booked_practices()
}
