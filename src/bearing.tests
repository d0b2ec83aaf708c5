// Matches and closures that have no bearing on any practice.
import random
import ./court_time { CourtTime }
import ./drawn/tangled_weeks { drawn_tangled_week, tangled_week, with_idle_entries }
import ./netball { Plan, plan }
import ./samples { date_of, fixture, period, team }
import ./week { Period, Request }

fn Plan.debts(self) -> List<(Text, CourtTime)> {
  @statements.filter(row => row.owed != CourtTime {}).map(row => (row.team, row.owed))
}

test "other teams' Saturday matches don't displace a weekday practice, and nor does a closure then" {
  saturday = [Period { date: date_of(:sat) }]
  planned = plan(Week {
    ..tangled_week(),
    fixtures: [fixture("V1", "V2", saturday), fixture("V3", "V4", saturday)],
    closures: [period(:sat, "19:00", "24:00")][..each(0, 1)],
  })

  expect planned.unplaced_fixtures() == []
  expect planned.teams_without_practice().map(((_, reason)) => reason) == [:all_taken]
  expect planned.debts() == []
}

fn Plan.booked_practices(self) -> Set<Frozen<Booking>> {
  Set.of(@timetable.bookings.filter(booking => booking.is_practice()))
}

// This compares two real plans, so it doesn't depend on how the code finds who's owed.
test "matches and closures that no practice could meet change no practice and no debt" {
  var rng = random.new(u32(each(0..300))), week = drawn_tangled_week(edit rng)
  if rng.below(3) == 0 { week.closures.push(period(:wed, "20:00", "21:00")) }
  if rng.below(3) == 0 {
    when = Period { ..period(:tue, "18:00", "21:00"), at: ["Park"] }
    week.fixtures.push(fixture("V3", ["V4", "T5", "T6"][rng.below(3)], [when]))
  }

  quiet = plan(week)
  busy = plan(with_idle_entries(edit rng, week))
  expect busy.statements == quiet.statements
  expect busy.booked_practices() == quiet.booked_practices()
}

test "nobody is owed for matches that could have taken a practice's court, but didn't" {
  var rng = random.new(u32(each(0..300))), week = drawn_tangled_week(edit rng)
  when = [Period { date: date_of(:sat) }, Period { date: date_of(:mon) }]
  week.fixtures = List.filled_by(12, n => fixture("T{4 + 2 * n}", "T{5 + 2 * n}", when))
  planned = plan(week)
  expect planned.timetable.bookings.all(game => game.is_practice() or game.slot.venue == "Dome")
  expect planned.debts() == []
}

test "a closure that's only in the way of Saturday's teams is owed to them alone" {
  var rng = random.new(u32(each(0..300))), week = drawn_tangled_week(edit rng)
  names = List.filled_by(12, n => "Saturday {n}")
  week.teams = names.map(name => team(name, [Request { days: [:sat] }])) + week.teams
  week.closures = [Period { date: date_of(:sat) }]
  expect plan(week).debts().map(((name, _)) => name) == names
}
